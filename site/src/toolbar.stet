// The bar of controls above the mill.
import icons { Icon }
import widgets/menus
import ./chimes
import ./clock { Speed }
import ./commands
import ./hand
import ./rules/presets { Preset }
import ./rules/primes { press_primes }
import ./tools { Tool }
import ./trial_run
import ./workbench

pub view Toolbar() {
  <header class="bar">
    <h1>"The Prime Cracking Mill"</h1>
    <Tools/>
    <div class="row">
      <button
        class="ghost icon"
        aria-label="Undo"
        data-tip="Undo"
        disabled={trial_run.is_on or not workbench.history.can_undo()}
        on.click={workbench.step_back()}
      >
        <Icon name={icons.undo_2}/>
      </button>
      <button
        class="ghost icon"
        aria-label="Redo"
        data-tip="Redo"
        disabled={trial_run.is_on or not workbench.history.can_redo()}
        on.click={workbench.step_forward()}
      >
        <Icon name={icons.redo_2}/>
      </button>
    </div>
    <Speeds/>
    <div class="row extras">
      <StartOver/>
      <button
        class="ghost icon"
        aria-label="Chimes"
        data-tip="Chimes"
        aria-pressed={chimes.are_on}
        on.click={chimes.toggle()}
      >
        <Icon name={if chimes.are_on { icons.volume_2 } else { icons.volume_x }}/>
      </button>
      <button
        class="ghost icon"
        aria-label="How it works"
        data-tip="How it works"
        on.click={commands.open_help()}
      >
        <Icon name={icons.circle_question_mark}/>
      </button>
    </div>
  </header>
}

fn icon_of(tool: Tool) -> icons.Drawing {
  match tool {
    :track => icons.train_track
    :press => icons.hammer
    :move => icons.move
    :erase => icons.eraser
  }
}

view Tools() {
  <div class="segmented" role="group" aria-label="Tool">
    for tool in Tool.all {
      <button
        aria-pressed={tool == workbench.tool}
        disabled={trial_run.is_on}
        on.click={workbench.pick(tool)}
      >
        <Icon name={icon_of(tool)}/>
        {tool.label}
      </button>
    }
  </div>
}

view Speeds() {
  <div class="segmented" role="group" aria-label="Speed">
    <button aria-label="Pause" aria-pressed={clock.is_paused} on.click={clock.toggle_pause()}>
      <Icon name={icons.pause}/>
    </button>
    for speed in Speed.all {
      <button
        aria-pressed={speed == clock.speed and not clock.is_paused}
        on.click={clock.set_speed(speed)}
      >
        {speed.label}
      </button>
    }
  </div>
}

view StartOver() {
  <menus.Menu class="ghost" disabled={trial_run.is_on}>
    view label() { "Start over" }
    for preset in Preset.all {
      <menus.MenuItem on.click={workbench.start_over(preset)}>{preset.title}</menus.MenuItem>
    }
  </menus.Menu>
}

// The line above the picture, which says how to use the tool in hand.
pub view Hint() {
  live prime: Int = workbench.prime.value

  <div class="hint">
    if workbench.tool == :press and not trial_run.is_on {
      <select aria-label="Prime to press" value={@prime} on.change={workbench.pick_prime(value)}>
        for choice in press_primes key choice.value {
          <option value="{choice.value}">"Press for {choice.value}"</option>
        }
      </select>
    }
    if trial_run.is_on and hand.is_aiming_by_keys {
      <p>"Aim with the arrows, + and −. Enter picks an egg to watch."</p>
    } else if trial_run.outcome is not none {
      <p>"Each press shows its number of tests, and the bolder tracks carried more eggs."</p>
    } else if trial_run.is_on {
      <p>"This is a trial. Nothing can be built or poured until you go back to the lesson."</p>
    } else if hand.is_aiming_by_keys {
      <p>"Aim with the arrows, + and −. Enter clicks, and Space starts or ends a drag."</p>
    } else {
      <p>{workbench.tool.hint}</p>
    }
  </div>
}
