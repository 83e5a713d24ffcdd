// The page: a bar of controls, the mill, and a panel beside it.
import icons { Icon }
import widgets/menus
import widgets/tooltips
import ./panel { BinCounts, Figures, Pouring, Shortage }
import ./rules/plans { Plan }
import ./session { Speed }
import ./stage { Stage }

view Page() {
  <main class="classroom dark">
    <header class="bar">
      <h1>"The Prime Cracking Mill"</h1>
      <Speeds/>
      <StartOver/>
    </header>
    <Stage/>
    <BinCounts/>
    <aside class="panel">
      <Shortage/>
      <Pouring/>
      <Figures/>
    </aside>
    <tooltips.Tooltips/>
  </main>
}

view Speeds() {
  <div class="segmented" role="group" aria-label="Speed">
    <button aria-label="Pause" aria-pressed={session.is_paused} on.click={session.toggle_pause()}>
      <Icon name={icons.pause}/>
    </button>
    for speed in Speed.all {
      <button
        aria-pressed={speed == session.speed and not session.is_paused}
        on.click={session.set_speed(speed)}
      >
        {speed.label}
      </button>
    }
  </div>
}

view StartOver() {
  <menus.Menu class="ghost">
    view label() { "Start over" }
    for plan in Plan.all {
      <menus.MenuItem on.click={session.start_over(plan)}>{plan.title}</menus.MenuItem>
    }
  </menus.Menu>
}
