// The keyboard's shortcuts, and the sheet that explains the mill.
import widgets/dialog
import widgets/shortcuts { Command }
import ./clock
import ./tools { Tool }
import ./trial_run
import ./viewpoint
import ./workbench

type Action = pick(Tool) | pause | undo | redo | stop_watching | help

const commands: List<Command<Action>> = [
  Command { id: :pick(:track), label: "Lay tracks", keys: "t" },
  Command { id: :pick(:press), label: "Build presses", keys: "b" },
  Command { id: :pick(:move), label: "Move wheels", keys: "m" },
  Command { id: :pick(:erase), label: "Erase", keys: "e" },
  Command { id: :pause, label: "Pause or go on", keys: "p" },
  Command { id: :undo, label: "Undo", keys: "mod+z" },
  Command { id: :redo, label: "Redo", keys: "mod+shift+z" },
  Command { id: :stop_watching, label: "Stop watching an egg", keys: "escape" },
  Command { id: :help, label: "How it works", keys: "?" },
]

var listener = shortcuts.Listener()
var shows_help = false

pub fn open_help() { @shows_help = true }

pub fn hear(event: KeyEvent) {
  chosen = @listener.press(event, commands) else return
  if trial_run.is_on and chosen is :pick(_) | :undo | :redo { return }
  match chosen {
    :pick(tool) => workbench.pick(tool)
    :pause => clock.toggle_pause()
    :undo => workbench.step_back()
    :redo => workbench.step_forward()
    :stop_watching => viewpoint.stop_watching()
    :help => open_help()
  }
}

pub view Help() {
  if @shows_help {
    <dialog.Dialog class="help" aria-label="How it works" on.close={@shows_help = false}>
      <h2 tabindex="-1" autofocus>"How it works"</h2>
      <p>
        "Each press tests one prime. If that divides the egg's number, it's cracked off and flies "
        "to its bin. If not, the egg remembers, and gains a stripe of that color. Once it has "
        "failed every prime up to its square root, what's left is prime too, and it hatches."
      </p>
      <p>
        "Each wheel is a switch, which sends an egg toward the nearest press that could tell it "
        "something new, and that has room. A wheel glows when its press is full. An egg that can't "
        "get to a press that it needs is lifted by a red balloon, and circles until it can."
      </p>
      <p>
        "If you've worked out a factor of the egg that you're watching, type it in “Guess a "
        "factor”. It needs no press. If it divides what's left, it's cracked off, and if not, you "
        "get the remainder and the egg remembers. There's no guessing in a trial."
      </p>
      <p>
        "Nearly every egg needs the 2s and the 3s, and they can bury the rare eggs that are bound "
        "for the far presses. Turn up the pace, and see how many you can hatch in a minute. Try a "
        "second press beside a busy one, or a whole second line of them from the hopper."
      </p>
      <p>
        "To find out whether a change helped, run a trial. It sets the lesson aside, and pours a "
        "basket of numbers through an empty copy of your floor, as fast as the hopper takes them. "
        "It ends when every egg has hatched or is circling, or at 600 seconds, and any egg that "
        "hasn't hatched is buried. The same floor and basket always give the same result."
      </p>
      <p>
        "Afterward, each press shows its number of tests, and the bolder tracks carried more eggs. "
        "Each set basket keeps its best: the fewest buried, and then the fewest seconds. Your own "
        "list can have up to 200 numbers, as in “12, 70 90-99”."
      </p>
      <p>
        "To build without a mouse, Tab to the picture, and aim its middle with the arrows, + and "
        "−. Enter clicks there, and Space starts or ends a drag."
      </p>
      <shortcuts.Sheet commands={commands}/>
      <footer>
        <button class="primary" on.click={@shows_help = false}>"Back to the mill"</button>
      </footer>
    </dialog.Dialog>
  }
}
