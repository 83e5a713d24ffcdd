// The tool that's in hand, and the changes that have been made with it.
import extra/undo
import widgets/toasts
import ./rules/layout { Layout }
import ./rules/presets { Preset }
import ./rules/primes { Prime, press_primes }
import ./session
import ./tools { Change, Tool }

pub var tool = Tool.track

// The prime that the press tool builds for.
pub var prime = press_primes[0]

pub var history = undo.History<Layout>.new(max_steps: 100)

pub fn pick(chosen: Tool) {
  @tool = chosen
  if chosen == :press and session.room.mill.next_wanted() is some(wanted) { @prime = wanted }
}

pub fn pick_prime(value: Int) {
  if press_primes.first_where(it => it.value == value) is some(chosen) { @prime = chosen }
}

pub fn make(change: Change) {
  plan = change.applied_to(session.room.mill.plan) catch refusal {
    toasts.show(refusal.reason, kind: :warning, duration: 3s)
    return
  }

  adopt(plan)
}

pub fn adopt(plan: Layout) {
  remember_before(plan)
  session.rebuild(plan)
}

// Lets Undo bring back the present layout, unless the next one is just the same.
fn remember_before(next: Layout) {
  if next != session.room.mill.plan { @history.record(session.room.mill.plan) }
}

pub fn step_back() {
  var plan = copy session.room.mill.plan
  if @history.undo(edit plan) { session.rebuild(plan) }
}

pub fn step_forward() {
  var plan = copy session.room.mill.plan
  if @history.redo(edit plan) { session.rebuild(plan) }
}

pub fn start_over(preset: Preset) {
  remember_before(preset.layout())
  session.start_over(preset)
}
