// What each tool would do to the layout, and the chalk marks that show it beforehand.
import shading { Rgb, Vec2 }
import ./rules/layout { Layout, Track, WheelId, wheel_radius }
import ./rules/plans
import ./rules/primes { Prime }
import ./rules/ring { Ring }
import ./scene/marks { Mark }
import ./scene/paint { chalk }

pub table Tool | label: Str | hint: Str {
  track        | "Track"    | "Drag from one wheel to another to lay a track, or to the bare floor for a new switch."
  press        | "Press"    | "Click the floor to build a press, or a wheel to change its prime."
  move         | "Move"     | "Drag a wheel to move it, with its tracks."
  erase        | "Erase"    | "Click a track or a wheel to take it away. Its eggs float back to the hopper."
}

pub type Change =
  | lay(Track)
  | branch(from: WheelId, at: Vec2)
  | provide(Prime)  // What the class would do in its own time.
  | build(at: Vec2, prime: Prime)
  | refit(wheel: WheelId, prime: Prime)
  | move(wheel: WheelId, to: Vec2)
  | remove(WheelId)
  | lift(Track)

// Each kind of change can only come of one tool.
spec fn Change.tool(self) -> Tool {
  match self {
    :lay(_) | :branch(..) | :provide(_) => :track
    :build(..) | :refit(..) => :press
    :move(..) => :move
    :remove(_) | :lift(_) => :erase
  }
}

// Whether a drag that starts on a wheel takes hold of it. Any other drag moves the view.
pub fn Tool.grips(self) -> Bool { self is :track | :move }

// What comes of dragging from a wheel, and letting go here.
pub fn Tool.on_drop(self, plan: Layout, gripped: WheelId, at: Vec2) -> Change? {
  claim if result is some(change) { change.tool() == self }

  // Another tool may have been picked, or the wheel undone, since the drag began.
  if not @grips() or not plan.wheels.has(gripped) { return none }
  if self == :move { return :move(gripped, at) }
  target = plan.wheel_under(at) else return :branch(gripped, at)
  if target == gripped { none } else { :lay(Track { from: gripped, to: target }) }
}

// What comes of a click here. `prime` is the one that Press builds for.
pub fn Tool.on_tap(self, plan: Layout, at: Vec2, prime: Prime, ring: Ring?) -> Change? {
  claim if result is some(change) { change.tool() == self }

  wheel = plan.wheel_under(at)
  match self {
    :track => if ring is some(wanted) and wanted.has(at) { :provide(wanted.prime) } else { none }
    :press => if wheel is some(id) { :refit(id, prime) } else { :build(at, prime) }
    :erase => if wheel is some(id) { :remove(id) } else { :lift(try plan.track_under(at)) }
    :move => none
  }
}

// The layout with this change made. It fails with a Refusal if the change isn't allowed.
pub fn Change.applied_to(self, take plan: Layout) -> Layout {
  // Erase only takes away.
  claim if succeeds and @tool() == :erase {
    every id, wheel in result.wheels { identical(old plan.wheels.get(id), some(wheel)) }
      and every track in result.tracks { (old plan.tracks).has(track) }
  }

  // Move only moves.
  claim if succeeds and @tool() == :move {
    result.tracks == old plan.tracks and every id: WheelId {
      result.wheels.has(id) == (old plan).wheels.has(id)
        and result.press_at(id) == (old plan).press_at(id)
    }
  }

  match self {
    :lay(track) => plan.lay(track)
    :branch(from, at) => {
      to = plan.add_wheel(at, none)
      plan.lay(Track { from, to })
    }
    :provide(prime) => plans.provide(edit plan, prime)
    :build(at, prime) => _ = plan.add_wheel(at, prime)
    :refit(wheel, prime) => plan.fit_press(wheel, prime)
    :move(wheel, to) => plan.move_wheel(wheel, to)
    :remove(wheel) => plan.remove_wheel(wheel)
    :lift(track) => plan.lift(track)
  }

  plan
}

// The marks are red if the change would be refused, and amber if it takes something away.
pub fn Change.marks(self, plan: Layout) -> List<Mark> {
  var marks = @chalk_marks(plan)
  if marks.is_empty() { return marks }
  color = @color_on(plan)
  for edit mark in marks { mark.color = color }
  marks
}

fn Change.chalk_marks(self, plan: Layout) -> List<Mark> {
  match self {
    :lay(track) => [
      arrow(plan.center(track.from), plan.center(track.to)),
      Mark.round_wheel(plan.center(track.to), chalk),
    ]
    :branch(from, at) => [arrow(plan.center(from), at), Mark.round_wheel(at, chalk)]
    :provide(_) => []  // The sky has already chalked its ring.
    :build(at, prime) => [Mark.ring(at, wheel_radius, chalk, number: prime.value)]
    :refit(wheel, _) | :remove(wheel) => [Mark.round_wheel(plan.center(wheel), chalk)]
    :move(wheel, to) => [Mark.arrow(plan.center(wheel), to, chalk), Mark.round_wheel(to, chalk)]
    :lift(track) => [arrow(plan.center(track.from), plan.center(track.to))]
  }
}

fn Change.color_on(self, plan: Layout) -> Rgb {
  _ = @applied_to(plan) catch _ { return paint.alarm }
  if self is :remove(_) | :lift(_) { paint.amber } else { chalk }
}

fn arrow(from: Vec2, to: Vec2) -> Mark {
  course = layout.course_between(from, to)
  Mark.arrow(course.start, course.end, chalk)
}
