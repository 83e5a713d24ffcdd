// The pointer and the keys on the canvas. They use the tool in hand, or else move the view.
import shading { Vec2, vec2 }
import extra/gestures
import ./rules/layout { WheelId }
import ./rules/ring { Ring }
import ./scene/marks { Mark }
import ./scene/paint
import ./session
import ./tools { Change }
import ./trial_run
import ./viewpoint
import ./workbench

var pointers = gestures.Pointers.new()

// A pointer is kept in the canvas's pixels, since the floor may move under one that's still. The
// keys aim at the middle of the view, and move the floor under that.
type Cursor = pointer(Vec2) | middle

var cursor: Cursor? = none
pub live is_aiming_by_keys = @cursor is some(:middle)

// The wheel that a drag began on.
var gripped: WheelId? = none

pub fn is_dragging() -> Bool { @gripped is not none or @pointers.count() > 0 }

// In a trial, no tool does anything, so every drag moves the view and a click only picks an egg.
fn tool_grips() -> Bool { workbench.tool.grips() and not trial_run.is_on }

pub fn press(event: PointerEvent) {
  if event.button != 0 { return }
  @pointers.press(event)
  note(event)

  // A second finger makes it a pinch.
  can_grip = @pointers.count() == 1 and tool_grips()
  @gripped = if can_grip { wheel_under_cursor() } else { none }
}

pub fn move(event: PointerEvent) {
  note(event)
  motion = @pointers.move(event) else return
  if @gripped is none { viewpoint.move(motion) }
}

pub fn lift(event: PointerEvent) {
  note(event)
  if @pointers.lift(event) {
    @gripped = none
    tap()
  } else {
    let_go()
  }

  if event.touch { leave() }
}

pub fn cancel(event: PointerEvent) {
  @pointers.cancel(event)
  (@gripped, @cursor) = (none, none)
}

pub fn leave() {
  if not @is_aiming_by_keys { @cursor = none }
}

fn note(event: PointerEvent) {
  stop_aiming()
  @cursor = :pointer(vec2(F32(event.x), F32(event.y)))
}

// Enter is a click, and Space begins or ends a drag.
pub fn hear(event: KeyEvent) {
  if viewpoint.move_by_key(event) {
    // The view doesn't glide during a drag, so a key that shows the whole mill does that at once.
    if is_dragging() { viewpoint.aim(viewpoint.lens.size, 1) }
    return start_aiming()
  }

  if event.key == "Escape" { @gripped = none }
  if event.key is not "Enter" | " " { return }
  event.prevent_default()

  // Nothing is changed until it has been shown where.
  if not @is_aiming_by_keys { return start_aiming() }
  if event.repeat { return }
  if @gripped is not none {
    let_go()
  } else if event.key == "Enter" {
    tap()
  } else if tool_grips() {
    @gripped = wheel_under_cursor()
  }
}

// A pointer that's in the middle of a drag keeps the cursor.
pub fn start_aiming() {
  if @pointers.count() == 0 { @cursor = :middle }
}

pub fn stop_aiming() {
  if @is_aiming_by_keys { (@gripped, @cursor) = (none, none) }
}

fn let_go() {
  if @gripped is not none and pending() is some(change) { workbench.make(change) }
  @gripped = none
}

// There's no place under the cursor while it's over the bins, or has been dragged off the canvas.
fn place_under_cursor() -> Vec2? {
  size = viewpoint.lens.clear_size()
  at = if (try @cursor) is :pointer(on_canvas) { on_canvas } else { size / 2 }
  if 0 <= at.x < size.x and 0 <= at.y < size.y { viewpoint.lens.to_floor(at) } else { none }
}

fn wheel_under_cursor() -> WheelId? { session.room.mill.plan.wheel_under(try place_under_cursor()) }

// The change that would be made if the pointer were let go, or clicked, now.
fn pending() -> Change? {
  if trial_run.is_on { return none }
  at = try place_under_cursor()
  mill = session.room.mill
  if @gripped is some(wheel) { return workbench.tool.on_drop(mill.plan, wheel, at) }
  change = try workbench.tool.on_tap(mill.plan, at, workbench.prime, Ring.of(mill))

  // Eggs circle close to the ring, and a click on one of those is meant for the egg.
  if change is :provide(_) and viewpoint.egg_near(at) is not none { none } else { change }
}

fn tap() {
  at = place_under_cursor() else return
  if pending() is some(change) { return workbench.make(change) }
  if viewpoint.egg_near(at) is some(id) { viewpoint.watch(:rolling(id)) }
}

pub fn marks() -> List<Mark> { tool_marks() + aim_marks() }

// The keys have no pointer to show where they're aiming.
fn aim_marks() -> List<Mark> {
  at = place_under_cursor() else return []
  if @is_aiming_by_keys { [Mark.ring(at, 10 / viewpoint.lens.zoom(), paint.chalk)] } else { [] }
}

// What the tool is about to do. If there's nothing to show for that, it's the wheel that it's over.
fn tool_marks() -> List<Mark> {
  if trial_run.is_on { return [] }
  planned = pending().map(change => change.marks(session.room.mill.plan)) else []
  if not planned.is_empty() { return planned }
  wheel = wheel_under_cursor() else return []
  [Mark.round_wheel(session.room.mill.plan.center(wheel), paint.chalk * 0.6)]
}
