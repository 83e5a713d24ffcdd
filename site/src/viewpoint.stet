// Where the viewer is looking. The lens keeps the whole mill and its circling eggs in sight until
// they move it, or choose an egg for it to follow.
import shading { Vec2 }
import extra/gestures { Motion }
import ./lens { Lens }
import ./rules/watch { Watch }
import ./scene/marks { Mark }
import ./scene/paint
import ./session
import ./watching

const close_up_zoom = 64.0

// A click counts as being on an egg from a little way off, since eggs don't keep still.
const click_reach: F32 = 0.9

type Subject = whole_mill | watched_egg | anywhere

pub var lens = Lens()
var subject = Subject.whole_mill

// Where each egg was last drawn, by its id.
var egg_positions = Map<Int, Vec2>()

// The places that have to show for every circling egg to be seen.
var crowd_extent = List<Vec2>()

// Moves the lens part of the way, from 0.0 to 1.0, toward its subject. The whole mill isn't framed
// during a drag, so that the floor stays still under the pointer.
pub fn aim(canvas_size: Vec2, part: F32, is_dragging: Bool = false) {
  @lens.size = canvas_size
  if @subject == :watched_egg and watched_position() is some(at) {
    @lens.approach(at, close_up_zoom, part)
  } else if @subject != :anywhere and not is_dragging {
    @lens.frame(session.room.mill.plan, @crowd_extent, part)
  }
}

pub fn see_eggs(positions: Map<Int, Vec2>, crowd: List<Vec2>) {
  (@egg_positions, @crowd_extent) = (positions, crowd)
}

pub fn egg_near(at: Vec2) -> Int? {
  near = @egg_positions.map((id, position) => ((position - at).length(), id))
  (distance, id) = try near.min_by(it => it.0)
  if distance <= click_reach { id } else { none }
}

fn watched_position() -> Vec2? {
  :rolling(id) = try watching.watch else return none
  @egg_positions.get(id)
}

// A ring round the egg that's being watched, and one round the press that it's making for.
pub fn watch_marks() -> List<Mark> {
  at = watched_position() else return []
  var rings: List<Mark> = [Mark.ring(at, 0.8, paint.chalk)]
  if watching.watch is some(watch) and watch.roller(session.mill())?.errand is some(route) {
    color = paint.color_of(route.prime.value)
    rings.push(Mark.round_wheel(session.room.mill.plan.center(route.wheel), color))
  }

  rings
}

pub fn watch(take chosen: Watch) {
  watching.choose(chosen)
  @subject = :watched_egg
}

pub fn stop_watching() {
  watching.choose(none)
  if @subject == :watched_egg { show_all() }
}

pub fn show_all() { @subject = :whole_mill }

pub fn move(motion: Motion) {
  @subject = :anywhere
  @lens.follow(motion)
}

// A factor of 0 shows the whole mill.
pub fn zoom(factor: F64) {
  if factor == 0 { return show_all() }
  middle = @lens.clear_size() / 2
  move(Motion { x: F64(middle.x), y: F64(middle.y), scale: factor })
}

// Returns false if it isn't a key that moves the view.
pub fn move_by_key(event: KeyEvent) -> Bool {
  motion = gestures.key(event, F64(@lens.size.x), F64(@lens.size.y)) else return false
  event.prevent_default()
  if event.key == "0" { show_all() } else { move(motion) }
  true
}
