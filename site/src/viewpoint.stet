// Where the viewer is looking. The lens keeps the whole mill in sight until they move it.
import shading { Vec2 }
import extra/gestures { Motion }
import ./lens { Lens }
import ./session

type Subject = whole_mill | anywhere

pub var lens = Lens()
var subject = Subject.whole_mill

// Moves the lens part of the way, from 0.0 to 1.0, toward its subject.
pub fn aim(canvas_size: Vec2, part: F32) {
  @lens.size = canvas_size
  if @subject == :whole_mill { @lens.frame(session.room.mill.plan, part) }
}

pub fn show_all() { @subject = :whole_mill }

pub fn move(motion: Motion) {
  @subject = :anywhere
  @lens.follow(motion)
}

// A factor of 0 shows the whole mill.
pub fn zoom(factor: F64) {
  if factor == 0 { return show_all() }
  middle = @lens.clear_size() / 2
  move(Motion { x: F64(middle.x), y: F64(middle.y), scale: factor })
}

pub fn move_by_key(event: KeyEvent) {
  motion = gestures.key(event, F64(@lens.size.x), F64(@lens.size.y)) else return
  event.prevent_default()
  if event.key == "0" { show_all() } else { move(motion) }
}
