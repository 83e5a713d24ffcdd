// What every shader needs to know about the frame that's being drawn.
import shading { Camera2d, Vec2, mix, smoothstep }
import ../rules/layout { pocket_count }
import ../rules/mill { beats_a_minute }
import ./paint { Paint }

// `camera` is the part of the floor that shows. `zoom` is how many of the page's pixels an egg's
// length covers, and `pixel` is the size on the floor of one of the canvas's. `phase` goes from 0.0
// to 1.0 in each beat, and `turn` is how many pockets the wheels had turned by when it began.
pub data Instant { camera: Camera2d, zoom: F32, pixel: F32, phase: F32, turn: F32, seconds: F32 }

// An F32 would lose the fractions of a long count, so `seconds` starts again after this many beats.
const beats_in_a_cycle = 40_000

pub fn Instant.new(
  camera: Camera2d,
  zoom: F32,
  pixel_ratio: F32,
  beats: Int,
  phase: F64,
) -> Instant {
  Instant {
    camera,
    zoom,
    pixel: 1 / (zoom * pixel_ratio),
    phase: F32(phase),
    turn: F32(beats % pocket_count),
    seconds: F32((F64(beats % beats_in_a_cycle) + phase) * 60 / beats_a_minute),
  }
}

// How far everything has moved since the last beat. It lingers a little at each end, like
// clockwork.
pub fn Instant.travel(self) -> F32 { mix(@phase, smoothstep(0, 1, @phase), 0.4) }

// This goes from 0.0 to 1.0 as the view draws back, and small things need to be drawn larger.
pub fn Instant.remoteness(self) -> F32 { smoothstep(23, 11, @zoom) }

pub fn Instant.paint(self) -> Paint { Paint { pixel: @pixel } }

// These two are in the page's pixels.
pub fn Instant.canvas_size(self) -> Vec2 { @camera.size * @zoom }
pub fn Instant.to_canvas(self, at: Vec2) -> Vec2 { (at - @camera.top_left) * @zoom }
