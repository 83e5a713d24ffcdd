// The tag that a trial leaves on a press, with its number of tests.
import shading { Quad, Rgba, Vec2, srgb, vec2 }
import ./instant { Instant }
import ./numerals { Label, Numerals }
import ./paint { chalk, rounded_box }

// Where the tag is, measured from the hub.
pub const offset = vec2(0, 1.4)

const tag = vec2(0.72, 0.36)
const idle_gray = srgb(0x77837f)

pub data CountSprite { at: Vec2, label: Label, size: F32 }

// From far away it's drawn larger, so that it can still be read.
pub fn CountSprite.of(hub: Vec2, tests: Int, now: Instant) -> CountSprite {
  CountSprite { at: hub + offset, label: Label.fit(tests, 1.2, 0.46), size: 1 + now.remoteness() }
}

pub fn CountSprite.quad(self) -> Quad { Quad.square(@at, @size) }

pub fn CountSprite.color_at(self, on_floor: Vec2, now: Instant, numerals: Numerals) -> Rgba {
  at = (on_floor - @at) / @size
  var coat = paint.Paint { pixel: now.pixel / @size }
  coat.shadow(rounded_box(at - paint.shadow_fall * 0.1, tag, tag.y), 0.1)
  coat.fill(rounded_box(at, tag, tag.y), if @label.number == 0 { idle_gray } else { chalk })
  coat.write(numerals.distance(@label, at))
  coat.color
}
