// Presses: a hammer that shows its prime, sliding on two posts above an anvil.
import shading { Quad, Rgb, Rgba, Vec2, vec2, white }
import ./instant { Instant }
import ./numerals { Label, Numerals }
import ./paint { outline, rounded_box, steel }

// Where an egg lies to be tested, measured from the hub.
pub const anvil = vec2(0, 0.3)

const hammer = vec2(0.64, 0.36)
const hammer_rest: F32 = -0.66
const hammer_fall: F32 = 0.3

// `drop` is 0.0 with the hammer at rest, and 1.0 when it's on the egg.
pub data PressSprite { at: Vec2, color: Rgb, label: Label, drop: F32 = 0, size: F32 = 1 }

pub fn PressSprite.of(at: Vec2, prime: Int) -> PressSprite {
  PressSprite { at, color: paint.color_of(prime), label: Label.fit(prime, 1.08, 0.44) }
}

pub fn PressSprite.quad(self) -> Quad { Quad.square(@at - vec2(0, 0.3), 1.5 * @size) }

// The posts and the anvil, which are behind the eggs.
pub fn PressSprite.frame_at(self, on_floor: Vec2, now: Instant) -> Rgba {
  at = (on_floor - @at) / @size
  var coat = now.paint()
  across_post = at.x.abs() - 0.55
  post = rounded_box(vec2(across_post, at.y + 0.15), vec2(0.055, 0.85), 0.05)
  coat.fill(post, steel * (0.7 - across_post * shading.sign(at.x) * 7))
  coat.fill(rounded_box(at - vec2(0, 0.72), vec2(0.64, 0.1), 0.06), steel * (2.6 - at.y * 2.8))
  coat.color
}

pub fn PressSprite.hammer_at(self, on_floor: Vec2, now: Instant, numerals: Numerals) -> Rgba {
  // From far away the hammer is drawn larger, so that its number can still be read.
  growth = 1 + now.remoteness() * 0.45
  center = vec2(0, hammer_rest + @drop * hammer_fall - (growth - 1) * 0.1)
  at = ((on_floor - @at) / @size - center) / growth
  var coat = paint.Paint { pixel: now.pixel / growth }
  coat.shadow(rounded_box(at - paint.shadow_fall * 0.14, hammer, 0.14), 0.1)

  edge = rounded_box(at, hammer, 0.13)
  coat.fill(edge, @color * 0.35)
  face = rounded_box(at + vec2(0, 0.035), hammer - vec2(0.025, 0.06), 0.11)
  coat.fill(face, @color * (0.92 - at.y * 0.45))
  coat.fill(max(outline(face + 0.035, 0.014), at.y + 0.2), white, 0.45)
  coat.write(numerals.distance(@label, at + vec2(0, 0.03)))
  coat.color
}
