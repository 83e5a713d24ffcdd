// The balloon that carries an egg. A red one shows the prime that the egg is waiting for.
import shading { Quad, Rgb, Rgba, Vec2, direction, sin, vec2, white }
import ./instant { Instant }
import ./numerals { Label, Numerals }
import ./paint { Paint, chalk, circle, segment }

const radius: F32 = 0.62
const rise: F32 = 1.35

// `at` is where its egg is.
pub data BalloonSprite { at: Vec2, color: Rgb, label: Label, size: F32 }

pub fn BalloonSprite.quad(self) -> Quad {
  Quad.rectangle(@at + vec2(0.3, -0.6) * @size, vec2(3, 3.4) * @size, 0)
}

pub fn BalloonSprite.color_at(self, on_floor: Vec2, now: Instant, numerals: Numerals) -> Rgba {
  sway = sin(now.seconds * 1.7 + @at.x * 0.8) * 0.14
  from_egg = ((on_floor - @at) / @size).rotate(direction(sway))
  at = from_egg + vec2(0, rise)
  var coat = Paint { pixel: now.pixel / @size }
  coat.blur(circle(at - paint.shadow_fall * 1.1, radius * 0.9), 0.3, shading.black, 0.4)
  coat.fill(segment(from_egg, Vec2.zero(), vec2(0, -rise)) - 0.02, chalk)
  coat.fill(max(at.x.abs() - (at.y - radius) * 0.6, at.y - radius - 0.2), @color * 0.6)

  // It tapers toward the knot.
  round = at / vec2(1 - shading.saturate(at.y) * 0.25, 1.1) / radius
  coat.fill(circle(round, 1) * radius, @color * paint.dome_light(round))
  coat.blur(circle(round - vec2(-0.4, -0.58), 0.09), 0.14, white, 0.8)
  coat.fill(numerals.distance(@label, at), white)
  coat.color
}
