// Wheels: wooden stars with a pocket for each egg, in a toothed brass rim.
import math { tau }
import shading { Quad, Rgb, Rgba, Vec2, direction, noise, round, sin, smoothstep, srgb, vec2 }
import ../rules/layout { pocket_count, pocket_radius, wheel_radius }
import ./instant { Instant }
import ./paint { Paint, amber, brass, circle, outline, wood }

const teeth = 32
const hub_radius: F32 = 0.84
const hollow = srgb(0x352116)

// `crowding` goes from 0.0 to 1.0 as its press runs out of room.
pub data WheelSprite { at: Vec2, hub_color: Rgb, crowding: F32 = 0, size: F32 = 1 }

pub fn WheelSprite.quad(self) -> Quad { Quad.square(@at, (wheel_radius + 0.65) * @size) }

pub fn WheelSprite.color_at(self, on_floor: Vec2, now: Instant) -> Rgba {
  at = (on_floor - @at) / @size
  var coat = now.paint()
  coat.shadow(circle(at - paint.shadow_fall * 0.22, wheel_radius - 0.05), 0.2)
  coat.blur(circle(at, wheel_radius + 0.15), 0.4, amber, @crowding * 0.8)

  // The wood and the teeth turn, but the light on them doesn't.
  turned = at.rotate(direction(-(now.turn + now.travel()) * tau / pocket_count))
  light = 1 - at.dot(paint.shadow_fall) * 0.13
  angle = turned.y.atan2(turned.x + 1e-6)
  tooth = smoothstep(-0.5, 0.5, sin(angle * teeth)) * 0.1
  coat.fill(
    circle(at, wheel_radius + tooth - 0.04),
    brass.mix(amber * 1.5, @crowding) * light * 0.8,
  )

  grain = noise(vec2(turned.x * 0.9 + @at.x, turned.y * 8 + @at.y))
  coat.fill(circle(at, wheel_radius - 0.12), wood * (0.75 + grain * 0.4) * light)
  paint_pocket(edit coat, turned, angle, now)

  coat.fill(
    circle(at, hub_radius),
    hollow.mix(@hub_color, 0.16) * (1.2 - at.length_squared() * 0.7),
  )
  coat.fill(outline(circle(at, hub_radius), 0.045), @hub_color * light)
  coat.color
}

// Only the nearest pocket can cover a pixel.
fn paint_pocket(edit coat: Paint, turned: Vec2, angle: F32, now: Instant) {
  nearest = round(angle / tau * pocket_count)
  from_pocket = turned - direction(nearest * tau / pocket_count) * pocket_radius
  upright = from_pocket.rotate(direction((now.turn + now.travel()) * tau / pocket_count))
  lit_side = smoothstep(-0.3, 0.45, upright.dot(paint.shadow_fall))
  coat.fill(circle(from_pocket, 0.37), hollow.mix(wood * 0.62, lit_side))
}
