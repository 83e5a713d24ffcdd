// The hopper: a wicker basket, heaped with eggs that jostle as they wait to be poured.
import shading { Quad, Rgba, Vec2, direction, fract, sin, smoothstep, srgb, vec2 }
import ./eggs
import ./instant { Instant }
import ./paint { Paint, brass, circle, outline }

const wicker = srgb(0xd8a55a)

pub data HopperSprite { at: Vec2 }

pub fn HopperSprite.quad(self) -> Quad { Quad.square(@at, 1.6) }

pub fn HopperSprite.color_at(self, on_floor: Vec2, now: Instant) -> Rgba {
  at = (on_floor - @at).rotate(direction(sin(now.seconds * 2.2) * 0.06))
  var coat = now.paint()
  coat.shadow(circle(at - paint.shadow_fall * 0.25, 0.8), 0.2)
  coat.fill(max(outline(circle(at + vec2(0, 0.25), 0.84), 0.05), at.y + 0.1), wicker * 0.75)
  paint_heap(edit coat, at, now)

  bowl = max(circle(at + vec2(0, 0.12), 0.92), -0.08 - at.y)
  row = (at.y + at.x * at.x * 0.15) * 7
  strand = sin((at.x * 3.2 / (1 - at.y * 0.4) + shading.floor(row) * 0.5) * 6.28)
  weave = (0.75 + strand * 0.25) * smoothstep(0.62, 0.2, (fract(row) - 0.5).abs())
  coat.fill(bowl, wicker * (0.25 + weave * 0.75) * paint.dome_light(at))
  rim = paint.segment(at, vec2(-0.9, -0.08), vec2(0.9, -0.08)) - 0.09
  coat.fill(rim, brass * (0.85 + sin((at.x + at.y) * 26) * 0.2))
  coat.color
}

// There are two eggs in the top row, three in the next and four in the last.
fn paint_heap(edit coat: Paint, at: Vec2, now: Instant) {
  for row in 0..3 {
    for k in 0..row + 2 {
      jostle = sin(now.seconds * 5 + F32(row * 5 + k * 2)) * 0.025
      center = vec2((F32(k) - F32(row + 1) / 2) * 0.4, F32(row) * 0.25 - 0.72 + jostle)
      round = (at - center) / vec2(0.21, 0.26)
      coat.fill((round.length() - 1) * 0.23, eggs.shell_of(row * 2 + k) * paint.dome_light(round))
    }
  }
}
