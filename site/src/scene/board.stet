// The chalkboard that the mill is built on.
import shading { Rgb, Vec2, fract, noise, smoothstep, srgb, vec2 }
import ./instant { Instant }
import ./paint { chalk }

const slate = srgb(0x21423b)
const square: F32 = 2

// `uv` is the same point's place in the window.
pub fn color_at(at: Vec2, uv: Vec2, now: Instant) -> Rgb {
  // An eraser has left long, bent smears of dust.
  patches = noise(at * 0.09 + vec2(40, 40))
  smears = noise(vec2(at.x * 0.12 + 70, at.y * 1.3 + at.x * 0.35 + patches * 14))
  grain = noise(at * 9)
  dust = smoothstep(0.35, 1, patches) * (0.3 + smears) * (0.7 + grain * 0.6)

  to_line = ((at / square).map(fract) - vec2(0.5, 0.5)).abs() * square
  ruled = smoothstep(0.02 + now.pixel, 0, min(to_line.x, to_line.y)) * (0.4 + grain)
  lamp = 1.2 - (uv - vec2(0.45, 0.4)).length_squared() * 1.5
  (slate + chalk * (dust * 0.022 + ruled * 0.011)) * lamp
}
