// Eggs. Each shows what's left of its number, has a crack for each of the first five pieces that
// it loses, and wears its failed tests as a band of colors, which closes up as it's proved prime.
import math { tau }
import shading { Quad, Rgb, Rgba, Vec2, direction, fract, noise, smoothstep, srgb, vec2, white }
import ../rules/egg { Egg }
import ../rules/primes { press_primes }
import ./instant { Instant }
import ./numerals { Label, Numerals }
import ./paint { Paint, ink }

const half_size = vec2(0.53, 0.41)
const shells = [srgb(0xfff3dc), srgb(0xc6ecf2), srgb(0xffd9c4), srgb(0xe2f2c6), srgb(0xf6dcae)]
const speckle = srgb(0x8a5a3a)
pub const gold = srgb(0xffd23f)
const test_colors: List<Rgb> = press_primes.map(prime => paint.color_of(prime.value))

// `failed` has a bit for each press prime, and `tests` is how many of those the egg has to fail.
// `squash` flattens it under the hammer. `halo` is a glow around it, and `height` lengthens its
// shadow.
pub data EggSprite {
  at: Vec2,
  shell: Rgb,
  seed: F32,
  label: Label,
  failed: [u32; 3],
  tests: F32,
  cracks: F32,
  squash: F32 = 0,
  halo: Rgba = shading.transparent,
  height: F32 = 0.12,
  size: F32 = 1,
}

pub fn EggSprite.of(egg: Egg, id: Int, at: Vec2) -> EggSprite {
  var failed: [u32; 3] = [0; 3], tests: F32 = 0
  for k, prime in press_primes {
    if prime.value * prime.value > egg.rest { break }
    tests += 1
    if egg.failed.has(prime.value) { failed[k / 32] |= u32(1) << (k % 32) }
  }

  is_proven = egg.is_proven()
  EggSprite {
    at,
    shell: if is_proven { gold } else { shell_of(id) },
    seed: shading.random(id) * 60,
    label: Label.fit(egg.rest, 0.84, 0.34),
    failed,
    tests,
    cracks: F32(egg.pieces.size),
    halo: gold.with_alpha(if is_proven { 0.9 } else { 0 }),
  }
}

pub fn shell_of(id: Int) -> Rgb { shells[id.floor_mod(shells.size)] }

pub fn EggSprite.quad(self) -> Quad { Quad.square(@at, (0.95 + @height) * @size) }

pub fn EggSprite.color_at(self, on_floor: Vec2, now: Instant, numerals: Numerals) -> Rgba {
  at = (on_floor - @at) / @size / vec2(1 + @squash * 0.16, 1 - @squash * 0.22)
  var coat = Paint { pixel: now.pixel / @size }
  coat.shadow(edge_of(on_shell(at - paint.shadow_fall * @height)), 0.08 + @height * 0.15)

  // An egg rocks as it rolls, though its number stays level.
  round = on_shell(at.rotate(direction((@at.x * 2.1 + @at.y * 1.7 + @seed).sin() * 0.2)))
  edge = edge_of(round)
  coat.blur(edge - 0.14, 0.22, @halo.rgb(), @halo.a)
  if edge > 0.03 + coat.pixel { return coat.color }

  number = numerals.distance(@label, at + vec2(0.015, 0))
  clear_of_number = smoothstep(0, 0.1, paint.rounded_box(at, vec2(0.36, 0.14), 0.1))
  light = paint.dome_light(round) * 1.08
  coat.fill(edge, @shell.mix(speckle, @speckles(round) * (0.25 + clear_of_number * 0.6)) * light)
  coat.fill(max(@crack(at), edge), ink, 0.7)
  coat.blur(paint.circle(at - vec2(-0.17, -0.23), 0.04), 0.09, white, 0.7)
  @paint_band(edit coat, round, edge)

  // From far away, the digits would only make the shell look dirty.
  if now.zoom * @size * @label.scale.y > 4.6 { coat.write(number) }
  coat.color
}

// A point, in units that put the shell's edge 1.0 from its center. The right end is the narrow one.
fn on_shell(at: Vec2) -> Vec2 {
  at / half_size / vec2(1, 1 - shading.clamp(at.x, -1, 1) * 0.24)
}

fn edge_of(round: Vec2) -> F32 { (round.length() - 1) * 0.46 }

// The speckles slide over the shell as the egg moves, and bunch up at its edge, so it seems to
// roll.
fn EggSprite.speckles(self, round: Vec2) -> F32 {
  on_surface = round * (1 + round.length_squared() * 0.35) - @at * 0.9 + vec2(@seed, 0)
  smoothstep(0.76, 0.84, noise(on_surface.rotate(vec2(4.2, 2.9))))
}

// Cracks zigzag inward from evenly scattered places on the edge.
fn EggSprite.crack(self, at: Vec2) -> F32 {
  var nearest: F32 = 1
  for k in 0..5 {
    along = at.rotate(direction(@seed + F32(k) * 2.4))
    zigzag = (fract(along.x * 7) - 0.5).abs() * 0.12 - 0.03
    distance = max((along.y - zigzag).abs() - along.x * 0.045 + 0.004, 0.2 - along.x)
    if F32(k) < @cracks { nearest = min(nearest, distance) }
  }

  nearest
}

fn EggSprite.paint_band(self, edit coat: Paint, round: Vec2, edge: F32) {
  along = fract(round.x.atan2(1e-6 - round.y) / tau) * @tests
  test = along.to_int_clamped(0, 64)
  word = if test < 32 { @failed[0] } else if test < 64 { @failed[1] } else { @failed[2] }
  if ((word >> (test % 32)) & 1) == 0 { return }
  gap = 0.012 - (0.5 - (fract(along) - 0.5).abs()) * 2.9 / max(@tests, 1)
  coat.fill(max(paint.outline(edge + 0.02, 0.048), gap), test_colors[test] * 0.8)
}
