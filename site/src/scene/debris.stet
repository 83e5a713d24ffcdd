// What flies off when a hammer lands or an egg hatches. It's only for show.
import math { tau }
import shading { Quad, Rgb, Rgba, Vec2, direction, random, smoothstep, vec2 }
import ../rules/mill { Mill, News }
import ./eggs
import ./instant { Instant }
import ./motion
import ./paint { chalk, circle, outline }

type Shape = ring | shard | star | puff

// `age` goes from 0.0 to 1.0 over `seconds`.
pub data Speck {
  shape: Shape,
  at: Vec2,
  color: Rgb,
  radius: F32,
  seconds: F32,
  velocity: Vec2 = Vec2.zero(),
  spin: F32 = 0,
  age: F32 = 0,
}

pub type Debris { pub readonly specks: List<Speck> = [], seed: Int = 0 }

pub fn Debris.new() -> Debris { Debris {} }

pub fn Debris.hear(edit self, news: News, mill: Mill) {
  for hatching in news.hatchings {
    prime = hatching.factors.pieces.last() else continue
    @hatch(motion.spot_of(hatching.place, mill), eggs.gold, paint.color_of(prime.value))
  }

  for stroke in news.strokes {
    at = motion.spot_of(:anvil(stroke.wheel), mill)
    if stroke.cracked {
      @crack(at, eggs.shell_of(stroke.roller), paint.color_of(stroke.prime.value))
    } else {
      @thud(at)
    }
  }
}

// A test that fails only raises a little dust.
fn Debris.thud(edit self, at: Vec2) {
  for side in [vec2(-1, 0), vec2(1, 0)] {
    puff = Speck { shape: :puff, at: at + side * 0.55, color: chalk, radius: 0.3, seconds: 0.4 }
    @specks.push(Speck { ..puff, velocity: side * 1.6 })
  }
}

fn Debris.crack(edit self, at: Vec2, shell: Rgb, color: Rgb) {
  @specks.push(Speck { shape: :ring, at, color, radius: 1.7, seconds: 0.5 })
  @scatter(7, Speck { shape: :shard, at, color: shell, radius: 0.17, seconds: 0.8 })
}

fn Debris.hatch(edit self, at: Vec2, shell: Rgb, color: Rgb) {
  @specks.push(Speck { shape: :ring, at, color, radius: 2.2, seconds: 0.7 })
  @scatter(9, Speck { shape: :shard, at, color: shell, radius: 0.27, seconds: 1 })
  @scatter(10, Speck { shape: :star, at, color, radius: 0.4, seconds: 1.2 })
}

fn Debris.scatter(edit self, count: Int, speck: Speck) {
  for _ in 0..count {
    @seed += 3
    velocity = direction(random(@seed) * tau) * (2 + random(@seed + 1) * 4) - vec2(0, 1.5)
    @specks.push(Speck { ..speck, velocity, spin: random(@seed + 2) * 20 - 10 })
  }
}

pub fn Debris.advance(edit self, seconds: F32) {
  for edit speck in @specks {
    speck.age += seconds / speck.seconds
    if speck.shape == :ring { continue }
    speck.velocity = speck.velocity * (-3 * seconds).exp() + vec2(0, 4) * seconds
    speck.at += speck.velocity * seconds
  }

  @specks.retain(speck => speck.age < 1)
}

pub fn Speck.quad(self) -> Quad { Quad.square(@at, @radius * 1.1) }

pub fn Speck.color_at(self, on_floor: Vec2, now: Instant) -> Rgba {
  at = (on_floor - @at).rotate(direction(@spin * (1 + @age)))
  (left, size) = (1 - @age, @radius * smoothstep(1, 0.6, @age))
  var coat = now.paint()
  match @shape {
    :ring => coat.fill(
      outline(circle(at, shading.mix(@radius, 0.6, left * left)), 0.05 * @radius * left),
      @color,
      left,
    )
    :shard =>
      coat.fill(max(at.x.abs() * 0.9 + at.y * 0.5, -at.y) - size * 0.45, @color * (0.8 + at.x))
    :puff => coat.blur(circle(at, @radius * (0.3 + @age * 0.3)), 0.1, @color, left * 0.5)
    :star => {
      points = (at.x.abs().sqrt() + at.y.abs().sqrt()).powi(2)
      coat.fill((points - size) * 0.5, @color.mix(shading.white, 0.4))
    }
  }

  coat.color
}
