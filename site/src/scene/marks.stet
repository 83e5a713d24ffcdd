// Chalk marks on the board: a dashed ring or arrow, which says where something could go.
import math { tau }
import shading { Quad, Rgb, Rgba, Vec2, fract, noise, vec2 }
import ../rules/layout { wheel_radius }
import ./instant { Instant }
import ./numerals { Label, Numerals }
import ./paint { circle, outline, segment }

// An arrow has no radius, and a ring has `from` and `to` at its center.
pub data Mark { from: Vec2, to: Vec2, radius: F32, color: Rgb, label: Label }

pub fn Mark.ring(at: Vec2, radius: F32, color: Rgb, number: Int? = none) -> Mark {
  label = number.map(n => Label.fit(n, radius * 1.4, radius * 0.62)) else Label.blank()
  Mark { from: at, to: at, radius, color, label }
}

pub fn Mark.round_wheel(at: Vec2, color: Rgb) -> Mark { Mark.ring(at, wheel_radius + 0.25, color) }

pub fn Mark.arrow(from: Vec2, to: Vec2, color: Rgb) -> Mark {
  Mark { from, to, radius: 0, color, label: Label.blank() }
}

pub fn Mark.quad(self) -> Quad {
  if @radius > 0 { Quad.square(@to, @radius + 0.4) } else { Quad.stroke(@from, @to, 0.8) }
}

pub fn Mark.color_at(self, at: Vec2, now: Instant, numerals: Numerals) -> Rgba {
  var coat = now.paint()
  line = if @radius > 0 { @on_ring(at - @to, now) } else { @on_arrow(at, now) }
  distance = min(line - max(0.06, 1.3 / now.zoom), numerals.distance(@label, at - @to))
  coat.shadow(distance, 0.1)
  coat.fill(distance, @color, 0.72 + noise(at * 14) * 0.28)
  coat.color
}

fn Mark.on_ring(self, at: Vec2, now: Instant) -> F32 {
  dashes = shading.round(@radius * 4 + 4)
  along = fract(at.y.atan2(at.x + 1e-6) / tau * dashes - now.seconds * 0.8) - 0.5
  past_dash = max(along.abs() - 0.26, 0) * tau * @radius / dashes
  vec2(outline(circle(at, @radius), 0), past_dash).length()
}

fn Mark.on_arrow(self, at: Vec2, now: Instant) -> F32 {
  ahead = (@to - @from).normalize_or_zero()
  local = vec2((at - @to).dot(ahead), (at - @to).dot(ahead.perpendicular()).abs())
  past_dash = max((fract(local.x * 1.2 - now.seconds * 2) - 0.5).abs() - 0.26, 0) / 1.2
  shaft = vec2(segment(at, @from, @to), past_dash).length()
  min(shaft, segment(local, Vec2.zero(), vec2(-0.55, 0.42)))
}
