// Numbers that stay sharp at any size. Each digit is one stroke of a pen, and a texture holds how
// far each of its points is from that stroke.
import gpu
import graphics as g
import math { pi }
import shading { Vec2, direction, gray, vec2 }
import ./paint

// A digit is 1.0 high, and is centered in a cell of this size.
const cell = vec2(1.2, 1.6)
const cell_columns = 48
const cell_rows = 64
const advance: F32 = 0.8
const pen_radius: F32 = 0.1

// The texture holds distances up to this.
const reach: F32 = 0.3

pub type Numerals { atlas: g.Texture }

// A number that's been fitted into a box. `scale` is the size of a digit's units.
pub data Label { number: u32, digits: u32, scale: Vec2 }

pub fn Label.blank() -> Label { Label { number: 0, digits: 0, scale: vec2(1, 1) } }

pub fn Label.fit(number: Int, width: F32, height: F32) -> Label {
  digits = max(number, 1).ilog10() + 1

  // Long numbers are set in narrow digits, so that they needn't be so short.
  across = min(height, width / (F32(digits) * advance))
  Label { number: u32(number), digits: u32(digits), scale: vec2(across, min(height, across * 1.4)) }
}

data PenStroke { digit: Int, from: Vec2, to: Vec2 }

pub fn Numerals.new() -> Numerals {
  strokes = gpu.Buffer.of(pen_strokes())
  atlas = g.create_writable_texture(10 * cell_columns, cell_rows)
  atlas.fill((column, row) => {
    in_cell = vec2(F32(column % cell_columns) + 0.5, F32(row) + 0.5) / vec2(cell_columns, cell_rows)
    at = (in_cell - vec2(0.5, 0.5)) * cell
    var nearest = reach
    for stroke in strokes.items() {
      if stroke.digit != column / cell_columns { continue }
      nearest = min(nearest, paint.segment(at, stroke.from, stroke.to))
    }

    gray(reach - nearest).opaque()
  })

  Numerals { atlas }
}

fn pen_strokes() -> List<PenStroke> {
  var strokes = List<PenStroke>()
  for digit in 0..10 {
    points = path_of(digit)
    for k in 1..points.size {
      strokes.push(PenStroke { digit, from: points[k - 1], to: points[k] })
    }
  }

  strokes
}

// The distance to the label's ink, from a point that's measured from its center.
pub fn Numerals.distance(self, label: Label, at: Vec2) -> F32 {
  local = at / label.scale
  from_right = F32(label.digits) / 2 - local.x / advance
  if from_right < 0 or from_right >= F32(label.digits) or local.y.abs() > cell.y / 2 { return 1 }

  var shifted = label.number
  for place in 1..6 {
    if from_right >= F32(place) { shifted /= 10 }
  }

  in_cell = vec2((0.5 - shading.fract(from_right)) * advance, local.y) / cell + vec2(0.5, 0.5)
  nearness = @atlas.sample(vec2((F32(shifted % 10) + in_cell.x) / 10, in_cell.y)).r
  if nearness <= 0 { 1 } else { (reach - nearness - pen_radius) * label.scale.y }
}

fn path_of(digit: Int) -> List<Vec2> {
  match digit {
    0 => arc(0, 0, 0.25, 0.5, 0, 360)
    1 => [vec2(-0.17, -0.3), vec2(0.06, -0.5), vec2(0.06, 0.5)]
    2 => arc(0, -0.25, 0.23, 0.25, 190, 395) + [vec2(-0.24, 0.5), vec2(0.25, 0.5)]
    3 => arc(-0.02, -0.27, 0.23, 0.23, 210, 450) + arc(-0.02, 0.23, 0.26, 0.27, 270, 510)
    4 => [vec2(0.14, 0.5), vec2(0.14, -0.5), vec2(-0.27, 0.22), vec2(0.27, 0.22)]
    5 => [vec2(0.21, -0.5), vec2(-0.16, -0.5)] + arc(-0.02, 0.19, 0.26, 0.31, 228, 505)
    6 => arc(0.2, 0.16, 0.44, 0.66, 262, 180) + arc(0, 0.2, 0.24, 0.3, 180, 540)
    7 => [vec2(-0.24, -0.5), vec2(0.25, -0.5), vec2(-0.08, 0.5)]
    8 => arc(0, -0.27, 0.21, 0.23, 90, 450) + arc(0, 0.23, 0.25, 0.27, 270, 630)
    else => path_of(6).map(point => point * -1)
  }
}

// Part of an ellipse. The angles are in degrees, clockwise from the right.
fn arc(x: F32, y: F32, across: F32, down: F32, from: F32, to: F32) -> List<Vec2> {
  List.filled_by(25, k => {
    vec2(x, y) + direction(shading.mix(from, to, F32(k) / 24) * pi / 180) * vec2(across, down)
  })
}
