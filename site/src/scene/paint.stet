// What the shaders paint with. A shape is given as the distance to its edge, which is negative
// inside it, and shapes are laid over each other from back to front.
import shading { Rgb, Rgba, Vec2, black, saturate, smoothstep, srgb, transparent, vec2 }
import ../rules/bins { Bin }

pub const chalk = srgb(0xf2efe2)
pub const ink = srgb(0x2a1d16)
pub const brass = srgb(0xd9a94e)
pub const steel = srgb(0x9aa7ad)
pub const wood = srgb(0x8a5a34)
pub const alarm = srgb(0xff3b3b)
pub const amber = srgb(0xffa030)

// Shadows fall this way, for each unit that a thing stands above the board.
pub const shadow_fall = vec2(0.5, 0.85)

// A prime has its bin's color wherever it appears. style.css has the same colors.
pub table bin_hex(bin: Bin) -> u32 {
  :twos     => 0xff7a6b
  :threes   => 0xffa94d
  :fives    => 0xffe066
  :sevens   => 0x9be564
  :small    => 0x4fd8c4
  :middling => 0x62b6ff
  :large    => 0xb79bff
  :giant    => 0xff8fd0
}

pub fn color_of(prime: Int) -> Rgb { srgb(bin_hex(Bin.for_number(prime))) }

// `color` is premultiplied, and `pixel` is the size of one pixel in the shapes' units.
pub data Paint { pixel: F32, color: Rgba = transparent }

pub fn Paint.fill(edit self, distance: F32, color: Rgb, opacity: F32 = 1) {
  @wash(color, saturate(0.5 - distance / @pixel) * opacity)
}

// Thin dark lines look paler than they are, so ink is spread a little wider than its shape.
pub fn Paint.write(edit self, distance: F32) { @fill(distance - @pixel * 0.2, ink) }

pub fn Paint.blur(edit self, distance: F32, softness: F32, color: Rgb, opacity: F32) {
  @wash(color, smoothstep(softness, -softness, distance) * opacity)
}

pub fn Paint.shadow(edit self, distance: F32, softness: F32) {
  @blur(distance, softness, black, 0.6)
}

pub fn Paint.wash(edit self, color: Rgb, opacity: F32) {
  @color = @color.mix(color.opaque(), opacity)
}

pub fn circle(at: Vec2, radius: F32) -> F32 { at.length() - radius }

pub fn rounded_box(at: Vec2, half_size: Vec2, corner: F32) -> F32 {
  past = at.abs() - half_size + vec2(corner, corner)
  past.max(Vec2.zero()).length() + min(max(past.x, past.y), 0) - corner
}

pub fn segment(at: Vec2, from: Vec2, to: Vec2) -> F32 {
  span = to - from
  (at - from - span * saturate((at - from).dot(span) / max(span.length_squared(), 1e-6))).length()
}

// A line of this half-width along a shape's edge.
pub fn outline(distance: F32, half_width: F32) -> F32 { distance.abs() - half_width }

// How brightly a dome is lit, at a point that's 1.0 from its center at the rim.
pub fn dome_light(at: Vec2) -> F32 {
  height = saturate(1 - at.length_squared()).sqrt()
  0.42 + 0.66 * saturate(height * 0.78 - at.x * 0.3 - at.y * 0.55)
}
