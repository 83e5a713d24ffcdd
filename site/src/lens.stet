// Which part of the floor the window shows.
import shading { Camera2d, Vec2, vec2 }
import extra/gestures { Motion, Placement }

const least_zoom = 4.0

// A mill of one wheel shouldn't fill the window.
const most_fitted_zoom = 46.0

// `size` is the canvas's, in the page's pixels.
pub type Lens { pub size: Vec2 = vec2(1, 1), placement: Placement = Placement { scale: 30 } }

pub fn Lens.new() -> Lens { Lens {} }

pub fn Lens.zoom(self) -> F32 { F32(@placement.scale) }

pub fn Lens.camera(self) -> Camera2d {
  Camera2d { top_left: @to_floor(Vec2.zero()), size: @size / @zoom() }
}

pub fn Lens.to_floor(self, on_canvas: Vec2) -> Vec2 { (on_canvas - @origin()) / @zoom() }

fn Lens.origin(self) -> Vec2 { vec2(F32(@placement.x), F32(@placement.y)) }

// Moves part of the way, from 0.0 to 1.0, toward showing all of these places with a margin.
pub fn Lens.frame(edit self, places: [Vec2], margin: F32, part: F32) {
  var low = places.first() else return
  var high = low
  for place in places { (low, high) = (low.min(place), high.max(place)) }
  fit = @size / (high - low + vec2(2, 2) * margin)
  @approach(low.mix(high, 0.5), F64(min(fit.x, fit.y)).clamp(least_zoom, most_fitted_zoom), part)
}

fn Lens.approach(edit self, center: Vec2, zoom: F64, part: F32) {
  middle = @size / 2
  new_center = @to_floor(middle).mix(center, part)
  scale = @placement.scale + (zoom - @placement.scale) * F64(part)
  origin = middle - new_center * F32(scale)
  @placement = Placement { x: F64(origin.x), y: F64(origin.y), scale }
}
