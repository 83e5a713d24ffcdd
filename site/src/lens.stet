// Which part of the floor the window shows.
import shading { Camera2d, Vec2, vec2 }
import extra/gestures { Motion, Placement }
import ./rules/layout { Layout }
import ./rules/plans
import ./scene/shelf

const least_zoom = 4.0
const most_zoom = 160.0

// A mill of one wheel shouldn't fill the window.
const most_fitted_zoom = 46.0

// A wide mill and its crowd may not fit a phone at the least zoom that can be chosen by hand.
const least_fitted_zoom = 1.0

const wheel_margin = vec2(2.5, 2.5)
const site_margin = vec2(3.8, 4.4)

// `size` is the canvas's, in the page's pixels.
pub type Lens { pub size: Vec2 = vec2(1, 1), placement: Placement = Placement { scale: 30 } }

pub fn Lens.new() -> Lens { Lens {} }

pub fn Lens.zoom(self) -> F32 { F32(@placement.scale) }

pub fn Lens.camera(self) -> Camera2d {
  Camera2d { top_left: @to_floor(Vec2.zero()), size: @size / @zoom() }
}

pub fn Lens.to_floor(self, on_canvas: Vec2) -> Vec2 { (on_canvas - @origin()) / @zoom() }

fn Lens.origin(self) -> Vec2 { vec2(F32(@placement.x), F32(@placement.y)) }

pub fn Lens.follow(edit self, motion: Motion) {
  @placement.follow(motion, min_scale: min(least_zoom, @placement.scale), max_scale: most_zoom)
}

// The part of the canvas that's above the bins.
pub fn Lens.clear_size(self) -> Vec2 { @size - vec2(0, shelf.height_in(@size)) }

// Moves part of the way, from 0.0 to 1.0, toward showing the whole mill. That includes the site of
// the next press, with room for a dozen eggs to circle it, and each place in `crowd`.
pub fn Lens.frame(edit self, plan: Layout, crowd: [Vec2], part: F32) {
  var low = plan.center(layout.hopper)
  var high = low
  for _, wheel in plan.wheels {
    (low, high) = (low.min(wheel.at - wheel_margin), high.max(wheel.at + wheel_margin))
  }

  if plans.next_site(plan) is some(site) {
    (low, high) = (low.min(site - site_margin), high.max(site + site_margin))
  }

  for at in crowd { (low, high) = (low.min(at), high.max(at)) }
  fit = @clear_size() / (high - low)
  @approach(
    low.mix(high, 0.5),
    F64(min(fit.x, fit.y)).clamp(least_fitted_zoom, most_fitted_zoom),
    part,
  )
}

// Moves part of the way toward showing this place in the middle, at this zoom.
pub fn Lens.approach(edit self, center: Vec2, zoom: F64, part: F32) {
  middle = @clear_size() / 2
  new_center = @to_floor(middle).mix(center, part)
  scale = @placement.scale + (zoom - @placement.scale) * F64(part)
  origin = middle - new_center * F32(scale)
  @placement = Placement { x: F64(origin.x), y: F64(origin.y), scale }
}
