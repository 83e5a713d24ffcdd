// The way that the class adds a press to any layout, on a spiral if there's room.
import math { pi }
import shading { Vec2, direction, vec2 }
import ./layout { Layout, Refusal, Track, WheelId }
import ./primes { Prime }
import ./routes { Network }

// ## The spiral

const step_along: F32 = 5.5
const lap_gap: F32 = 6.0
const straight: F32 = 16.6

// Places for wheels, on a spiral that's shaped like a running track so as to fill a wide screen.
pub const spiral_sites: List<Vec2> = walk_spiral()

fn walk_spiral() -> List<Vec2> {
  var sites: List<Vec2> = [on_spiral(0, 0)]
  for half_lap in 0..12 {
    for k in 0..2000 {
      at = on_spiral(half_lap, F32(k) / 1000)
      if (at - sites[sites.size - 1]).length() >= step_along { sites.push(at) }
    }
  }

  sites
}

// Each half lap is a straight, while `along` goes from 0 to 1, and then a bend, from 1 to 2.
fn on_spiral(half_lap: Int, along: F32) -> Vec2 {
  side: F32 = if half_lap % 2 == 0 { 1 } else { -1 }
  level = -lap_gap * F32((half_lap + 1) / 2)
  if along < 1 { return vec2((along - 0.5) * straight, level) * side }
  radius = lap_gap * F32(half_lap + 1) / 2
  (vec2(straight / 2, level + radius) + direction((along - 1.5) * pi) * radius) * side
}

// ## Adding a press

// A grid over the whole floor. One of its places is always free: taking every other row and column
// gives 165 of them, which are so far apart that no wheel can block two.
const spare_sites: List<Vec2> =
  List.filled_by(29 * 21, k => vec2(F32(k % 29), F32(k / 29)) * 5 - layout.floor_reach)

// The innermost place on the spiral that's still free, or else the spare one nearest the hopper.
pub fn next_site(plan: Layout) -> Vec2? {
  claim (result is none) == (plan.wheels.size == 150)
  claim if result is some(site) { plan.objection_to(site) is none }

  if plan.wheels.size >= layout.most_wheels { return none }
  first_free(spiral_sites, plan) else spare_site(plan)
}

fn spare_site(plan: Layout) -> Vec2 {
  hopper = plan.center(layout.hopper)
  nearest_first = spare_sites.sorted_by(site => (site - hopper).length())
  first_free(nearest_first, plan) else panic("149 wheels can't block every spare site")
}

fn first_free(sites: [Vec2], plan: Layout) -> Vec2? {
  sites.first_where(site => plan.objection_to(site) is none)
}

// Where the press for this prime stands, or else where the class would put it.
pub fn site_for(plan: Layout, prime: Prime) -> Vec2? {
  if plan.wheel_with(prime) is some(wheel) { plan.center(wheel) } else { next_site(plan) }
}

// Makes sure that eggs can get from the hopper to a press for this prime, by building one or by
// laying tracks to the one that's there.
pub fn provide(edit plan: Layout, prime: Prime) {
  network = Network.of(plan)
  routes = network.routes_from(layout.hopper)
  if routes.any(route => route.prime == prime) { return }
  wheel = plan.wheel_with(prime) else build_press(edit plan, prime)
  join(edit plan, wheel, [layout.hopper] + routes.map(route => route.wheel))
}

fn build_press(edit plan: Layout, prime: Prime) -> WheelId {
  claim succeeds == (old plan.wheels.size < 150)

  site = next_site(plan) else fail Refusal.too_many_wheels
  plan.add_wheel(site, prime)
}

// Lays a track in from the nearest of the neighbors, and one out to the next nearest. On the
// spiral, that leads inward, which is the way back for an egg that has skipped a busy press.
pub fn join(edit plan: Layout, wheel: WheelId, neighbors: [WheelId]) {
  at = plan.center(wheel)
  nearest = neighbors.filter(id => id != wheel).sorted_by(id => (plan.center(id) - at).length())
  is_second_close = nearest.size > 1 and (plan.center(nearest[1]) - at).length() < 1.5 * lap_gap
  way_out = Track { from: wheel, to: nearest[if is_second_close { 1 } else { 0 }] }
  plan.lay(Track { from: nearest[0], to: wheel })
  if not plan.tracks.has(way_out) { plan.lay(way_out) }
}
