// Where the circling eggs belong. The first dozen go round the site of the press that's missing.
// More would hide the wheels there, so they go round a second center, in clear air nearby.
import math { tau }
import shading { Vec2, direction, vec2 }
import ../rules/layout { Layout, wheel_radius }
import ./instant { Instant }
import ./marks { Mark }
import ./paint

const inner_orbit: F32 = 3.0
const orbit_gap: F32 = 1.5
const eggs_in_inner_orbit = 12

// An egg hangs this far below its orbit, and its balloon floats above.
const sag = vec2(0, 0.7)

// Neither an egg nor its balloon reaches further than this from its orbit, even at their largest.
const overhang: F32 = 2.5

// The way to clear air is chosen for a crowd this wide, so that it doesn't change as one grows.
const usual_reach: F32 = 10

// Screens are wide, so the level ones come first, and win a tie.
const headings: List<Vec2> =
  List.filled_by(16, k => direction(F32(k) / 16 * tau)).sorted_by(way => way.y.abs())

// `overflow` is the second center, if there are more than a dozen eggs.
pub type Crowd { site: Vec2, size: Int, overflow: Vec2? }

pub fn Crowd.new(plan: Layout, site: Vec2, size: Int) -> Crowd {
  if size <= eggs_in_inner_orbit { return Crowd { site, size, overflow: none } }
  way = headings.min_by(it => distance_to_clear_air(plan, site, it, usual_reach))
    else panic("there are no headings")
  distance = distance_to_clear_air(plan, site, way, overflow_reach(size))
  Crowd { site, size, overflow: site + way * distance }
}

// How far a circle of this radius has to go from the site, to be past the first dozen eggs and
// every wheel in its way.
fn distance_to_clear_air(plan: Layout, site: Vec2, way: Vec2, radius: F32) -> F32 {
  var distance = inner_orbit + overhang + radius
  for _, wheel in plan.wheels {
    (ahead, aside) = ((wheel.at - site).dot(way), (wheel.at - site).dot(way.perpendicular()))
    overlap = (radius + wheel_radius).powi(2) - aside * aside
    if overlap > 0 { distance = max(distance, ahead + overlap.sqrt()) }
  }

  distance
}

fn overflow_reach(size: Int) -> F32 { Orbit.of(size - eggs_in_inner_orbit - 1).radius + overhang }

// Where an egg belongs, if this many older ones are circling.
pub fn Crowd.place_of(self, rank: Int, now: Instant) -> Vec2 {
  if @overflow is some(center) and rank >= eggs_in_inner_orbit {
    return center + in_orbit(rank - eggs_in_inner_orbit, @size - eggs_in_inner_orbit, now)
  }

  @site + in_orbit(rank, @size, now)
}

// The corners of a box that the first dozen eggs keep to.
pub fn Crowd.inner_corners(self) -> List<Vec2> {
  [@site + sag - inner_orbit, @site + sag + inner_orbit]
}

// The corners of a box that the others keep to, with their balloons.
pub fn Crowd.overflow_corners(self) -> List<Vec2> {
  center = @overflow else return []
  [center - overflow_reach(@size), center + overflow_reach(@size)]
}

// An arrow shows which press the others are waiting for.
pub fn Crowd.marks(self) -> List<Mark> {
  center = @overflow else return []
  tip = @site + (center - @site).normalize_or_zero() * (inner_orbit + 1.2)
  [Mark.arrow(center, tip, paint.chalk)]
}

// The eggs fill one orbit after another. `first` is the rank of the first egg in this one.
data Orbit { first: Int, room: Int, radius: F32 }

fn Orbit.of(rank: Int) -> Orbit {
  var first = 0, room = eggs_in_inner_orbit, radius = inner_orbit
  while rank >= first + room {
    (first, room, radius) = (first + room, room + 6, radius + orbit_gap)
  }

  Orbit { first, room, radius }
}

// They're spread evenly round each orbit.
fn in_orbit(rank: Int, count: Int, now: Instant) -> Vec2 {
  Orbit { first, room, radius } = Orbit.of(rank)
  share = F32(rank - first) / F32(min(room, count - first))
  direction(share * tau + now.seconds * 2.2 / radius) * radius + sag
}
