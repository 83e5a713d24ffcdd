// The shortest way along the tracks from each wheel to each press.
import ./layout { Course, Layout, Track, WheelId }
import ./primes { Prime }

// `first_track` is none when the press is on the wheel that the route starts from. `distance` is in
// beats.
pub data Route { wheel: WheelId, prime: Prime, distance: Int, first_track: Track? }

// About how long an egg rides a wheel on its way through.
const beats_on_a_wheel = 3

// Everything that the eggs need to know of a layout, worked out once each time that it changes.
pub type Network {
  pub readonly courses: Map<Track, Course>,
  routes: Map<WheelId, List<Route>> = Map(),
}

pub fn Network.of(plan: Layout) -> Network {
  courses = Map.of(plan.tracks, track => (track, plan.course(track)))
  var exits = Map<WheelId, List<Leg>>()
  for track, course in courses {
    exits.get_or_insert(track.from, []).push(Leg { track, beats: course.slots + beats_on_a_wheel })
  }

  routes = Map.of(plan.wheels.keys(), id => (id, routes_to_presses(plan, explore(exits, id))))
  Network { courses, routes }
}

pub fn Network.routes_from(self, wheel: WheelId) -> read List<Route> {
  @routes.get(wheel) else panic("there's no such wheel")
}

data Leg { track: Track, beats: Int }
data Way { distance: Int, first_track: Track? }

// The best way to each wheel that can be reached. A wheel is looked at again whenever a shorter way
// to it turns up.
fn explore(exits: Map<WheelId, List<Leg>>, start: WheelId) -> Map<WheelId, Way> {
  var ways = Map<WheelId, Way>(), waiting = Deque<(WheelId, Way)>()
  waiting.push_back((start, Way { distance: 0, first_track: none }))
  while waiting.pop_front() is some((wheel, way)) {
    if ways.get(wheel) is some(known) and known.distance <= way.distance { continue }
    ways[wheel] = way
    legs = exits.get(wheel) else continue
    for leg in legs {
      onward = Way {
        distance: way.distance + leg.beats,
        first_track: way.first_track else leg.track,
      }

      waiting.push_back((leg.track.to, onward))
    }
  }

  ways
}

fn routes_to_presses(plan: Layout, ways: Map<WheelId, Way>) -> List<Route> {
  var routes = List<Route>()
  for wheel, way in ways {
    prime = plan.press_at(wheel) else continue
    routes.push(Route { wheel, prime, distance: way.distance, first_track: way.first_track })
  }

  routes
}
