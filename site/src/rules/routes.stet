// The shortest way along the tracks from each wheel to each press.
import ./layout { Course, Layout, Track, WheelId }
import ./primes { Prime }

// `first_track` is none when the press is on the wheel that the route starts from. `distance` is in
// beats.
pub data Route { wheel: WheelId, prime: Prime, distance: Int, first_track: Track? }

// About how long an egg rides a wheel on its way through.
const beats_on_a_wheel = 3

// Everything that the eggs need to know of a layout, worked out once each time that it changes.
pub type Network {
  pub readonly courses: Map<Track, Course>,
  routes: Map<WheelId, List<Route>> = Map(),
}

// Whether it has just this layout's tracks, and its routes lead to this layout's presses.
pub spec fn Network.is_of(self, plan: Layout) -> Bool {
  (every track: Track { @courses.has(track) == plan.tracks.has(track) })
    and (every wheel: WheelId { @routes.has(wheel) == plan.wheels.has(wheel) })
    and every _, routes in @routes {
      every route in routes { route.is_in(plan) }
    }
}

pub spec fn Network.offers(self, route: Route) -> Bool {
  any _, routes in @routes { routes.has(route) }
}

spec fn Route.is_in(self, plan: Layout) -> Bool {
  plan.press_at(@wheel) == @prime and if @first_track is some(track) { plan.tracks.has(track) }
}

pub fn Network.of(plan: Layout) -> Network {
  claim result.is_of(plan)

  courses = Map.of(plan.tracks, track => (track, plan.course(track)))
  var exits = Map<WheelId, List<Leg>>()
  for track, course in courses {
    invariant every _, legs in exits {
      every leg in legs { courses.has(leg.track) }
    }

    exits.get_or_insert(track.from, []).push(Leg { track, beats: course.slots + beats_on_a_wheel })
  }

  var routes = Map<WheelId, List<Route>>()
  for id in plan.wheels.keys() {
    invariant every _, found in routes {
      every route in found { route.is_in(plan) }
    }

    ways = explore(exits, id)
    prove every _, way in ways {
      if way.first_track is some(track) { courses.has(track) }
    }

    routes[id] = routes_to_presses(plan, ways)
  }

  Network { courses, routes }
}

pub fn Network.routes_from(self, wheel: WheelId) -> read List<Route> {
  @routes.get(wheel) else panic("there's no such wheel")
}

data Leg { track: Track, beats: Int }
data Way { distance: Int, first_track: Track? }

spec fn Way.sets_out_from(self, start: WheelId, exits: Map<WheelId, List<Leg>>) -> Bool {
  track = @first_track else return true
  exits.get(start) is some(legs) and any leg in legs { leg.track == track }
}

// The best way to each wheel that can be reached. A wheel is looked at again whenever a shorter way
// to it turns up.
fn explore(exits: Map<WheelId, List<Leg>>, start: WheelId) -> Map<WheelId, Way> {
  claim every _, way in result { way.sets_out_from(start, exits) }

  var ways = Map<WheelId, Way>(), waiting = Deque<(WheelId, Way)>()
  waiting.push_back((start, Way { distance: 0, first_track: none }))
  while waiting.pop_front() is some((wheel, way)) {
    invariant every _, known in ways { known.sets_out_from(start, exits) }
    invariant every item in waiting.items() {
      item.1.sets_out_from(start, exits) and (item.1.first_track is not none or item.0 == start)
    }

    if ways.get(wheel) is some(known) and known.distance <= way.distance { continue }
    ways[wheel] = way
    legs = exits.get(wheel) else continue
    for leg in legs {
      onward = Way {
        distance: way.distance + leg.beats,
        first_track: way.first_track else leg.track,
      }

      waiting.push_back((leg.track.to, onward))
    }
  }

  ways
}

fn routes_to_presses(plan: Layout, ways: Map<WheelId, Way>) -> List<Route> {
  claim every route in result {
    plan.press_at(route.wheel) == route.prime
      and ways.get(route.wheel) == Way { distance: route.distance, first_track: route.first_track }
  }

  var routes = List<Route>()
  for wheel, way in ways {
    prime = plan.press_at(wheel) else continue
    routes.push(Route { wheel, prime, distance: way.distance, first_track: way.first_track })
  }

  routes
}
