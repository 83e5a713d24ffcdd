// The shortest way along the tracks from each wheel to each press.
import ./layout { Course, Layout, Track, WheelId }
import ./primes { Prime }

part proofs/routes

// `first_track` is none when the press is on the wheel that the route starts from. `distance` is in
// beats.
pub data Route { wheel: WheelId, prime: Prime, distance: Int, first_track: Track? }

// About how long an egg rides a wheel on its way through.
const beats_on_a_wheel = 3

// Everything that the eggs need to know of a layout, worked out once each time that it changes.
pub type Network {
  pub readonly courses: Map<Track, Course>,
  routes: Map<WheelId, List<Route>> = Map(),
}

// Whether it has just this layout's tracks, and its routes lead to this layout's presses.
pub spec fn Network.is_of(self, plan: Layout) -> Bool {
  (every track: Track { @courses.has(track) == plan.tracks.has(track) })
    and (every wheel: WheelId { @routes.has(wheel) == plan.wheels.has(wheel) })
    and every _, routes in @routes {
      every route in routes { plan.press_at(route.wheel) == route.prime }
    }
}

pub spec fn Network.offers(self, route: Route) -> Bool {
  any _, routes in @routes { routes.has(route) }
}

// Whether each wheel has a route to every press that it can reach, and there's no shorter way.
pub spec fn Network.has_the_best_routes(self, plan: Layout) -> Bool {
  opaque

  (every track, course in @courses { identical(course, plan.course(track)) })
    and every start, routes in @routes { are_the_best(routes, start, plan, @courses) }
}

spec fn are_the_best(
  routes: [Route],
  start: WheelId,
  plan: Layout,
  courses: Map<Track, Course>,
) -> Bool {
  opaque

  (every route in routes {
    is_way(courses, start, route.wheel, route.distance, route.first_track)
  })
    and every end: WheelId {
      every way: Way {
        if plan.press_at(end) is not none
            and is_way(courses, start, end, way.distance, way.first_track) {
          (any route in routes { route.wheel == end })
            and every route in routes { route.wheel != end or route.distance <= way.distance }
        }
      }
    }
}

// Whether some tracks lead from `start` to `end` in this many beats, beginning with `first`. Each
// track takes a beat for each of its slots, and three for the wheel at its end.
spec fn is_way(
  courses: Map<Track, Course>,
  start: WheelId,
  end: WheelId,
  beats: Int,
  first: Track?,
) -> Bool {
  decreases beats
  claim if result { beats >= 0 and (first is none) == (beats == 0) }

  if beats <= 0 { return beats == 0 and end == start and first is none }
  any last, course in courses {
    before = beats - course.slots - 3
    last.to == end
      and if before <= 0 {
        before == 0 and last.from == start and first == last
      } else {
        is_way(courses, start, last.from, before, first)
      }
  }
}

pub fn Network.of(plan: Layout) -> Network {
  claim result.is_of(plan) and result.has_the_best_routes(plan)

  courses = Map.of(plan.tracks, track => (track, plan.course(track)))
  exits = exits_of(courses)
  var routes = Map<WheelId, List<Route>>()
  for id in plan.wheels.keys() {
    invariant every _, found in routes {
      every route in found { plan.press_at(route.wheel) == route.prime }
    }

    ways = explore(exits, id, proof_only(courses))
    found = routes_to_presses(plan, ways)
    prove are_the_best(found, id, plan, courses)
    routes[id] = found
  }

  Network { courses, routes }
}

pub fn Network.routes_from(self, wheel: WheelId) -> read List<Route> {
  claim @routes.get(wheel) == result

  @routes.get(wheel) else panic("there's no such wheel")
}

data Leg { track: Track, beats: Int }
data Way { distance: Int, first_track: Track? }

fn exits_of(courses: Map<Track, Course>) -> Map<WheelId, List<Leg>> {
  claim are_exits(result, courses)

  var exits = Map<WheelId, List<Leg>>()
  for track, course in courses {
    invariant every done, _ in courses { _rest.has(done) or has_exit(exits, done) }
    invariant are_legs(exits, courses)

    exits.get_or_insert(track.from, []).push(Leg { track, beats: course.slots + beats_on_a_wheel })
    prove has_exit(exits, track)
  }

  exits
}

// The best way to each wheel that can be reached. A wheel is looked at again whenever a shorter way
// to it turns up. `courses` is only there for the claims.
fn explore(
  exits: Map<WheelId, List<Leg>>,
  start: WheelId,
  courses: ProofOnly<Map<Track, Course>>,
) -> Map<WheelId, Way> {
  proved require are_exits(exits, courses)
  claim every end, way in result { is_way(courses, start, end, way.distance, way.first_track) }
  claim every end: WheelId {
    every way: Way {
      if is_way(courses, start, end, way.distance, way.first_track) {
        has_reached(result, end, way.distance)
      }
    }
  }

  var ways = Map<WheelId, Way>(), waiting = Deque<(WheelId, Way)>()
  waiting.push_back((start, Way { distance: 0, first_track: none }))
  while waiting.pop_front() is some((wheel, way)) {
    invariant every end, known in ways {
      is_way(courses, start, end, known.distance, known.first_track)
    }

    invariant every item in waiting.items() {
      is_way(courses, start, item.0, item.1.distance, item.1.first_track)
    }

    invariant will_reach(ways, waiting.items(), start, 0)
    invariant every track, course in courses {
      if ways.get(track.from) is some(known) {
        will_reach(ways, waiting.items(), track.to, known.distance + course.slots + 3)
      }
    }

    if ways.get(wheel) is some(known) and known.distance <= way.distance { continue }
    ways[wheel] = way
    legs = exits.get(wheel) else continue
    spec before = waiting.items()
    for k, leg in legs {
      invariant every item in waiting.items() {
        is_way(courses, start, item.0, item.1.distance, item.1.first_track)
      }

      invariant waiting.items().size == before.size + k
        and every i in 0..before.size { waiting.items()[i] == before[i] }
      invariant every done in 0..k {
        waiting.items()[before.size + done].0 == legs[done].track.to
          and waiting.items()[before.size + done].1.distance == way.distance + legs[done].beats
      }

      onward = Way {
        distance: way.distance + leg.beats,
        first_track: way.first_track else leg.track,
      }

      prove is_way(courses, start, leg.track.to, onward.distance, onward.first_track)
      waiting.push_back((leg.track.to, onward))
    }
  }

  prove every end: WheelId {
    every way: Way {
      if is_way(courses, start, end, way.distance, way.first_track) {
        has_reached(ways, end, way.distance)
      }
    }
  } by {
    no_way_is_shorter(courses, ways, start, end, way.distance, way.first_track)
  }

  ways
}

fn routes_to_presses(plan: Layout, ways: Map<WheelId, Way>) -> List<Route> {
  claim every route in result {
    plan.press_at(route.wheel) == route.prime
      and ways.get(route.wheel) == Way { distance: route.distance, first_track: route.first_track }
  }

  claim every end, _ in ways {
    plan.press_at(end) is none or any route in result { route.wheel == end }
  }

  var routes = List<Route>()
  for wheel, way in ways {
    prime = plan.press_at(wheel) else continue
    routes.push(Route { wheel, prime, distance: way.distance, first_track: way.first_track })
  }

  routes
}
