// What a switch does: it chooses a press for an egg.
import ./egg { Egg }
import ./layout { WheelId }
import ./routes { Route }

// The nearest useful press with room. If all the useful ones are `full`, it's the nearest of those,
// since an egg has to go somewhere.
pub fn choose(egg: Egg, routes: [Route], full: Set<WheelId>) -> Route? {
  claim (result is none) == every route in routes { not egg.wants(route.prime) }
  claim if result is some(chosen) { routes.has(chosen) and egg.wants(chosen.prime) }
  claim if result is some(chosen) { not egg.failed.has(chosen.prime.value) }

  // A press with room is passed over only for another with room that's at least as near.
  claim if result is some(chosen) {
    every other in routes {
      if egg.wants(other.prime) and not full.has(other.wheel) {
        not full.has(chosen.wheel) and chosen.distance <= other.distance
      }
    }
  }

  claim if result is some(chosen) and full.has(chosen.wheel) {
    every other in routes {
      not egg.wants(other.prime) or chosen.distance <= other.distance
    }
  }

  var best: Route? = none
  for route in routes {
    if not egg.wants(route.prime) { continue }
    if best is some(rival) and not is_better(route, rival, full) { continue }
    best = route
  }

  best
}

fn is_better(route: Route, rival: Route, full: Set<WheelId>) -> Bool {
  if full.has(route.wheel) != full.has(rival.wheel) { return full.has(rival.wheel) }
  route.distance < rival.distance
}
