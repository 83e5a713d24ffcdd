// Which eggs the switches choose for in a beat, and which presses they take to be full.
import ./layout { WheelId }
import ./roller { Roller, are_unchanged }
import ./routes { Network, Route }

// A press has no room once this many eggs are going round it, waiting for their turn.
const longest_queue = 2

// The claims here spell out their numbers, so that a change to a constant is noticed.
pub spec fn is_full(wheel: WheelId, rollers: [Roller]) -> Bool { waiting_for(wheel, rollers) >= 2 }

spec fn waiting_for(wheel: WheelId, rollers: [Roller]) -> Int {
  rollers.count(roller => is_waiting_for(wheel, roller))
}

spec fn is_waiting_for(press: WheelId, roller: Roller) -> Bool {
  roller.place is :pocket(wheel, _) and wheel == press and roller.errand?.wheel == press
}

// A switch chooses for each egg that has come onto its wheel, and thinks again about one that has
// gone all the way round without getting onto its track.
spec fn is_due_a_choice(roller: Roller) -> Bool {
  :pocket(wheel, _) = roller.place else return false
  route = roller.errand else return true
  route.wheel != wheel and roller.stalled % 8 == 0
}

// The nearest useful press with room, or else the nearest useful one.
spec fn has_the_best_errand(roller: Roller, routes: [Route], rollers: [Roller]) -> Bool {
  chosen = roller.errand else return every route in routes { not roller.egg.wants(route.prime) }
  routes.has(chosen) and every other in routes {
    if roller.egg.wants(other.prime) {
      if is_full(chosen.wheel, rollers) {
        is_full(other.wheel, rollers) and chosen.distance <= other.distance
      } else {
        is_full(other.wheel, rollers) or chosen.distance <= other.distance
      }
    }
  }
}

// `rollers` has every egg as it stood when this one's turn came.
spec fn had_its_turn(roller: Roller, earlier: Roller, rollers: [Roller], network: Network) -> Bool {
  opaque

  if earlier.place is :pocket(wheel, _) and is_due_a_choice(earlier) {
    has_the_best_errand(roller, network.routes_from(wheel), rollers)
  } else {
    roller.errand == earlier.errand
  }
}

// Whether it's on a wheel that has no route to any press that it needs.
pub spec fn is_stranded(roller: Roller, network: Network) -> Bool {
  roller.place is :pocket(wheel, _)
    and every route in network.routes_from(wheel) { not roller.egg.wants(route.prime) }
}

pub fn steer_all(edit rollers: [Roller], network: Network) {
  claim are_unchanged(rollers, old rollers)
  claim every k, earlier in old rollers {
    rollers[k].place == earlier.place and rollers[k].stalled == earlier.stalled
  }

  claim every k, roller in rollers {
    if roller.errand is some(route) { (old rollers)[k].errand == route or network.offers(route) }
  }

  claim every roller in rollers {
    if roller.place is :pocket(..) and roller.errand is none { is_stranded(roller, network) }
  }

  // The oldest egg goes first, and each choice allows for those that were made before it.
  claim every k, earlier in old rollers {
    had_its_turn(rollers[k], earlier, rollers[..k] + (old rollers)[k..], network)
  }

  var queues = Queues.of(rollers)
  for k in 0..rollers.size {
    invariant identical(rollers[k..], (old rollers)[k..])

    // The queues' lengths keep up with each choice.
    invariant every wheel: WheelId { queues.length_at(wheel) == waiting_for(wheel, rollers) }
    invariant every done in 0..k {
      had_its_turn(
        rollers[done],
        (old rollers)[done],
        rollers[..done] + (old rollers)[done..],
        network,
      )
    }

    spec before = rollers
    prove identical(before, rollers[..k] + (old rollers)[k..])
    queues.give_turn(edit rollers[k], network, proof_only(rollers))
    prove every done in 0..=k { identical(rollers[..done], before[..done]) }
  }
}

// The code never reads `rollers`, which is only there for the claims.
fn Queues.give_turn(
  edit self,
  edit roller: Roller,
  network: Network,
  rollers: ProofOnly<List<Roller>>,
) {
  proved require every wheel: WheelId { @length_at(wheel) == waiting_for(wheel, rollers) }
  claim had_its_turn(roller, old roller, rollers, network)
  claim if roller.place is :pocket(..) and roller.errand is none { is_stranded(roller, network) }
  claim if roller.errand is some(route) { old roller.errand == route or network.offers(route) }
  claim every wheel: WheelId {
    @length_at(wheel) - Int(is_waiting_for(wheel, roller))
      == (old self).length_at(wheel) - Int(is_waiting_for(wheel, old roller))
  }

  wheel = roller.riding() else return
  has_lapped = roller.stalled % layout.pocket_count == 0
  if roller.errand is none or (has_lapped and not roller.is_queued_at(wheel)) {
    roller.steer(network.routes_from(wheel), @full)
    @count(roller)
  }
}

pub fn full_presses(rollers: [Roller]) -> Set<WheelId> {
  claim every wheel: WheelId { result.has(wheel) == is_full(wheel, rollers) }

  Queues.of(rollers).full
}

type Queues { lengths: Map<WheelId, Int> = Map(), full: Set<WheelId> = Set() }
  claim every wheel: WheelId { @full.has(wheel) == ((@lengths.get(wheel) else 0) >= 2) }

spec fn Queues.length_at(self, wheel: WheelId) -> Int { @lengths.get(wheel) else 0 }

fn Queues.of(rollers: [Roller]) -> Queues {
  claim every wheel: WheelId { result.length_at(wheel) == waiting_for(wheel, rollers) }

  var queues = Queues {}
  for roller in rollers { queues.count(roller) }
  queues
}

fn Queues.count(edit self, roller: Roller) {
  claim every wheel: WheelId {
    @length_at(wheel) == (old self).length_at(wheel) + Int(is_waiting_for(wheel, roller))
  }

  wheel = roller.riding() else return
  if not roller.is_queued_at(wheel) { return }
  edit length = @lengths.get_or_insert(wheel, 0)
  length += 1
  if length >= longest_queue { @full.add(wheel) }
}
