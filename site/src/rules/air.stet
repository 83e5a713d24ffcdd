// Eggs that can't get on are lifted out by balloon, so that the mill never locks up. They keep
// their pieces and their memory, and start again from the hopper.
import ./layout
import ./roller { Place, Roller, are_unchanged }
import ./routes { Network }
import ./traffic { Occupancy }

// An egg that has got nowhere for this many beats is in a jam.
pub const patience = 96

// It takes this many beats to float back to the hopper.
pub const flight_beats = 12

// The claims here spell out their numbers, so that a change to a constant is noticed. A lap of a
// wheel takes 8 beats, and 96 beats are 32 seconds.
spec fn place_after_lifting(roller: Roller) -> Place {
  if roller.place is :circling | :returning { return roller.place }
  if roller.place is :pocket(..) and roller.errand is none and roller.stalled >= 8 {
    return :circling
  }

  if roller.stalled >= 96 { :returning } else { roller.place }
}

pub fn lift_the_stuck(edit rollers: [Roller]) {
  claim are_unchanged(rollers, old rollers)
  claim every k, roller in rollers { roller.place == place_after_lifting((old rollers)[k]) }
  claim every k, earlier in old rollers {
    rollers[k].errand == if rollers[k].place == earlier.place { earlier.errand } else { none }
  }

  claim every k, earlier in old rollers {
    rollers[k].stalled == if rollers[k].place == earlier.place { earlier.stalled } else { 0 }
  }

  claim every roller in rollers { roller.is_aloft() or roller.stalled < 96 }

  for edit roller in rollers {
    if roller.is_aloft() { continue }
    if is_lost(roller) and roller.stalled >= layout.pocket_count {
      roller.advance_to(:circling)
    } else if roller.stalled >= patience {
      roller.drop_errand()
      roller.advance_to(:returning)
    }
  }
}

// Whether its switch has found no press to send it to.
fn is_lost(roller: Roller) -> Bool { roller.riding() is not none and roller.errand is none }

// No egg lands while the hopper's wheel `is_reserved`.
pub fn bring_back(edit rollers: [Roller], network: Network, is_reserved: Bool) {
  proved require traffic.are_apart(rollers)
  claim are_unchanged(rollers, old rollers) and traffic.are_apart(rollers)
  claim every k, earlier in old rollers {
    rollers[k].errand == earlier.errand
      and (rollers[k].was == earlier.was or rollers[k].was == :hopper)
  }

  // An egg stops circling when the hopper has a route to a press that it needs, and only then.
  claim every k, earlier in old rollers {
    if earlier.place == :circling {
      rollers[k].place == if has_work(earlier, network) { :returning } else { :circling }
    }
  }

  // No other egg is touched, unless it has floated for 12 beats and drops onto the hopper's wheel.
  claim every k, earlier in old rollers {
    earlier.place == :circling
      or identical(rollers[k], earlier)
      or (earlier.place == :returning
        and earlier.stalled >= 12
        and not is_reserved
        and rollers[k].riding() == layout.hopper
        and rollers[k].stalled == 0)
  }

  var occupancy = Occupancy.of(rollers)
  for edit roller in rollers {
    invariant occupancy.holds(rollers)

    if roller.place == :circling and has_work(roller, network) {
      roller.advance_to(:returning)
    } else if roller.place == :returning and roller.stalled >= flight_beats and not is_reserved {
      _ = occupancy.drop_from_hopper(edit roller)
    }
  }
}

pub fn has_work(roller: Roller, network: Network) -> Bool {
  claim result == any route in network.routes_from(layout.hopper) { roller.egg.wants(route.prime) }

  network.routes_from(layout.hopper).any(route => roller.egg.wants(route.prime))
}
