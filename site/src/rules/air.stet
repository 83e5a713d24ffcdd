// Eggs that can't get on are lifted out by balloon, so that the mill never locks up. They keep
// their pieces and their memory, and start again from the hopper.
import ./layout
import ./roller { Roller, are_unchanged }
import ./routes { Network }
import ./traffic { Floor }

// An egg that has got nowhere for this many beats is in a jam.
pub const patience = 96

// It takes this many beats to float back to the hopper.
pub const flight_beats = 12

pub fn lift_the_stuck(edit rollers: [Roller]) {
  claim are_unchanged(rollers, old rollers)

  for edit roller in rollers {
    if roller.is_aloft() { continue }
    if is_lost(roller) and roller.stalled >= layout.pocket_count {
      roller.advance_to(:circling)
    } else if roller.stalled >= patience {
      roller.drop_errand()
      roller.advance_to(:returning)
    }
  }
}

// Whether its switch has found no press to send it to.
fn is_lost(roller: Roller) -> Bool { roller.riding() is not none and roller.errand is none }

pub fn bring_back(edit rollers: [Roller], network: Network) {
  claim are_unchanged(rollers, old rollers)

  var floor = Floor.of(rollers)
  for edit roller in rollers {
    if roller.place == :circling and has_work(roller, network) {
      roller.advance_to(:returning)
    } else if roller.place == :returning and roller.stalled >= flight_beats {
      _ = floor.drop_from_hopper(edit roller)
    }
  }
}

fn has_work(roller: Roller, network: Network) -> Bool {
  network.routes_from(layout.hopper).any(route => roller.egg.wants(route.prime))
}
