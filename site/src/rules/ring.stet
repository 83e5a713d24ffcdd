// The chalk ring that eggs circle. It's where the press that's wanted next stands, or would be
// built.
import shading { Vec2 }
import ./layout
import ./mill { Mill }
import ./plans
import ./primes { Prime }

pub data Ring { prime: Prime, center: Vec2 }

// There's none while no egg is circling. With no room for the press, it's round the hopper.
pub fn Ring.of(mill: Mill) -> Ring? {
  prime = try mill.next_wanted()
  Ring { prime, center: plans.site_for(mill.plan, prime) else mill.plan.center(layout.hopper) }
}

pub fn Ring.has(self, at: Vec2) -> Bool { (at - @center).length() < layout.wheel_radius }
