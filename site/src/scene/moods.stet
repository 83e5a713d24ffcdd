// What changes gradually about a wheel: it springs up when it's built, and glows while its press
// has no room.
import math { pi }
import shading { mix, sin }
import ../rules/layout { WheelId }
import ../rules/mill { Mill }

const seconds_to_rise: F32 = 0.5

// Both of these go from 0.0 to 1.0.
pub data Mood { risen: F32 = 0, crowding: F32 = 0 }

// It overshoots a little before it settles.
pub fn Mood.size(self) -> F32 { 0.1 + 0.9 * @risen + sin(@risen * pi) * 0.5 }

pub type Moods { by_wheel: Map<WheelId, Mood> }

// The wheels that are there from the start are already standing.
pub fn Moods.new(mill: Mill) -> Moods {
  Moods { by_wheel: Map.of(mill.plan.wheels.keys(), id => (id, Mood { risen: 1 })) }
}

pub fn Moods.of(self, wheel: WheelId) -> Mood { @by_wheel.get(wheel) else Mood {} }

// This takes real seconds, so that a wheel rises even while the mill is paused.
pub fn Moods.follow(edit self, mill: Mill, seconds: F32) {
  full = mill.full_presses()
  @by_wheel = Map.of(mill.plan.wheels.keys(), id => {
    Mood { risen, crowding } = @of(id)
    (
      id,
      Mood {
        risen: min(risen + seconds / seconds_to_rise, 1),
        crowding: mix(crowding, if full.has(id) { 1 } else { 0 }, 1 - (seconds * -4).exp()),
      },
    )
  })
}
