// Where an egg is between one beat and the next.
import math { pi }
import shading { Vec2, sin, smoothstep, vec2 }
import ../rules/layout
import ../rules/mill { Mill }
import ../rules/roller { Place, Roller }
import ./instant { Instant }
import ./presses

// The point on the floor that a place stands for. Eggs in the air start and end at the hopper.
pub fn spot_of(place: Place, mill: Mill) -> Vec2 {
  match place {
    :pocket(wheel, pocket) => mill.plan.center(wheel) + layout.pocket_offset(F32(pocket))
    :anvil(wheel) => mill.plan.center(wheel) + presses.anvil
    :slot(track, slot) => {
      course = mill.network.courses.get(track) else panic("there's no such track")
      course.start.mix(course.end, F32(slot + 1) / F32(course.slots + 1))
    }
    :hopper | :circling | :returning => mill.plan.center(layout.hopper)
  }
}

pub fn position_of(roller: Roller, mill: Mill, now: Instant) -> Vec2 {
  (from, to) = (spot_of(roller.was, mill), spot_of(roller.place, mill))
  match (roller.was, roller.place) {
    (:pocket(wheel, pocket), :pocket(_, onward)) if onward != pocket =>
      mill.plan.center(wheel) + layout.pocket_offset(F32(pocket) + now.travel())

    // It has to be on the anvil before the hammer comes down.
    (_, :anvil(_)) => from.mix(to, smoothstep(0, 0.7, now.phase))
    (:hopper, _) => from.mix(to, now.travel()) - vec2(0, sin(now.phase * pi) * 0.5)
    else => from.mix(to, now.travel())
  }
}

// How far a hammer has fallen on this egg. It draws back while the egg arrives, lands on the beat,
// and then lifts.
pub fn hammer_drop(roller: Roller, now: Instant) -> F32 {
  if roller.errand is not none {
    return smoothstep(0.72, 1, now.phase) * 1.6 - smoothstep(0, 0.6, now.phase) * 0.6
  }

  if roller.stalled == 1 { smoothstep(0.8, 0.15, now.phase) } else { 0 }
}
