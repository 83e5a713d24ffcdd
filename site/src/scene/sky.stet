// Keeps track of where every egg appears. The rules give no position to one that's in the air, so
// here it drifts from wherever it was toward its orbit, or toward the hopper.
import shading { Vec2, direction, mix, saturate, smoothstep, srgb, vec2 }
import ../rules/air
import ../rules/layout
import ../rules/mill { Mill }
import ../rules/ring { Ring }
import ../rules/roller { Place, Roller }
import ./balloons { BalloonSprite }
import ./crowd { Crowd }
import ./eggs { EggSprite }
import ./instant { Instant }
import ./marks { Mark }
import ./motion
import ./numerals { Label }
import ./paint { alarm }

const golden_angle: F32 = 2.4
const homeward = srgb(0x4aa8e8)

pub type Sky {
  pub readonly positions: Map<Int, Vec2> = Map(),
  ring: Ring? = none,
  crowd: Crowd? = none,
}

pub fn Sky.new() -> Sky { Sky {} }

// `beats` is the time that has passed since the last call.
pub fn Sky.follow(edit self, mill: Mill, now: Instant, beats: F32) {
  hopper = mill.plan.center(layout.hopper)
  (circling, returning) = (ids_in(mill, :circling), ids_in(mill, :returning))
  @ring = Ring.of(mill)
  @crowd = @ring.map(ring => Crowd.new(mill.plan, ring.center, circling.size))
  @positions = Map.of(mill.rollers, roller => {
    position = if @crowd is some(crowd) and circling.find(roller.id) is some(rank) {
      @drift(roller, crowd.place_of(rank, now), 1 - (beats * -0.6).exp())
    } else if returning.find(roller.id) is some(rank) {
      @drift(roller, hopper + in_bunch(rank), saturate(beats * 2 / beats_to_hopper(roller, now)))
    } else {
      motion.position_of(roller, mill, now)
    }

    (roller.id, position)
  })
}

fn ids_in(mill: Mill, place: Place) -> List<Int> {
  mill.rollers.filter(roller => roller.place == place).map(roller => roller.id)
}

fn Sky.drift(self, roller: Roller, goal: Vec2, part: F32) -> Vec2 {
  (@positions.get(roller.id) else goal).mix(goal, part)
}

// An egg that has arrived goes on drifting, as those ahead of it drop in.
fn beats_to_hopper(roller: Roller, now: Instant) -> F32 {
  max(F32(air.flight_beats - roller.stalled) - now.phase, 1)
}

// Eggs wait over the hopper in a bunch, packed like a sunflower's seeds, with the next in the
// middle.
fn in_bunch(rank: Int) -> Vec2 {
  direction(F32(rank) * golden_angle) * (F32(rank).sqrt() * 0.9)
}

// Places that the view has to hold, if it's to show every circling egg and its balloon, both where
// they are and all the way round their orbits.
pub fn Sky.crowd_extent(self, mill: Mill, now: Instant) -> List<Vec2> {
  crowd = @crowd else return []
  eggs = ids_in(mill, :circling).filter_map(id => @positions.get(id)) + crowd.inner_corners()
  (top_left, bottom_right) = (vec2(-0.8, -2.1) * size_aloft(now), vec2(0.8, 0.7) * size_aloft(now))
  eggs.flat_map(at => [at + top_left, at + bottom_right]) + crowd.overflow_corners()
}

// From far away they're drawn larger, so that they can't be missed.
fn size_aloft(now: Instant) -> F32 { 1 + now.remoteness() * 0.5 }

pub data Aloft {
  eggs: List<EggSprite> = [],
  balloons: List<BalloonSprite> = [],
  marks: List<Mark> = [],
}

pub fn Sky.sprites(self, mill: Mill, now: Instant) -> Aloft {
  var aloft = Aloft {}
  for roller in mill.rollers {
    if roller.is_aloft() and @positions.get(roller.id) is some(at) { aloft.add(roller, at, now) }
  }

  if @ring is some(ring) {
    is_vacant = mill.plan.wheel_under(ring.center) is none
    number: Int? = if is_vacant { ring.prime.value } else { none }
    aloft.marks.push(
      Mark.ring(ring.center, layout.wheel_radius, alarm.mix(paint.chalk, 0.2), number: number)
    )
  }

  if @crowd is some(crowd) { aloft.marks.extend(crowd.marks()) }
  aloft
}

fn Aloft.add(edit self, roller: Roller, at: Vec2, now: Instant) {
  size = size_aloft(now)
  var egg = EggSprite { ..EggSprite.of(roller.egg, roller.id, at), height: 0.9, size }
  var balloon = BalloonSprite { at, color: homeward, label: Label.blank(), size: size * 0.8 }
  if roller.place == :circling and roller.egg.needs().first() is some(prime) {
    egg.halo = alarm.with_alpha(0.6 + (now.seconds * 5).sin() * 0.25)
    inflated = mix(0.3, 1, smoothstep(0, 2, F32(roller.stalled) + now.phase))
    balloon = BalloonSprite {
      at,
      color: alarm,
      label: Label.fit(prime.value, 0.98, 0.48),
      size: size * inflated,
    }
  }

  @eggs.push(egg)
  @balloons.push(balloon)
}
