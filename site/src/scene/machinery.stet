// Turns the mill into things to draw.
import shading { saturate }
import ../rules/layout { Track, Wheel, WheelId }
import ../rules/mill { Mill }
import ../rules/roller { Place, Roller }
import ../rules/work { Work }
import ./counts { CountSprite }
import ./eggs { EggSprite }
import ./hopper { HopperSprite }
import ./instant { Instant }
import ./moods { Mood, Moods }
import ./motion
import ./paint
import ./presses { PressSprite }
import ./tracks { TrackSprite }
import ./wheels { WheelSprite }

// The sprites are kept by what they stand for, so that each egg can leave its mark on them.
pub data Machinery {
  hopper: HopperSprite,
  ground: Level = Level {},
  bridges: Level = Level {},
  wheels: Map<WheelId, WheelSprite> = Map(),
  presses: Map<WheelId, PressSprite> = Map(),
  counts: List<CountSprite> = [],
}

pub data Level { tracks: Map<Track, TrackSprite> = Map(), eggs: List<EggSprite> = [] }

pub fn Machinery.of(mill: Mill, moods: Moods, now: Instant) -> Machinery {
  var parts = Machinery { hopper: HopperSprite { at: mill.plan.center(layout.hopper) } }
  for track, course in mill.network.courses {
    edit level = if tracks.is_bridge(course) { parts.bridges } else { parts.ground }
    level.tracks[track] = TrackSprite.of(course)
  }

  for id, wheel in mill.plan.wheels { parts.add_wheel(id, wheel, moods.of(id)) }
  for roller in mill.rollers {
    if not roller.is_aloft() { parts.add_egg(roller, mill, now) }
  }

  parts
}

// Shows where a trial's work went, on the layout that it was run on.
pub fn Machinery.show_work(edit self, work: Work, now: Instant) {
  heaviest = work.loads.values().max() else 0
  for track, edit sprite in @ground.tracks { sprite.show_load(work.load_on(track), heaviest) }
  for track, edit sprite in @bridges.tracks { sprite.show_load(work.load_on(track), heaviest) }
  for id, edit press in @presses {
    @counts.push(CountSprite.of(press.at, work.tests_at(id), now))
    if work.tests_at(id) == 0 { press.color = press.color.mix(paint.steel, 0.7) * 0.5 }
  }
}

fn Machinery.add_wheel(edit self, id: WheelId, wheel: Wheel, mood: Mood) {
  hub_color = wheel.press.map(prime => paint.color_of(prime.value)) else paint.brass
  @wheels[id] = WheelSprite { at: wheel.at, hub_color, crowding: mood.crowding, size: mood.size() }
  if wheel.press is some(prime) {
    @presses[id] = PressSprite { ..PressSprite.of(wheel.at, prime.value), size: mood.size() }
  }
}

fn Machinery.add_egg(edit self, roller: Roller, mill: Mill, now: Instant) {
  var egg = EggSprite.of(roller.egg, roller.id, motion.position_of(roller, mill, now))
  egg.size = 1 + now.remoteness() * 0.15
  if roller.place is :anvil(wheel) and edit @presses.get(wheel) is some(press) {
    press.drop = motion.hammer_drop(roller, now)
    egg.squash = saturate(press.drop * 2 - 1)
  }

  is_raised = @bridges.has(roller.place) or @bridges.has(roller.was)
  edit level = if is_raised { @bridges } else { @ground }
  level.eggs.push(egg)
  if roller.place is :slot(track, slot) and edit level.tracks.get(track) is some(sprite) {
    if slot == 0 and roller.stalled == 0 { sprite.signal = 1 - now.phase * now.phase }
    sprite.jam = max(sprite.jam, saturate((F32(roller.stalled) + now.phase - 3) / 6))
  }
}

fn Level.has(self, place: Place) -> Bool { place is :slot(track, _) and @tracks.has(track) }
