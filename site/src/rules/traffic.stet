// How eggs move in one beat. Each goes at most one place onward, and only to a place that's free.
import ./layout { Course, Layout, Pocket, Track, WheelId }
import ./roller { Place, Roller, are_unchanged }

// A press takes eggs from the left half of its wheel, and puts them back on the right half.
const intakes: [Pocket; 5] = [2, 3, 4, 5, 6]
const outlets: [Pocket; 5] = [0, 7, 1, 6, 2]

// The hammer falls in one beat and lifts in the next, so a press is half as fast as a track.
const beats_on_an_anvil = 2

// This counts the egg on the anvil, so there's always a free pocket for that one to get off into.
const most_on_a_wheel = layout.pocket_count

// The hopper leaves room on its wheel for eggs that are passing through, unless it has a request.
const most_under_the_hopper = 4

// The places that have an egg in them.
pub type Occupancy { taken: Set<Place> }

// Whether no two eggs share a pocket, an anvil or a slot.
pub spec fn are_apart(rollers: [Roller]) -> Bool {
  every one in 0..rollers.size {
    every other in 0..rollers.size {
      one == other or rollers[one].is_aloft() or rollers[one].place != rollers[other].place
    }
  }
}

// Whether the eggs are apart, and it has the place of each one that isn't in the air.
pub spec fn Occupancy.holds(self, rollers: [Roller]) -> Bool {
  are_apart(rollers) and every roller in rollers { roller.is_aloft() or @taken.has(roller.place) }
}

// Whether an egg has stayed put or gone to a place that was free, and has left the others' alone.
pub spec fn Occupancy.follows(self, earlier: Occupancy, from: Place, to: Place) -> Bool {
  (from == to or (not earlier.taken.has(to) and @taken.has(to)))
    and every place in earlier.taken { @taken.has(place) or (place == from and from != to) }
}

pub fn Occupancy.of(rollers: [Roller]) -> Occupancy {
  claim if are_apart(rollers) { result.holds(rollers) }

  Occupancy { taken: Set.of(rollers.map(roller => roller.place)) }
}

// An egg's wait only starts again when it gets somewhere, and going round a wheel doesn't count.
pub spec fn is_a_beat_on(roller: Roller, earlier: Roller, courses: Map<Track, Course>) -> Bool {
  roller.was == earlier.place
    and if roller.place == carried(earlier.place) {
      roller.stalled == earlier.stalled + 1 and roller.errand == earlier.errand
    } else {
      roller.stalled == 0 and is_a_step_on(roller, earlier, courses)
    }
}

spec fn carried(place: Place) -> Place {
  :pocket(wheel, pocket) = place else return place
  :pocket(wheel, if pocket == 7 { 0 } else { pocket + 1 })
}

// An egg only leaves a wheel for the track or the press that its switch chose, and it comes to the
// next switch with no errand.
spec fn is_a_step_on(roller: Roller, earlier: Roller, courses: Map<Track, Course>) -> Bool {
  if earlier.place is :slot(track, slot) {
    course = courses.get(track) else return false
    if slot + 1 >= course.slots {
      return roller.place == :pocket(track.to, course.entry) and roller.errand is none
    }
  }

  roller.errand == earlier.errand and match (earlier.place, roller.place) {
    (:pocket(wheel, pocket), :slot(track, 0)) => earlier.errand?.first_track == track
      and track.from == wheel
      and courses.get(track)?.exit == pocket
    (:pocket(wheel, _), :anvil(press)) => press == wheel and earlier.errand?.wheel == press
    (:anvil(press), :pocket(wheel, _)) => wheel == press and earlier.stalled >= 1
    (:slot(track, slot), :slot(same, next)) => same == track and next == slot + 1
    else => false
  }
}

pub spec fn are_a_beat_on(
  rollers: [Roller],
  earlier: [Roller],
  courses: Map<Track, Course>,
) -> Bool {
  are_unchanged(rollers, earlier)
    and every k in 0..rollers.size { is_a_beat_on(rollers[k], earlier[k], courses) }
}

// Eggs that move like that never leave the layout.
pub proof fn stay_in(
  plan: Layout,
  courses: Map<Track, Course>,
  rollers: [Roller],
  earlier: [Roller],
) {
  require are_a_beat_on(rollers, earlier, courses)
  require every track, _ in courses { plan.tracks.has(track) }
  require every roller in earlier { roller.is_in(plan, courses) }
  claim every roller in rollers { roller.is_in(plan, courses) }
}

spec fn has_rolled_under_the_hopper(roller: Roller) -> Bool {
  roller.was is :slot(..) and roller.riding() == layout.hopper
}

// While the hopper's wheel `is_reserved`, eggs wait at the ends of the tracks that lead to it.
pub fn move_all(edit rollers: [Roller], courses: Map<Track, Course>, is_reserved: Bool) {
  proved require are_apart(rollers)
  claim are_a_beat_on(rollers, old rollers, courses) and are_apart(rollers)
  claim every roller in rollers { not (is_reserved and has_rolled_under_the_hopper(roller)) }

  for k, edit roller in rollers {
    invariant every done in 0..k { is_a_beat_on(rollers[done], (old rollers)[done], courses) }

    turn_with_wheel(edit roller)
  }

  // An egg that takes a track or an anvil does so in place of turning with its wheel.
  var occupancy = Occupancy.of(rollers)
  for k in order_on_tracks(rollers, courses) {
    invariant are_a_beat_on(rollers, old rollers, courses) and occupancy.holds(rollers)

    occupancy.roll_along(edit rollers[k], courses, is_reserved)
  }

  for edit roller in rollers {
    invariant are_a_beat_on(rollers, old rollers, courses) and occupancy.holds(rollers)

    occupancy.leave_by_track(edit roller, courses)
  }

  for edit roller in rollers {
    invariant are_a_beat_on(rollers, old rollers, courses) and occupancy.holds(rollers)

    occupancy.leave_anvil(edit roller)
  }

  for edit roller in rollers {
    invariant are_a_beat_on(rollers, old rollers, courses) and occupancy.holds(rollers)

    occupancy.mount_anvil(edit roller)
  }
}

// Drops an egg from the hopper into a pocket of its wheel. Returns false if there's no room.
pub fn Occupancy.drop_from_hopper(
  edit self,
  edit roller: Roller,
  is_request: Bool = false,
) -> Bool {
  claim roller.is_unchanged_from(old roller)
  claim @follows(old self, old roller.place, roller.place)
  claim result or any pocket: Pocket { (old @taken).has(:pocket(layout.hopper, pocket)) }
  claim if is_request and not result {
    every pocket: Pocket { (old @taken).has(:pocket(layout.hopper, pocket)) }
  }

  if not is_request and @load_on(layout.hopper) >= most_under_the_hopper { return false }
  pocket = @free_pocket(layout.hopper, [4, 3, 5, 2, 6, 1, 7, 0]) else return false
  roller.was = :hopper
  @move(edit roller, pocket)
}

fn turn_with_wheel(edit roller: Roller) {
  claim roller.place == carried(old roller.place)

  roller.was = roller.place
  roller.stalled += 1
  if roller.was is :pocket(wheel, pocket) {
    roller.place = :pocket(wheel, layout.pocket(pocket + 1))
  }
}

// Eggs at the front of a track move first, to make room for those behind. Where two tracks end at
// one pocket, it goes to the egg that has waited longer.
fn order_on_tracks(rollers: [Roller], courses: Map<Track, Course>) -> List<Int> {
  var queue = List<(Int, Int, Int)>()
  for k, roller in rollers {
    :slot(track, slot) = roller.place else continue
    queue.push((course_of(track, courses).slots - slot, -roller.stalled, k))
  }

  queue.sorted().map(((_, _, k)) => k)
}

fn Occupancy.roll_along(
  edit self,
  edit roller: Roller,
  courses: Map<Track, Course>,
  is_reserved: Bool,
) {
  :slot(track, slot) = roller.was else return
  course = course_of(track, courses)
  is_open = not (is_reserved and track.to == layout.hopper)
  if slot + 1 < course.slots {
    _ = @move(edit roller, :slot(track, slot + 1))
  } else if is_open and @load_on(track.to) < most_on_a_wheel {
    // The next switch makes up its own mind.
    if @move(edit roller, :pocket(track.to, course.entry)) { roller.drop_errand() }
  }
}

fn Occupancy.leave_by_track(edit self, edit roller: Roller, courses: Map<Track, Course>) {
  track = roller.errand?.first_track else return
  if roller.was == :pocket(track.from, course_of(track, courses).exit) {
    _ = @move(edit roller, :slot(track, 0))
  }
}

fn Occupancy.leave_anvil(edit self, edit roller: Roller) {
  :anvil(wheel) = roller.was else return
  if roller.stalled >= beats_on_an_anvil and @free_pocket(wheel, outlets) is some(outlet) {
    _ = @move(edit roller, outlet)
  }
}

fn Occupancy.mount_anvil(edit self, edit roller: Roller) {
  :pocket(wheel, pocket) = roller.was else return
  if roller.is_queued_at(wheel) and intakes.has(pocket) { _ = @move(edit roller, :anvil(wheel)) }
}

// Returns false, and leaves the egg where it is, if the place is taken.
fn Occupancy.move(edit self, edit roller: Roller, place: Place) -> Bool {
  if @taken.has(place) { return false }
  @taken.swap_remove(roller.place)
  @taken.add(place)
  roller.advance_to(place)
  true
}

fn Occupancy.free_pocket(self, wheel: WheelId, choices: [Pocket]) -> Place? {
  choices.map(pocket => Place.pocket(wheel, pocket)).first_where(place => not @taken.has(place))
}

fn Occupancy.load_on(self, wheel: WheelId) -> Int {
  claim result <= 1 or any pocket: Pocket { @taken.has(:pocket(wheel, pocket)) }

  var load = if @taken.has(:anvil(wheel)) { 1 } else { 0 }
  for pocket in 0..layout.pocket_count {
    if @taken.has(:pocket(wheel, pocket)) { load += 1 }
  }

  load
}

fn course_of(track: Track, courses: Map<Track, Course>) -> Course {
  courses.get(track) else panic("an egg is using a track that isn't there")
}
