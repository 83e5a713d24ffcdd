// The plan of the mill: where its wheels stand, and which tracks join them. Every wheel is a
// switch, which turns clockwise with eggs in its pockets, and most have a press at the hub.
// Lengths are in eggs, and y runs down.
import json { Json }
import math { tau }
import shading { Vec2, direction, saturate, vec2 }
import ./primes { Prime, largest_root }

pub const pocket_count = 8
pub const pocket_radius: F32 = 1.36
pub const wheel_radius: F32 = 1.92
pub const most_wheels = 150
pub const floor_reach = vec2(70, 50)

// Wheels stand far enough apart for an egg to wait on the track between them.
pub const least_spacing: F32 = 4.6

pub type WheelId = Int
pub const hopper: WheelId = 0

// Pocket 0 is on the right, and the others follow it clockwise.
pub type Pocket = Int where 0 <= it < pocket_count

// No egg could need a press for a prime beyond `largest_root`.
pub data Wheel { at: Vec2, press: Prime? = none } where (press?.value else 2) <= largest_root
pub Wheel is Json

// Eggs only roll one way along a track.
pub data Track { from: WheelId, to: WheelId }
pub Track is Json

// A track leaves from the pocket `exit` and ends at the pocket `entry`. It holds one egg in each of
// its slots.
pub data Course { exit: Pocket, entry: Pocket, start: Vec2, end: Vec2, slots: Int } where slots >= 1

pub table Refusal | reason: Str {
  too_close       | "That's too close to another wheel."
  off_the_floor   | "That's beyond the edge of the floor."
  too_many_wheels | "The mill has as many wheels as it can turn."
  no_such_wheel   | "That wheel has gone."
  same_wheel      | "A track has to lead to another wheel."
  already_laid    | "That track is already there."
  is_the_hopper   | "The hopper has to stay as it is."
}

pub type Layout {
  pub readonly wheels: Map<WheelId, Wheel>,
  pub readonly tracks: List<Track> = [],
  pub readonly next_id: WheelId = 1,
}
  claim @wheels.size <= 150
  claim @wheels.get(hopper) is some(wheel) and wheel.press is none
  claim every id, _ in @wheels { 0 <= id < @next_id }
  // Each wheel stands on the floor, and clear of the others.
  claim every _, wheel in @wheels { is_on_the_floor(wheel.at) }
  // allow(slow-guard): there are at most 150 wheels.
  claim every id, wheel in @wheels {
    every other_id, other in @wheels { id == other_id or not are_too_close(wheel.at, other.at) }
  }
  // A track always joins two wheels that are there.
  claim every track in @tracks {
    @wheels.has(track.from) and @wheels.has(track.to) and track.from != track.to
  }
  // No track is laid twice.
  // allow(slow-guard): it stops at the first repeat, and only so many tracks can join 150 wheels.
  claim every later in 0..@tracks.size {
    every earlier in 0..later { @tracks[earlier] != @tracks[later] }
  }
  // A change that's refused leaves the layout as it was.
  claim every method { succeeds or identical(self, old self) }

// A layout that's read is refused unless it obeys those claims.
pub Layout is Json

pub fn Layout.new(hopper_at: Vec2) -> Layout {
  require is_on_the_floor(hopper_at)

  var wheels = Map<WheelId, Wheel>()
  wheels[hopper] = Wheel { at: hopper_at }
  Layout { wheels }
}

// ## Building

// Whether every other wheel is as it was.
spec fn Layout.differs_only_at(self, earlier: Layout, changed: WheelId) -> Bool {
  every id: WheelId {
    id == changed or identical(@wheels.get(id), earlier.wheels.get(id))
  }
}

pub fn Layout.add_wheel(edit self, at: Vec2, press: Prime?) -> WheelId {
  claim succeeds == (old @wheels.size < 150 and (old self).objection_to(at) is none)
  claim if succeeds { not (old @wheels).has(result) and @press_at(result) == press }
  claim if succeeds {
    @differs_only_at(old self, result) and identical(@center(result), at)
  }

  claim @tracks == old @tracks

  if @wheels.size >= most_wheels { fail Refusal.too_many_wheels }
  if @objection_to(at) is some(refusal) { fail refusal }
  @wheels[@next_id] = Wheel { at, press }
  @next_id += 1
  @next_id - 1
}

pub fn Layout.move_wheel(edit self, id: WheelId, to: Vec2) {
  claim succeeds == (old @wheels.has(id) and (old self).objection_to(to, ignoring: id) is none)
  claim if succeeds {
    identical(@center(id), to) and @press_at(id) == (old self).press_at(id)
  }

  claim @differs_only_at(old self, id) and @tracks == old @tracks

  if @objection_to(to, ignoring: id) is some(refusal) { fail refusal }
  edit wheel = @wheels.get(id) else fail Refusal.no_such_wheel
  wheel.at = to
}

pub fn Layout.fit_press(edit self, id: WheelId, press: Prime?) {
  claim succeeds == (id != hopper and old @wheels.has(id))
  claim if succeeds {
    @press_at(id) == press and identical(@center(id), (old self).center(id))
  }

  claim @differs_only_at(old self, id) and @tracks == old @tracks

  if id == hopper { fail Refusal.is_the_hopper }
  edit wheel = @wheels.get(id) else fail Refusal.no_such_wheel
  wheel.press = press
}

pub fn Layout.remove_wheel(edit self, id: WheelId) {
  claim succeeds == (id != hopper) and @differs_only_at(old self, id)
  claim if succeeds { not @wheels.has(id) }
  claim every track in old @tracks { track.from == id or track.to == id or @tracks.has(track) }
  claim every track in @tracks { (old @tracks).has(track) }

  if id == hopper { fail Refusal.is_the_hopper }
  @wheels.retain((other, _) => other != id)
  @tracks.retain(track => track.from != id and track.to != id)
}

pub fn Layout.lay(edit self, track: Track) {
  spec has_both_ends = old (@wheels.has(track.from) and @wheels.has(track.to))
  claim succeeds == (has_both_ends and track.from != track.to and not old @tracks.has(track))
  claim if succeeds {
    @tracks == old @tracks + [track] and identical(@wheels, old @wheels)
  }

  if not @wheels.has(track.from) or not @wheels.has(track.to) { fail Refusal.no_such_wheel }
  if track.from == track.to { fail Refusal.same_wheel }
  if @tracks.has(track) { fail Refusal.already_laid }
  @tracks.push(track)
}

pub fn Layout.lift(edit self, track: Track) {
  claim every other: Track {
    @tracks.has(other) == (other != track and (old @tracks).has(other))
  }

  claim identical(@wheels, old @wheels)

  @tracks.retain(other => other != track)
}

// Where two routes are just as long, the order of the tracks decides. This puts them in an order
// that depends only on where their wheels stand, and not on when anything was built.
pub fn Layout.sort_tracks(edit self) {
  claim is_permutation(@tracks, old @tracks) and identical(@wheels, old @wheels)

  @tracks.sort_by(track => {
    (from, to) = (@wheels[track.from].at, @wheels[track.to].at)
    (from.x, from.y, to.x, to.y)
  })
}

// Why a wheel can't stand here, or none if it can.
pub fn Layout.objection_to(self, at: Vec2, ignoring: WheelId? = none) -> Refusal? {
  if not is_on_the_floor(at) { return :off_the_floor }
  if @wheels.any((id, wheel) => ignoring != id and are_too_close(wheel.at, at)) {
    return :too_close
  }

  none
}

fn is_on_the_floor(at: Vec2) -> Bool { at.x.abs() <= floor_reach.x and at.y.abs() <= floor_reach.y }

fn are_too_close(one: Vec2, other: Vec2) -> Bool {
  vec2(gap(one.x, other.x), gap(one.y, other.y)).length() < least_spacing
}

// Unlike with `abs`, the prover can see that this rounds the same whichever comes first.
fn gap(a: F32, b: F32) -> F32 {
  if a < b { b - a } else if b < a { a - b } else { 0 }
}

// ## Measuring

pub fn Layout.center(self, id: WheelId) -> Vec2 {
  (@wheels.get(id) else panic("there's no such wheel")).at
}

pub fn Layout.press_at(self, id: WheelId) -> Prime? { (try @wheels.get(id)).press }

pub fn Layout.wheel_with(self, prime: Prime) -> WheelId? {
  @wheels.keys().first_where(id => @press_at(id) == prime)
}

pub fn Layout.course(self, track: Track) -> Course {
  course_between(@center(track.from), @center(track.to))
}

// A track keeps to the left of the line between two hubs. So eggs peel off a wheel the way that it
// turns, and a track that comes back runs beside this one.
pub fn course_between(from: Vec2, to: Vec2) -> Course {
  heading = ((to.y - from.y).atan2(to.x - from.x) / tau * F32(pocket_count)).round()
  ahead = heading.to_int_clamped(-pocket_count, pocket_count)
  (exit, entry) = (pocket(ahead - 1), pocket(ahead - 3))
  (start, end) = (from + pocket_offset(F32(exit)), to + pocket_offset(F32(entry)))
  steps = ((end - start).length() + 0.25).to_int_clamped(2, 1000)
  Course { exit, entry, start, end, slots: steps - 1 }
}

pub fn pocket(turns: Int) -> Pocket { turns.floor_mod(pocket_count) }

// From the hub to a pocket, or to a place between two of them.
pub fn pocket_offset(pocket: F32) -> Vec2 {
  direction(pocket / F32(pocket_count) * tau) * pocket_radius
}

pub fn Course.distance_to(self, at: Vec2) -> F32 {
  span = @end - @start
  (at - @start - span * saturate((at - @start).dot(span) / span.length_squared())).length()
}

pub fn Layout.wheel_under(self, at: Vec2) -> WheelId? {
  @wheels.keys().first_where(id => (@center(id) - at).length() <= wheel_radius)
}

pub fn Layout.track_under(self, at: Vec2) -> Track? {
  nearest = try @tracks.min_by(track => @course(track).distance_to(at))
  if @course(nearest).distance_to(at) <= 0.7 { nearest } else { none }
}
