// An egg on its way through the mill: where it is, and where a switch has sent it.
import ./egg { Egg, Verdict }
import ./layout { Course, Layout, Pocket, Track, WheelId }
import ./primes { Number, Prime }
import ./routes { Route }
import ./steering

// A pocket, an anvil or a slot holds one egg. The air has room for any number: an egg is `circling`
// while it lacks a press, and `returning` while it floats back to the hopper.
pub type Place =
  | hopper
  | pocket(wheel: WheelId, pocket: Pocket)
  | anvil(wheel: WheelId)
  | slot(track: Track, slot: Int)
  | circling
  | returning

// `was` is its place a beat ago. `stalled` counts the beats since it last got anywhere, and going
// round a wheel doesn't count as that.
pub type Roller {
  pub readonly id: Int,
  pub readonly poured_at: Int,
  pub readonly egg: Egg,
  pub readonly errand: Route? = none,
  pub place: Place = :hopper,
  pub was: Place = :hopper,
  pub stalled: Size = 0,
}
  // No egg is ever on its way to a test that it has already failed, or that it has no need of.
  claim if @errand is some(route) { not @egg.failed.has(route.prime.value) }
  claim if @errand is some(route) { @egg.wants(route.prime) }

// Whether it's the same egg as an earlier one, which may since have had some tests.
pub spec fn Roller.grew_from(self, earlier: Roller) -> Bool {
  @id == earlier.id and @poured_at == earlier.poured_at and @egg.grew_from(earlier.egg)
}

// Whether it's the same egg, and nothing has changed but where it is and where it's going.
pub spec fn Roller.is_unchanged_from(self, earlier: Roller) -> Bool {
  @id == earlier.id and @poured_at == earlier.poured_at and identical(@egg, earlier.egg)
}

pub spec fn are_unchanged(rollers: [Roller], earlier: [Roller]) -> Bool {
  rollers.size == earlier.size
    and every k in 0..rollers.size { rollers[k].is_unchanged_from(earlier[k]) }
}

// Whether its place is in this layout, and the press that it's been sent to has the prime that it's
// been sent for.
pub spec fn Roller.is_in(self, plan: Layout, courses: Map<Track, Course>) -> Bool {
  @place.is_in(plan, courses)
    and if @errand is some(route) { plan.press_at(route.wheel) == route.prime }
}

pub spec fn Place.is_in(self, plan: Layout, courses: Map<Track, Course>) -> Bool {
  match self {
    :pocket(wheel, _) => plan.wheels.has(wheel)
    :anvil(wheel) => plan.press_at(wheel) is not none
    :slot(track, slot) => courses.get(track) is some(course) and 0 <= slot < course.slots
    :circling | :returning => true
    :hopper => false
  }
}

// What a press did to an egg.
pub data Stroke { roller: Int, wheel: WheelId, prime: Prime, cracked: Bool }

pub fn Roller.new(id: Int, number: Number, poured_at: Int) -> Roller {
  Roller { id, poured_at, egg: Egg.new(number) }
}

pub fn Roller.steer(edit self, routes: [Route], full: Set<WheelId>) {
  claim @errand == steering.choose(@egg, routes, full)

  @errand = steering.choose(@egg, routes, full)
}

pub fn Roller.drop_errand(edit self) { @errand = none }

// An egg is due the test that it came for, if it's on that press's anvil.
pub spec fn Roller.due_stroke(self) -> Stroke? {
  route = try @errand
  if @place != :anvil(route.wheel) { return none }
  cracked = @egg.rest % route.prime.value == 0
  Stroke { roller: @id, wheel: route.wheel, prime: route.prime, cracked }
}

// Whether it's an earlier egg with one more piece or one more failure if that was due a stroke, and
// otherwise with no change.
pub spec fn Roller.had_its_stroke(self, earlier: Roller) -> Bool {
  stroke = earlier.due_stroke() else return @is_unchanged_from(earlier)
  @grew_from(earlier)
    and @egg.pieces == earlier.egg.pieces + (if stroke.cracked { [stroke.prime] } else { [] })
    and @egg.failed.has(stroke.prime.value) == not stroke.cracked
}

pub fn Roller.strike(edit self) -> Stroke? {
  claim result == (old self).due_stroke() and @had_its_stroke(old self)
  claim if result is some(stroke) { not (old @egg).failed.has(stroke.prime.value) }
  claim if result is some(stroke) { stroke.cracked == (old @egg.rest % stroke.prime.value == 0) }

  route = try @errand
  if @place != :anvil(route.wheel) { return none }
  (wheel, prime) = (route.wheel, route.prime)
  @errand = none
  cracked = @egg.test(prime)
  Stroke { roller: @id, wheel, prime, cracked }
}

// Whether it's an earlier egg after one guess. It keeps its errand if that's still of use, and its
// place unless it was circling and needs no more tests.
pub spec fn Roller.had_guess(self, earlier: Roller, verdict: Verdict) -> Bool {
  is_released = earlier.place == :circling and @egg.is_proven()
  is_errand_of_use = earlier.errand is some(route) and @egg.wants(route.prime)
  @grew_from(earlier)
    and @egg.had_guess(earlier.egg, verdict)
    and @errand == (if is_errand_of_use { earlier.errand } else { none })
    and @place == (if is_released { :returning } else { earlier.place })
    and @stalled == (if is_released { 0 } else { earlier.stalled })
    and @was == earlier.was
}

pub fn Roller.guess(edit self, guess: Number) -> Verdict {
  proved require guess < @egg.rest
  claim result.guess == guess and @had_guess(old self, result)

  verdict = @egg.guess(guess)
  if @errand is some(route) and not @egg.wants(route.prime) { @errand = none }
  if @place == :circling and @egg.is_proven() { @advance_to(:returning) }
  verdict
}

pub fn Roller.advance_to(edit self, take place: Place) { (@place, @stalled) = (place, 0) }

// The wheel whose pocket it's in.
pub fn Roller.riding(self) -> WheelId? {
  if @place is :pocket(wheel, _) { wheel } else { none }
}

// Whether it's in a pocket of this wheel, and waiting for the press at its hub.
pub fn Roller.is_queued_at(self, wheel: WheelId) -> Bool {
  @riding() == wheel and @errand?.wheel == wheel
}

pub fn Roller.is_aloft(self) -> Bool { @place is :circling | :returning }
