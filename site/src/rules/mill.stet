// The mill at work. It runs in beats, like a clock, and knows nothing of how it's drawn.
import ./air
import ./bins { Bin, Bins }
import ./egg { Factors, Verdict }
import ./layout { Layout, Pocket, WheelId }
import ./primes { Number, Prime }
import ./roller { Place, Roller, Stroke, are_unchanged }
import ./routes { Network }
import ./switches
import ./traffic { Occupancy }

// The mill's own time is counted in beats, at whatever speed they're shown.
pub const beats_a_minute = 180

pub type Mill {
  pub readonly plan: Layout,
  pub readonly network: Network,
  pub readonly rollers: List<Roller> = [],
  pub readonly bins: Bins,
  pub readonly poured: Int = 0,
  pub readonly hatched: Int = 0,
  pub readonly beats: Int = 0,
}
  // No egg is lost, and none comes from nowhere.
  claim @poured == @hatched + @rollers.size
  // Each egg has an id of its own, which is never given to another.
  claim every roller in @rollers { roller.id < @poured }
  claim every later in 0..@rollers.size {
    every earlier in 0..later { @rollers[earlier].id < @rollers[later].id }
  }
  // The switches' routes are never out of date, and nor is any egg's place or errand.
  claim @network.is_of(@plan) and @network.has_the_best_routes(@plan)
  claim every roller in @rollers { roller.is_in(@plan, @network.courses) }
  // The picture draws an egg on its way from its last place, so that has to be there too.
  claim every roller in @rollers {
    roller.was == :hopper or roller.was.is_in(@plan, @network.courses)
  }
  // Two eggs never share a pocket, an anvil or a place on a track.
  claim traffic.are_apart(@rollers)
  // No egg is left in a jam for more than 96 beats, which is 32 seconds.
  claim every roller in @rollers { roller.is_aloft() or roller.stalled <= 96 }
  // No egg circles while the hopper has a route to a press that it needs.
  claim every roller in @rollers {
    roller.place != :circling or not air.has_work(roller, @network)
  }
  // Nor does one that needs no press at all, which would circle for ever.
  claim every roller in @rollers { roller.place != :circling or not roller.egg.is_proven() }
  claim every method { @grew_from(old self) }

// Whether each egg in it is either new, or was in the earlier mill and has kept its number, its
// pieces and its memory.
pub spec fn Mill.grew_from(self, earlier: Mill) -> Bool {
  @poured >= earlier.poured and every roller in @rollers {
    roller.id >= earlier.poured or any was in earlier.rollers { roller.grew_from(was) }
  }
}

// An egg whose last piece has been proved prime, and the number of beats that it took.
pub data Hatching { roller: Int, place: Place, factors: Factors, beats: Int }

spec fn Hatching.is_of(self, roller: Roller, now: Int) -> Bool {
  @roller == roller.id and @factors.came_from(roller.egg) and @beats == now - roller.poured_at
}

// What happened in one beat.
pub data News { strokes: List<Stroke> = [], hatchings: List<Hatching> = [] }

pub fn Mill.new(take plan: Layout) -> Mill {
  Mill { network: Network.of(plan), plan, bins: Bins.new() }
}

// Returns false if there's no room under the hopper. For a request, any free pocket is room.
pub fn Mill.pour(edit self, number: Number, is_request: Bool = false) -> Bool {
  claim result or any roller in old @rollers { roller.riding() == layout.hopper }
  claim if is_request and not result {
    every pocket: Pocket {
      any roller in old @rollers { roller.place == :pocket(layout.hopper, pocket) }
    }
  }

  claim @poured == old @poured + (if result { 1 } else { 0 })
  claim if result { @rollers.last()?.egg.number == number }
  claim identical(@rollers[..old @rollers.size], old @rollers) and identical(@bins, old @bins)

  var occupancy = Occupancy.of(@rollers), roller = Roller.new(@poured, number, @beats)
  if not occupancy.drop_from_hopper(edit roller, is_request) { return false }

  // The hopper's wheel is in every layout.
  prove roller.was == :hopper and roller.is_in(@plan, @network.courses)
  @rollers.push(roller)
  @poured += 1
  true
}

// If the hopper's wheel `is_reserved`, its free pockets are left free for a request.
pub fn Mill.beat(edit self, is_reserved: Bool = false) -> News {
  claim @poured == old @poured
  claim @hatched == old @hatched + result.hatchings.size

  // The eggs that were ready hatch, and the others stay.
  spec ready = (old @rollers).filter(roller => is_ready(roller))
  spec staying = (old @rollers).filter(roller => not is_ready(roller))
  claim result.hatchings.size == ready.size and @rollers.size == staying.size
  claim every k, hatching in result.hatchings { hatching.is_of(ready[k], @beats) }

  // An egg only changes by a stroke that's in the news.
  claim result.strokes == staying.filter_map(roller => roller.due_stroke())
  claim every k, roller in @rollers { roller.had_its_stroke(staying[k]) }

  // The press that gives a test is one for that prime.
  claim every stroke in result.strokes { @plan.press_at(stroke.wheel) == stroke.prime }

  // Each piece that's cracked off or hatched goes into its bin, once, and nothing else does.
  claim every bin: Bin {
    @bins.pile(bin).count
      == (old @bins).pile(bin).count + hatched_for(bin, ready) + cracked_for(bin, result.strokes)
  }

  // No egg is taken off the floor without cause.
  claim every k, roller in @rollers {
    if roller.is_aloft() { may_be_aloft(staying[k], @network) }
  }

  // An egg that stays on the floor has either got somewhere or waited just one beat more.
  claim every k, earlier in staying {
    if not earlier.is_aloft() and not @rollers[k].is_aloft() {
      @rollers[k].stalled == earlier.stalled + 1
        or (@rollers[k].stalled == 0 and @rollers[k].place != earlier.place)
    }
  }

  // No egg comes onto a wheel that's reserved.
  claim every k, roller in @rollers {
    if is_reserved and roller.riding() == layout.hopper {
      staying[k].riding() == layout.hopper and roller.stalled == staying[k].stalled + 1
    }
  }

  claim @beats == old @beats + 1 and identical(@plan, old @plan)

  @beats += 1
  hatchings = hatch_proven(edit @rollers, edit @bins, @beats)
  @hatched += hatchings.size
  strokes = strike_all(edit @rollers, edit @bins)
  prove every roller in @rollers { roller.is_in(@plan, @network.courses) }
  switches.steer_all(edit @rollers, @network)
  prove every roller in @rollers { roller.is_in(@plan, @network.courses) }
  air.lift_the_stuck(edit @rollers)
  prove every roller in @rollers { roller.is_aloft() or roller.stalled < 96 }
  prove every roller in @rollers { roller.is_in(@plan, @network.courses) }
  spec unmoved = @rollers
  traffic.move_all(edit @rollers, @network.courses, is_reserved)
  proof traffic.stay_in(@plan, @network.courses, @rollers, unmoved)
  prove every roller in @rollers { roller.was.is_in(@plan, @network.courses) }
  prove every roller in @rollers { roller.is_aloft() or roller.stalled <= 96 }
  air.bring_back(edit @rollers, @network, is_reserved)
  News { strokes, hatchings }
}

// Tries a guess on the egg with this id, at once and wherever it is. It's none if the egg isn't in
// the mill, or the guess isn't less than what's left of it.
pub fn Mill.guess(edit self, id: Int, guess: Number) -> Verdict? {
  claim (result is not none)
    == any roller in old @rollers { roller.id == id and guess < roller.egg.rest }
  claim if result is none { identical(self, old self) }

  // A right guess is never called wrong, nor a wrong one right.
  claim every earlier in old @rollers {
    if earlier.id == id and result is some(verdict) {
      verdict.guess == guess and (verdict.remainder == 0) == (earlier.egg.rest % guess == 0)
    }
  }

  // It changes that egg and the bins, and nothing else.
  claim identical(self, Mill { ..old self, rollers: @rollers, bins: @bins })
  claim @rollers.size == old @rollers.size
  claim every k, earlier in old @rollers {
    if earlier.id == id and result is some(verdict) {
      @rollers[k].had_guess(earlier, verdict)
    } else {
      identical(@rollers[k], earlier)
    }
  }

  // Each piece that's cracked off goes into its bin, once, and nothing else does.
  claim if result is some(verdict) {
    every bin: Bin {
      @bins.pile(bin).count
        == (old @bins).pile(bin).count + verdict.pieces.count(piece => bin.is_for(piece.value))
    }
  }

  k = try @rollers.find_where(roller => roller.id == id)
  if guess >= @rollers[k].egg.rest { return none }
  verdict = @rollers[k].guess(guess)
  for piece in verdict.pieces { @bins.add(piece) }
  verdict
}

// An egg floats back to the hopper if its place has gone, or if it no longer has to circle.
spec fn place_after_rebuilding(roller: Roller, plan: Layout, network: Network) -> Place {
  is_released = roller.place == :circling and air.has_work(roller, network)
  if is_released or not roller.place.is_in(plan, network.courses) {
    :returning
  } else {
    roller.place
  }
}

// Changes the layout while the mill runs.
pub fn Mill.rebuild(edit self, take plan: Layout) {
  claim are_unchanged(@rollers, old @rollers) and identical(@bins, old @bins)
  claim identical(@plan, old plan)
  claim every k, earlier in old @rollers {
    @rollers[k].place == place_after_rebuilding(earlier, @plan, @network)
  }

  // Building doesn't put off the lifting of an egg that's in a jam.
  claim every k, earlier in old @rollers {
    @rollers[k].stalled == if @rollers[k].place == earlier.place { earlier.stalled } else { 0 }
  }

  // No egg goes on by a route through the old layout, which may use a track that has gone.
  claim every roller in @rollers { roller.errand is none or roller.place is :anvil(_) }

  @network = Network.of(plan)
  @plan = plan
  for edit roller in @rollers {
    adjust(edit roller, @plan, @network)
    prove roller.is_in(@plan, @network.courses)
    prove roller.was == :hopper or roller.was.is_in(@plan, @network.courses)
  }
}

fn adjust(edit roller: Roller, plan: Layout, network: Network) {
  spec is_released = old roller.place == :circling and air.has_work(old roller, network)
  spec stays = exists(old roller.place, plan, network) and not is_released
  claim roller.place == if stays { old roller.place } else { :returning }
  claim roller.stalled == if stays { old roller.stalled } else { 0 }
  claim roller.errand is none or roller.place is :anvil(_)
  claim roller.was
    == if exists(old roller.was, plan, network) { old roller.was } else { roller.place }
  claim if roller.errand is some(route) { plan.press_at(route.wheel) == route.prime }

  // An egg that's under the hammer still gets its test, unless the press has been changed.
  is_under_hammer = roller.errand is some(route)
    and roller.place == :anvil(route.wheel)
    and plan.press_at(route.wheel) == route.prime
  if not is_under_hammer { roller.drop_errand() }
  if not exists(roller.place, plan, network) { roller.advance_to(:returning) }
  if roller.place == :circling and air.has_work(roller, network) { roller.advance_to(:returning) }
  if not exists(roller.was, plan, network) { roller.was = roller.place }
}

fn exists(place: Place, plan: Layout, network: Network) -> Bool {
  match place {
    :pocket(wheel, _) => plan.wheels.has(wheel)
    :anvil(wheel) => plan.press_at(wheel) is not none
    :slot(track, slot) => network.courses.get(track) is some(course) and slot < course.slots
    :hopper | :circling | :returning => true
  }
}

// The primes that circling eggs are waiting for, smallest first. Each egg asks for the smallest
// that it needs.
pub fn Mill.wanted(self) -> List<Prime> {
  // Nobody is asked for a press that eggs can already get to.
  claim every route in @network.routes_from(layout.hopper) { not result.has(route.prime) }

  // No circling egg is overlooked.
  claim every roller in @rollers {
    if roller.place == :circling and roller.egg.needs().first() is some(prime) { result.has(prime) }
  }

  circling = @rollers.filter(roller => roller.place == :circling)
  asked = Set.of(circling.filter_map(roller => roller.egg.needs().first()))
  primes.press_primes.filter(prime => asked.has(prime))
}

// The press that the panel asks for, that the ring is chalked for, and that the class builds next.
pub fn Mill.next_wanted(self) -> Prime? { @wanted().first() }

pub fn Mill.aloft(self) -> Int { @rollers.count(roller => roller.is_aloft()) }

pub fn Mill.full_presses(self) -> Set<WheelId> {
  claim every wheel: WheelId { result.has(wheel) == switches.is_full(wheel, @rollers) }

  switches.full_presses(@rollers)
}

// An egg hatches as soon as it's proven and on a wheel.
spec fn is_ready(roller: Roller) -> Bool { roller.place is :pocket(..) and roller.egg.is_proven() }

// An egg is only lifted after 96 beats in a jam, or after a lap of a wheel that has no route to any
// press that it needs.
spec fn may_be_aloft(roller: Roller, network: Network) -> Bool {
  roller.is_aloft()
    or roller.stalled >= 96
    or (roller.stalled >= 8 and switches.is_stranded(roller, network))
}

spec fn hatched_for(bin: Bin, ready: [Roller]) -> Int {
  ready.count(roller => bin.is_for(roller.egg.rest))
}

spec fn cracked_for(bin: Bin, strokes: [Stroke]) -> Int {
  strokes.count(stroke => stroke.cracked and bin.is_for(stroke.prime.value))
}

// An egg's last piece goes in a bin as it hatches.
fn hatch_proven(edit rollers: List<Roller>, edit bins: Bins, now: Int) -> List<Hatching> {
  spec ready = (old rollers).filter(roller => is_ready(roller))
  claim rollers.size + result.size == old rollers.size
  claim identical(rollers, (old rollers).filter(roller => not is_ready(roller)))
  claim result.size == ready.size and every k, hatching in result { hatching.is_of(ready[k], now) }
  claim every bin: Bin {
    bins.pile(bin).count == (old bins).pile(bin).count + hatched_for(bin, ready)
  }

  var hatchings = List<Hatching>()
  arrivals = replace(edit rollers, [])
  for at, roller in take arrivals {
    // The bins have the last piece of each egg that has hatched so far.
    invariant every bin: Bin {
      bins.pile(bin).count
        == (old bins).pile(bin).count
          + hatched_for(bin, (old rollers)[..at].filter(it => is_ready(it)))
    }

    if roller.riding() is not none and roller.egg.hatch() is some(factors) {
      if factors.pieces.last() is some(prime) { bins.add(prime) }
      beats = now - roller.poured_at
      hatchings.push(Hatching { roller: roller.id, place: roller.place, factors, beats })
    } else {
      rollers.push(roller)
    }
  }

  hatchings
}

fn strike_all(edit rollers: [Roller], edit bins: Bins) -> List<Stroke> {
  claim every k, roller in rollers { roller.had_its_stroke((old rollers)[k]) }
  claim every k, earlier in old rollers {
    rollers[k].place == earlier.place
      and rollers[k].stalled == earlier.stalled
      and (rollers[k].errand is none or rollers[k].errand == earlier.errand)
  }

  claim result == (old rollers).filter_map(roller => roller.due_stroke())
  claim every bin: Bin {
    bins.pile(bin).count == (old bins).pile(bin).count + cracked_for(bin, result)
  }

  var strokes = List<Stroke>()
  for edit roller in rollers {
    stroke = roller.strike() else continue
    if stroke.cracked { bins.add(stroke.prime) }
    strokes.push(stroke)
  }

  strokes
}
