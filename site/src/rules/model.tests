// A slow, plain account of one beat, to hold the mill against. The claims cover each part of a beat
// by itself, so this checks that they're all run, in order, and that eggs move when they can. An
// account of one guess follows it.
import ./egg { Verdict }
import ./layout { WheelId, hopper }
import ./mill { Mill, News }
import ./roller { Place, Roller }
import ./routes { Route }

// `before` has the eggs as they were before the beat that gave this news.
pub fn check_beat(before: [Roller], news: News, mill: Mill, is_request_waiting: Bool) {
  staying = before.filter(roller => not news.hatchings.any(it => it.roller == roller.id))
  errands = errands_after_steering(staying, mill)
  for k, earlier in staying {
    roller = mill.rollers[k]
    expect (roller.id, roller.egg.number) == (earlier.id, earlier.egg.number)
    if is_request_waiting and roller.riding() == hopper { expect earlier.riding() == hopper }
    if earlier.is_aloft() {
      check_flight(earlier, roller, mill, is_request_waiting)
    } else {
      is_lost = earlier.place is :pocket(..) and errands[k] is none
      expect roller.is_aloft() == (earlier.stalled >= if is_lost { 8 } else { 96 })
      if not roller.is_aloft() { check_move(earlier, roller, errands[k], mill) }
    }
  }
}

fn errands_after_steering(rollers: [Roller], mill: Mill) -> List<Route?> {
  var errands = rollers.map(roller => roller.errand)
  for k, roller in rollers {
    :pocket(wheel, _) = roller.place else continue
    if errands[k] is some(route) and (route.wheel == wheel or roller.stalled % 8 != 0) { continue }
    useful = mill.network.routes_from(wheel).filter(route => roller.egg.needs().has(route.prime))
    choice =
      useful.min_by(route => (waiting_at(route.wheel, rollers, errands) >= 2, route.distance))
    errands[k] = choice
  }

  errands
}

fn waiting_at(press: WheelId, rollers: [Roller], errands: [Route?]) -> Int {
  var waiting = 0
  for k, roller in rollers {
    if roller.riding() == press and errands[k]?.wheel == press { waiting += 1 }
  }

  waiting
}

fn is_taken(place: Place, mill: Mill) -> Bool { mill.rollers.any(roller => roller.place == place) }

fn load_on(wheel: WheelId, mill: Mill) -> Int {
  mill.rollers.count(roller => roller.riding() == wheel or roller.place == :anvil(wheel))
}

// An egg only stays in the air if it has nothing to do, no room to land, or a request ahead of it.
fn check_flight(earlier: Roller, roller: Roller, mill: Mill, is_request_waiting: Bool) {
  if earlier.place == :circling {
    needs = roller.egg.needs()
    has_work = mill.network.routes_from(hopper).any(route => needs.has(route.prime))
    expect roller.place == if has_work { :returning } else { :circling }
  } else if roller.is_aloft() {
    expect roller.place == :returning
    expect roller.stalled < 12 or load_on(hopper, mill) >= 4 or is_request_waiting
  } else {
    expect earlier.stalled >= 11 and roller.was == :hopper and load_on(hopper, mill) <= 4
  }
}

// An egg only waits if there's another in its way.
fn check_move(earlier: Roller, roller: Roller, errand: Route?, mill: Mill) {
  match earlier.place {
    :pocket(wheel, pocket) => {
      expect roller.errand == errand
      route = errand else return
      if route.first_track is some(track) {
        if pocket == mill.plan.course(track).exit { expect is_taken(:slot(track, 0), mill) }
      } else if 2 <= pocket <= 6 {
        expect is_taken(:anvil(wheel), mill)
      } else {
        expect roller.riding() == wheel
      }
    }
    :slot(track, slot) => if slot + 1 < mill.plan.course(track).slots {
      expect is_taken(:slot(track, slot + 1), mill)
    }
    else => {}
  }

  if roller.riding() is some(wheel) { expect load_on(wheel, mill) <= 8 }
}

// ## A guess

// `before` is the mill as it was before the guess. Returns the primes that should have come off.
pub fn check_guess(before: Mill, id: Int, guess: Int, verdict: Verdict?, mill: Mill) -> List<Int> {
  expect mill.plan == before.plan
  expect mill.rollers.filter(it => it.id != id) == before.rollers.filter(it => it.id != id)
  k = before.rollers.find_where(it => it.id == id and guess < it.egg.rest) else {
    expect verdict is none and mill.rollers == before.rollers
    return []
  }

  (earlier, roller) = (before.rollers[k], mill.rollers[k])
  var left: Int = earlier.egg.rest, times = 0
  while left >= guess { (left, times) = (left - guess, times + 1) }
  expect verdict?.remainder == left
  expect roller.egg.rest == if left == 0 { times } else { earlier.egg.rest }
  expect roller.egg.failed.has(guess) == (left != 0)

  needs = roller.egg.needs()
  is_done_circling = earlier.place == :circling and needs.is_empty()
  expect roller.place == if is_done_circling { :returning } else { earlier.place }
  is_still_needed = earlier.errand is some(route) and needs.has(route.prime)
  expect roller.errand == if is_still_needed { earlier.errand } else { none }
  if left == 0 { primes_of(guess) } else { [] }
}

fn primes_of(number: Int) -> List<Int> {
  for divisor in 2..number {
    if number % divisor == 0 { return [divisor] + primes_of(number / divisor) }
  }

  [number]
}
