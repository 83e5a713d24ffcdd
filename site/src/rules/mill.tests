import shading { vec2 }
import ./bins { Bin }
import ./egg { Egg }
import ./helpers { loop_of, prime, row_of }
import ./layout { Track }
import ./model
import ./presets { Preset }

// Runs the mill, and gathers all of its news.
fn run(edit mill: Mill, beats: Int) -> News {
  var all = News {}
  for _ in 0..beats {
    news = mill.beat()
    all.strokes.extend(news.strokes)
    all.hatchings.extend(news.hatchings)
  }

  all
}

fn binned(mill: Mill) -> List<Int> {
  Bin.all.flat_map(bin => mill.bins.pile(bin).top.map(prime => Int(prime.value)))
}

test "an egg is cracked by each press in turn, and skips the tests that it doesn't need" {
  var mill = Mill.new(row_of([2, 3, 11, 5, 7]))
  expect mill.pour(2 * 2 * 5 * 37)
  news = run(edit mill, 120)
  expect news.strokes.map(stroke => (Int(stroke.prime.value), stroke.cracked))
    == [(2, true), (2, true), (2, false), (3, false), (11, false), (5, true), (5, false)]
  expect binned(mill) == [2, 2, 5, 37]
  expect mill.rollers.is_empty()
}

test "a prime stays out of the bins until its last test" {
  var mill = Mill.new(row_of([2, 3, 5]))
  expect mill.pour(29)
  var strokes = 0
  while strokes < 3 {
    expect binned(mill).is_empty()
    strokes += mill.beat().strokes.size
  }

  _ = run(edit mill, 2)
  expect binned(mill) == [29] and mill.bins.pile(:small).count == 1
}

test "an egg lies on the anvil for two beats" {
  var mill = Mill.new(row_of([2])), beats_on_anvil = 0
  expect mill.pour(5)
  for _ in 0..40 {
    _ = mill.beat()
    beats_on_anvil += mill.rollers.count(roller => roller.place == :anvil(1))
  }

  expect beats_on_anvil == 2
}

test "2 and 3 need no press at all" {
  var mill = Mill.new(row_of([]))
  expect mill.pour(2) and mill.pour(3)
  _ = mill.beat()
  expect binned(mill) == [2, 3]
}

// How many eggs hatch in a minute or two, when powers of 2 are poured as fast as they'll go in.
fn output_of(presses: [Number]) -> Int {
  var mill = Mill.new(loop_of(presses))
  for _ in 0..400 {
    _ = mill.pour(1024)
    _ = mill.beat()
  }

  mill.hatched
}

test "a second press for a busy prime shares its work" {
  expect output_of([2, 2]) * 2 > output_of([2, 3]) * 3
}

test "an egg that needs a missing press circles until one is built and joined up" {
  var mill = Mill.new(row_of([2, 3]))
  expect mill.pour(2 * 35)
  _ = run(edit mill, 200)
  expect mill.rollers.map(roller => roller.place) == [:circling]
  expect mill.wanted() == [prime(5)] and binned(mill) == [2]

  var plan = row_of([2, 3, 5])
  plan.lift(Track { from: 2, to: 3 })
  mill.rebuild(plan)
  _ = run(edit mill, 50)
  expect mill.rollers.map(roller => roller.place) == [:circling]

  // It remembers that it failed 2 and 3, so it rolls straight past them.
  mill.rebuild(row_of([2, 3, 5]))
  expect run(edit mill, 100).strokes.map(stroke => stroke.prime) == [prime(5)]
  expect binned(mill) == [2, 5, 7] and mill.wanted().is_empty()
}

test "an egg whose track is taken up floats back to the hopper" {
  var mill = Mill.new(row_of([2]))
  expect mill.pour(4)
  while mill.rollers[0].place is not :slot(..) { _ = mill.beat() }
  mill.rebuild(row_of([]))
  expect mill.rollers[0].place == :returning
}

test "a small loop that's packed with eggs doesn't lock up" {
  var mill = Mill.new(loop_of([2, 3, 5, 7]))
  for k in 0..600 {
    _ = mill.pour(2 + k * 37 % 119)
    _ = mill.beat()
  }

  _ = run(edit mill, 1500)
  expect mill.poured > 60 and mill.hatched == mill.poured
}

// Pours numbers that keep the one press busy, until an egg that has had some tests is lifted out of
// the jam. Returns that egg as it was just before, and the beats that it had spent getting nowhere.
fn pour_until_jammed(edit mill: Mill) -> (Roller, Int) {
  var moved_at = Map<Int, Int>()
  for _ in 0..2000 {
    _ = mill.pour(2 * 3.pow(9))
    before = copy mill.rollers
    _ = mill.beat()
    for earlier in before {
      roller = mill.rollers.first_where(it => it.id == earlier.id) else continue
      if roller.place == :returning and not earlier.is_aloft() and earlier.egg.pieces.size > 0 {
        return (earlier, mill.beats - 1 - moved_at[roller.id])
      }

      is_going_round = roller.riding() is not none and roller.riding() == earlier.riding()
      if roller.place != earlier.place and not is_going_round { moved_at[roller.id] = mill.beats }
    }
  }

  panic("nothing jammed")
}

test "an egg is lifted after 32 seconds in a jam, and keeps its number, pieces and memory" {
  var mill = Mill.new(loop_of([2, 3]))
  (jammed, waited) = pour_until_jammed(edit mill)
  expect waited == 32 * beats_a_minute / 60
  expect jammed.egg.pieces == [prime(2)] and jammed.egg.failed == Set.of([2])
  expect mill.rollers.first_where(it => it.id == jammed.id)?.egg == jammed.egg

  // It goes back in through the hopper, and carries on from where it was.
  news = run(edit mill, 3000)
  tests = news.strokes.filter(stroke => stroke.roller == jammed.id).map(stroke => stroke.prime)
  expect tests == List.filled(8, prime(3))
  hatching = news.hatchings.first_where(it => it.roller == jammed.id) else panic("it never hatched")
  expect hatching.factors.number == 39_366
  expect hatching.factors.pieces == [prime(2)] + List.filled(9, prime(3))
}

// ## Guesses

test "a guess can finish an egg wherever it is, and it then hatches with no more tests" {
  // It fails 2 and 3, and circles for 5. That takes it through every kind of place.
  var mill = Mill.new(row_of([2, 3])), places = List<Place>()
  expect mill.pour(11 * 13)
  for _ in 0..60 {
    var guessed = copy mill
    places.push(mill.rollers[0].place)
    for guess in [2, 3, 13] { _ = guessed.guess(0, guess) }
    news = run(edit guessed, 20)
    expect news.strokes.is_empty() and news.hatchings.size == 1
    expect binned(guessed) == [13, 11]
    _ = mill.beat()
  }

  expect places.any(it => it is :slot(..)) and places.has(:anvil(2)) and places.has(:circling)
}

test "an egg under the hammer still gets its test after a guess, unless the guess has settled it" {
  (guess, tests) = each((2, 1), (5, 1), (3, 0), (11, 0))
  var mill = Mill.new(row_of([3]))
  expect mill.pour(5 * 11)
  while mill.rollers[0].place is not :anvil(_) { _ = mill.beat() }
  expect mill.guess(0, guess) is not none and mill.rollers[0].place == :anvil(1)
  expect run(edit mill, 60).strokes.size == tests
}

// ## Any mill, changed in any way while it runs

type SmallId = Int where 0 <= it <= 7
type SmallPrime = Int where 0 <= it <= 4

// A guess at random is seldom right, or a test that the egg needs, so those are drawn too.
type Guess = any(Number) | divisor(u8) | need(u8) | every_need

type Step =
  | pour(Number)
  | request(Number)
  | flood(Number)
  | wait(u8)
  | guess(egg: u8, Guess)
  | lay(SmallId, SmallId)
  | lift(SmallId, SmallId)
  | remove(SmallId)
  | fit(SmallId, SmallPrime?)
  | move(SmallId, i8)
  | build(SmallId, SmallPrime?)
  | undo

fn changed(take plan: Layout, step: Step) -> Layout {
  match step {
    :lay(from, to) => plan.lay(Track { from, to })
    :lift(from, to) => plan.lift(Track { from, to })
    :remove(id) => plan.remove_wheel(id)
    :fit(id, choice) => plan.fit_press(id, choice.map(k => primes.press_primes[k]))
    :move(id, y) => plan.move_wheel(id, vec2(F32(id) * 6 - 60, F32(y) / 4))
    :build(from, choice) => {
      at = vec2(F32(from) * 6 - 60, 6)
      to = plan.add_wheel(at, choice.map(k => primes.press_primes[k]))
      plan.lay(Track { from, to })
    }
    else => {}
  }

  plan
}

// Watches from outside, with its own record of what was poured, tested and cracked.
data Auditor {
  numbers: List<Int> = [],
  pieces: Map<Int, List<Int>> = Map(),
  failures: Set<(Int, Int)> = Set(),
  earlier_plans: List<Layout> = [],
  requests: List<Number> = [],
}

fn Auditor.pour(edit self, edit mill: Mill, number: Number) {
  if mill.pour(number) { @numbers.push(number) }
}

fn Auditor.beat(edit self, edit mill: Mill) {
  before = copy mill.rollers
  is_request_waiting = not @requests.is_empty()
  news = mill.beat(is_reserved: is_request_waiting)
  model.check_beat(before, news, mill, is_request_waiting)
  if is_request_waiting and mill.pour(@requests[0], is_request: true) {
    @numbers.push(@requests.remove(0))
  }

  for stroke in news.strokes {
    expect mill.plan.press_at(stroke.wheel) == stroke.prime
    expect not @failures.has((stroke.roller, stroke.prime.value))
    if stroke.cracked {
      @pieces.get_or_insert(stroke.roller, []).push(stroke.prime.value)
    } else {
      @failures.add((stroke.roller, stroke.prime.value))
    }
  }

  for hatching in news.hatchings {
    edit pieces = @pieces.get_or_insert(hatching.roller, [])
    var rest = @numbers[hatching.roller]
    for piece in pieces { rest /= piece }
    pieces.push(rest)
    expect hatching.factors.pieces.map(prime => Int(prime.value)) == pieces
  }

  on_floor = mill.rollers.filter(roller => not roller.is_aloft()).map(roller => roller.place)
  expect Set.of(on_floor).size == on_floor.size
  expect on_floor.all(place => exists(place, mill.plan, mill.network))
  expect Bin.all.sum(bin => mill.bins.pile(bin).count) == @pieces.values().sum(list => list.size)
}

fn Auditor.guess(edit self, edit mill: Mill, id: Int, guess: Number) {
  before = copy mill
  verdict = mill.guess(id, guess)
  pieces = model.check_guess(before, id, guess, verdict, mill)
  @pieces.get_or_insert(id, []).extend(pieces)
  if verdict is not none and pieces.is_empty() { @failures.add((id, guess)) }
}

fn guesses_at(egg: Egg, guess: Guess) -> List<Number> {
  needs: List<Number> = egg.needs().map(prime => prime.value)
  (choices, choice) = match guess {
    :any(number) => return [number]
    :every_need => return needs
    :need(k) => (needs, k)
    :divisor(k) => (divisors_of(egg.rest), k)
  }

  if choices.is_empty() { [] } else { [choices[Int(choice) % choices.size]] }
}

fn divisors_of(number: Number) -> List<Number> {
  var divisors = List<Number>()
  for divisor in 2..=number {
    if number % divisor == 0 { divisors.push(divisor) }
  }

  divisors
}

fn Auditor.follow(edit self, edit mill: Mill, step: Step) {
  match step {
    :pour(number) => @pour(edit mill, number)
    :request(number) => @requests.push(number)
    :flood(number) => for k in 0..20 {
      @pour(edit mill, 2 + (number + k) % 160)
      @beat(edit mill)
    }
    :wait(beats) => for _ in 0..beats % 32 { @beat(edit mill) }
    :guess(choice, guess) => {
      if mill.rollers.is_empty() { return }
      roller = copy mill.rollers[Int(choice) % mill.rollers.size]
      for number in guesses_at(roller.egg, guess) { @guess(edit mill, roller.id, number) }
    }
    :undo => if @earlier_plans.pop() is some(plan) { mill.rebuild(plan) }
    else => {
      plan = changed(mill.plan, step) catch _ { return }
      @earlier_plans.push(mill.plan)
      mill.rebuild(plan)
    }
  }
}

// Random steps seldom keep a mill crowded for long enough to jam it.
test "a mill that's kept crowded follows the same rules" {
  set_time_limit(120s)
  var mill = Mill.new(each(Preset.spiral.layout(), loop_of([2, 3]), row_of([3, 2, 2])))
  var auditor = Auditor {}, longest_wait = 0
  for k in 0..800 {
    auditor.pour(edit mill, if k % 4 == 0 { 2 + k * 97 } else { 2 * 3.pow(k % 10) })
    auditor.beat(edit mill)
    for roller in mill.rollers {
      if not roller.is_aloft() { longest_wait = max(longest_wait, roller.stalled) }
    }
  }

  expect longest_wait == 96 and mill.hatched > 10
}

test "a crowded mill follows the same rules with a guess in every beat" {
  set_time_limit(120s)
  var mill = Mill.new(each(Preset.spiral.layout(), loop_of([2, 3]))), auditor = Auditor {}
  for k in 0..500 {
    auditor.pour(edit mill, 2 + k * 97 % 5000)
    choice = u8.wrap(k * 7)
    guess: Guess = [Guess.divisor(choice), :need(choice), :any(2 + k), :every_need][k % 4]
    auditor.follow(edit mill, :guess(choice, guess))
    auditor.beat(edit mill)
  }

  expect mill.hatched > 50
}

test "eggs never collide, repeat a failed test or lose a piece" (steps: List<Step>) {
  set_time_limit(120s)
  var mill = Mill.new(loop_of([2, 3, 2, 5, 7, 11])), auditor = Auditor {}
  auditor.follow(edit mill, :flood(100))
  for step in steps {
    auditor.follow(edit mill, step)
    auditor.beat(edit mill)
  }

  // Left alone, it hatches every egg that it has the presses for.
  for _ in 0..5000 {
    if auditor.requests.is_empty() and mill.rollers.all(roller => roller.place == :circling) {
      break
    }

    auditor.beat(edit mill)
  }

  reachable = mill.network.routes_from(layout.hopper).map(route => route.prime)
  for roller in mill.rollers {
    expect roller.place == :circling and not roller.egg.is_proven()
    expect not roller.egg.needs().any(need => reachable.has(need))
  }
}
