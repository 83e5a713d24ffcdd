import random
import shading { vec2 }
import ./baskets { Basket, read_list }
import ./classroom { Classroom }
import ./helpers { loop_of, prime }
import ./layout { Track, WheelId }
import ./presets { Preset }
import ./primes { Number }

pub fn run(plan: Layout, eggs: Eggs) -> Outcome {
  var trial = Trial.new(plan, eggs)
  while not trial.is_over() { _ = trial.beat() }
  trial.outcome()
}

// An egg's pieces in the order that they came off, and for a buried one, the rest and the reason.
fn told(fate: Fate) -> Text {
  match fate {
    :hatched(factors, _) => factors.pieces.map(it => "{it.value}").join(" ")
    :buried(egg, need) => {
      reason = need.map(it => "needs {it.value}") else "out of time"
      (egg.pieces.map(it => "{it.value}") + ["({egg.rest})", reason]).join(" ")
    }
  }
}

test "an egg hatches if the floor can finish it, and is buried if it circles" {
  plan = loop_of([2, 3])
  twelve = run(plan, [12])
  expect twelve.fates.map(told) == ["2 2 3"] and twelve.score.buried == 0
  expect twelve.score.slowest_easy?.number == 12 and twelve.score.slowest_hard is none

  mixed = run(plan, read_list("12, 70 7-9"))
  expect mixed.fates.map(told) == ["2 2 3", "2 (35) needs 5", "7", "2 2 2", "3 3"]
  expect mixed.score.buried == 1
}

test "a trial stops at 600 seconds, and buries the eggs that are left, poured or not" {
  Outcome { score, fates, .. } = run(loop_of([2, 3]), List.filled(200, 65_536))
  expect score.seconds == 600 and fates.size == 200
  expect score.buried == fates.count(fate => told(fate).ends_with("out of time")) > 100
  expect told(fates[199]) == "(65536) out of time"
  expect fates.any(fate => fate is :buried(egg, none) and not egg.pieces.is_empty())
}

test "the loop finds every needle, but the haystack holds them up" {
  score = run(Preset.one_loop.layout(), Basket.needles.eggs()).score
  expect (score.buried, score.seconds) == (0, 357)
  expect (score.slowest_easy?.seconds, score.slowest_hard?.seconds) == (225, 242)

  alone = run(Preset.one_loop.layout(), Basket.needles.eggs().filter(n => n % 2 == 1)).score
  expect alone.slowest_hard?.seconds == 56 and alone.slowest_easy is none
}

test "the top hundred are buried for want of the first press that's missing" {
  (preset, buried, missing) = each((Preset.spiral, 70, 37), (Preset.one_loop, 60, 47))
  Outcome { score, fates, .. } = run(preset.layout(), Basket.top_hundred.eggs())
  expect score.buried == buried
  expect fates.count(fate => fate is :buried(_, need) and need == prime(missing)) == buried
}

test "all 65 presses finish the top hundred, and a bare floor only 2 and 3" {
  Outcome { score, fates, .. } = run(Preset.whole_mill.layout(), Basket.top_hundred.eggs())
  expect score.buried == 0 and told(fates[90]) == "99991"
  expect told(fates[99]).split(' ').list().sorted().join(" ") == "2 2 2 2 2 5 5 5 5 5"

  bare = run(Preset.bare_floor.layout(), Basket.first_hundred.eggs())
  expect bare.score.buried == 97 and bare.fates[..3].map(told) == ["2", "3", "(4) needs 2"]
}

test "times are rounded up, and an egg's is counted from its own pouring" {
  expect [1, 3, 4, 1800].map(outcome.whole_seconds) == [1, 1, 2, 600]

  // Each of these is poured after one beat, and hatches in the next.
  Outcome { score, fates, .. } = run(Preset.bare_floor.layout(), [2, 3, 2, 3, 2, 3])
  expect fates.all(fate => fate is :hatched(_, 1)) and score.seconds == 3
  expect score.slowest_easy == outcome.Slowest { number: 2, seconds: 1 }
}

test "eggs go in just as they would from a teacher who's counting at top pace" {
  preset = each(Preset.spiral, Preset.one_loop, Preset.whole_mill)
  var trial = Trial.new(preset.layout(), List.filled_by(200, k => k + 2))
  var room = Classroom.new(:bare_floor, 1)
  room.rebuild(trial.mill.plan)
  (room.teacher.pour, room.teacher.pace) = (:counting, 180)
  while trial.mill.poured < 200 {
    expect trial.beat() == room.beat() and trial.mill.rollers == room.mill.rollers
  }
}

// ## Where the work went

fn work_of(plan: Layout, eggs: Eggs) -> (List<Int>, List<Int>) {
  work = run(plan, eggs).work
  (plan.wheels.keys().map(id => work.tests_at(id)), plan.tracks.map(track => work.load_on(track)))
}

test "each press counts its tests, and each track the eggs that it carried" {
  expect work_of(loop_of([2, 3]), [12]) == ([0, 2, 0], [1, 0, 0])
  expect work_of(loop_of([2, 3]), [70]) == ([0, 2, 1], [1, 1, 0])

  (tests, loads) = work_of(Preset.one_loop.layout(), Basket.needles.eggs())
  expect tests[1] == 497 and tests[14] == 20 and loads.all(load => load >= 100)
}

test "an egg that waits in a jam is counted once on each track" {
  expect work_of(helpers.row_of([2]), List.filled(14, 8)) == ([0, 28], [14])
}

// ## The order of building

// The same floor, with its wheels built and its tracks laid in these orders.
fn rebuilt(plan: Layout, wheels: [WheelId], tracks: [Track]) -> Layout {
  var again = Layout.new(plan.center(layout.hopper)), ids = Map<WheelId, WheelId>()
  for id in wheels {
    ids[id] = if id == layout.hopper {
      id
    } else {
      again.add_wheel(plan.center(id), plan.press_at(id))
    }
  }

  for track in tracks {
    again.lay(Track { from: ids[track.from], to: ids[track.to] })
  }

  again
}

// Wheels are matched by where they stand, since their ids differ.
fn expect_same_outcome(plan: Layout, other: Layout, eggs: Eggs) {
  (ours, theirs) = (run(plan, eggs), run(other, eggs))
  expect ours.score == theirs.score and ours.fates == theirs.fates

  twins = Map.of(plan.wheels.keys(), id => (id, other.wheel_under(plan.center(id)) else -1))
  for id, twin in twins { expect ours.work.tests_at(id) == theirs.work.tests_at(twin) }
  for track in plan.tracks {
    twin = Track { from: twins[track.from], to: twins[track.to] }
    expect ours.work.load_on(track) == theirs.work.load_on(twin)
  }
}

test "a track that's laid again, or a floor that's built backward, gives the same result" {
  set_time_limit(2m)
  (plan, eggs) = (each(Preset.spiral, Preset.whole_mill).layout(), Basket.needles.eggs())
  var relaid = copy plan
  relaid.lift(Track { from: 1, to: 2 })
  relaid.lay(Track { from: 1, to: 2 })
  expect_same_outcome(plan, relaid, eggs)
  expect_same_outcome(
    plan,
    rebuilt(plan, plan.wheels.keys().reversed(), plan.tracks.reversed()),
    eggs,
  )
}

// A square grid with few kinds of press, so that many routes are just as long as each other.
fn grid_floor(edit rng: random.Rng) -> Layout {
  var plan = Layout.new(vec2(0, 0))
  for k in 1..9 {
    _ = plan.add_wheel(vec2(F32(k % 3), F32(k / 3)) * 6, primes.press_primes[..4].get(rng.below(5)))
  }

  for from in 0..9 {
    for to in 0..9 {
      if from != to and rng.below(3) == 0 { plan.lay(Track { from, to }) }
    }
  }

  plan
}

type FewEggs = List<Number> where it.size <= 10

test "any floor gives the same result in any order of building" (seed: u16, more: FewEggs) {
  set_time_limit(2m)
  var rng = random.new(seed)
  plan = grid_floor(edit rng)
  var wheels = plan.wheels.keys(), tracks = copy plan.tracks
  rng.shuffle(edit wheels)
  rng.shuffle(edit tracks)
  expect_same_outcome(plan, rebuilt(plan, wheels, tracks), more + [64, 81, 210, 97, 48])
}
