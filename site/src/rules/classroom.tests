import shading { vec2 }
import ./helpers { prime, row_of }
import ./layout { Layout, Track }
import ./mill { beats_a_minute }
import ./primes { press_primes }

fn run_minutes(edit room: Classroom, minutes: Int) {
  for _ in 0..minutes * beats_a_minute { _ = room.beat() }
}

test "left alone, the class grows the spiral into a whole mill, and eggs keep hatching" {
  set_time_limit(120s)
  var room = Classroom.new(:spiral, 1)
  run_minutes(edit room, 1)
  for _ in 0..60 {
    run_minutes(edit room, 1)
    expect room.tally.in_last_minute() >= 20
  }

  expect room.mill.network.routes_from(layout.hopper).size == 67
}

test "without the class, a lesson goes on with numbers that the mill can finish" {
  var room = Classroom.new(:spiral, 1)
  room.class_builds = false
  run_minutes(edit room, 10)
  expect room.mill.plan == Preset.spiral.layout()
  expect room.mill.wanted().map(prime => prime.value) == [37]
  expect room.tally.in_last_minute() >= 40
}

test "the teacher stops pouring hard numbers while the air is full" {
  var room = Classroom.new(:spiral, 1)
  (room.class_builds, room.teacher.pour) = (false, :anything)
  run_minutes(edit room, 6)
  poured = room.mill.poured
  run_minutes(edit room, 1)
  expect room.teacher.is_waiting(room.mill) and room.mill.poured == poured
}

// Eggs are circling for 5 and for 7, and nothing more is being poured.
fn short_of_presses(eggs: Int) -> Classroom {
  var room = Classroom.new(:bare_floor, 1)
  room.teacher.pace = 0
  room.rebuild(row_of([2, 3, 5]))
  room.ask_for(49)
  run_minutes(edit room, 1)
  room.rebuild(row_of([2, 3]))
  for _ in 1..eggs {
    room.ask_for(25)
    run_minutes(edit room, 1)
  }

  room
}

test "the class builds the smallest missing press first, and sooner if more eggs are circling" {
  (eggs, beats) = each((2, 58), (20, 40), (55, 12))
  var room = short_of_presses(eggs)
  expect room.mill.wanted() == [prime(5), prime(7)] and room.mill.aloft() == eggs

  room.class_builds = true
  for _ in 1..beats { _ = room.beat() }
  expect room.mill.plan == row_of([2, 3])
  _ = room.beat()
  expect room.mill.wanted() == [prime(7)]

  // It takes a while to notice the next one too.
  for _ in 1..12 { _ = room.beat() }
  expect room.mill.wanted() == [prime(7)]
  run_minutes(edit room, 10)
  expect room.mill.hatched == eggs
}

// Two rows of presses lead away from the hopper, with tracks both ways along each.
fn two_lines() -> Layout {
  var plan = Layout.new(vec2(-40, 0))
  for side in [-3, 3] {
    var last = layout.hopper
    for k, prime in press_primes[..1] + press_primes[..11] {
      wheel = plan.add_wheel(vec2(F32(k) * 5.5 - 35, F32(side)), prime)
      plan.lay(Track { from: last, to: wheel })
      plan.lay(Track { from: wheel, to: last })
      last = wheel
    }
  }

  plan
}

fn hatched_at_full_pace(plan: Layout) -> Int {
  var room = Classroom.new(:bare_floor, 1)
  room.rebuild(plan)
  room.teacher.pace = 180
  run_minutes(edit room, 10)
  room.mill.hatched
}

test "the arrangement matters: two lines beat the spiral, and that beats one long loop" {
  set_time_limit(120s)
  spiral = hatched_at_full_pace(Preset.spiral.layout())
  expect spiral > hatched_at_full_pace(Preset.one_loop.layout()) * 5 / 4
  expect hatched_at_full_pace(two_lines()) > spiral * 5 / 4
}

type Pause = Int where 0 <= it <= 3

test "every number that's asked for goes in once, in order, and ahead of the teacher's" (
  requests: List<(Number, Pause)>,
) {
  var room = Classroom.new(:bare_floor, 1), poured = List<Number>(), asked = List<Number>()
  (room.teacher.pour, room.teacher.pace) = (:anything, 180)
  for (number, beats) in requests {
    room.ask_for(number)
    asked.push(number)
    for _ in 0..beats { note_request(edit room, edit poured, asked) }
  }

  for _ in 0..requests.size * 10 { note_request(edit room, edit poured, asked) }
  expect poured == asked
}

// Runs a beat. While someone is still waiting, any egg that's poured in it should be theirs.
fn note_request(edit room: Classroom, edit poured: List<Number>, asked: [Number]) {
  next_id = room.mill.poured
  _ = room.beat()
  if poured.size < asked.size
      and room.mill.rollers.last() is some(roller)
      and roller.id == next_id {
    poured.push(roller.egg.number)
  }
}

test "with no room for another wheel, the class builds nothing and the egg goes on circling" {
  var room = Classroom.new(:bare_floor, 1), plan = Preset.bare_floor.layout()
  while plans.next_site(plan) is some(site) { _ = plan.add_wheel(site, none) }
  room.rebuild(plan)
  (room.teacher.pace, room.class_builds) = (0, true)
  room.ask_for(4)
  run_minutes(edit room, 1)
  expect room.mill.plan == plan and room.mill.wanted() == [prime(2)]
}

// ## Letting a request in first

const longest_wait = 35 * beats_a_minute / 60

// Runs until all of these are in, and expects each to go in in its turn and in time.
fn pour_own(edit room: Classroom, numbers: [Number]) {
  for number in numbers { room.ask_for(number) }
  for number in numbers {
    (id, became_first) = (room.mill.poured, room.mill.beats)
    while room.mill.poured == id {
      expect room.mill.beats - became_first < longest_wait
      _ = room.beat()
    }

    expect room.mill.rollers.last()?.egg.number == number
  }
}

test "a number of your own is in within 35 seconds, even in a flooded loop" {
  set_time_limit(120s)
  var room = Classroom.new(:one_loop, each(1, 2, 3))
  room.teacher.pour = :evens
  for minute in 1..=20 {
    while room.mill.beats < minute * beats_a_minute { _ = room.beat() }
    if minute % 2 == 0 { pour_own(edit room, [91]) }
    if minute == 5 { pour_own(edit room, [35, 49, 97]) }
  }

  room.teacher.pace = 0
  run_minutes(edit room, 20)
  expect room.mill.hatched == room.mill.poured
}

fn on_hoppers_wheel(room: Classroom) -> List<Int> {
  room.mill.rollers.filter(roller => roller.riding() == layout.hopper).map(roller => roller.id)
}

type SmallId = Int where 0 <= it <= 3

test "in any jam, a request only waits while the same eight eggs fill the hopper's wheel" (
  tracks: List<(SmallId, SmallId)>,
  number: Number,
) {
  set_time_limit(120s)
  var room = Classroom.new(:bare_floor, 1), plan = helpers.loop_of([2, 3, 5])
  for (from, to) in tracks {
    if from != to and not plan.tracks.has(Track { from, to }) { plan.lay(Track { from, to }) }
  }

  room.rebuild(plan)
  (room.teacher.pour, room.teacher.pace) = (:evens, 180)
  for beat in 0..300 {
    if beat >= 100 and room.requests.is_empty() { room.ask_for(number) }
    (line, riders) = (room.requests.size, on_hoppers_wheel(room))
    _ = room.beat()
    if line > 0 and room.requests.size == line {
      expect riders.size == 8 and on_hoppers_wheel(room) == riders
    }
  }
}

test "once the line is empty, the mill runs just as it would by itself" {
  var room = Classroom.new(:one_loop, 1)
  (room.teacher.pour, room.class_builds) = (:evens, false)
  run_minutes(edit room, 3)
  pour_own(edit room, [91])
  room.teacher.pace = 0
  var alone = copy room.mill
  for _ in 0..200 {
    expect room.beat() == alone.beat() and room.mill.rollers == alone.rollers
  }
}

test "when every site of the spiral is blocked, the class builds on other free floor" {
  var room = Classroom.new(:bare_floor, 1)
  room.rebuild(plans.blocked_spiral())
  (room.teacher.pace, room.class_builds) = (0, true)
  room.ask_for(4)
  run_minutes(edit room, 2)
  expect room.tally.latest.map(it => it.factors.pieces) == [[prime(2), prime(2)]]
}

test "the hopper is said to be behind just when it takes far fewer eggs than the pace" {
  set_time_limit(120s)
  (plan, pace, is_behind) = each(
    (Preset.spiral, 60, false),
    (Preset.spiral, 120, true),
    (Preset.one_loop, 20, false),
    (Preset.one_loop, 90, true),
  )

  var room = Classroom.new(plan, 1)
  room.teacher.pace = pace
  run_minutes(edit room, 2)
  before = room.mill.poured
  for _ in 0..5 * beats_a_minute {
    _ = room.beat()
    expect room.teacher.outpaces_the_hopper() == is_behind
  }

  percent_taken = (room.mill.poured - before) * 100 / (5 * pace)
  expect if is_behind { percent_taken < 70 } else { percent_taken > 90 }
}
