import ./layout

fn run_minutes(edit room: Classroom, minutes: Int) {
  for _ in 0..minutes * teacher.beats_a_minute { _ = room.beat() }
}

test "left alone, the class grows the spiral into a whole mill, and eggs keep hatching" {
  set_time_limit(120s)
  var room = Classroom.new(:spiral, 1)
  run_minutes(edit room, 1)
  for _ in 0..60 {
    run_minutes(edit room, 1)
    expect room.tally.in_last_minute() >= 20
  }

  expect room.mill.network.routes_from(layout.hopper).size == 67
}

test "without the class, a lesson goes on with numbers that the mill can finish" {
  var room = Classroom.new(:spiral, 1)
  room.class_builds = false
  run_minutes(edit room, 10)
  expect room.mill.plan == Plan.spiral.layout()
  expect room.mill.wanted().map(prime => prime.value) == [37]
  expect room.tally.in_last_minute() >= 40
}

test "the teacher stops pouring hard numbers while the air is full" {
  var room = Classroom.new(:spiral, 1)
  (room.class_builds, room.teacher.pour) = (false, :anything)
  run_minutes(edit room, 6)
  poured = room.mill.poured
  run_minutes(edit room, 1)
  expect room.teacher.is_waiting(room.mill) and room.mill.poured == poured
}

test "the arrangement matters: the spiral hatches more than one long loop" {
  var spiral = Classroom.new(:spiral, 1), long_loop = Classroom.new(:one_loop, 1)
  run_minutes(edit spiral, 8)
  run_minutes(edit long_loop, 8)
  expect spiral.mill.hatched > long_loop.mill.hatched + 30
}
