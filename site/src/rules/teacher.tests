import ./egg { Egg }
import ./helpers { row_of }
import ./presets { Preset }

expect [2, 3, 4, 9, 1024, 47, 49, 99_991].map(n => presses_needed(n)) == [0, 0, 1, 2, 1, 3, 4, 65]

test "a number needs the presses that an egg of it would visit, smallest first" (number: Number) {
  var egg = Egg.new(number), needed = 0
  for k, prime in press_primes {
    while egg.wants(prime) {
      _ = egg.test(prime)
      needed = k + 1
    }
  }

  expect presses_needed(number) == needed
}

// The numbers that are poured in one minute.
fn poured(pour: Pour, pace: Pace) -> List<Int> {
  var mill = Mill.new(Preset.whole_mill.layout()), teacher = Teacher.new(1), numbers = List<Int>()
  (teacher.pour, teacher.pace) = (pour, pace)
  for _ in 0..beats_a_minute {
    _ = mill.beat()
    teacher.attend(edit mill)
    if mill.poured > numbers.size and mill.rollers.last() is some(roller) {
      numbers.push(roller.egg.number)
    }
  }

  numbers
}

expect poured(each(Pour.all), 20).size == 20
expect poured(:lesson, 0).is_empty()
expect poured(:counting, 5) == [2, 3, 4, 5, 6]
expect poured(:evens, 20).count(n => n % 16 == 0) >= 12

// The numbers that the teacher chooses for a mill that stays as it is.
fn choices(pour: Pour, mill: Mill, count: Int) -> List<Number> {
  var teacher = Teacher.new(1)
  teacher.pour = pour
  List.filled_by(count, _ => teacher.choose(mill) else panic("no number turned up"))
}

test "any number from 2 to 100,000 can be poured, and none is favored" {
  set_time_limit(120s)
  var times = List.filled(100_001, 0)
  for number in choices(:anything, Mill.new(row_of([])), 2_000_000) { times[number] += 1 }
  expect times[2..].all(count => 0 < count < 60)
}

test "a lesson has numbers of every size, but none that needs a press far beyond the mill's" {
  // The spiral's presses go up to 31.
  (preset, hardest) = each((Preset.spiral, 67), (Preset.whole_mill, 313), (Preset.bare_floor, 5))
  numbers = choices(:lesson, Mill.new(preset.layout()), 3000)
  expect numbers.map(number => presses_needed(number)).max()
    == press_primes.count(prime => prime.value <= hardest)
  expect numbers.any(number => number < 1000) and numbers.any(number => number > 95_000)
}

test "three in four of a flood of evens are multiples of 16" {
  expect 7400 < choices(:evens, Mill.new(row_of([])), 10_000).count(n => n % 16 == 0) < 7900
}

// A mill with presses for these primes, and this many eggs in the air that it can't finish.
fn with_eggs_aloft(presses: [Number], count: Int) -> Mill {
  var mill = Mill.new(row_of(presses))
  while mill.poured < count {
    _ = mill.pour(99_991)
    _ = mill.beat()
  }

  while mill.rollers.any(roller => roller.place != :circling) { _ = mill.beat() }
  mill
}

test "the teacher waits while 48 eggs are in the air, apart from in a lesson" {
  (pour, aloft) = (each(Pour.all), each(47, 48))
  var mill = with_eggs_aloft([2, 3, 5, 7], aloft), teacher = Teacher.new(1)
  (teacher.pour, teacher.pace) = (pour, 180)
  teacher.attend(edit mill)
  expect mill.poured - aloft == if aloft == 47 or pour == :lesson { 1 } else { 0 }
}

test "with 14 eggs in the air, a lesson keeps to numbers that the mill can finish" {
  aloft = each(13, 14)
  numbers = choices(:lesson, with_eggs_aloft([2, 3, 5, 7], aloft), 100)
  expect numbers.all(number => presses_needed(number) <= 4) == (aloft == 14)
}

test "with 14 eggs in the air, a lesson stops until the mill has presses up to 7" {
  aloft = each(13, 14)
  var mill = with_eggs_aloft([2, 3, 5], aloft), teacher = Teacher.new(1)
  teacher.pace = 180
  teacher.attend(edit mill)
  expect (mill.poured == aloft) == (aloft == 14)
}

test "counting skips no number while the hopper is full, and starts again after 100,000" {
  var mill = Mill.new(row_of([])), teacher = Teacher.new(1)
  (teacher.pour, teacher.pace, teacher.counted) = (:counting, 180, 99_997)

  // The hopper's wheel has room for four, until the 2 hatches.
  for _ in 0..10 { teacher.attend(edit mill) }
  expect mill.rollers.map(roller => roller.egg.number) == [99_998, 99_999, 100_000, 2]
  _ = mill.beat()
  teacher.attend(edit mill)
  expect mill.rollers.map(roller => roller.egg.number) == [99_998, 99_999, 100_000, 3]
}

test "the teacher doesn't hurry to make up for the time that the hopper was full" {
  var mill = Mill.new(row_of([])), teacher = Teacher.new(1)
  for _ in 0..4 { expect mill.pour(2) }
  (teacher.pour, teacher.pace) = (:counting, 10)
  for _ in 0..beats_a_minute { teacher.attend(edit mill) }
  for _ in 0..17 {
    _ = mill.beat()
    teacher.attend(edit mill)
  }

  expect mill.poured == 5
}

test "with room under the hopper, the teacher either pours or is said to be waiting" {
  presses: List<Number> = each([], [2, 3, 5], [2, 3, 7, 11], [7, 5, 3, 2], [2, 3, 5, 7, 11])
  var mill = with_eggs_aloft(presses, each(0, 13, 14, 47, 48)), teacher = Teacher.new(1)
  (teacher.pour, teacher.pace) = (each(Pour.all), 60)
  (before, is_waiting) = (mill.poured, teacher.is_waiting(mill))
  for _ in 0..9 { teacher.attend(edit mill) }
  expect mill.poured - before == if is_waiting { 0 } else { 3 }
}
