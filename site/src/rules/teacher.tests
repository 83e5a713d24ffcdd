import ./plans { Plan }

expect [2, 3, 4, 9, 1024, 47, 49, 99_991].map(n => presses_needed(n)) == [0, 0, 1, 2, 1, 3, 4, 65]

// The numbers that are poured in one minute.
fn poured(pour: Pour, pace: Pace) -> List<Int> {
  var mill = Mill.new(Plan.whole_mill.layout()), teacher = Teacher.new(1), numbers = List<Int>()
  (teacher.pour, teacher.pace) = (pour, pace)
  for _ in 0..beats_a_minute {
    _ = mill.beat()
    teacher.attend(edit mill)
    if mill.poured > numbers.size and mill.rollers.last() is some(roller) {
      numbers.push(roller.egg.number)
    }
  }

  numbers
}

expect poured(each(Pour.all), 20).size == 20
expect poured(:lesson, 0).is_empty()
expect poured(:counting, 5) == [2, 3, 4, 5, 6]
expect poured(:evens, 20).count(n => n % 16 == 0) >= 12
