// Gives an egg every test that it wants, always picking the smallest or always the largest.
fn crack(number: Number, smallest_first: Bool) -> List<Int> {
  var egg = Egg.new(number)
  loop {
    if egg.hatch() is some(factors) { return factors.pieces.map(prime => Int(prime.value)) }
    needs = egg.needs()
    prime = needs[if smallest_first { 0 } else { needs.size - 1 }]
    if egg.wants(prime) { _ = egg.test(prime) }
  }
}

fn trial_division(number: Int) -> List<Int> {
  var rest = number, found = List<Int>()
  for divisor in 2..=number {
    while rest % divisor == 0 {
      found.push(divisor)
      rest /= divisor
    }
  }

  found
}

expect crack(2, true) == [2]
expect crack(100_000, true) == [2, 2, 2, 2, 2, 5, 5, 5, 5, 5]
expect crack(97_969, true) == [313, 313]
expect crack(99_991, false) == [99_991]

test "the order of the presses doesn't change the pieces" (number: Number, smallest_first: Bool) {
  expect crack(number, smallest_first).sorted() == trial_division(number)
}

test "an egg remembers a failed test after it's cracked" {
  var egg = Egg.new(3 * 101)
  for prime in press_primes[..2] {
    if egg.wants(prime) { _ = egg.test(prime) }
  }

  expect egg.rest == 101
  expect egg.needs().map(prime => prime.value) == [3, 5, 7]
  expect egg.hatch() is none
}

// ## Guesses

fn values(pieces: [Prime]) -> List<Int> { pieces.map(prime => Int(prime.value)) }

// The pieces and the rest of a new egg, after one guess.
fn guessed(number: Number, guess: Number) -> (List<Int>, Int) {
  var egg = Egg.new(number)
  _ = egg.guess(guess)
  (values(egg.pieces), egg.rest)
}

expect guessed(9991, 97) == ([97], 103)
expect guessed(9991, 103) == ([103], 97)
expect guessed(50_653, 37) == ([37], 1369)
expect guessed(99_998, 49_999) == ([49_999], 2)
expect guessed(105, 15) == ([3, 5], 7)
expect guessed(64, 4) == ([2, 2], 16)
expect guessed(100_000, 50_000) == ([2, 2, 2, 2, 5, 5, 5, 5, 5], 2)
expect guessed(100_000, 99_999) == ([], 100_000)

test "every guess at a small number is judged as division would judge it" {
  for number in 3..=150 {
    for guess in 2..number {
      var egg = Egg.new(number)
      verdict = egg.guess(guess)
      is_right = List.filled_by(number, k => k * guess).has(number)
      expect (verdict.remainder == 0) == is_right and egg.failed.has(guess) != is_right
      expect values(verdict.pieces) == if is_right { trial_division(guess) } else { [] }
    }
  }
}

test "any number can be cracked off as a guess" (guess: Number) {
  expect values(Factors.of(guess).pieces) == trial_division(guess)
}

test "no guess is too large for the presses' primes to split" {
  for guess in 2..=primes.largest_number { expect Factors.of(guess).number == guess }
}

test "a wrong guess rules out no other number, and changes nothing the second time" {
  var egg = Egg.new(2 * 23)
  for was_known in [false, true] {
    expect egg.guess(6) == Verdict { guess: 6, rest: 46, remainder: 4, was_known }
    expect egg.failed == Set.of([6]) and values(egg.needs()) == [2, 3, 5]
  }
}
