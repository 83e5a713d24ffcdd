// Gives an egg every test that it wants, always picking the smallest or always the largest.
fn crack(number: Number, smallest_first: Bool) -> List<Int> {
  var egg = Egg.new(number)
  loop {
    if egg.hatch() is some(factors) { return factors.pieces.map(prime => Int(prime.value)) }
    needs = egg.needs()
    prime = needs[if smallest_first { 0 } else { needs.size - 1 }]
    if egg.wants(prime) { _ = egg.test(prime) }
  }
}

fn trial_division(number: Int) -> List<Int> {
  var rest = number, found = List<Int>()
  for divisor in 2..=number {
    while rest % divisor == 0 {
      found.push(divisor)
      rest /= divisor
    }
  }

  found
}

expect crack(2, true) == [2]
expect crack(100_000, true) == [2, 2, 2, 2, 2, 5, 5, 5, 5, 5]
expect crack(97_969, true) == [313, 313]
expect crack(99_991, false) == [99_991]

test "the order of the presses doesn't change the pieces" (number: Number, smallest_first: Bool) {
  expect crack(number, smallest_first).sorted() == trial_division(number)
}

test "an egg remembers a failed test after it's cracked" {
  var egg = Egg.new(3 * 101)
  for prime in press_primes[..2] {
    if egg.wants(prime) { _ = egg.test(prime) }
  }

  expect egg.rest == 101
  expect egg.needs().map(prime => prime.value) == [3, 5, 7]
  expect egg.hatch() is none
}
