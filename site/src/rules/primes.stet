// Primes, and the one fact about them that the mill relies on: a number that can be divided at all
// can be divided by a prime no larger than its square root.
import json { Json }

pub const largest_number = 100_000

// No number in the mill has a square root beyond this.
pub const largest_root = 316

pub type Number = Int where 2 <= it <= largest_number

// The definition from the schoolbook, which every claim about primes comes back to.
pub spec fn is_prime(n: Int) -> Bool {
  n >= 2 and every divisor in 2..n { n % divisor != 0 }
}

// Presses and bins only take this type, so neither can be given a number that could be divided.
pub type Prime { pub readonly value: Number }
  claim is_prime(@value)

pub Prime is Json

pub fn Prime.of(n: Number) -> Prime? {
  claim (result is not none) == is_prime(n)
  claim if result is some(prime) { prime.value == n }

  for divisor in 2..n {
    if n % divisor == 0 { return none }
  }

  Prime { value: n }
}

// For a caller that has its own proof, and so needn't try any divisors.
pub fn Prime.known(n: Number) -> Prime {
  proved require is_prime(n)

  Prime { value: n }
}

// The 65 primes that an egg could need a press for, from 2 to 313.
pub const press_primes: List<Prime> =
  List.filled_by(largest_root - 1, k => k + 2).filter_map(n => Prime.of(n))

// The build works this out, and the proof below relies on its answer.
const no_prime_is_left_out: Bool = has_every_small_prime(press_primes)

fn has_every_small_prime(list: [Prime]) -> Bool {
  claim if result {
    every n in 2..=largest_root { not is_prime(n) or list.any(prime => prime.value == n) }
  }

  for n in 2..=largest_root {
    if Prime.of(n) is not none and not list.any(prime => prime.value == n) { return false }
  }

  true
}

proof fn has_a_press(n: Int) {
  require is_prime(n), n <= largest_root
  claim any prime in press_primes { prime.value == n }

  prove no_prime_is_left_out
}

// The smallest divisor of n that's at least `from`.
spec fn least_divisor(n: Int, from: Int) -> Int {
  require 2 <= from <= n
  decreases n - from
  claim from <= result <= n and n % result == 0
  claim every divisor in from..result { n % divisor != 0 }

  if n % from == 0 { from } else { least_divisor(n, from + 1) }
}

// A number is prime if no press prime up to its square root divides it.
pub proof fn square_root_is_enough(n: Number) {
  require every prime in press_primes { prime.value * prime.value > n or n % prime.value != 0 }
  claim is_prime(n)

  least = least_divisor(n, 2)
  if least < n {
    // The least divisor is prime, or one of its own divisors would be less.
    prove every divisor in 2..least { least % divisor != 0 }

    // Its partner is a divisor too, and so is no smaller.
    partner = n / least
    division_is_unique(n, partner, least, 0)

    // That puts it at or below the square root.
    prove least * least <= n

    // So it has a press, which would have divided n.
    has_a_press(least)
  }
}
