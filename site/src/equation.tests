import ./rules/primes { press_primes }

type Choice = Int where 0 <= it <= 5

test "the powers that are written out have just the egg's pieces, smallest first" (
  choices: List<Choice>,
) {
  pieces = choices.map(k => press_primes[k])
  powers = powers_of(pieces)
  expect powers.flat_map(power => List.filled(power.exponent, power.prime))
    == pieces.map(piece => Int(piece.value)).sorted()
  expect Set.of(powers.map(power => power.prime)).size == powers.size
}
