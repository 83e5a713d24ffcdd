test "there's a press prime for each prime from 2 to 313" {
  values = press_primes.map(prime => prime.value)
  expect values.size == 65
  expect values[..6] == [2, 3, 5, 7, 11, 13]
  expect values.last() == 313
}

expect Prime.of(99_991)?.value == 99_991
expect Prime.of(313 * 313) is none
