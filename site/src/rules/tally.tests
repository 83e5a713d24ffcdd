import ./egg { Egg }
import ./primes { press_primes }

fn hatching(number: Number, beats: Int) -> Hatching {
  var egg = Egg.new(number)
  for prime in press_primes {
    while egg.wants(prime) { _ = egg.test(prime) }
  }

  Hatching { roller: 0, place: :hopper, factors: egg.hatch() else panic("unproven"), beats }
}

test "easy and hard eggs are timed apart, and only the last minute is counted" {
  var tally = Tally.new()
  expect tally.easy_seconds() is none

  // 1367 is the last prime below 37 × 37.
  tally.record([hatching(64, 30), hatching(1367, 60)], 10)
  tally.record([hatching(37 * 37, 300)], 189)
  expect (tally.easy_seconds(), tally.hard_seconds(), tally.in_last_minute()) == (15, 100, 3)
  expect tally.latest.map(it => it.factors.number) == [1369, 1367, 64]

  tally.record([], 190)
  expect tally.in_last_minute() == 1 and tally.best_minute == 3
}

test "the times are those of the latest 20 eggs, and the latest six are listed" {
  var tally = Tally.new()
  expect tally.best_minute == 0
  for k in 1..=30 { tally.record([hatching(k * 2, k * 30)], k) }

  // The eggs from the 11th on took from 110 to 300 seconds.
  expect tally.easy_seconds() == 205
  expect tally.latest.map(it => it.factors.number) == [60, 58, 56, 54, 52, 50]
}
