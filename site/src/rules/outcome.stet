// What came of a trial.
import json { Json }
import ./egg { Egg, Factors }
import ./mill { beats_a_minute }
import ./primes { Number, Prime }
import ./tally
import ./work { Work }

// `beats` are counted from the egg's own pouring. A buried egg that isn't circling for a press has
// run out of time.
pub type Fate = hatched(factors: Factors, beats: Int) | buried(egg: Egg, circling_for: Prime?)

pub fn Fate.number(self) -> Number {
  match self {
    :hatched(factors, _) => factors.number
    :buried(egg, _) => egg.number
  }
}

pub data Slowest { number: Number, seconds: Int }
pub Slowest is Json

pub data Score { buried: Int, seconds: Int, slowest_easy: Slowest?, slowest_hard: Slowest? }
pub Score is Json

// `fates` are in the basket's order.
pub data Outcome { score: Score, fates: List<Fate>, work: Work }

pub fn Score.of(fates: [Fate], beats: Int) -> Score {
  Score {
    buried: fates.count(fate => fate is :buried(..)),
    seconds: whole_seconds(beats),
    slowest_easy: slowest(fates.filter(fate => tally.is_easy(fate.number()))),
    slowest_hard: slowest(fates.filter(fate => not tally.is_easy(fate.number()))),
  }
}

// Of those that hatched. If several took as long, it's the first.
fn slowest(fates: [Fate]) -> Slowest? {
  var found: Slowest? = none, longest = 0
  for fate in fates {
    :hatched(factors, beats) = fate else continue
    if found is not none and beats <= longest { continue }
    (found, longest) = (Slowest { number: factors.number, seconds: whole_seconds(beats) }, beats)
  }

  found
}

// Rounded up.
pub fn whole_seconds(beats: Int) -> Int {
  claim (result - 1) * 3 < beats <= result * 3

  beats.ceil_div(beats_a_minute / 60)
}
