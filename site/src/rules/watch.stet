// One egg that someone is watching, from before it's poured until after it has hatched.
import ./egg { Factors }
import ./mill { Mill, News }
import ./primes { Number }
import ./roller { Roller }

pub type Watch = asked_for(Number) | rolling(id: Int) | hatched(Factors)

// Call this after each beat, with how many numbers are still in line, and how many have been
// poured.
pub fn Watch.keep_up(edit self, news: News, in_line: Int, poured: Int) {
  // The number that's being watched was the last in line, so it's the egg that has just been
  // poured.
  if self is :asked_for(_) and in_line == 0 { self = :rolling(poured - 1) }
  @hear(news)
}

// That's all that's needed in a trial, where nobody can ask for a number.
pub fn Watch.hear(edit self, news: News) {
  for hatching in news.hatchings {
    if self == :rolling(hatching.roller) { self = :hatched(hatching.factors) }
  }
}

pub fn Watch.roller(self, mill: Mill) -> Roller? {
  :rolling(id) = self else return none
  mill.rollers.first_where(roller => roller.id == id)
}
