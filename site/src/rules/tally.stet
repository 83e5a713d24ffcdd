// How well the mill has been doing lately.
import ./mill { Hatching, beats_a_minute }
import ./primes { Number }
import ./teacher

// The presses from 2 to 31 can finish an easy egg, and any other is hard.
const presses_for_easy_eggs = 11

pub fn is_easy(number: Number) -> Bool { teacher.presses_needed(number) <= presses_for_easy_eggs }

const eggs_averaged = 20
const eggs_listed = 6

// `hatched_at` has the beats in the last minute at which an egg hatched. `latest` is newest first.
pub type Tally {
  hatched_at: List<Int> = [],
  easy_trips: List<Int> = [],
  hard_trips: List<Int> = [],
  pub readonly latest: List<Hatching> = [],
  pub readonly best_minute: Int = 0,
}

pub fn Tally.new() -> Tally { Tally {} }

// Call this once in each beat.
pub fn Tally.record(edit self, hatchings: [Hatching], now: Int) {
  @hatched_at.retain(beat => beat > now - beats_a_minute)
  for hatching in hatchings {
    @hatched_at.push(now)
    edit trips = if is_easy(hatching.factors.number) { @easy_trips } else { @hard_trips }
    trips.insert(0, hatching.beats)
    trips.truncate(eggs_averaged)
    @latest.insert(0, hatching)
    @latest.truncate(eggs_listed)
  }

  @best_minute = max(@best_minute, @in_last_minute())
}

pub fn Tally.in_last_minute(self) -> Int { @hatched_at.size }

// How long the latest eggs of each kind took, on average.
pub fn Tally.easy_seconds(self) -> Int? { mean_seconds(@easy_trips) }
pub fn Tally.hard_seconds(self) -> Int? { mean_seconds(@hard_trips) }

fn mean_seconds(trips: [Int]) -> Int? {
  if trips.is_empty() { return none }
  trips.sum() * 60 / (trips.size * beats_a_minute)
}
