// The bins that proven primes drop into. The smallest primes are so common that each has its own.
import ./primes { Prime, is_prime }

pub table Bin | label: Str | up_to: Int {
  twos        | "2"        | 2
  threes      | "3"        | 3
  fives       | "5"        | 5
  sevens      | "7"        | 7
  small       | "11–31"    | 31
  middling    | "37–97"    | 97
  large       | "101–313"  | 313
  giant       | "317+"     | 100_000
}

pub fn Bin.for_number(n: Int) -> Bin { Bin.all.first_where(bin => n <= bin.up_to) else :giant }

// A bin counts all of its primes, but only keeps the ones on top, which is all that can be seen.
const most_kept = 96

pub type Pile { pub readonly count: Int = 0, pub readonly top: List<Prime> = [] }
  // Nothing in a bin could still be divided.
  claim every prime in @top { is_prime(prime.value) }

pub type Bins { piles: List<Pile> }

pub fn Bins.new() -> Bins { Bins { piles: Bin.all.map(_ => Pile {}) } }

pub fn Bins.pile(self, bin: Bin) -> read Pile { @piles[Int(bin)] }

pub fn Bins.add(edit self, prime: Prime) {
  edit pile = @piles[Int(Bin.for_number(prime.value))]
  pile.count += 1
  pile.top.push(prime)
  if pile.top.size > most_kept { _ = pile.top.remove(0) }
}
