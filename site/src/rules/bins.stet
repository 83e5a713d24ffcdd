// The bins that proven primes drop into. The smallest primes are so common that each has its own.
import ./primes { Prime, is_prime }

pub table Bin | label: Str | up_to: Int {
  twos        | "2"        | 2
  threes      | "3"        | 3
  fives       | "5"        | 5
  sevens      | "7"        | 7
  small       | "11–31"    | 31
  middling    | "37–97"    | 97
  large       | "101–313"  | 313
  giant       | "317+"     | 100_000
}

// The numbers that each bin takes, written out again so that a slip in the table is noticed.
pub spec fn Bin.is_for(self, prime: Int) -> Bool {
  match self {
    :twos => prime == 2
    :threes => prime == 3
    :fives => 4 <= prime <= 5
    :sevens => 6 <= prime <= 7
    :small => 8 <= prime <= 31
    :middling => 32 <= prime <= 97
    :large => 98 <= prime <= 313
    :giant => 314 <= prime
  }
}

pub fn Bin.for_number(n: Int) -> Bin {
  claim if n >= 2 { result.is_for(n) }

  Bin.all.first_where(bin => n <= bin.up_to) else :giant
}

// A bin counts all of its primes, but only keeps the ones on top, which is all that can be seen.
const most_kept = 96

pub type Pile { pub readonly count: Int = 0, pub readonly top: List<Prime> = [] }
  // Nothing in a bin could still be divided.
  claim every prime in @top { is_prime(prime.value) }

pub type Bins { piles: List<Pile> }
  claim @piles.size == Bin.all.size
  // No prime is in the wrong bin.
  claim every bin: Bin {
    every prime in @piles[Int(bin)].top { bin.is_for(prime.value) }
  }

pub fn Bins.new() -> Bins { Bins { piles: Bin.all.map(_ => Pile {}) } }

pub fn Bins.pile(self, bin: Bin) -> read Pile { @piles[Int(bin)] }

pub fn Bins.add(edit self, prime: Prime) {
  claim every bin: Bin {
    if bin.is_for(prime.value) {
      @pile(bin).count == (old self).pile(bin).count + 1 and @pile(bin).top.last() == prime
    } else {
      identical(@pile(bin), (old self).pile(bin))
    }
  }

  // Only the oldest is ever dropped from the top.
  spec home = Bin.for_number(prime.value)
  spec all = (old self).pile(home).top + [prime]
  claim @pile(home).top == all or @pile(home).top == all[1..]

  edit pile = @piles[Int(Bin.for_number(prime.value))]
  pile.count += 1
  pile.top.push(prime)
  if pile.top.size > most_kept { _ = pile.top.remove(0) }
}
