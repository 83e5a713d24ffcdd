// An egg: a number, the primes that have been cracked off it, and the tests that it has failed.
// Other modules can only change one through these methods, so its claims hold whatever they do.
import ./primes { Number, Prime, is_prime, press_primes }

pub spec fn product(pieces: [Prime]) -> Int {
  last = pieces.last() else return 1
  product(pieces[..pieces.size - 1]) * last.value
}

proof fn products_multiply(first: [Prime], second: [Prime]) {
  claim product(first + second) == product(first) * product(second)

  if second.size > 0 { products_multiply(first, second[..second.size - 1]) }
}

// `rest` is the part that's still in the shell.
pub type Egg {
  pub readonly number: Number,
  pub readonly rest: Number,
  pub readonly pieces: List<Prime> = [],
  pub readonly failed: Set<Int> = Set(),
}
  // The pieces always multiply back to the original number.
  claim product(@pieces) * @rest == @number
  // What it remembers stays true, even after other primes have been cracked off.
  claim every tried in @failed { tried >= 2 and @rest % tried != 0 }
  claim every method { @grew_from(old self) }

// Whether it has the same number as an earlier egg, and all of that one's pieces and failures.
pub spec fn Egg.grew_from(self, earlier: Egg) -> Bool {
  @number == earlier.number
    and earlier.pieces.size <= @pieces.size
    and (every k, piece in earlier.pieces { @pieces[k] == piece })
    and every tried in earlier.failed { @failed.has(tried) }
}

// What's left of an egg once its last piece is known to be prime.
pub type Factors { pub readonly number: Number, pub readonly pieces: List<Prime> }
  claim product(@pieces) == @number

// Whether these are the pieces that were cracked off an egg, and then the rest of it.
pub spec fn Factors.came_from(self, egg: Egg) -> Bool {
  @number == egg.number
    and @pieces.last()?.value == egg.rest
    and @pieces[..@pieces.size - 1] == egg.pieces
}

// A number's primes, found as a mill with every press would find them.
fn Factors.of(number: Number) -> Factors {
  claim result.number == number

  var egg = Egg.new(number)
  for prime in press_primes {
    while egg.wants(prime) { _ = egg.test(prime) }
  }

  egg.hatch() else panic("an egg has had every test, and still needs one")
}

pub fn Egg.new(number: Number) -> Egg {
  claim result.number == number and result.rest == number and result.failed.is_empty()

  Egg { number, rest: number }
}

// Whether a press for this prime could tell the egg anything new.
pub fn Egg.wants(self, prime: Prime) -> Bool {
  claim result == (not @failed.has(prime.value) and prime.value * prime.value <= @rest)
  claim if prime.value * prime.value <= @rest and @rest % prime.value == 0 { result }

  prime.value * prime.value <= @rest and not @failed.has(prime.value)
}

// The tests that stand between the egg and a bin, smallest first.
pub fn Egg.needs(self) -> List<Prime> { press_primes.filter(prime => @wants(prime)) }

pub fn Egg.is_proven(self) -> Bool {
  claim result == every prime in press_primes {
    @failed.has(prime.value) or prime.value * prime.value > @rest
  }

  not press_primes.any(prime => @wants(prime))
}

// One stroke of a press. Returns true if the prime was cracked off.
pub fn Egg.test(edit self, prime: Prime) -> Bool {
  // Every caller has to prove this, so no egg anywhere is given a test that it has failed.
  proved require not @failed.has(prime.value)
  proved require prime.value * prime.value <= @rest
  claim result == (old @rest % prime.value == 0)
  claim @number == old @number
  claim @pieces == if result { old @pieces + [prime] } else { old @pieces }
  claim every tried in old @failed { @failed.has(tried) }
  claim every tried in @failed { (old @failed).has(tried) or tried == prime.value }
  claim @failed.has(prime.value) == not result

  if @rest % prime.value != 0 {
    @failed.add(prime.value)
    return false
  }

  @rest /= prime.value
  @pieces.push(prime)
  true
}

// What came of a guess at a factor of `rest`. The guess was right if there's no remainder, and then
// `pieces` has its primes. `was_known` is whether the egg had already failed it.
pub data Verdict {
  guess: Number,
  rest: Number,
  remainder: Int,
  pieces: List<Prime> = [],
  was_known: Bool = false,
}

// Whether it's an earlier egg after one guess, and the verdict says truly what became of that.
pub spec fn Egg.had_guess(self, earlier: Egg, verdict: Verdict) -> Bool {
  @grew_from(earlier)
    and verdict.rest == earlier.rest
    and verdict.remainder == earlier.rest % verdict.guess
    and verdict.was_known == earlier.failed.has(verdict.guess)
    and @pieces == earlier.pieces + verdict.pieces
    and (every tried in @failed { earlier.failed.has(tried) or tried == verdict.guess })
    and if verdict.remainder == 0 {
      product(verdict.pieces) == verdict.guess
        and @rest * verdict.guess == earlier.rest
        and not @failed.has(verdict.guess)
    } else {
      verdict.pieces.is_empty() and @rest == earlier.rest and @failed.has(verdict.guess)
    }
}

// A guess needn't be prime, and only primes can be pieces, so a right one comes off as its primes.
pub fn Egg.guess(edit self, guess: Number) -> Verdict {
  proved require guess < @rest
  claim result.guess == guess and @had_guess(old self, result)
  claim if result.was_known { identical(self, old self) }

  verdict = Verdict { guess, rest: @rest, remainder: @rest % guess }
  if @failed.has(guess) { return Verdict { ..verdict, was_known: true } }
  if verdict.remainder != 0 {
    @failed.add(guess)
    return verdict
  }

  pieces = Factors.of(guess).pieces
  proof products_multiply(@pieces, pieces)
  @rest /= guess
  @pieces.extend(pieces)
  Verdict { ..verdict, pieces }
}

// All of the egg's primes, once its failed tests show that the rest is one of them. Nothing here
// divides: the egg's memory is the whole proof.
pub fn Egg.hatch(self) -> Factors? {
  claim (result is not none) == @is_proven()
  claim if result is some(factors) { factors.came_from(self) and is_prime(@rest) }

  if not @is_proven() { return none }
  proof primes.square_root_is_enough(@rest)
  Factors { number: @number, pieces: @pieces + [Prime.known(@rest)] }
}
