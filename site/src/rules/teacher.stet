// The teacher, who chooses the numbers and pours them in.
import random { Rng }
import ./layout
import ./mill { Mill, beats_a_minute }
import ./primes { Number, largest_number, press_primes }

pub table Pour | title: Str {
  lesson       | "A lesson"
  anything     | "Any to 100,000"
  counting     | "2, 3, 4, 5…"
  evens        | "A flood of evens"
}

// In eggs a minute.
pub type Pace = Int where 0 <= it <= beats_a_minute

// The teacher waits while this many eggs are in the air, apart from in a lesson, which gets easier.
const most_aloft = 48
const most_aloft_in_a_lesson = 14

// Without presses for all of these, too few numbers can be finished for a lesson to get easier.
const first_primes = [2, 3, 5, 7]

// Strain rises each time that the hopper turns an egg away, and falls by one in each beat. So it
// builds up if more than a sixth of the beats are lost, and a brief hold-up goes unremarked.
const strain_of_a_refusal = 6
const most_strain = 120

// `credit` builds up with each beat, and an egg costs a minute's worth of beats. `too_fast` is the
// pace at which the strain was last at its most, until it has all gone.
pub type Teacher {
  pub pour: Pour = :lesson,
  pub pace: Pace = 60,
  rng: Rng,
  credit: Int = 0,
  counted: Number = largest_number,
  strain: Int = 0,
  too_fast: Pace? = none,
}

pub fn Teacher.new(seed: Int) -> Teacher { Teacher { rng: random.new(seed) } }

pub fn Teacher.is_waiting(self, mill: Mill) -> Bool {
  // The limits are spelled out here, so that a change to a constant is noticed.
  spec in_the_air = mill.rollers.count(roller => roller.place is :circling | :returning)
  spec is_bare = any prime in [2, 3, 5, 7] {
    every route in mill.network.routes_from(layout.hopper) { route.prime.value != prime }
  }

  claim result == if @pour == :lesson { in_the_air >= 14 and is_bare } else { in_the_air >= 48 }

  if @pour != :lesson { return mill.aloft() >= most_aloft }
  routes = mill.network.routes_from(layout.hopper)
  mill.aloft() >= most_aloft_in_a_lesson
    and not first_primes.all(prime => routes.any(route => route.prime.value == prime))
}

pub fn Teacher.outpaces_the_hopper(self) -> Bool { @too_fast is some(pace) and @pace >= pace }

// Call this once in each beat.
pub fn Teacher.attend(edit self, edit mill: Mill) {
  claim if old @pace == 0 or (old self).is_waiting(old mill) { identical(mill, old mill) }
  claim old mill.poured <= mill.poured <= old mill.poured + 1 and mill.hatched == old mill.hatched
  claim identical(mill.rollers[..old mill.rollers.size], old mill.rollers)

  @strain = max(@strain - 1, 0)
  if @strain == 0 { @too_fast = none }
  if @pace == 0 or @is_waiting(mill) { return }
  @credit += @pace
  if @credit < beats_a_minute { return }
  number = @choose(mill)
  if number is some(chosen) and mill.pour(chosen) {
    @credit -= beats_a_minute
    if @pour == :counting { @counted = chosen }
  } else {
    @credit = beats_a_minute
    if number is not none { @note_refusal() }
  }
}

fn Teacher.note_refusal(edit self) {
  @strain = min(@strain + strain_of_a_refusal, most_strain)
  if @strain == most_strain { @too_fast = @pace }
}

fn Teacher.choose(edit self, mill: Mill) -> Number? {
  match @pour {
    :lesson => @for_lesson(mill)
    :anything => @any_number()
    :counting => if @counted == largest_number { 2 } else { @counted + 1 }
    :evens => @mostly_even()
  }
}

fn Teacher.any_number(edit self) -> Number { 2 + @rng.below(largest_number - 1) }

// Three in four are multiples of 16, which bury the rest unless the 2s have presses to spare.
fn Teacher.mostly_even(edit self) -> Number {
  if @rng.below(4) == 0 { 2 + @rng.below(1000) } else { 16 * (1 + @rng.below(largest_number / 64)) }
}

// A lesson has numbers of every size, but none that needs more than the next few missing presses.
// It's none if no such number turns up, and then the teacher tries again in the next beat.
fn Teacher.for_lesson(edit self, mill: Mill) -> Number? {
  routes = mill.network.routes_from(layout.hopper)
  built = press_primes.find_where(prime => not routes.any(route => route.prime == prime))
    else return @any_number()
  ahead = if mill.aloft() >= most_aloft_in_a_lesson { 0 } else { 3 + built / 2 }
  for _ in 0..400 {
    number = @any_number()
    if presses_needed(number) <= built + ahead { return number }
  }

  none
}

// How many presses it takes to finish a number, counting up from the one for 2.
pub fn presses_needed(number: Number) -> Int {
  var rest: Int = number
  for k, prime in press_primes {
    if prime.value * prime.value > rest { return k }
    while rest % prime.value == 0 { rest /= prime.value }
  }

  press_primes.size
}
