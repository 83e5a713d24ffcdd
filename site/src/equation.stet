// A number written as a product, with each prime in its bin's color.
import ./rules/bins { Bin }
import ./rules/primes { Prime }

data Power { prime: Int, exponent: Int }

fn powers_of(pieces: [Prime]) -> List<Power> {
  var exponents = Map<Int, Int>()
  for piece in pieces.sorted_by(piece => piece.value) {
    exponents.get_or_insert(piece.value, 0) += 1
  }

  exponents.map((prime, exponent) => Power { prime, exponent })
}

// `rest` is a part that hasn't been proved prime, if there is one.
pub view Equation(number: Int, pieces: List<Prime>, rest: Int? = none) {
  <span class="equation">
    if pieces.size == 1 and rest is none {
      <b class="bin-{Bin.for_number(number).name}">{number.with_commas()}</b>
      " is prime"
    } else {
      "{number.with_commas()} = "
      for k, power in powers_of(pieces) key power.prime {
        if k > 0 { " × " }
        <b class="bin-{Bin.for_number(power.prime).name}">
          {power.prime.with_commas()}
          if power.exponent > 1 { <sup>"{power.exponent}"</sup> }
        </b>
      }
      if rest is some(unproven) {
        if not pieces.is_empty() { " × " }
        "{unproven.with_commas()}?"
      }
    }
  </span>
}
