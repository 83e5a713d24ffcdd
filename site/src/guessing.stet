// The box in which a pupil guesses a factor of the egg that's being watched, and the answer.
import ./number_box { NumberBox }
import ./rules/egg { Verdict }
import ./rules/primes { Number }
import ./session
import ./watching

type Refusal = unreadable | too_large(Number)

// `rest` is what's left in the egg's shell.
pub view GuessBox(rest: Number) {
  var refusal: Refusal? = none

  fn try_guess(typed: Number?) -> Bool {
    @refusal = match typed {
      none => :unreadable
      some(guess) => if session.guess(guess) { none } else { :too_large(guess) }
    }

    @refusal is none
  }

  <NumberBox
    id="guess"
    label="Guess a factor"
    button="Try it"
    autocomplete="off"
    latch={watching.guess_latch}
    offer={try_guess}
    on.taken={Window.focus("guess")}
  />
  if @refusal is some(refusal) { <p class="danger" role="alert">{refusal.reason(rest)}</p> }

  // Beside a refusal, an earlier "Yes!" would seem to be about the guess that was refused.
  <Answer verdict={if @refusal is none { watching.verdict } else { none }}/>
}

fn Refusal.reason(self, rest: Number) -> Text {
  limit = "less than the {rest.with_commas()} that's left in the shell"
  match self {
    :unreadable => "A guess has to be a whole number, at least 2 and {limit}."
    :too_large(guess) => "{guess.with_commas()} is too large. A guess has to be {limit}."
  }
}

// It's there even while it's empty, so that a screen reader hears the first answer.
pub view Answer(verdict: Verdict?) {
  <p class="answer" role="status">
    if verdict is some(given) { {in_words(given)} }
  </p>
}

fn in_words(verdict: Verdict) -> Text {
  (guess, rest) = (verdict.guess.with_commas(), verdict.rest.with_commas())
  if verdict.remainder != 0 {
    memory = if verdict.was_known { "already knew" } else { "will remember" }
    return "{guess} doesn't divide {rest}: the remainder is {verdict.remainder.with_commas()}. "
      + "The egg {memory} that."
  }

  if verdict.pieces.size == 1 { return "Yes! {guess} divides {rest}, and is cracked off." }
  primes = verdict.pieces.map(prime => prime.value.with_commas()).join(" × ")
  "Yes! {guess} divides {rest}. It isn't prime, so it's cracked off as {primes}."
}
