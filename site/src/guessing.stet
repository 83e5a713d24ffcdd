// The box in which a pupil guesses a factor of the egg that's being watched, and the answer.
import ./rules/egg { Verdict }
import ./rules/primes { Number }
import ./rules/typed_number { read_number }
import ./session
import ./watching

type Refusal = unreadable | too_large(Number)

// Whether anything has been typed since a guess was last taken. Like the answer, it outlasts a
// trial.
var has_typed = false

// `rest` is what's left in the egg's shell.
pub view GuessBox(rest: Number) {
  var typed = ""
  var refusal: Refusal? = none

  fn submit() {
    // This is the second half of a double click, so it leaves things as the first did.
    if watching.verdict is not none and not @has_typed { return Window.focus("guess") }

    guess = read_number(@typed) else {
      @refusal = :unreadable
      return
    }

    if session.guess(guess) {
      (@typed, @refusal, @has_typed) = ("", none, false)
      Window.focus("guess")
    } else {
      @refusal = :too_large(guess)
    }
  }

  <form class="request" on.submit={submit()}>
    <input
      id="guess"
      aria-label="Guess a factor"
      placeholder="Guess a factor"
      inputmode="numeric"
      autocomplete="off"
      value={edit @typed}
      on.input={@has_typed = true}
    />
    <button>"Try it"</button>
  </form>
  if @refusal is some(refusal) { <p class="danger" role="alert">{refusal.reason(rest)}</p> }

  // Beside a refusal, an earlier "Yes!" would seem to be about the guess that was refused.
  <Answer verdict={if @refusal is none { watching.verdict } else { none }}/>
}

fn Refusal.reason(self, rest: Number) -> Text {
  limit = "less than the {rest.with_commas()} that's left in the shell"
  match self {
    :unreadable => "A guess has to be a whole number, at least 2 and {limit}."
    :too_large(guess) => "{guess.with_commas()} is too large. A guess has to be {limit}."
  }
}

// It's there even while it's empty, so that a screen reader hears the first answer.
pub view Answer(verdict: Verdict?) {
  <p class="answer" role="status">
    if verdict is some(given) { {in_words(given)} }
  </p>
}

fn in_words(verdict: Verdict) -> Text {
  (guess, rest) = (verdict.guess.with_commas(), verdict.rest.with_commas())
  if verdict.remainder != 0 {
    memory = if verdict.was_known { "already knew" } else { "will remember" }
    return "{guess} doesn't divide {rest}: the remainder is {verdict.remainder.with_commas()}. "
      + "The egg {memory} that."
  }

  if verdict.pieces.size == 1 { return "Yes! {guess} divides {rest}, and is cracked off." }
  primes = verdict.pieces.map(prime => prime.value.with_commas()).join(" × ")
  "Yes! {guess} divides {rest}. It isn't prime, so it's cracked off as {primes}."
}
