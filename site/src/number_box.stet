// A box that takes one number at a time, and in which a double click counts once.
import ./rules/primes { Number }
import ./rules/typed_number { read_number }

// A box is spent once its number has been taken, until something more is typed. Sending it again
// then does nothing, so the second half of a double click isn't told off for the empty box. This is
// held outside the box, since it has to outlast a trial, which the box and its typing don't.
pub helper latch() {
  pub var is_spent = false

  pub fn spend() { @is_spent = true }
  pub fn renew() { @is_spent = false }
}

// `offer` is given none if the typing isn't a number from 2 to 100,000. If it returns false, the
// typing stays. Otherwise `on.taken` runs, as it does each time that the spent box is sent.
pub view NumberBox(
  label: Str,
  button: Str,
  latch: latch,
  offer: later nonblocking fn(Number?) -> Bool,
  on.taken,
  ...input,
) {
  var typed = ""

  fn submit() {
    if not latch.is_spent {
      if not offer(read_number(@typed)) { return }
      @typed = ""
      latch.spend()
    }

    on.taken()
  }

  <form class="request" on.submit={submit()}>
    <input
      aria-label={label}
      placeholder={label}
      inputmode="numeric"
      value={edit @typed}
      on.input={latch.renew()}
      ...
    />
    <button>{button}</button>
  </form>
}
