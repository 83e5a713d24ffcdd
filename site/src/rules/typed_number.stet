// How a number is read from a box or a list.
import ./primes { Number }

// A comma may only mark the thousands.
pub fn read_number(typed: Str) -> Number? {
  written = typed.trim()
  if has_stray_comma(written) { none } else { Number.of(try digits_of(written)) }
}

// Whether it's a whole number, with a comma that doesn't mark its thousands.
pub fn has_stray_comma(written: Str) -> Bool {
  written.has(',') and digits_of(written) is some(number) and written != number.with_commas()
}

fn digits_of(written: Str) -> Int? { written.replace(",", "").to_int() }
