// The numbers that a trial pours: three set baskets, and any list that's typed.
import unicode
import ./primes { Number }
import ./typed_number { read_number }

const most_eggs = 200

// In the order that they're poured.
pub type Eggs = List<Number> where 1 <= it.size <= most_eggs

pub table Basket | title: Str {
  first_hundred  | "2 to 100"
  needles        | "Needles in a haystack"
  top_hundred    | "The top hundred"
}

pub fn Basket.eggs(self) -> Eggs {
  match self {
    :first_hundred => from_to(2, 100)
    :needles => haystack()
    :top_hundred => from_to(99_901, 100_000)
  }
}

fn from_to(first: Number, last: Number) -> List<Number> {
  List.filled_by(last - first + 1, k => first + k)
}

const needles: [Number; 10] = [2003, 2011, 2017, 2027, 2029, 2039, 2053, 2063, 2069, 2081]

fn haystack() -> List<Number> {
  var eggs = List<Number>()
  for k in 1..=90 {
    eggs.push(32 * k)
    if k % 9 == 0 { eggs.push(needles[k / 9 - 1]) }
  }

  eggs
}

// ## A list that's typed

// What's wrong with a list. Each text is the entry that's at fault.
pub type Mistake = empty | too_many | not_a_number(Text) | stray_comma(Text) | backward(Text)

pub fn Mistake.reason(self) -> Text {
  match self {
    :empty => "The list is empty. Type at least one number."
    :too_many => "That's more than {most_eggs} numbers, which is all that a basket holds."
    :not_a_number(entry) => "“{entry}” isn't a whole number from 2 to 100,000, or a range of them."
    :stray_comma(entry) =>
      "“{entry}” has a comma that doesn't mark thousands. Put spaces between numbers."
    :backward(entry) => "“{entry}” runs backward. Put the smaller number first."
  }
}

// It fails with the first Mistake in the list.
pub fn read_list(typed: Str) -> Eggs {
  var eggs = List<Number>()
  for word in unicode.words(typed) {
    (first, last) = read_range(word)
    if last - first >= most_eggs - eggs.size { fail Mistake.too_many }
    eggs.append(from_to(first, last))
  }

  Eggs.of(eggs) else fail Mistake.empty
}

// A single number is a range of one.
fn read_range(word: Str) -> (Number, Number) {
  (start, end) = (word.strip_suffix(",") else word).cut('-')
  (first, last) = (read_end(start, word), read_end(end else start, word))
  if last < first { fail Mistake.backward(word) }
  (first, last)
}

fn read_end(written: Str, word: Str) -> Number {
  if read_number(written) is some(number) { return number }
  has_stray_comma = word == "," or typed_number.has_stray_comma(written)
  fail if has_stray_comma { Mistake.stray_comma(word) } else { Mistake.not_a_number(word) }
}
