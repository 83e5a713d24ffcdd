expect ["2", " 100,000 ", "1", "100001", "-7", "2.5", ""].map(typed => read_number(typed))
  == [some(2), some(100_000), none, none, none, none, none]

expect read_number(each("2,5", "7,11")) is none

test "a comma is only accepted before the last three digits" (number: Number) {
  digits = "{number}"
  expect read_number(digits) == number
  for at in 0..=digits.size {
    is_in_place = at > 0 and at == digits.size - 3
    expect read_number("{digits[..at]},{digits[at..]}") == if is_in_place { number } else { none }
  }
}
