import ./primes { Prime }

test "the set baskets have the numbers that they say, in order" {
  expect Basket.first_hundred.eggs() == List.filled_by(99, k => k + 2)
  expect Basket.top_hundred.eggs() == List.filled_by(100, k => k + 99_901)

  hay = Basket.needles.eggs()
  expect hay[..11] == [32, 64, 96, 128, 160, 192, 224, 256, 288, 2003, 320]
  expect hay[98..] == [2880, 2081]

  tens = hay.chunks(10).list()
  expect tens.flat_map(ten => ten[..9]) == List.filled_by(90, k => 32 * (k + 1))
  expect tens.map(ten => ten[9]) == from_to(2003, 2081).filter(n => Prime.of(n) is not none)
}

test "a list has numbers and ranges in the order that they were typed, and repeats count" {
  expect read_list("12, 70 7-9") == [12, 70, 7, 8, 9]
  expect read_list(" 5,\r\n5\n\n2,003, 4-4,\t7\u{a0}100000 ") == [5, 5, 2003, 4, 7, 100_000]
  expect read_list("2-201").size == 200 and read_list("65,536 ".repeat(200)).size == 200
  expect read_list("99,990-100,000") == List.filled_by(11, k => 99_990 + k)
}

test "a list that's refused says what's wrong with it" {
  expect read_list(each("", " \n ")) fails Mistake.empty
  expect read_list(each("2-202", "2-201 5", "2-100,000", "7 ".repeat(201))) fails Mistake.too_many
  expect read_list("5 9-7") fails Mistake.backward("9-7")
  for word in ["12,18", "12,,", ",12", ",", "1,0000", "12,-15", "2-1,00"] {
    expect read_list("5 {word} 7") fails Mistake.stray_comma(word)
  }

  for word in ["1", "100,001", "twelve", "2.5", "-7", "7-", "1-5", "2-3-4", "9".repeat(30)] {
    expect read_list("5 {word} 7") fails Mistake.not_a_number(word)
  }
}

data Entry { first: Number, more: u8, marks_thousands: Bool, has_comma: Bool, ends_line: Bool }

test "any list reads back, however it's written, unless it's empty or too long" (
  entries: List<Entry>,
) {
  var typed = "", eggs = List<Number>()
  for entry in entries {
    last = min(entry.first + entry.more, 100_000)
    ends: List<Int> = if last == entry.first { [last] } else { [entry.first, last] }
    typed += ends.map(n => if entry.marks_thousands { n.with_commas() } else { "{n}" }).join("-")
    if entry.has_comma { typed += "," }
    typed += if entry.ends_line { "\n" } else { " " }
    for n in entry.first..=last { eggs.push(n) }
  }

  match eggs.size {
    0 => expect read_list(typed) fails Mistake.empty
    1..=200 => expect read_list(typed) == eggs
    else => expect read_list(typed) fails Mistake.too_many
  }
}
