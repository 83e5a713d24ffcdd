import ./rules/helpers { prime, row_of }
import ./rules/mill { Guessed, Mill }

test "each prime that's found rings its bin's note, and a failed test is silent" {
  var mill = Mill.new(row_of([2, 3, 5]))
  expect mill.pour(2 * 2 * 29)
  var news = List<News>()
  for _ in 0..100 { news.push(mill.beat()) }
  expect pitches_for(news).map(pitch => pitch.to_fixed(0)) == ["262", "523"]
}

test "a prime that's guessed rings too" {
  news = News { guessed: [Guessed { roller: 0, prime: prime(29) }] }
  expect pitches_for([news]).map(pitch => pitch.to_fixed(0)) == ["523"]
}
