import ./rules/helpers { prime, row_of }
import ./rules/mill { Mill }

test "each prime that's found rings its bin's note, and a failed test is silent" {
  var mill = Mill.new(row_of([2, 3, 5]))
  expect mill.pour(2 * 2 * 29)
  var found = List<Find>()
  for _ in 0..100 { found.append(finds.of_beat(mill.beat())) }
  expect pitches_for(found).map(pitch => pitch.to_fixed(0)) == ["262", "523"]
}

test "a prime that's guessed rings too" {
  found = Find { prime: prime(29), source: :guess(0) }
  expect pitches_for([found]).map(pitch => pitch.to_fixed(0)) == ["523"]
}
