import ../rules/helpers { row_of }

test "a wheel glows while its press has no room, and a new one rises to its full size" {
  var mill = Mill.new(row_of([2]))
  var moods = Moods(mill)
  for _ in 0..20 {
    _ = mill.pour(65_536)
    _ = mill.beat()
  }

  moods.follow(mill, 2)
  expect moods.of(1).crowding > 0.9 and moods.of(layout.hopper).crowding == 0

  mill.rebuild(row_of([2, 3]))
  expect moods.of(2).size() < 0.2
  moods.follow(mill, 2)
  expect (moods.of(2).size() - 1).abs() < 0.001
}
