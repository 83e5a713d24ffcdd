import ./bins { Bin }
import ./helpers { loop_of, row_of }

// Runs the mill, and gathers all of its news.
fn run(edit mill: Mill, beats: Int) -> News {
  var all = News {}
  for _ in 0..beats {
    news = mill.beat()
    all.strokes.extend(news.strokes)
    all.hatchings.extend(news.hatchings)
  }

  all
}

fn binned(mill: Mill) -> List<Int> {
  Bin.all.flat_map(bin => mill.bins.pile(bin).top.map(prime => Int(prime.value)))
}

test "an egg is cracked by each press in turn, and skips the tests that it doesn't need" {
  var mill = Mill.new(row_of([2, 3, 11, 5, 7]))
  expect mill.pour(2 * 2 * 5 * 37)
  news = run(edit mill, 120)
  expect news.strokes.map(stroke => (Int(stroke.prime.value), stroke.cracked))
    == [(2, true), (2, true), (2, false), (3, false), (11, false), (5, true), (5, false)]
  expect binned(mill) == [2, 2, 5, 37]
  expect mill.rollers.is_empty()
}

test "a prime stays out of the bins until its last test" {
  var mill = Mill.new(row_of([2, 3, 5]))
  expect mill.pour(29)
  var strokes = 0
  while strokes < 3 {
    expect binned(mill).is_empty()
    strokes += mill.beat().strokes.size
  }

  _ = run(edit mill, 2)
  expect binned(mill) == [29] and mill.bins.pile(:small).count == 1
}

test "2 and 3 need no press at all" {
  var mill = Mill.new(row_of([]))
  expect mill.pour(2) and mill.pour(3)
  _ = mill.beat()
  expect binned(mill) == [2, 3]
}

// How many eggs hatch in a minute or two, when powers of 2 are poured as fast as they'll go in.
fn output_of(presses: [Number]) -> Int {
  var mill = Mill.new(loop_of(presses))
  for _ in 0..400 {
    _ = mill.pour(1024)
    _ = mill.beat()
  }

  mill.hatched
}

test "a second press for a busy prime shares its work" {
  expect output_of([2, 2]) * 2 > output_of([2, 3]) * 3
}
