import ./helpers { prime }

test "each prime goes in the bin whose label covers it" {
  labels = [2, 3, 5, 7, 11, 31, 37, 97, 101, 313, 317, 99_991].map(n => Bin.for_number(n).label)
  expect labels.join(" ") == "2 3 5 7 11–31 11–31 37–97 37–97 101–313 101–313 317+ 317+"
}

test "a bin counts every prime, and keeps the latest" {
  var bins = Bins.new()
  for _ in 0..200 { bins.add(prime(11)) }
  bins.add(prime(13))
  pile = bins.pile(:small)
  expect (pile.count, pile.top.size, pile.top.last()) == (201, most_kept, prime(13))
}
