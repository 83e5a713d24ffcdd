import ./mill { Mill }
import ./presets { Preset }

test "the finds are just what has gone into each bin, in the same order" {
  var mill = Mill.new(Preset.spiral.layout()), found = List<Find>()
  for beat in 0..300 {
    if beat < 60 { _ = mill.pour(100 + beat) }
    found.append(of_beat(mill.beat()))
    id = beat / 2
    if mill.guess(id, 6) is some(verdict) { found.append(of_guess(id, verdict)) }
  }

  for bin in Bin.all {
    expect found.filter(find => find.bin() == bin).map(find => find.prime)
      == mill.bins.pile(bin).top
  }

  expect found.any(find => find.source is :hatching(_))
  expect found.any(find => find.source is :press(_)) and found.any(find => find.source is :guess(_))
}
