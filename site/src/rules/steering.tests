import ./helpers { prime, row_of }
import ./routes { Network }

fn chosen_wheel(egg: Egg, full: [WheelId]) -> WheelId? {
  choose(egg, Network.of(row_of([2, 3, 2, 11])).routes_from(layout.hopper), Set.of(full))?.wheel
}

test "a switch passes over full presses, unless they're all full" {
  expect chosen_wheel(Egg.new(35), []) == 1
  expect chosen_wheel(Egg.new(35), [1]) == 2
  expect chosen_wheel(Egg.new(35), [1, 2]) == 3

  // The press for 11 has room, but 11 is past the square root of 35.
  expect chosen_wheel(Egg.new(35), [1, 2, 3]) == 1
}

test "a failed test rules out every press for that prime" {
  var egg = Egg.new(35)
  two = prime(2)
  if egg.wants(two) { _ = egg.test(two) }
  expect chosen_wheel(egg, []) == 2
  expect chosen_wheel(egg, [2]) == 2
}

expect chosen_wheel(Egg.new(3), []) is none
