import ./helpers { row_of }
import ./layout { Pocket, hopper }

// Two presses for 2, on wheels 1 and 2.
const network = Network.of(row_of([2, 2]))

fn egg_on(wheel: WheelId, pocket: Pocket) -> Roller {
  var roller = Roller.new(wheel * 8 + pocket, 64, 0)
  roller.advance_to(:pocket(wheel, pocket))
  roller
}

fn errands(rollers: [Roller]) -> List<WheelId> {
  rollers.filter_map(roller => roller.errand?.wheel)
}

test "a press is full with two eggs waiting on its wheel, and those on their way don't count" {
  var rollers: List<Roller> = [egg_on(hopper, 0), egg_on(hopper, 1), egg_on(1, 0)]
  steer_all(edit rollers, network)
  expect errands(rollers) == [1, 1, 1] and full_presses(rollers).is_empty()

  rollers.push(egg_on(1, 1))
  steer_all(edit rollers, network)
  expect errands(rollers) == [1, 1, 1, 1] and full_presses(rollers) == Set.of([1])
}

test "eggs that are steered in the same beat don't share a press's last room" {
  var rollers: List<Roller> = [egg_on(1, 0), egg_on(1, 1), egg_on(1, 2), egg_on(1, 3)]
  steer_all(edit rollers, network)
  expect errands(rollers) == [1, 1, 2, 2]
}

test "a switch thinks again about an egg after each lap, but leaves a queue alone" {
  var rollers: List<Roller> = [egg_on(hopper, 0), egg_on(1, 0), egg_on(1, 1)]
  steer_all(edit rollers, network)
  expect errands(rollers) == [1, 1, 1]

  beats = each(1..=24)
  for edit roller in rollers { roller.stalled = beats }
  steer_all(edit rollers, network)
  expect errands(rollers) == [if beats is 8 | 16 | 24 { 2 } else { 1 }, 1, 1]
}
