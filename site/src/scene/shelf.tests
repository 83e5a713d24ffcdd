import shading { Camera2d }
import ../rules/helpers { prime, row_of }

const now = Instant {
  camera: Camera2d { top_left: vec2(-20, -10), size: vec2(40, 25) },
  zoom: 20,
  pixel: 0.05,
  phase: 0,
  turn: 0,
  seconds: 0,
}

fn is_inside(yolk: YolkSprite, bin: Bin) -> Bool {
  sprite = bin_sprite(bin, now.canvas_size())
  (yolk.at.x - sprite.center.x).abs() + yolk.radius <= sprite.half_size.x
    and yolk.at.y - yolk.radius >= sprite.center.y - sprite.half_size.y
}

test "a yolk flies from where it was cracked to its own bin" {
  var bins = Bins.new(), shelf = Shelf()
  bins.add(prime(41))
  shelf.launch(:middling, vec2(5, 0))
  expect shelf.yolks(bins, now).map(yolk => yolk.at) == [vec2(500, 200)]

  shelf.advance(flight_seconds, flight_seconds)
  yolks = shelf.yolks(bins, now)
  expect yolks.size == 1 and yolks[0].label.number == 41 and is_inside(yolks[0], :middling)
}

test "while paused, a guessed yolk lands, and one from a press stays where it was in the air" {
  var bins = Bins.new(), shelf = Shelf()
  for (n, is_guessed) in [(41, false), (97, true)] {
    bins.add(prime(n))
    shelf.launch(:middling, vec2(5, 0), is_guessed)
  }

  shelf.advance(0, flight_seconds * 2)
  [pressed, guessed] = shelf.yolks(bins, now) else panic("there aren't two yolks")
  expect pressed.label.number == 41 and pressed.at == vec2(500, 200)
  expect guessed.label.number == 97 and is_inside(guessed, :middling)

  shelf.advance(flight_seconds, flight_seconds)
  expect shelf.flights.is_empty()
}

test "a pile never overflows its bin, and its newest yolk shows" {
  var bins = Bins.new()
  for _ in 0..300 {
    bins.add(prime(2))
    yolks = Shelf().yolks(bins, now)
    expect yolks.all(yolk => is_inside(yolk, :twos))
    expect yolks[yolks.size - 1].at.y < now.canvas_size().y
  }
}

test "each piece of an egg is launched from its press, and a failed test launches nothing" {
  var mill = Mill.new(row_of([2, 3])), shelf = Shelf()
  expect mill.pour(2 * 3 * 5)
  for _ in 0..60 { shelf.hear(finds.of_beat(mill.beat()), mill, Map()) }
  expect shelf.flights.map(flight => flight.bin) == [:twos, :threes, :fives]
  expect shelf.flights.map(flight => mill.plan.wheel_under(flight.from))
    == [some(1), some(2), some(2)]
}

test "a guessed yolk is launched from its egg, or from the hopper if that has yet to be drawn" {
  var shelf = Shelf(), eggs = Map<Int, Vec2>()
  eggs[4] = vec2(3, 7)
  mill = Mill.new(row_of([2]))
  shelf.hear([4, 5].map(id => Find { prime: prime(41), source: :guess(id) }), mill, eggs)
  expect shelf.flights.map(flight => flight.from) == [vec2(3, 7), mill.plan.center(layout.hopper)]
  expect shelf.flights.all(flight => flight.is_guessed and flight.bin == :middling)
}
