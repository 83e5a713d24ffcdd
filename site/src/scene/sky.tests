import shading { Camera2d }
import ../rules/helpers { prime, row_of }
import ../rules/plans

fn run(edit mill: Mill, edit sky: Sky, beats: Int) {
  for _ in 0..beats {
    _ = mill.beat()
    for step in 0..10 {
      camera = Camera2d { top_left: Vec2.zero(), size: vec2(1, 1) }
      phase = F32(step) / 10
      seconds = (F32(mill.beats) + phase) / 3
      now = Instant { camera, zoom: 30, pixel: 0.03, phase, turn: 0, seconds }
      before = copy sky.positions
      sky.follow(mill, now, 0.1)

      // No egg ever jumps.
      for id, at in sky.positions { expect (at - (before.get(id) else at)).length() < 3.5 }
    }
  }
}

test "an egg circles the site of the press that it lacks, and then floats home" {
  var mill = Mill.new(row_of([2])), sky = Sky()
  expect mill.pour(9)
  run(edit mill, edit sky, 60)
  site = plans.next_site(mill.plan) else panic("there's no site")
  expect 1 < (sky.positions.values()[0] - site).length() < 3.5

  now = Instant.new(Camera2d { top_left: Vec2.zero(), size: vec2(1, 1) }, 30, 1, mill.beats, 0)
  aloft = sky.sprites(mill, now)
  expect aloft.balloons.map(it => (it.label.number, it.color)) == [(3, alarm)]
  expect aloft.eggs.map(it => it.label.number) == [9]
    and aloft.marks.map(it => it.label.number) == [3]

  mill.rebuild(row_of([2, 3]))
  run(edit mill, edit sky, air.flight_beats - 1)
  expect mill.rollers.all(roller => roller.place == :returning)
  expect (sky.positions.values()[0] - mill.plan.center(layout.hopper)).length() < 0.3
}

test "eggs that come home together don't hide each other" {
  var mill = Mill.new(row_of([2])), sky = Sky()
  for number in [9, 15, 21] { expect mill.pour(number) }
  run(edit mill, edit sky, 80)
  mill.rebuild(row_of([2, 3]))
  run(edit mill, edit sky, air.flight_beats - 1)
  expect mill.rollers.all(roller => roller.place == :returning)
  places = sky.positions.values()
  for k in 0..3 { expect (places[k] - places[(k + 1) % 3]).length() > 0.7 }
}

test "when the spiral's sites are blocked, the ring is on the free floor where the press goes" {
  var plan = plans.blocked_spiral(), mill = Mill.new(plan), sky = Sky()
  expect mill.pour(4)
  for _ in 0..20 { _ = mill.beat() }
  now = Instant.new(Camera2d { top_left: Vec2.zero(), size: vec2(1, 1) }, 30, 1, mill.beats, 0)
  sky.follow(mill, now, 0)
  [ring] = sky.sprites(mill, now).marks else panic("there isn't just one mark")
  expect ring.label.number == 2 and plan.objection_to(ring.to) is none
  expect (sky.positions.values()[0] - ring.to).length() < 4

  plans.provide(edit plan, prime(2))
  expect plan.wheel_under(ring.to).map(wheel => plan.press_at(wheel)) == some(some(prime(2)))
}

test "a dozen eggs circle the site, and an arrow leads there from the rest" {
  eggs = each(12, 13, 76)
  var mill = Mill.new(row_of([3, 5])), sky = Sky()
  while mill.aloft() < eggs {
    if mill.poured < eggs { _ = mill.pour(4) }
    _ = mill.beat()
  }

  now = Instant.new(Camera2d { top_left: Vec2.zero(), size: vec2(1, 1) }, 30, 1, mill.beats, 0)
  sky.follow(mill, now, 0)
  (places, marks) = (sky.positions.values(), sky.sprites(mill, now).marks)
  site = marks[0].to
  expect places[..12].all(at => ((at - site - vec2(0, 0.7)).length() - 3).abs() < 0.01)
  expect marks.size == if eggs > 12 { 2 } else { 1 }
  if marks.get(1) is some(arrow) {
    expect (arrow.to - site).length() < 5 and (arrow.from - site).length() < 16
    expect places[12..].all(at => (at - arrow.from).length() < 8.5)
  }
}
