import shading { Camera2d, vec2 }
import ../rules/helpers { loop_of, row_of }
import ../rules/trial { Trial }

test "a press shows its prime, and an egg what's left of it, with its cracks and stripes" {
  var mill = Mill.new(row_of([2, 3, 5])), strokes = 0
  expect mill.pour(3 * 59)

  // It fails 2, is cracked by 3, and then fails 3.
  while strokes < 3 { strokes += mill.beat().strokes.size }
  now = Instant.new(Camera2d { top_left: vec2(0, 0), size: vec2(1, 1) }, 30, 1, mill.beats, 0)
  parts = Machinery.of(mill, Moods(mill), now)
  expect parts.presses.values().map(it => (it.label.number, it.drop)) == [(2, 0), (3, 1), (5, 0)]

  egg = parts.ground.eggs[0]
  expect (egg.label.number, egg.cracks, egg.tests, egg.failed) == (59, 1, 4, [0b11, 0, 0])
  expect egg.at == mill.plan.center(2) + presses.anvil
}

test "every egg can still be drawn just after the track or wheel that it has left is erased" {
  var mill = Mill.new(loop_of([2, 3, 5]))
  for k in 0..each(30..38) {
    _ = mill.pour(60 + k)
    _ = mill.beat()
  }

  var plan = copy mill.plan
  if each(true, false) { plan.remove_wheel(1) } else { plan.lift(Track { from: 0, to: 1 }) }
  mill.rebuild(plan)
  now = Instant.new(Camera2d { top_left: vec2(0, 0), size: vec2(1, 1) }, 30, 1, mill.beats, 0.5)
  parts = Machinery.of(mill, Moods(mill), now)
  expect 0 < mill.aloft() < mill.rollers.size
  expect parts.ground.eggs.size + parts.bridges.eggs.size == mill.rollers.size - mill.aloft()
}

test "after a trial, each press has its count, and busier tracks are bolder" {
  var trial = Trial.new(loop_of([2, 3, 5]), [9, 8, 16, 32])
  while not trial.is_over() { _ = trial.beat() }
  now = Instant.new(Camera2d { top_left: vec2(0, 0), size: vec2(1, 1) }, 30, 1, 0, 0)
  var parts = Machinery.of(trial.mill, Moods(trial.mill), now)
  expect parts.counts.is_empty()

  parts.show_work(trial.outcome().work, now)
  expect parts.counts.map(it => (it.at - counts.offset, it.label.number))
    == [(vec2(-54, 0), 10), (vec2(-48, 0), 1), (vec2(-42, 0), 0)]
  [busy, light, unused] = parts.ground.tracks.values() else panic("there should be three")
  expect busy.half_width > light.half_width > unused.half_width and busy.wear > light.wear > 0
  expect [busy, light, unused, parts.bridges.tracks.values()[0]].map(it => it.opacity < 0.5)
    == [false, false, true, true]
}
