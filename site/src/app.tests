// These look at the picture. Each works out where things belong from a mill and a lens of its own.
import shading { vec2 }
import test_tabs { css, wait }
import ./pupil { pour, start_over }
import ./rules/bins { Bin }
import ./rules/finds
import ./rules/layout
import ./rules/mill { Mill }
import ./rules/plans
import ./rules/presets { Preset }
import ./scene/debris { Debris }
import ./scene/eggs
import ./scene/motion
import ./scene/paint
import ./scene/shelf { Shelf }
import ./scene/sky { Sky }
import ./session
import ./viewer { Viewer, is_board, is_brown, is_red, is_shade_of }

with test_tabs

// The 7 has its bar at the top right, and nothing below the end of that.
fn has_chalked_37(viewer: Viewer) -> Bool {
  site = plans.next_site(Preset.spiral.layout()) else panic("there's no site")
  is_red(viewer.on_floor(site + vec2(0.48, -0.6)))
    and is_board(viewer.on_floor(site + vec2(0.8, 0.4)))
}

test "the opening picture has its machinery, eggs, balloons and bins" {
  set_time_limit(5m)
  viewer = Viewer.open()
  viewer.look()
  mill = session.opening_room().mill
  now = viewer.instant(mill.beats)
  expect is_board(viewer.on_floor(vec2(1, 3)))

  // The hopper has eggs in its basket.
  hopper = mill.plan.center(layout.hopper)
  expect viewer.on_floor(hopper + vec2(0.2, -0.75)).b > 130
    and is_brown(viewer.on_floor(hopper + vec2(0, 0.4)))

  for id, wheel in mill.plan.wheels {
    prime = wheel.press else continue

    // The hammer is down if an egg has just been struck, and its face then covers another place.
    is_down = mill.rollers.any(roller => roller.was == :anvil(id) and roller.place == :anvil(id))
    face = wheel.at + vec2(0, if is_down { -0.33 } else { -0.72 })
    expect is_shade_of(viewer.on_floor(face + vec2(0.48, 0)), paint.color_of(prime.value))
    expect viewer.has_ink_across(now.to_canvas(face))
    expect is_brown(viewer.on_floor(wheel.at + vec2(0.68, 1.64)))
  }

  // A press glows if it's full, and only then.
  full = mill.full_presses()
  expect 0 < full.size < 6
  for id in 1..=6 {
    expect (viewer.on_floor(mill.plan.center(id) + vec2(0, 2.2)).r > 110) == full.has(id)
  }

  spoke = mill.plan.course(layout.Track { from: 6, to: 1 })
  expect is_brown(viewer.on_floor(spoke.start.mix(spoke.end, 0.5)))

  rolling = mill.rollers.filter(roller => roller.was is :slot(_, 1) | :pocket(_, 2))
  expect rolling.size > 5
  for roller in rolling { expect viewer.has_egg_at(motion.spot_of(roller.was, mill)) }

  var air = Sky()
  air.follow(mill, now, 0)
  balloons = air.sprites(mill, now).balloons.filter(balloon => balloon.color == paint.alarm)
  expect balloons.size > 2
  for balloon in balloons {
    expect viewer.has_egg_at(balloon.at) and is_red(viewer.on_floor(balloon.at + vec2(0.1, -1.75)))
  }

  expect has_chalked_37(viewer)

  yolks = Shelf().yolks(mill.bins, now)
  for bin in Bin.all {
    color = shading.srgb(paint.bin_hex(bin))
    yolk = yolks.last_where(it => it.color == color) else panic("a bin is empty")
    expect is_shade_of(viewer.on_canvas(yolk.at + vec2(0.3, -0.7) * yolk.radius), color)
    expect viewer.has_ink_across(yolk.at)
  }
}

test "the picture comes back after the GPU is lost" {
  set_time_limit(5m)
  viewer = Viewer.open()
  viewer.look()
  viewer.tab.lose_gpu()
  wait(10s)
  viewer.look()

  expect has_chalked_37(viewer)
}

test "a clicked egg is seen close up, with its number and a stripe for its failed test of 2" {
  set_time_limit(5m)
  viewer = Viewer.open()
  mill = session.opening_room().mill
  roller = mill.rollers.first_where(
    it => it.was is :slot(_, 1) and it.egg.failed.has(2) and it.egg.rest < 9000
  ) else panic("no such egg is on a track")
  viewer.click_at(motion.spot_of(roller.was, mill))
  expect viewer.tab.has_text(css(".sum"), roller.egg.number.with_commas())

  wait(5s)
  viewer.look()
  middle = viewer.lens.clear_size() / 2
  expect [-8, 0, 8].any(x => viewer.on_canvas(middle + vec2(F32(x), -17)).b > 130)
  expect viewer.has_ink_across(middle)

  // The stripes begin at the top, and the egg rocks a little.
  expect [0, 4, 8].any(
    x => is_shade_of(viewer.on_canvas(middle + vec2(F32(x), -24)), paint.color_of(2))
  )
}

test "a proven egg turns gold and bursts, and its yolk flies to its bin" {
  set_time_limit(5m)
  var viewer = Viewer.on_bare_floor()
  pour(viewer.tab, "3")
  viewer.tab.click("Stop watching")
  wait(5s)
  plan = Preset.bare_floor.layout()
  viewer.frame(plan)

  // It's poured on the first beat, and is nearly in its pocket after six frames.
  var mill = Mill.new(plan)
  expect mill.pour(3)
  viewer.run("1×", 600ms)
  viewer.look()
  egg_at = motion.position_of(mill.rollers[0], mill, viewer.instant(1, phase: 0.8))
  expect is_shade_of(viewer.on_floor(egg_at + vec2(-0.3, 0)), eggs.gold)

  // It hatches in the next frame, and this is five frames after that.
  var shelf = Shelf(), debris = Debris()
  news = mill.beat()
  shelf.hear(finds.of_beat(news), mill, Map())
  debris.hear(news, mill)
  for _ in 0..5 {
    shelf.advance(0.1, 0.1)
    debris.advance(0.1)
  }

  viewer.run("1×", 600ms)
  viewer.look()
  yolk = shelf.yolks(mill.bins, viewer.instant(3))[0]
  expect is_shade_of(viewer.on_canvas(yolk.at + vec2(0.6, 0) * yolk.radius), paint.color_of(3))
  expect viewer.on_floor(debris.specks[debris.specks.size - 1].at).r > 240
}

test "with all 65 presses in view, each track has a dart that points the way it runs" {
  set_time_limit(5m)
  var viewer = Viewer.open(), plan = Preset.whole_mill.layout()
  start_over(viewer.tab, :whole_mill)
  if each(false, true) { viewer.tab.resize(390, 800) }
  wait(5s)
  viewer.frame(plan)
  viewer.look()

  // A dart's middle is white for a good way ahead, and just as far behind it has a notch.
  reach = 0.3 * (0.6 + 8 / viewer.lens.zoom())
  for track in plan.tracks {
    course = plan.course(track)
    (middle, ahead) =
      (course.start.mix(course.end, 0.5), (course.end - course.start).normalize_or_zero())
    if viewer.instant(0).to_canvas(middle).y < 48 { continue }  // The zoom buttons are there.
    expect viewer.on_floor(middle).b > 230
    expect viewer.on_floor(middle + ahead * reach).b
      > viewer.on_floor(middle - ahead * reach * 1.4).b + 40
  }
}
