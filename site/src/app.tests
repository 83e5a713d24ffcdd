// These look at the picture. Each works out where things belong from a mill and a lens of its own.
import shading { vec2 }
import test_tabs { css, wait }
import ./rules/bins { Bin }
import ./rules/layout
import ./rules/plans { Plan }
import ./scene/motion
import ./scene/paint
import ./scene/shelf { Shelf }
import ./scene/sky { Sky }
import ./session
import ./viewer { Viewer, is_board, is_brown, is_red, is_shade_of }

with test_tabs

// The 7 has its bar at the top right, and nothing below the end of that.
fn has_chalked_37(viewer: Viewer) -> Bool {
  site = plans.next_site(Plan.spiral.layout()) else panic("there's no site")
  is_red(viewer.on_floor(site + vec2(0.48, -0.6)))
    and is_board(viewer.on_floor(site + vec2(0.8, 0.4)))
}

test "the opening picture has its machinery, eggs, balloons and bins" {
  set_time_limit(5m)
  viewer = Viewer.open()
  viewer.look()
  mill = session.opening_room().mill
  now = viewer.instant(mill.beats)
  expect is_board(viewer.on_floor(vec2(1, 3)))

  // The hopper has eggs in its basket.
  hopper = mill.plan.center(layout.hopper)
  expect viewer.on_floor(hopper + vec2(0.2, -0.75)).b > 130
    and is_brown(viewer.on_floor(hopper + vec2(0, 0.4)))

  for id, wheel in mill.plan.wheels {
    prime = wheel.press else continue
    if mill.rollers.any(roller => roller.place == :anvil(id)) { continue }
    expect is_shade_of(viewer.on_floor(wheel.at + vec2(0.48, -0.66)), paint.color_of(prime.value))
    expect is_brown(viewer.on_floor(wheel.at + vec2(0.68, 1.64)))
  }

  spoke = mill.plan.course(layout.Track { from: 6, to: 1 })
  expect is_brown(viewer.on_floor(spoke.start.mix(spoke.end, 0.5)))

  rolling = mill.rollers.filter(roller => roller.was is :slot(_, 1) | :pocket(_, 2))
  expect rolling.size > 5
  for roller in rolling { expect viewer.has_egg_at(motion.spot_of(roller.was, mill)) }

  var air = Sky()
  air.follow(mill, now, 0)
  balloons = air.sprites(mill, now).balloons.filter(balloon => balloon.color == paint.alarm)
  expect balloons.size > 2
  for balloon in balloons {
    expect viewer.has_egg_at(balloon.at) and is_red(viewer.on_floor(balloon.at + vec2(0.1, -1.75)))
  }

  expect has_chalked_37(viewer)

  yolks = Shelf().yolks(mill.bins, now)
  for bin in Bin.all {
    color = shading.srgb(paint.bin_hex(bin))
    yolk = yolks.last_where(it => it.color == color) else panic("a bin is empty")
    expect is_shade_of(viewer.on_canvas(yolk.at + vec2(0.3, -0.7) * yolk.radius), color)
  }
}

test "the picture comes back after the GPU is lost" {
  set_time_limit(5m)
  viewer = Viewer.open()
  viewer.look()
  viewer.tab.lose_gpu()
  wait(10s)
  viewer.look()

  expect has_chalked_37(viewer)
}
