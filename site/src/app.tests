// These look at the picture. Each works out where things belong from a mill and a lens of its own.
import shading { Rgb, Vec2, vec2 }
import test_tabs { BrowserTab, TestColor, css, open_blank_tab, wait }
import ./lens { Lens }
import ./rules/bins { Bin }
import ./rules/layout { Layout }
import ./rules/plans
import ./scene/instant { Instant }
import ./scene/motion
import ./scene/paint
import ./scene/shelf { Shelf }
import ./scene/sky { Sky }

with test_tabs

// A page that's paused, and which draws only when it's looked at, since drawing is slow here.
data Viewer { tab: BrowserTab, lens: Lens }

fn Viewer.open() -> Viewer {
  tab = open_blank_tab()
  tab.add_gpu()
  tab.resize(1200, 760)
  tab.set_frame_rate(10)
  tab.set_gpu_drawing(false)
  tab.visit("/")
  tab.click("Pause")
  var viewer = Viewer { tab, lens: Lens() }
  viewer.frame(Plan.spiral.layout())
  viewer
}

fn Viewer.frame(edit self, plan: Layout) {
  box = @tab.bounding_box(css("canvas"))
  @lens.size = vec2(F32(box.width.round()), F32(box.height.round()))
  @lens.frame(plan, 1)
}

fn Viewer.look(self) {
  wait(200ms)
  @tab.set_gpu_drawing(true)
  wait(200ms)
  @tab.set_gpu_drawing(false)
}

fn Viewer.instant(self, beats: Int) -> Instant {
  Instant.new(@lens.camera(), @lens.zoom(), 1, beats, 0)
}

fn Viewer.on_canvas(self, at: Vec2) -> TestColor {
  @tab.color_at(css("canvas"), F64(at.x), F64(at.y))
}

fn Viewer.on_floor(self, at: Vec2) -> TestColor { @on_canvas(@instant(0).to_canvas(at)) }

fn is_board(color: TestColor) -> Bool { color.r < color.g < 110 }
fn is_brown(color: TestColor) -> Bool { color.r > color.g > color.b and color.b < 110 }

fn is_red(color: TestColor) -> Bool {
  color.r > 170 and color.r > color.g + 60 and color.r > color.b + 60
}

// Whether it's a lighter or darker shade of a color.
fn is_shade_of(color: TestColor, wanted: Rgb) -> Bool {
  (seen, hue) = (shading.vec3(F32(color.r), F32(color.g), F32(color.b)), wanted.to_srgb())
  seen.length() > 150
    and seen.normalize_or_zero().dot(shading.vec3(hue.r, hue.g, hue.b).normalize_or_zero()) > 0.993
}

// Any one point of a shell may be under a speckle or a crack.
fn Viewer.has_egg_at(self, at: Vec2) -> Bool {
  [-1, 0, 1].any(k => @on_floor(at + vec2(F32(k) * 0.12, -0.27)).b > 130)
}

// The 7 has its bar at the top right, and nothing below the end of that.
fn Viewer.has_chalked_37(self) -> Bool {
  site = plans.next_site(Plan.spiral.layout()) else panic("there's no site")
  is_red(@on_floor(site + vec2(0.48, -0.6))) and is_board(@on_floor(site + vec2(0.8, 0.4)))
}

test "the opening picture has its machinery, eggs, balloons and bins" {
  set_time_limit(180s)
  viewer = Viewer.open()
  viewer.look()
  mill = session.opening_room().mill
  now = viewer.instant(mill.beats)
  expect is_board(viewer.on_floor(vec2(1, 3)))

  // The hopper has eggs in its basket.
  hopper = mill.plan.center(layout.hopper)
  expect viewer.on_floor(hopper + vec2(0.2, -0.75)).b > 130
    and is_brown(viewer.on_floor(hopper + vec2(0, 0.4)))

  for id, wheel in mill.plan.wheels {
    prime = wheel.press else continue
    if mill.rollers.any(roller => roller.place == :anvil(id)) { continue }
    expect is_shade_of(viewer.on_floor(wheel.at + vec2(0.48, -0.66)), paint.color_of(prime.value))
    expect is_brown(viewer.on_floor(wheel.at + vec2(0.68, 1.64)))
  }

  spoke = mill.plan.course(layout.Track { from: 6, to: 1 })
  expect is_brown(viewer.on_floor(spoke.start.mix(spoke.end, 0.5)))

  rolling = mill.rollers.filter(roller => roller.was is :slot(_, 1) | :pocket(_, 2))
  expect rolling.size > 5
  for roller in rolling { expect viewer.has_egg_at(motion.spot_of(roller.was, mill)) }

  var air = Sky()
  air.follow(mill, now, 0)
  balloons = air.sprites(mill, now).balloons.filter(balloon => balloon.color == paint.alarm)
  expect balloons.size > 2
  for balloon in balloons {
    expect viewer.has_egg_at(balloon.at) and is_red(viewer.on_floor(balloon.at + vec2(0.1, -1.75)))
  }

  expect viewer.has_chalked_37()

  yolks = Shelf().yolks(mill.bins, now)
  for bin in Bin.all {
    color = shading.srgb(paint.bin_hex(bin))
    yolk = yolks.last_where(it => it.color == color) else panic("a bin is empty")
    expect is_shade_of(viewer.on_canvas(yolk.at + vec2(0.3, -0.7) * yolk.radius), color)
  }
}

test "the picture comes back after the GPU is lost" {
  set_time_limit(180s)
  viewer = Viewer.open()
  viewer.look()
  viewer.tab.lose_gpu()
  wait(10s)
  viewer.look()

  expect viewer.has_chalked_37()
}
