// How the view allows for a crowd of circling eggs.
import shading { vec2 }
import test_tabs { wait }
import ./pupil { figures }
import ./rules/layout
import ./rules/plans
import ./rules/presets { Preset }
import ./rules/primes
import ./scene/paint
import ./scene/sky { Sky }
import ./viewer { Viewer, is_brown, is_red, is_shade_of }

with test_tabs

// The class has stopped building, and hard numbers will pour at ten times the speed once P is
// pressed.
fn about_to_crowd(width: Int, height: Int) -> Viewer {
  var viewer = Viewer.open()
  viewer.tab.click("The class builds what's missing")
  viewer.tab.type("Numbers to pour", "Any to 100,000")
  viewer.run("10×", 0s)
  viewer.tab.resize(width, height)
  wait(5s)
  viewer.frame(Preset.spiral.layout())
  viewer
}

fn let_it_crowd(viewer: Viewer) {
  viewer.tab.press("p")
  wait(30s)
  viewer.tab.press("p")
  expect viewer.tab.is_visible("76 eggs are circling. There's no press for 37.")
  expect figures(viewer.tab)[2] == "76"
}

// Works out the view of the 76 from a mill and a sky of its own.
fn frame_the_crowd(edit viewer: Viewer) {
  var room = session.opening_room(), air = Sky()
  (room.class_builds, room.teacher.pour) = (false, :anything)
  for _ in 0..900 { _ = room.beat() }
  now = viewer.instant(room.mill.beats)
  air.follow(room.mill, now, 0)
  viewer.lens.frame(room.mill.plan, air.crowd_extent(room.mill, now), 1)
}

fn shows_every_press(viewer: Viewer) -> Bool {
  Preset.spiral.layout().wheels.values().all(wheel => {
    prime = wheel.press else return true
    is_shade_of(viewer.on_floor(wheel.at + vec2(0.48, -0.72)), paint.color_of(prime.value))
  })
}

fn has_red_at_an_edge(viewer: Viewer) -> Bool {
  far = viewer.lens.clear_size() - vec2(1, 1)
  List
    .filled_by(30, k => far * (F32(k) / 30))
    .any(
      at => [vec2(at.x, 0), vec2(at.x, far.y), vec2(0, at.y), vec2(far.x, at.y)].any(
        edge => is_red(viewer.on_canvas(edge))
      )
    )
}

test "76 circling eggs are all in the picture, and hide no press" {
  set_time_limit(5m)
  var viewer = about_to_crowd(each(1280, 390), 800)
  let_it_crowd(viewer)
  frame_the_crowd(edit viewer)
  viewer.look()
  expect not has_red_at_an_edge(viewer)
  expect shows_every_press(viewer)
}

test "the view is still while a wheel is held, then draws back, and closes in afterward" {
  set_time_limit(5m)
  var viewer = about_to_crowd(1280, 800)
  viewer.point_at(Preset.spiral.layout().center(layout.hopper))
  viewer.tab.pointer_down()
  let_it_crowd(viewer)
  viewer.look()
  expect shows_every_press(viewer)

  // It's still on its way after the first few frames.
  viewer.tab.pointer_up()
  viewer.look()
  expect not shows_every_press(viewer)
  frame_the_crowd(edit viewer)
  expect not shows_every_press(viewer)
  wait(3s)
  viewer.look()
  expect shows_every_press(viewer)

  // That releases all 76, and the mill is paused, so none comes back to circle for 41.
  viewer.tab.click("Build it")
  var grown = Preset.spiral.layout()
  plans.provide(edit grown, primes.press_primes[11])
  wait(3s)
  viewer.frame(grown)
  viewer.look()
  expect shows_every_press(viewer)
}

test "a view that has been moved by hand is left alone" {
  set_time_limit(5m)
  var viewer = about_to_crowd(1280, 800)
  for factor in [0.5, 2.0] { viewer.zoom(factor) }
  let_it_crowd(viewer)
  viewer.look()
  expect shows_every_press(viewer)
}

test "the key for the whole mill still works in the middle of a drag" {
  set_time_limit(5m)
  var viewer = Viewer.open()
  plan = Preset.spiral.layout()
  viewer.zoom(2)
  viewer.aim_at(plan.center(10))
  for key in ["space", "0"] { viewer.tab.press(key) }
  viewer.frame(plan)
  viewer.look()
  expect is_brown(viewer.on_floor(plan.center(9) + vec2(0.68, 1.64)))
  expect is_brown(viewer.on_floor(plan.center(4) + vec2(0.68, 1.64)))
}
