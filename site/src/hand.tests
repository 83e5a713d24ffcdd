import random
import test_tabs { css }
import ./pupil { is_circling_for, pour }
import ./rules/layout { Layout }
import ./rules/plans
import ./rules/presets { Preset }
import ./scene/motion
import ./scene/sky { Sky }
import ./stored { kept_setup, kept_size }
import ./tools { Tool }
import ./viewer { Viewer, is_board, is_brown, is_shade_of }

with test_tabs

const hopper = Preset.bare_floor.layout().center(layout.hopper)
const below = hopper + vec2(0, 8)

// A point on the wood of a wheel, between two of its pockets.
const on_wood = vec2(0.66, 1.6)

// The middle of the ring that eggs are circling on a first visit.
fn opening_ring() -> Vec2 {
  plans.next_site(Preset.spiral.layout()) else panic("there's no site")
}

// Nothing is kept until there's a change.
fn floor_of(viewer: Viewer) -> Layout { kept_setup(viewer.tab)?.plan else Preset.spiral.layout() }

test "a press is built, joined to the hopper, moved and erased" {
  set_time_limit(5m)
  viewer = Viewer.on_bare_floor()
  viewer.tab.click("Press")
  viewer.tab.type("Prime to press", "Press for 5")
  viewer.click_at(below)
  viewer.tab.click("Track")
  viewer.drag(hopper, below)
  viewer.run("1×", 1s)
  viewer.look()
  track = layout.course_between(hopper, below)
  expect is_shade_of(viewer.on_floor(below + vec2(0.5, -0.7)), paint.color_of(5))
  expect is_brown(viewer.on_floor(track.start.mix(track.end, 0.5)))

  aside = below + vec2(9, 0)
  viewer.tab.click("Move")
  viewer.drag(below, aside)
  viewer.look()
  expect is_board(viewer.on_floor(below + on_wood)) and is_brown(viewer.on_floor(aside + on_wood))

  viewer.tab.click("Erase")
  viewer.click_at(aside)
  viewer.look()
  expect is_board(viewer.on_floor(aside + on_wood))

  viewer.tab.click("Undo")
  viewer.look()
  expect is_brown(viewer.on_floor(aside + on_wood)) and viewer.tab.is_enabled("Redo")
}

test "a drag shows its chalk arrow, and one on the floor moves the view" {
  set_time_limit(5m)
  viewer = Viewer.on_bare_floor()
  viewer.point_at(hopper)
  viewer.tab.pointer_down()
  viewer.point_at(below)
  viewer.look()
  expect viewer.on_floor(layout.course_between(hopper, below).end).b > 170

  viewer.point_at(hopper + vec2(0, 3))
  viewer.tab.pointer_up()
  expect viewer.tab.is_visible("That's too close to another wheel.")

  // The only step to undo is the start on a bare floor.
  viewer.tab.click("Undo")
  expect viewer.tab.is_disabled("Undo")
  viewer.tab.click("Redo")

  viewer.drag(below, below + vec2(6, 0))
  viewer.look()
  expect is_board(viewer.on_floor(hopper + on_wood))
  expect is_brown(viewer.on_floor(hopper + vec2(6, 0) + on_wood))
}

test "clicking the ring that eggs are circling builds their press" {
  set_time_limit(5m)
  viewer = Viewer.open()
  viewer.click_at(opening_ring())
  viewer.run("1×", 500ms)
  expect viewer.tab.is_visible("No egg is waiting for a press.")
}

test "a double click with Erase takes a press away, and builds nothing in its place" {
  set_time_limit(5m)
  viewer = Viewer.open()
  viewer.tab.click("Erase")
  for _ in 0..2 { viewer.click_at(Preset.spiral.layout().center(13)) }
  expect kept_size(viewer.tab) == (13, 24)
  expect floor_of(viewer).wheels.all((_, wheel) => wheel.press?.value is not some(31 | 37))

  viewer.tab.click("Undo")
  expect kept_size(viewer.tab) == (14, 26) and viewer.tab.is_disabled("Undo")
}

test "a click in the ring builds its press with Track, and not with Erase or Move" {
  set_time_limit(5m)
  viewer = Viewer.open()
  ring = opening_ring()
  for tool in ["Erase", "Move"] {
    viewer.tab.click(tool)
    viewer.click_at(ring)
    expect kept_size(viewer.tab) is none and viewer.tab.is_disabled("Undo")
  }

  viewer.tab.click("Track")
  viewer.click_at(ring)
  expect kept_size(viewer.tab) == (15, 28)
}

test "a click on a press that an egg is circling joins it with Track, and not with Move" {
  set_time_limit(5m)
  viewer = Viewer.on_bare_floor()
  viewer.tab.click("Press")
  viewer.click_at(below)
  pour(viewer.tab, "4")
  viewer.tab.click("Zoom in")
  viewer.tab.click("Zoom out")
  viewer.run("10×", 1s)
  expect viewer.tab.is_visible("1 egg is circling. No track leads to 2.")
  for (tool, tracks) in [("Move", 0), ("Track", 2)] {
    viewer.tab.click(tool)
    viewer.click_at(below)
    expect kept_size(viewer.tab) == (2, tracks)
  }
}

test "a click in the ring with Press builds the press alone, and Join it then lays its tracks" {
  set_time_limit(5m)
  viewer = Viewer.open()
  viewer.tab.click("Press")
  viewer.click_at(opening_ring())
  expect kept_size(viewer.tab) == (15, 26)
  expect viewer.tab.has_text(css(".shortage"), "No track leads to 37.")

  viewer.tab.click("Join it")
  expect kept_size(viewer.tab) == (15, 28)
  expect viewer.tab.is_visible("No egg is waiting for a press.")
}

test "a click that's both in the ring and on an egg picks the egg, and builds nothing" {
  set_time_limit(5m)
  viewer = Viewer.open()
  (mill, ring) = (session.opening_room().mill, opening_ring())
  var air = Sky()
  air.follow(mill, viewer.instant(mill.beats), 0)
  egg = air.positions.values().min_by(at => (at - ring).length()) else panic("there's no egg")
  at = ring + (egg - ring).normalize_or_zero() * (layout.wheel_radius - 0.1)
  expect (egg - at).length() < 0.8

  viewer.click_at(at)
  expect is_circling_for(viewer.tab, 37) and kept_size(viewer.tab) is none
}

test "a press that a click would join is ringed in chalk under the pointer, as any wheel is" {
  set_time_limit(5m)
  var viewer = Viewer.open()
  for factor in [0.5, 2.0] { viewer.zoom(factor) }
  viewer.tab.click("Press")
  viewer.click_at(opening_ring())
  viewer.tab.click("Track")
  rim = List.filled_by(40, k => opening_ring() + shading.direction(F32(k) / 40) * 2.17)
  viewer.look()
  before = rim.map(at => viewer.on_floor(at))

  viewer.point_at(opening_ring())
  viewer.look()
  expect rim.filter(at => viewer.on_floor(at).b > 120).size > before.count(it => it.b > 120) + 5
}

test "a change that's refused says why, and isn't kept or left to undo" {
  set_time_limit(5m)
  viewer = Viewer.open()
  plan = Preset.spiral.layout()
  viewer.tab.click("Erase")
  viewer.click_at(plan.center(layout.hopper))
  expect viewer.tab.is_visible("The hopper has to stay as it is.")

  viewer.tab.click("Track")
  viewer.drag(plan.center(layout.hopper), plan.center(1))
  expect viewer.tab.is_visible("That track is already there.")
  expect viewer.tab.stored_keys(:local) == [] and viewer.tab.is_disabled("Undo")
}

test "a long track is a bridge over the wheels in its way" {
  set_time_limit(5m)
  viewer = Viewer.open()
  plan = Preset.spiral.layout()

  // This runs from the 19 to the 7, across the hopper.
  viewer.drag(plan.center(10), plan.center(6))
  viewer.look()
  bridge = layout.course_between(plan.center(10), plan.center(6))
  hub = plan.center(layout.hopper)
  ahead = (bridge.end - bridge.start).normalize_or_zero()
  over_hopper = bridge.start + ahead * (hub - bridge.start).dot(ahead)
  expect (over_hopper - hub).length() < layout.wheel_radius

  // Its bed is much darker than the wheel or the basket.
  for k in -2..=2 {
    bed = over_hopper + ahead * (F32(k) * 0.3) + ahead.perpendicular() * 0.23
    expect viewer.on_floor(bed).r < 100
  }
}

test "a click that changes nothing doesn't use up Redo" {
  set_time_limit(5m)
  viewer = Viewer.on_bare_floor()
  viewer.tab.click("Press")
  viewer.click_at(below)
  viewer.click_at(below + vec2(6, 0))
  viewer.tab.click("Undo")

  // This gives the first press the prime that it already has.
  viewer.click_at(below)
  expect viewer.tab.is_enabled("Redo")
}

test "a drag that's let go over the panel builds nothing behind it" {
  set_time_limit(5m)
  viewer = Viewer.on_bare_floor()
  beside_canvas = viewer.lens.to_floor(vec2(viewer.lens.size.x + 100, 200))
  viewer.drag(hopper, beside_canvas)
  viewer.tab.click("Undo")
  expect viewer.tab.is_disabled("Undo")
}

test "a drag only changes the layout if it's let go where the floor can be seen" {
  set_time_limit(5m)
  viewer = Viewer.on_bare_floor()
  size = viewer.lens.clear_size()
  for tool in ["Track", "Move"] {
    viewer.tab.click(tool)
    for outward in [vec2(1, 0), vec2(0, 1), vec2(-1, 0), vec2(0, -1)] {
      for past_edge in [-5, 5] {
        end = (size + size * outward) / 2 + outward * F32(past_edge)

        // The left edge is the window's, and a test's pointer can't leave that.
        if end.x < 0 { continue }
        viewer.drag(hopper, viewer.lens.to_floor(end))

        // If the drag did nothing, this undoes the start on a bare floor, which is then redone.
        viewer.tab.click("Undo")
        expect viewer.tab.is_enabled("Undo") == (past_edge < 0)
        if past_edge > 0 { viewer.tab.click("Redo") }
      }
    }
  }
}

// ## With the keyboard alone

test "a press is built and joined to the hopper by keys" {
  set_time_limit(5m)
  var viewer = Viewer.on_bare_floor()
  viewer.zoom(2)
  viewer.tab.press("b")
  viewer.aim_at(below)
  viewer.tab.press("enter")
  viewer.tab.press("t")
  for end in [hopper, below] {
    viewer.aim_at(end)
    viewer.tab.press("space")
  }

  viewer.tab.type("Your own number", "4")
  viewer.tab.press("enter")
  viewer.run("10×", 2s)
  expect viewer.tab.texts(css(".bin-twos dd")) == ["2 found"]
}

test "keys can use every tool, and choose an egg" {
  set_time_limit(5m)
  var viewer = Viewer.open()
  mill = session.opening_room().mill
  viewer.zoom(2)
  for tool in Tool.all {
    viewer.tab.click(tool.label)
    viewer.aim_at(mill.plan.center(10))
    if tool.grips() {
      viewer.tab.press("space")
      viewer.aim_at(mill.plan.center(10) + vec2(-7, -2))
    }

    expect viewer.tab.is_disabled("Undo")
    viewer.tab.press(if tool.grips() { "space" } else { "enter" })
    viewer.tab.click("Undo")
  }

  viewer.tab.click("Track")
  viewer.zoom(2)
  roller = mill.rollers.first_where(it => it.was is :slot(..)) else panic("no egg is on a track")
  viewer.aim_at(motion.spot_of(roller.was, mill))
  viewer.tab.press("enter")
  expect viewer.tab.has_text(css(".sum"), roller.egg.number.with_commas())
}

test "keys change nothing until their aim shows, or after a drag has been given up" {
  set_time_limit(5m)
  var viewer = Viewer.open()
  viewer.tab.click("Press")
  viewer.tab.press_in(css("canvas"), "enter")
  expect viewer.tab.has_text(css(".hint"), "Aim with the arrows")

  viewer.tab.click("Track")
  viewer.zoom(2)
  plan = Preset.spiral.layout()
  viewer.aim_at(plan.center(10))
  viewer.tab.press("space")
  viewer.aim_at(plan.center(6))
  viewer.tab.press("escape")
  viewer.tab.press("space")
  expect viewer.tab.is_disabled("Undo")
}

// ## Whatever Erase and Move are used on

type Means = mouse | finger | keys

// It's a click if there's no `to`.
fn use_tool(edit viewer: Viewer, means: Means, at: Vec2, to: Vec2?) {
  viewer.aim_at(at)
  match means {
    :mouse => if to is some(end) { viewer.drag(at, end) } else { viewer.click_at(at) }
    :finger => viewer.touch(at, to)
    :keys => if to is some(end) {
      viewer.tab.press("space")
      viewer.aim_at(end)
      viewer.tab.press("space")
    } else {
      viewer.tab.press("enter")
    }
  }
}

// It's near enough to be in the picture while the hub is in the middle.
fn outside(hub: Vec2) -> Vec2 {
  hub + vec2(0, if hub.y < 0 { -3 } else { 3 })
}

test "Erase only takes away and Move only moves, by mouse, finger or keys" {
  set_time_limit(20m)
  var viewer = Viewer.open(), rng = random.new(1), changes = Set<(Tool, Means)>()
  viewer.zoom(2)
  for turn in 0..36 {
    (tool, means) = ([Tool.move, Tool.erase][turn % 2], Means.all[turn % 3])
    before = floor_of(viewer)
    ring = plans.next_site(before) else panic("there's no site")
    movable = before.wheels.keys()
      .filter(id => before.objection_to(outside(before.center(id)), ignoring: id) is none)
    hub = before.center(rng.choice(movable) else panic("no wheel can move"))
    near = hub + shading.direction(F32(rng.float() * 7)) * 3
    at = [ring, hub, near][turn / 6 % 3]
    to: Vec2? = if tool == :move and at == hub { outside(hub) } else { none }
    viewer.tab.click(tool.label)
    use_tool(edit viewer, means, at, to)

    after = floor_of(viewer)
    if after != before { changes.add((tool, means)) }
    if tool == :erase {
      expect after.wheels.all((id, wheel) => before.wheels.get(id) == wheel)
      expect after.tracks.all(track => before.tracks.has(track))
    } else {
      expect after.wheels.keys() == before.wheels.keys() and after.tracks == before.tracks
      expect after.wheels.all((id, wheel) => before.press_at(id) == wheel.press)
    }
  }

  // Both tools did their own work by every means.
  expect changes.size == 6
}
