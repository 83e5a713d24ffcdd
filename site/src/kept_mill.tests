// What outlasts a reload.
import random
import shading { Vec2, vec2 }
import test_tabs { BrowserTab, css, open_tab, wait }
import ./pupil { figures, pour, pour_to_list_missing, start_over }
import ./rules/layout
import ./rules/plans
import ./rules/primes
import ./rules/samples
import ./rules/teacher { Pour }
import ./scene/paint
import ./stored { kept_setup, open_with }
import ./viewer { Viewer, is_board, is_brown, is_shade_of }

with test_tabs

const hopper = Preset.bare_floor.layout().center(layout.hopper)

fn has_press(viewer: Viewer, at: Vec2, prime: Int) -> Bool {
  is_shade_of(viewer.on_floor(at + vec2(0.5, -0.7)), paint.color_of(prime))
}

fn has_track(viewer: Viewer, from: Vec2, to: Vec2) -> Bool {
  course = layout.course_between(from, to)
  is_brown(viewer.on_floor(course.start.mix(course.end, 0.5)))
}

test "a mill that was built by hand is there after a reload, with the teacher's choices" {
  set_time_limit(5m)
  var viewer = Viewer.on_bare_floor()
  (two, misplaced, three) = (hopper + vec2(8, 0), hopper + vec2(0, 7), hopper + vec2(4, 8))
  viewer.tab.click("Press")
  viewer.click_at(two)
  viewer.tab.type("Prime to press", "Press for 3")
  viewer.click_at(misplaced)
  viewer.tab.click("Track")
  for (from, to) in [(hopper, two), (two, misplaced), (misplaced, hopper)] { viewer.drag(from, to) }
  viewer.tab.click("Move")
  viewer.drag(misplaced, three)
  viewer.tab.type("Numbers to pour", "A flood of evens")

  var plan = Preset.bare_floor.layout()
  for at in [two, three] { _ = plan.add_wheel(at, none) }
  viewer.reload(plan)
  expect viewer.tab.value("Numbers to pour") == "evens" and viewer.tab.value("Pace") == "0"
  expect not viewer.tab.is_checked("The class builds what's missing")
  expect viewer.tab.texts(css(".bin-counts dd")).all(text => text == "0 found")
  expect figures(viewer.tab) == ["0", "0", "0", "–", "–"]
  expect viewer.tab.is_disabled("Undo")

  viewer.look()
  expect has_press(viewer, two, 2) and has_press(viewer, three, 3)
  for (from, to) in [(hopper, two), (two, three), (three, hopper)] {
    expect has_track(viewer, from, to) and not has_track(viewer, to, from)
  }

  pour(viewer.tab, "12")
  viewer.run("10×", 3s)
  expect viewer.tab.texts(css(".sum")) == ["12 = 22 × 3"]
}

test "what the class builds is kept, and so are an erasure and its undoing" {
  set_time_limit(5m)
  var viewer = Viewer.open(), grown = Preset.spiral.layout()
  plans.provide(edit grown, primes.press_primes[11])
  site = grown.center(14)
  viewer.run("10×", 2.5s)
  viewer.reload(grown)
  viewer.look()
  expect has_press(viewer, site, 37)

  viewer.tab.click("Erase")
  viewer.click_at(site)
  viewer.tab.click("Undo")
  viewer.reload(grown)
  viewer.look()
  expect has_press(viewer, site, 37)

  viewer.tab.click("Erase")
  viewer.click_at(site)
  viewer.reload(Preset.spiral.layout())
  viewer.look()
  expect is_board(viewer.on_floor(site + vec2(0.5, -0.7)))
}

const unreadable = "The kept mill couldn't be read"
const unkept = "The mill isn't being kept"

test "a kept mill reopens running at 1×, and nothing is kept until there's a change" {
  tab = open_tab("/")
  tab.click("10×")
  tab.click("Pause")
  expect tab.stored(:local, "mill") is none and not tab.has_text(css("body"), unreadable)

  tab.store(:local, "mill", samples.small_mill)
  tab.reload()
  expect tab.attribute("1×", "aria-pressed") == "true" and not tab.has_text(css("body"), unreadable)
  expect figures(tab)[2] == "0"

  // It's kept at 20 eggs a minute.
  wait(3.5s)
  expect figures(tab)[2] == "1"
}

// The proof that a setup reads back assumes that the browser's parser finds the same numbers.
test "a browser gives back the largest mill to the last digit" {
  var plan = Preset.whole_mill.layout(), rng = random.new(1)
  plan.remove_wheel(5)
  while plan.wheels.size < 150 {
    at = vec2(F32(rng.float() * 2 - 1), F32(rng.float() * 2 - 1)) * layout.floor_reach
    if plan.objection_to(at) is none { _ = plan.add_wheel(at, none) }
  }

  before = Setup { plan, pour: :counting, pace: 0, class_builds: false }
  tab = open_with([("mill", setup.write(before))])

  // Asking for a box moves the test to Chromium.
  expect tab.bounding_box(css("canvas")).width > 0
  tab.type("Pace", "10")
  expect kept_setup(tab) == Setup { ..before, pace: 10 }
}

test "if what's kept can't be used, the page opens as on a first visit and says so" {
  set_time_limit(5m)
  first_visit = open_tab("/", browser: "another").texts(css(".panel, .bin-counts"))
  for text in samples.damaged_texts() {
    tab = open_with([("mill", text)])
    expect tab.has_text(css("body"), unreadable)
    expect tab.texts(css(".panel, .bin-counts")) == first_visit
    tab.close()
  }
}

test "while the browser won't save, the mill runs on and the panel says so" {
  set_time_limit(5m)
  var viewer = Viewer.open(), grown = Preset.spiral.layout()
  plans.provide(edit grown, primes.press_primes[11])
  viewer.tab.click("The class builds what's missing")
  viewer.tab.set_storage_full(true)
  viewer.tab.click("Build it")
  pour(viewer.tab, "{37 * 37}")

  // Moving the view by hand keeps it still while a crowd gathers for 41.
  wait(5s)
  viewer.frame(grown)
  for factor in [0.5, 2.0] { viewer.zoom(factor) }
  viewer.run("10×", 12s)
  expect viewer.tab.texts(css(".sum")) == ["1,369 = 372"]
  expect viewer.tab.has_text(css(".panel"), unkept)

  viewer.tab.set_storage_full(false)
  viewer.drag(grown.center(11), grown.center(1))
  expect not viewer.tab.has_text(css(".panel"), unkept)

  viewer.reload(grown)
  viewer.look()
  expect has_press(viewer, grown.center(14), 37)
  expect has_track(viewer, grown.center(11), grown.center(1))
}

// ## Any change at all

type Step = start_over | undo | redo | build_it | pour | pace | toggle_class | let_it_run

fn take_step(tab: BrowserTab, step: Step, choice: Int) {
  match step {
    :start_over => start_over(tab, Preset.all[choice])
    :undo => tab.press("control+z")
    :redo => tab.press("control+shift+z")
    :build_it => if tab.count(css(".shortage button")) == 1 { tab.click(css(".shortage button")) }
    :pour => tab.type("Numbers to pour", Pour.all[choice].title)
    :pace => tab.type("Pace", "{choice * 40}")
    :toggle_class => tab.click("The class builds what's missing")
    :let_it_run => {
      tab.click("10×")
      wait(6s)
      tab.click("Pause")
    }
  }
}

fn setup_shown(tab: BrowserTab) -> (List<Text>, Text, Text, Bool) {
  class_builds = tab.is_checked("The class builds what's missing")
  (pour_to_list_missing(tab), tab.value("Numbers to pour"), tab.value("Pace"), class_builds)
}

test "after any change, a page that's opened has the same presses and the same choices" {
  set_time_limit(5m)
  tab = open_tab("/")
  tab.click("Pause")
  var rng = random.new(each(1, 2))
  for _ in 0..50 {
    take_step(tab, Step.all[rng.below(Step.all.size)], rng.below(4))
    shown = setup_shown(tab)
    reopened = open_tab("/")
    expect setup_shown(reopened) == shown
    reopened.close()
  }
}
