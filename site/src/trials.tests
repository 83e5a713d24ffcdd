import shading { vec2 }
import test_tabs { BrowserTab, TestColor, css, open_tab, wait }
import ./pupil {
  bins, is_in_trial, lines, pour, pour_to_list_missing, skip, start_basket, start_list, start_over,
}
import ./rules/helpers { loop_of }
import ./rules/layout { Track }
import ./rules/plans
import ./rules/presets { Preset }
import ./scene/counts
import ./stored { kept_setup, open_on }
import ./viewer { Viewer, is_brown }

with test_tabs

// The clock, and the eggs that are poured, hatched and circling.
fn progress(tab: BrowserTab) -> List<Text> { tab.texts(css(".trial .figures dd")) }

test "a trial starts with no eggs and empty bins, and keeps to the speeds and Pause" {
  tab = open_tab("/")
  tab.click("Pause")
  start_basket(tab, "The top hundred")
  expect progress(tab) == ["0 s of 600", "0 of 100", "0", "0"] and bins(tab) == "0 0 0 0 0 0 0 0"
  expect tab.is_visible("Trial: The top hundred")

  wait(10.1s)
  expect progress(tab)[0] == "10 s of 600"
  tab.click("Pause")
  wait(10s)
  tab.click("10×")
  wait(2s)
  expect progress(tab)[0] == "30 s of 600"
}

// The clock's buttons that are pressed in, and the line above the picture.
fn speed_and_hint(tab: BrowserTab) -> List<Text> {
  ["Pause", "½×", "1×", "3×", "10×"]
      .filter(label => tab.attribute(label, "aria-pressed") == "true")
      .map(label => Text(label))
    + tab.texts(css(".hint"))
}

test "a trial starts at the lesson's speed, and gives that back with the tool's hint" {
  tab = open_tab("/")
  tab.click("3×")
  tab.click("Move")
  start_basket(tab, "2 to 100")
  expect speed_and_hint(tab)
    == ["3×", "This is a trial. Nothing can be built or poured until you go back to the lesson."]
  wait(2.1s)
  expect progress(tab)[0] == "6 s of 600"

  tab.click("10×")
  skip(tab)
  expect speed_and_hint(tab)
    == ["10×", "Each press shows its number of tests, and the bolder tracks carried more eggs."]

  tab.click("Back to the lesson")
  expect speed_and_hint(tab) == ["Pause", "Drag a wheel to move it, with its tracks."]
  tab.press("p")
  expect speed_and_hint(tab) == ["3×", "Drag a wheel to move it, with its tracks."]
}

test "a trial's pieces go into its own bins, and its eggs can be watched" {
  tab = open_on(loop_of([2, 3]))
  start_list(tab, "12, 70 7-9")
  wait(1s)
  tab.click("find the oldest")
  expect tab.texts(css(".sum")) == ["Is 12 prime?"]
  wait(20s)
  expect tab.texts(css(".sum")) == ["12 = 22 × 3"] and bins(tab) == "6 3 0 1 0 0 0 0"
}

test "a list that's refused says why, keeps the typing, and starts no trial" {
  tab = open_tab("/")
  for (typed, reason) in [
    ("", "The list is empty."),
    ("1", "“1” isn't a whole number from 2 to 100,000"),
    ("100,001", "“100,001” isn't a whole number from 2 to 100,000"),
    ("12,18", "“12,18” has a comma that doesn't mark thousands."),
    ("9-7", "“9-7” runs backward."),
    ("2-202", "That's more than 200 numbers"),
    ("twelve", "“twelve” isn't a whole number"),
  ] {
    start_list(tab, typed)
    expect tab.has_text(css(".basket [role=alert]"), reason)
    expect tab.value("My list") == typed and not is_in_trial(tab)
  }

  for (typed, poured) in [("2-201", "0 of 200"), ("99,990-100,000", "0 of 11")] {
    start_list(tab, typed)
    expect is_in_trial(tab) and progress(tab)[1] == poured
    tab.click("Back to the lesson")
    expect tab.count(css(".basket [role=alert]")) == 0 and tab.value("My list") == typed
  }
}

test "in a trial, no button or key builds, undoes, starts over or pours" {
  tab = open_tab("/")
  for preset in [Preset.one_loop, Preset.whole_mill] { start_over(tab, preset) }
  tab.click("Undo")
  kept = tab.stored(:local, "mill")
  start_basket(tab, "The top hundred")
  wait(200s)
  for label in ["Track", "Press", "Move", "Erase", "Undo", "Redo", "Start over"] {
    expect tab.is_disabled(label)
  }

  expect tab.texts(css(".panel :is(input, select, textarea, .shortage)")) == []
  for key in ["control+z", "control+shift+z", "control+shift+z", "e"] { tab.press(key) }
  tab.click("Back to the lesson")
  expect tab.stored(:local, "mill") == kept and pour_to_list_missing(tab)[0] == "47"
  expect tab.is_enabled("Undo") and tab.is_enabled("Redo")
  expect tab.attribute("Track", "aria-pressed") == "true"
}

test "a reload during a trial opens the lesson" {
  tab = open_on(Preset.one_loop.layout())
  start_basket(tab, "2 to 100")
  wait(20s)
  tab.reload()
  expect not is_in_trial(tab) and bins(tab) == "0 0 0 0 0 0 0 0"
  expect pour_to_list_missing(tab)[0] == "47"
}

fn lesson_shown(tab: BrowserTab) -> List<Text> {
  tab.texts(css(".bin-counts, .shortage, .inspector, .figures, .equations, [aria-pressed=true]"))
}

test "after trials, the lesson is as it was, and goes on just like one that had none" {
  set_time_limit(5m)
  (tab, twin) = (open_tab("/"), open_tab("/", browser: "another"))
  wait(1.3s)
  for it in [tab, twin] {
    it.click("Pause")
    it.click("Build it")
    pour(it, "91")
  }

  for (time, bests) in [(3s, 0), (20s, 1)] {
    start_basket(tab, "2 to 100")
    tab.click("10×")
    wait(1s)
    tab.click("find the oldest")
    wait(time)
    tab.click("Back to the lesson")
    expect lesson_shown(tab) == lesson_shown(twin) and tab.is_visible("91 is next into the mill.")
    expect tab.attribute("Pause", "aria-pressed") == "true" and tab.is_enabled("Undo")
    expect tab.count(css(".bests li")) == bests
  }

  for it in [tab, twin] { it.click("Pause") }
  for _ in 0..60 {
    wait(5s)
    expect lesson_shown(tab) == lesson_shown(twin)
  }
}

fn picture(viewer: Viewer) -> List<TestColor> {
  viewer.look()
  List.filled_by(20 * 12, k => viewer.on_canvas(vec2(F32(k % 20) * 43 + 20, F32(k / 20) * 48 + 60)))
}

test "after an unfinished trial, the picture has every egg where it was" {
  set_time_limit(5m)
  var viewer = Viewer.open()
  viewer.zoom(2)
  viewer.zoom(0.5)
  viewer.run("1×", 1.2s)
  wait(5s)
  before = picture(viewer)
  start_basket(viewer.tab, "The top hundred")
  viewer.run("10×", 2s)
  expect picture(viewer) != before

  viewer.tab.click("Back to the lesson")
  expect picture(viewer) == before
}

test "in a trial, the pointer builds nothing, whatever tool was in hand" {
  set_time_limit(5m)
  var viewer = Viewer.on_bare_floor(), plan = Preset.bare_floor.layout()
  (hopper, site) = (plan.center(0), plans.next_site(plan) else panic("there's no site"))
  for tool in ["Press", "Track"] {
    viewer.tab.click(tool)
    start_list(viewer.tab, "4")
    viewer.run("10×", 1s)
    viewer.click_at(site)
    if tool == "Track" { viewer.drag(hopper, hopper + vec2(0, 7)) }
    viewer.tab.click("Back to the lesson")
    expect kept_setup(viewer.tab)?.plan == plan
  }
}

// ## The marks on the floor

// Whether the first press has a white tag with a number on it.
fn has_tag(viewer: Viewer) -> Bool {
  tag = Preset.spiral.layout().center(1) + counts.offset
  [-1, 1].all(side => viewer.on_floor(tag + vec2(F32(side) * 0.55, 0)).b > 210)
    and viewer.has_ink_across(viewer.instant(0).to_canvas(tag))
}

fn track_color(viewer: Viewer, from: Int, to: Int) -> TestColor {
  course = Preset.spiral.layout().course(Track { from, to })
  viewer.on_floor(
    course.start.mix(course.end, 0.5)
      + (course.end - course.start).normalize_or_zero().perpendicular() * 0.24
  )
}

test "a finished trial's marks are on the floor until the lesson runs" {
  set_time_limit(5m)
  viewer = Viewer.open()
  viewer.tab.type("Pace", "0")
  start_over(viewer.tab, :spiral)
  start_list(viewer.tab, "12")
  skip(viewer.tab)
  for is_back in [false, true] {
    if is_back { viewer.tab.click("Back to the lesson") }
    viewer.look()
    expect has_tag(viewer) and track_color(viewer, 0, 1).g > 170
    expect track_color(viewer, 6, 1).g < 110 and track_color(viewer, 6, 1).b > 45
  }

  viewer.run("1×", 200ms)
  viewer.look()
  expect not has_tag(viewer) and track_color(viewer, 0, 1).g < 110
  expect is_brown(track_color(viewer, 6, 1)) and track_color(viewer, 6, 1).b < 45
}

fn has_marks(tab: BrowserTab) -> Bool { tab.has_text(css(".panel"), "the last trial's work") }

test "the marks outlast an unfinished trial, but not a change of layout" {
  tab = open_tab("/")
  tab.click("Build it")
  start_basket(tab, "2 to 100")
  wait(10s)
  tab.click("Back to the lesson")
  expect not has_marks(tab)

  tab.click("Run a trial")
  skip(tab)
  tab.click("Back to the lesson")
  tab.click("Run a trial")
  wait(10s)
  tab.click("Back to the lesson")
  tab.type("Pace", "10")
  wait(10s)
  expect has_marks(tab)

  if each(true, false) { tab.click("Undo") } else { start_over(tab, :one_loop) }
  expect not has_marks(tab)
}

// ## The keyboard

test "a trial can be run, skipped and left by the keyboard alone, which never loses its place" {
  tab = open_tab("/")
  tab.click("Build it")
  tab.type("Basket", "My own list")
  tab.press("tab")
  for key in ["9", "1", "e", "backspace", "control+z", "control+shift+z"] { tab.press(key) }
  expect tab.attribute("Track", "aria-pressed") == "true" and tab.is_disabled("Redo")

  for key in ["tab", "enter"] { tab.press(key) }
  expect tab.is_focused(css("#trial"))
  for key in ["tab", "tab", "enter"] { tab.press(key) }
  wait(1s)
  expect lines(tab)[0].starts_with("91 = 7 × 13") and tab.is_focused(css("#trial"))
  for key in ["tab", "enter"] { tab.press(key) }
  expect not is_in_trial(tab) and tab.is_focused("Run a trial")
}
