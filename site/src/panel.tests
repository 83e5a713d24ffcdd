// These run without a GPU, where the mill goes on unseen.
import shading { vec2 }
import test_tabs { BrowserTab, css, open_tab, wait }
import ./pupil { bins, figures, pour, start_over }
import ./rules/layout { Layout }
import ./rules/plans
import ./stored { open_on }

with test_tabs

test "counting up fills the bins, the list and the figures" {
  tab = open_tab("/")
  expect tab.is_visible("The picture needs a browser with WebGPU.")
  tab.type("Numbers to pour", "2, 3, 4, 5…")
  tab.type("Pace", "10")
  start_over(tab, :spiral)
  expect figures(tab) == ["0", "0", "0", "–", "–"] and tab.is_visible("10 eggs a minute")

  // That's time to pour the eggs from 2 to 12.
  wait(68s)
  tab.type("Pace", "0")
  wait(30s)
  expect tab.texts(css(".bin-counts dt"))[3..5] == ["7", "11–31"]
  expect bins(tab) == "10 5 2 1 1 0 0 0"

  // An exponent is read here as a plain digit.
  expect tab.texts(css(".equations li")).sorted()
    == ["10 = 2 × 5", "11 is prime", "12 = 22 × 3", "7 is prime", "8 = 23", "9 = 32"]
  expect figures(tab)[2] == "0" and figures(tab)[4] == "–"
}

test "the opening figures are the mill's, and stand still while it's paused" {
  tab = open_tab("/")
  tab.click("Pause")
  wait(10s)
  room = session.opening_room()
  easy = room.tally.easy_seconds() else 0
  expect figures(tab) == [
    "{room.tally.in_last_minute()}",
    "{room.tally.best_minute}",
    "{room.mill.rollers.size}",
    "{easy} s",
    "–",
  ]
}

test "the page says which press is missing, until the class builds it" {
  tab = open_tab("/")
  expect tab.has_text(css(".shortage"), "eggs are circling. There's no press for 37.")
  tab.click("The class builds what's missing")
  wait(60s)
  expect tab.has_text(css(".shortage"), "There's no press for 37.")

  tab.click("The class builds what's missing")
  tab.click("10×")
  wait(2s)
  expect not tab.has_text(css(".shortage"), "for 37.")
}

test "the page says when the teacher is waiting" {
  tab = open_tab("/")
  tab.type("Numbers to pour", "Any to 100,000")
  start_over(tab, :bare_floor)
  expect tab.is_visible("No egg is waiting for a press.")
  wait(90s)
  expect tab.is_visible("The air is full of eggs, so the teacher is waiting.")
}

test "a press that's built while the mill is paused is no longer asked for" {
  tab = open_tab("/")
  tab.click("Pause")
  tab.click("Build it")
  expect tab.texts(css(".shortage")) == ["No egg is waiting for a press."]
}

test "the page also says so when a lesson has stopped for want of the first presses" {
  tab = open_tab("/")
  start_over(tab, :bare_floor)
  wait(60s)
  in_the_mill = figures(tab)[2]
  wait(60s)
  expect figures(tab)[2] == in_the_mill
  expect tab.is_visible("The air is full of eggs, so the teacher is waiting.")
}

test "the keyboard can reach everything that has a tip" {
  tab = open_tab("/")
  expect tab.count(css("[data-tip]")) > 0
  expect tab.texts(css("[data-tip]:not(button):not([tabindex='0'])")) == []
}

// Opens a page with this layout, where the class isn't building and a 4 is circling.
fn with_4_circling(plan: Layout) -> BrowserTab {
  tab = open_on(plan)
  pour(tab, "4")
  wait(5s)
  expect tab.is_visible("1 egg is circling. There's no press for 2.")
  tab
}

const mill_is_full = "The mill has as many wheels as it can turn."

test "Build it finds room when every site of the spiral is blocked" {
  tab = with_4_circling(plans.blocked_spiral())
  tab.click("Build it")
  expect not tab.is_visible(mill_is_full)
  wait(60s)
  expect tab.texts(css(".sum")) == ["4 = 22"]
}

test "Build it says that the mill is full once it has 150 wheels" {
  var plan = plans.blocked_spiral()
  for k in 0..65 {
    _ = plan.add_wheel(vec2(F32(k % 4) * 5 + 50, F32(k / 4) * 5 - 40), none)
  }

  tab = with_4_circling(plan)
  tab.click("Build it")
  expect plan.wheels.size == 150 and tab.is_visible(mill_is_full)
}

test "the page says when the hopper can't keep up, and stops once it can" {
  behind = "The hopper can't keep up with this pace"
  tab = open_tab("/")
  wait(30s)
  expect not tab.has_text(css(".panel"), behind)
  tab.type("Pace", "180")
  wait(20s)
  expect tab.has_text(css(".panel"), behind)

  tab.type("Pace", "0")
  expect not tab.has_text(css(".panel"), behind)
  wait(60s)
  tab.type("Pace", "180")
  expect not tab.has_text(css(".panel"), behind)
}

test "until something hatches, the list of results says so" {
  tab = open_tab("/")
  tab.type("Numbers to pour", "2, 3, 4, 5…")
  start_over(tab, :spiral)
  expect tab.texts(css(".equations"))
    == ["Nothing has hatched yet. The latest eggs will be listed here."]
  wait(1.6s)
  expect tab.texts(css(".equations")) == ["2 is prime"]
}
