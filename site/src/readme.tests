// README.md's example, step by step. If this has to change, so does that.
import test_tabs { css, open_tab, wait }
import ./pupil { bins, equation, lines, pour, score, skip, start_basket, start_over }

with test_tabs

test "360 cracks, and then the loop beats the young spiral on the needles" {
  set_time_limit(2m)
  tab = open_tab("/")
  tab.type("Pace", "0")
  start_over(tab, :spiral)
  pour(tab, "360")
  var seen = List<Text>()
  for _ in 0..80 {
    wait(250ms)
    if equation(tab) != "" and not seen.has(equation(tab)) { seen.push(equation(tab)) }
  }

  // An exponent is read as a plain digit.
  expect seen == [
    "Is 360 prime?",
    "360 = 2 × 180?",
    "360 = 22 × 90?",
    "360 = 23 × 45?",
    "360 = 23 × 3 × 15?",
    "360 = 23 × 32 × 5?",
    "360 = 23 × 32 × 5",
  ]
  expect bins(tab) == "3 2 1 0 0 0 0 0"

  start_basket(tab, "Needles in a haystack")
  skip(tab)
  expect score(tab)[..2] == ["10", "198 s"] and lines(tab)[9] == "2,003: circling for 37"
  expect tab.texts(css(".buried")) == List.filled(10, Text("circling for 37"))

  tab.click("Back to the lesson")
  start_over(tab, :one_loop)
  tab.click("Run a trial")
  skip(tab)
  expect score(tab)[..2] == ["0", "357 s"]
  expect tab.is_visible("None is buried. That's a new best! The old one was 10 buried, 198 s.")
}
