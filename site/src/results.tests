import test_tabs { BrowserTab, becomes_true, css, wait }
import ./pupil { lines, score, skip, start_basket, start_list }
import ./rules/helpers { loop_of }
import ./rules/layout { Track }
import ./rules/presets { Preset }
import ./stored { open_on }

with test_tabs

fn test_counts(tab: BrowserTab) -> List<Text> {
  tab.click(css("summary"))
  tab.texts(css(".test-counts li"))
}

test "a result has its figures, and each egg with its equation and its time" {
  tab = open_on(loop_of([2, 3]))
  start_list(tab, "12")
  skip(tab)
  expect tab.is_visible("None is buried.")
  expect score(tab) == ["0", "6 s", "12 in 6 s", "–"] and lines(tab) == ["12 = 22 × 3: 6 s"]
  expect test_counts(tab) == ["The 2: 2 tests", "The 3: 0 tests"]

  tab.click("Back to the lesson")
  start_list(tab, "12, 70 7-9")
  skip(tab)
  expect tab.is_visible("1 of 5 is buried.")
  expect lines(tab).map(line => line.cut(':').0)
    == ["12 = 22 × 3", "70 = 2 × 35?", "7 is prime", "8 = 23", "9 = 32"]
  expect tab.texts(css(".buried")) == ["circling for 5"]

  // Only primes are in bold and in color.
  expect tab.texts(css(".fates tr:has(.buried) b")) == ["2"]
}

test "a trial that runs out of time has a line for each of its 200 eggs" {
  set_time_limit(2m)
  tab = open_on(loop_of([2, 3]))
  start_list(tab, "65,536\n".repeat(200))
  skip(tab)
  shown = lines(tab)
  late = shown.count(line => line.ends_with("out of time"))
  expect score(tab)[..2] == ["{late}", "600 s"] and late > 100
  expect shown.size == 200 and shown[199] == "65,536: out of time"
}

test "the loop's needles take as long as they should" {
  tab = open_on(Preset.one_loop.layout())
  start_basket(tab, "Needles in a haystack")
  skip(tab)
  expect score(tab) == ["0", "357 s", "1,600 in 225 s", "2,003 in 242 s"]
  expect lines(tab)[9] == "2,003 is prime: 242 s"
  counts = test_counts(tab)
  expect counts[0] == "The 2: 497 tests" and counts[13] == "The 43: 20 tests"
}

test "the class builds nothing in a trial, though its switch is on" {
  tab = test_tabs.open_tab("/")
  expect tab.is_checked("The class builds what's missing")
  start_basket(tab, "The top hundred")
  skip(tab)
  expect tab.texts(css(".buried")) == List.filled(70, Text("circling for 37"))
  expect tab.stored(:local, "mill") is none
}

fn finished(tab: BrowserTab) -> List<Text> {
  while tab.count(css(".scores")) == 0 { wait(5s) }
  shown = score(tab) + lines(tab) + test_counts(tab)
  tab.click("Back to the lesson")
  shown
}

test "the result is the same at any speed, with pauses, or by skipping" {
  set_time_limit(2m)
  tab = test_tabs.open_tab("/")
  start_basket(tab, "Needles in a haystack")
  for _ in 0..6 {
    wait(7.1s)
    tab.click("Pause")
  }

  slowly = finished(tab)
  expect slowly[0] == "10" and slowly.size == 4 + 100 + 13

  tab.click("Run a trial")
  tab.click("10×")
  expect finished(tab) == slowly

  tab.click("Run a trial")
  wait(20s)
  tab.click("Pause")
  skip(tab)
  expect finished(tab) == slowly
}

test "a track that's erased and laid again makes no difference to the result" {
  set_time_limit(2m)
  var relaid = Preset.spiral.layout()
  relaid.lift(Track { from: 1, to: 2 })
  relaid.lay(Track { from: 1, to: 2 })
  shown = [Preset.spiral.layout(), relaid].map(plan => {
    tab = open_on(plan)
    start_basket(tab, "Needles in a haystack")
    skip(tab)
    finished(tab)
  })

  expect shown[0] == shown[1]
}

test "a skip can be paused or left partway, and an egg that's watched through it hatches" {
  tab = open_on(Preset.one_loop.layout())
  start_basket(tab, "Needles in a haystack")
  tab.click("Skip to the end")
  tab.click("Back to the lesson")
  tab.click("Run a trial")
  wait(1.1s)
  expect tab.is_visible("1 s of 600")

  tab.click("find the oldest")
  tab.click("Skip to the end")
  tab.click("Pause")
  wait(10s)
  expect tab.count(css(".scores")) == 0
  tab.click("Pause")
  expect becomes_true(1s, () => tab.count(css(".scores")) == 1)
  expect tab.texts(css(".sum")) == ["32 = 25"]
}
