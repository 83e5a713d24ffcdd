// Undo and Redo.
import random
import test_tabs { css, open_tab, wait }
import ./pupil { pour, pour_to_list_missing }
import ./stored { kept_size }

with test_tabs

test "undo also takes away what the class has built since, and redo puts it back" {
  tab = open_tab("/")
  tab.click("Build it")
  tab.click("10×")
  wait(30s)
  tab.click("Pause")
  pour(tab, "{53 * 53}")
  tab.click("1×")
  wait(3s)
  tab.click("Pause")
  expect tab.count(css(".tests li")) == 16 and tab.count(css(".tests .missing")) == 0

  tab.click("Undo")
  expect tab.texts(css(".tests .missing")) == ["37", "41", "43", "47", "53"]
  expect tab.has_text(css(".sum"), "2,809")
  tab.click("Redo")
  expect tab.count(css(".tests .missing")) == 0
}

test "undo brings back the layout that starting over took away" {
  tab = open_tab("/")
  tab.click("Pause")
  tab.click("Build it")
  pupil.start_over(tab, :bare_floor)
  expect pour_to_list_missing(tab)[0] == "2" and tab.is_enabled("Undo")
  tab.click("Undo")
  expect pour_to_list_missing(tab)[0] == "41"
}

test "undo goes back through the last 100 layouts, and no further" {
  set_time_limit(3m)
  tab = open_tab("/")
  tab.click("Pause")
  for k in 0..101 {
    pupil.start_over(tab, if k % 2 == 0 { :one_loop } else { :bare_floor })
  }

  for _ in 0..100 {
    expect tab.is_enabled("Undo")
    tab.click("Undo")
  }

  expect tab.is_disabled("Undo") and kept_size(tab) == (15, 15)
}

type Step = start_over(Preset) | undo | redo

const steps: List<Step> =
  Preset.all.map(preset => Step.start_over(preset)) + [:undo, :undo, :undo, :redo, :redo]

table presses_lacking(preset: Preset) -> Int {
  :spiral     => 54
  :one_loop   => 51
  :whole_mill => 0
  :bare_floor => 65
}

test "each layout that's left behind can be reached again by undo or redo" {
  set_time_limit(5m)
  tab = open_tab("/")
  tab.click("Pause")
  var layouts: List<Preset> = [:spiral], at = 0, rng = random.new(each(1, 2))
  for _ in 0..60 {
    match steps[rng.below(steps.size)] {
      :start_over(preset) => {
        pupil.start_over(tab, preset)
        if preset != layouts[at] { (layouts, at) = (layouts[..at + 1] + [preset], at + 1) }
      }
      :undo => {
        tab.press("control+z")
        at = max(at - 1, 0)
      }
      :redo => {
        tab.press("control+shift+z")
        at = min(at + 1, layouts.size - 1)
      }
    }

    expect pour_to_list_missing(tab).size == presses_lacking(layouts[at])
  }
}
