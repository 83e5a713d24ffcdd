// Which mill is kept while several tabs are open.
import test_tabs { BrowserTab, css, open_tab, wait }
import ./pupil { kept_setup, kept_size, start_over }
import ./viewer { missing_presses }

with test_tabs

const warning = "Another tab's mill is the one being kept. A change here will replace it."

fn warns(tab: BrowserTab) -> Bool { tab.texts(css(".panel [role=alert]")).has(warning) }

// The first has all 65 presses, and the second has been left alone for a minute.
fn open_two() -> (BrowserTab, BrowserTab) {
  (first, second) = (open_tab("/"), open_tab("/"))
  start_over(first, :whole_mill)
  first.click("Pause")
  was_warned_at_once = warns(second)
  wait(1m)
  expect kept_size(first) == (68, 134)
  expect was_warned_at_once and warns(second) and not warns(first)
  (first, second)
}

test "a tab that nobody touches builds on its own floor, and leaves the other tab's mill kept" {
  set_time_limit(2m)
  (first, second) = open_two()
  expect not missing_presses(second).has("37")
  first.reload()
  expect missing_presses(first) == [] and kept_size(first) == (68, 134) and not warns(first)
}

test "with one tab alone, what the class builds is kept, and there's no warning" {
  set_time_limit(2m)
  tab = open_tab("/")
  wait(1m)
  expect not warns(tab)
  tab.reload()
  expect not missing_presses(tab).has("37") and not warns(tab)
}

test "a change by hand is kept in place of another tab's mill, and the class's work is kept again" {
  set_time_limit(2m)
  (first, second) = open_two()
  floor = missing_presses(second)
  second.type("Pace", "20")
  expect warns(first) and not warns(second)

  third = open_tab("/")
  expect third.value("Pace") == "20" and missing_presses(third) == floor and not warns(third)
  third.close()

  before = kept_setup(second)
  second.click("10×")
  wait(20s)
  expect missing_presses(second) != floor and kept_setup(second) != before and not warns(second)
}
