// Helpers for tests that use the page's controls and read its panel.
import test_tabs { BrowserTab, becomes_true, css }
import ./rules/presets { Preset }

pub fn start_over(tab: BrowserTab, preset: Preset) {
  tab.click("Start over")
  tab.click(preset.title)
}

pub fn bins(tab: BrowserTab) -> Text {
  tab.texts(css(".bin-counts dd")).map(text => text.replace(" found", "")).join(" ")
}

pub fn figures(tab: BrowserTab) -> List<Text> { tab.texts(css(".figures dd")) }

pub fn press_all(tab: BrowserTab, keys: Str) {
  for key in keys.split(' ') { tab.press(key) }
}

// ## One egg

pub fn pour(tab: BrowserTab, number: Str) {
  tab.type("Your own number", number)
  tab.click("Pour")
}

pub fn has_box(tab: BrowserTab) -> Bool { tab.count("Guess a factor") + tab.count("Try it") > 0 }

// It may take longer to go in if the mill is busy.
pub fn pour_until_in(tab: BrowserTab, number: Str, within: Duration) {
  pour(tab, number)
  expect becomes_true(within, () => has_box(tab))
}

pub fn pour_and_pause(tab: BrowserTab, number: Str) {
  pour_until_in(tab, number, 2s)
  tab.click("Pause")
}

pub fn is_circling_for(tab: BrowserTab, prime: Int) -> Bool {
  tab.is_visible("It's circling until it can get to a press for {prime}.")
}

pub fn pour_until_circling(tab: BrowserTab, number: Str) {
  pour(tab, number)
  expect becomes_true(2m, () => is_circling_for(tab, 37))
}

pub fn guess(tab: BrowserTab, typed: Str) {
  tab.type("Guess a factor", typed)
  tab.click("Try it")
}

// An exponent is read as a plain digit.
pub fn equation(tab: BrowserTab) -> Text { tab.texts(css(".sum")).join("") }
pub fn answer(tab: BrowserTab) -> Text { tab.texts(css(".answer")).join("") }
pub fn refusal(tab: BrowserTab) -> Text { tab.texts(css(".inspector [role=alert]")).join("") }

// The panel only lists the presses that the layout lacks for an egg that needs all 65. So unless an
// egg is being watched already, this pours one, runs the mill until it's in, and pauses.
pub fn pour_to_list_missing(tab: BrowserTab) -> List<Text> {
  if tab.count(css(".tests li")) == 0 {
    pour(tab, "99991")
    tab.click("1×")
    expect becomes_true(10s, () => tab.count(css(".tests li")) == 65)
    tab.click("Pause")
  }

  tab.texts(css(".tests .missing"))
}

// ## Trials

pub fn start_basket(tab: BrowserTab, title: Str) {
  tab.type("Basket", title)
  tab.click("Run a trial")
}

pub fn start_list(tab: BrowserTab, typed: Str) {
  tab.type("Basket", "My own list")
  tab.type("My list", typed)
  tab.click("Run a trial")
}

pub fn is_in_trial(tab: BrowserTab) -> Bool { tab.count(css("#trial")) == 1 }

pub fn skip(tab: BrowserTab) {
  tab.click("Skip to the end")
  expect becomes_true(1s, () => tab.count(css(".scores")) == 1)
}

// The number buried, the time, and the slowest easy and hard eggs.
pub fn score(tab: BrowserTab) -> List<Text> { tab.texts(css(".scores tbody td:nth-child(2)")) }

// Each egg's equation, in which an exponent is read as a plain digit, and then its time or its
// lack.
pub fn lines(tab: BrowserTab) -> List<Text> {
  tab.texts(css(".fates tbody td")).chunks(2).list().map(cells => cells.join(": "))
}
