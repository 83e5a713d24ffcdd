// Helpers for tests that run trials and make guesses from the panel.
import test_tabs { BrowserTab, becomes_true, css, open_blank_tab }
import ./rules/layout { Layout }
import ./rules/plans { Plan }
import ./rules/setup { Setup }

// Opens a page that has kept this layout, and where nothing is being poured or built.
pub fn open_on(plan: Layout) -> BrowserTab {
  tab = open_blank_tab()
  tab.store(:local, "mill", setup.write(Setup {
    plan,
    pour: :lesson,
    pace: 0,
    class_builds: false,
  }))

  tab.visit("/")
  tab
}

pub fn kept_setup(tab: BrowserTab) -> Setup? { setup.read(try tab.stored(:local, "mill")) }

// The numbers of wheels and of tracks in the mill that's kept.
pub fn kept_size(tab: BrowserTab) -> (Int, Int)? {
  kept_setup(tab).map(kept => (kept.plan.wheels.size, kept.plan.tracks.size))
}

pub fn start_over(tab: BrowserTab, plan: Plan) {
  tab.click("Start over")
  tab.click(plan.title)
}

pub fn bins(tab: BrowserTab) -> Text {
  tab.texts(css(".bin-counts dd")).map(text => text.replace(" found", "")).join(" ")
}

pub fn start_basket(tab: BrowserTab, title: Str) {
  tab.type("Basket", title)
  tab.click("Run a trial")
}

pub fn start_list(tab: BrowserTab, typed: Str) {
  tab.type("Basket", "My own list")
  tab.type("My list", typed)
  tab.click("Run a trial")
}

pub fn is_in_trial(tab: BrowserTab) -> Bool { tab.count(css("#trial")) == 1 }

pub fn skip(tab: BrowserTab) {
  tab.click("Skip to the end")
  expect becomes_true(1s, () => tab.count(css(".scores")) == 1)
}

// The number buried, the time, and the slowest easy and hard eggs.
pub fn score(tab: BrowserTab) -> List<Text> { tab.texts(css(".scores tbody td:nth-child(2)")) }

// Each egg's equation, in which an exponent is read as a plain digit, and then its time or its
// lack.
pub fn lines(tab: BrowserTab) -> List<Text> {
  tab.texts(css(".fates tbody td")).chunks(2).list().map(cells => cells.join(": "))
}
