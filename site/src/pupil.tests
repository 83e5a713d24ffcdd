// Helpers for tests that run trials from the panel.
import test_tabs { BrowserTab, css, open_blank_tab }
import ./rules/layout { Layout }
import ./rules/plans { Plan }
import ./rules/setup { Setup }

// Opens a page that has kept this layout, and where nothing is being poured or built.
pub fn open_on(plan: Layout) -> BrowserTab {
  tab = open_blank_tab()
  tab.store(:local, "mill", setup.write(Setup { plan, pour: :lesson, pace: 0, class_builds: false }))
  tab.visit("/")
  tab
}

pub fn start_over(tab: BrowserTab, plan: Plan) {
  tab.click("Start over")
  tab.click(plan.title)
}

pub fn start_basket(tab: BrowserTab, title: Str) {
  tab.type("Basket", title)
  tab.click("Run a trial")
}

pub fn start_list(tab: BrowserTab, typed: Str) {
  tab.type("Basket", "My own list")
  tab.type("My list", typed)
  tab.click("Run a trial")
}

pub fn is_in_trial(tab: BrowserTab) -> Bool { tab.count(css("#trial")) == 1 }
