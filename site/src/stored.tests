// Helpers for tests that open the page on what the browser has kept, or read that back.
import test_tabs { BrowserTab, open_blank_tab }
import ./rules/layout { Layout }
import ./rules/presets { Preset }
import ./rules/setup { Setup }

// Opens the page in a browser that has kept each of these texts under its key.
pub fn open_with(kept: [(Text, Text)]) -> BrowserTab {
  tab = open_blank_tab()
  for (key, text) in kept { tab.store(:local, key, text) }
  tab.visit("/")
  tab
}

// Opens a page that has kept this layout, and where nothing is being poured or built.
pub fn open_on(plan: Layout) -> BrowserTab {
  open_with([("mill", setup.write(Setup { plan, pour: :lesson, pace: 0, class_builds: false }))])
}

pub fn open_quiet_spiral() -> BrowserTab { open_on(Preset.spiral.layout()) }

pub fn kept_setup(tab: BrowserTab) -> Setup? { setup.read(try tab.stored(:local, "mill")) }

// The numbers of wheels and of tracks in the mill that's kept.
pub fn kept_size(tab: BrowserTab) -> (Int, Int)? {
  kept_setup(tab).map(kept => (kept.plan.wheels.size, kept.plan.tracks.size))
}
