// Whether the page fits the screen, by touch and by mouse.
import random
import test_tabs { BrowserTab, becomes_true, css, open_blank_tab }
import ./pupil { pour_until_in, skip, start_basket, start_list }
import ./rules/presets { Preset }
import ./rules/samples
import ./stored { open_on }

with test_tabs

fn open_screen(width: Int, height: Int, is_touch: Bool) -> BrowserTab {
  tab = open_blank_tab()
  if is_touch { tab.add_touch_screen() }
  tab.resize(width, height)
  tab.visit("/")
  tab
}

fn is_within(tab: BrowserTab, target: Str, width: Int) -> Bool {
  tab.bounding_boxes(target).all(box => 0 <= box.x and box.x + box.width <= F64(width))
}

fn scrolls_sideways(tab: BrowserTab) -> Bool { tab.overflows_horizontally(css("html, .panel")) }

test "a watched egg and a trial's result fit a tablet, a classroom's board and a touch phone" {
  set_time_limit(3m)
  (width, height) =
    each((1024, 768), (820, 1180), (844, 390), (1920, 1080), (320, 640), (344, 882), (360, 780))
  tab = open_screen(width, height, is_touch: true)
  pour_until_in(tab, "2,003", 40s)
  for target in ["Pour", "Try it", "Stop watching", "Erase", css(".tests li")] {
    expect is_within(tab, target, width)
  }

  expect not scrolls_sideways(tab)

  start_basket(tab, "The top hundred")
  skip(tab)
  for target in ["Back to the lesson", "Erase", css(".panel :is(th, td)")] {
    expect is_within(tab, target, width)
  }

  expect not scrolls_sideways(tab)
}

test "a trial fits a phone, and its widest result fits the panel" {
  set_time_limit(3m)
  tab = open_on(Preset.one_loop.layout())
  tab.resize(each(320, 390, 1200), 700)
  start_list(tab, "9".repeat(80))
  expect not tab.overflows_horizontally(css("html"))
    and not tab.overflows_horizontally(css(".panel"))

  start_basket(tab, "The top hundred")
  expect 0 <= tab.bounding_box("Skip to the end").y < 670
  skip(tab)
  for part in [css("html"), css(".panel"), css(".scores"), css(".fates")] {
    expect not tab.overflows_horizontally(part)
  }

  tab.click("Back to the lesson")
  expect not tab.overflows_horizontally(css("html")) and tab.is_visible("Use this layout")
}

// ## Every part, at any width

// The style sheet's rules change just after the first three.
const edges: List<Int> = [340, 800, 1150, 341, 801, 1151, 320, 1920]

const parts = "button, input, select, textarea, canvas, dialog, h1, h2, p, li, dt, dd, th, td"

// A table's frame is meant to reach into the panel's margin, so its section is left out.
const holders = "button, .bar, .hint, .panel section:not(:has(table)), .scores, .fates"

// Tries the page as it stands at each edge, and at widths that are drawn, most of them a phone's.
fn expect_fit(tab: BrowserTab, is_touch: Bool, edit rng: random.Rng) {
  drawn = List.filled_by(6, k => 320 + rng.below(if k < 4 { 100 } else { 1600 }))
  for width in edges + drawn {
    tab.resize(width, 700)
    expect is_within(tab, css(parts), width) and not scrolls_sideways(tab)

    // Nothing is made to fit by spilling into its neighbor, or by being too small for a finger.
    expect not tab.overflows_horizontally(css(holders))
    buttons = tab.bounding_boxes(css(":is(.bar, .panel) button:not(.link)"))
    expect not is_touch or buttons.all(box => box.width >= 30 and box.height >= 36)
  }
}

test "every part of a lesson and of a trial fits from 320 wide up, by touch or by mouse" {
  set_time_limit(5m)
  is_touch = each(true, false)
  tab = open_screen(1024, 700, is_touch)
  var rng = random.new(1)
  expect_fit(tab, is_touch, edit rng)

  // This is the lesson with as much showing as it can have.
  tab.click("Press")
  pour_until_in(tab, "99,991", 40s)
  tab.click("Pause")
  for box in ["Your own number", "Guess a factor"] {
    tab.type(box, "1")
    tab.press("enter")
  }

  tab.store(:local, "mill", samples.small_mill)
  tab.store(:local, "best/needles", samples.small_best)
  tab.set_storage_full(true)
  start_list(tab, "9".repeat(80))
  expect_fit(tab, is_touch, edit rng)

  for opener in ["Start over", "How it works"] {
    tab.click(opener)
    expect_fit(tab, is_touch, edit rng)
    tab.press("escape")
  }

  start_basket(tab, "The top hundred")
  expect becomes_true(2s, () => tab.is_enabled("find the oldest"))
  tab.click("find the oldest")
  expect_fit(tab, is_touch, edit rng)

  skip(tab)
  tab.click(css("summary"))
  expect_fit(tab, is_touch, edit rng)
}
