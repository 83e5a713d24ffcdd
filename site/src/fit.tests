// Whether the page fits the screen, by touch and by mouse.
import test_tabs { BrowserTab, becomes_true, css, open_blank_tab }
import ./pupil { skip, start_basket }

with test_tabs

fn open_screen(width: Int, height: Int, is_touch: Bool) -> BrowserTab {
  tab = open_blank_tab()
  if is_touch { tab.add_touch_screen() }
  tab.resize(width, height)
  tab.visit("/")
  tab
}

fn watch(tab: BrowserTab, number: Str) {
  tab.type("Your own number", number)
  tab.click("Pour")
  expect becomes_true(40s, () => tab.count("Try it") == 1)
}

fn is_within(tab: BrowserTab, target: Str, width: Int) -> Bool {
  tab.bounding_boxes(target).all(box => 0 <= box.x and box.x + box.width <= F64(width))
}

fn scrolls_sideways(tab: BrowserTab) -> Bool { tab.overflows_horizontally(css("html, .panel")) }

test "a watched egg and a trial's result fit a tablet, a classroom's board and a touch phone" {
  set_time_limit(3m)
  (width, height) =
    each((1024, 768), (820, 1180), (844, 390), (1920, 1080), (320, 640), (344, 882), (360, 780))
  tab = open_screen(width, height, is_touch: true)
  watch(tab, "2,003")
  for target in ["Pour", "Try it", "Stop watching", "Erase", css(".tests li")] {
    expect is_within(tab, target, width)
  }

  expect not scrolls_sideways(tab)

  start_basket(tab, "The top hundred")
  skip(tab)
  for target in ["Back to the lesson", "Erase", css(".panel :is(th, td)")] {
    expect is_within(tab, target, width)
  }

  expect not scrolls_sideways(tab)
}
