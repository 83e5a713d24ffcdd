import random
import test_tabs { BrowserTab, css, open_tab, wait }
import ./pupil { pour_to_list_missing, score, skip, start_basket, start_list, start_over }
import ./rules/presets { Preset }
import ./rules/samples
import ./stored { kept_setup, open_on, open_with }

with test_tabs

const haystack = "Needles in a haystack"

// Returns the verdict, and the best's figures that are beside the trial's.
fn try_needles(tab: BrowserTab) -> (Text, List<Text>) {
  start_basket(tab, haystack)
  skip(tab)
  shown = (tab.texts(css(".verdict"))[0], tab.texts(css(".scores tbody td:nth-child(3)")))
  tab.click("Back to the lesson")
  shown
}

fn bests(tab: BrowserTab) -> List<Text> { tab.texts(css(".bests :is(span, b)")) }

test "the best outlasts worse trials, starting over, a reload and another tab" {
  set_time_limit(3m)
  (tab, second) = (open_tab("/"), open_tab("/"))
  start_over(second, :one_loop)
  second.click("Pause")
  expect bests(tab) == []

  start_over(tab, :one_loop)
  loop_figures: List<Text> = ["0", "357 s", "1,600 in 225 s", "2,003 in 242 s"]
  expect try_needles(tab) == ("None is buried. That's the best so far.", loop_figures)
  start_over(tab, :spiral)
  expect try_needles(tab) == ("10 of 100 are buried. The best stays.", loop_figures)
  start_over(tab, :whole_mill)
  expect try_needles(tab).0 == "None is buried. That's a new best! The old one was 0 buried, 357 s."

  start_over(tab, :bare_floor)
  tab.reload()
  expect bests(tab) == [haystack, "Best: 0 buried, 204 s"]
  tab.click("Use this layout")
  expect kept_setup(tab)?.plan == Preset.whole_mill.layout()
  expect try_needles(tab).0 == "None is buried. That ties with the best, which stays."
  tab.click("Undo")
  expect kept_setup(tab)?.plan == Preset.bare_floor.layout() and tab.is_disabled("Undo")

  second.type("Pace", "20")
  expect try_needles(second).0 == "None is buried. The best stays."
  for it in [tab, second] {
    it.reload()
    expect bests(it) == [haystack, "Best: 0 buried, 204 s"]
  }
}

test "of trials that run at once in several tabs, the best is kept, whichever ends last" {
  set_time_limit(3m)
  tabs = [Preset.whole_mill, Preset.one_loop, Preset.spiral].map(preset => {
    tab = open_tab("/")
    start_over(tab, preset)
    start_basket(tab, haystack)
    tab
  })

  for tab in tabs { tab.click("Skip to the end") }
  wait(1s)
  expect tabs.all(tab => tab.count(css(".scores")) == 1)
  expect bests(open_tab("/")) == [haystack, "Best: 0 buried, 204 s"]
}

test "each set basket has its own best, and an unfinished trial or your own list makes none" {
  tab = open_on(Preset.bare_floor.layout())
  start_basket(tab, "2 to 100")
  wait(70s)
  tab.click("Back to the lesson")
  start_list(tab, "2-100")
  skip(tab)
  expect tab.is_visible("97 of 99 are buried.") and tab.count(css(".scores th")) == 2
  tab.click("Back to the lesson")
  expect bests(tab) == []

  for title in ["The top hundred", "2 to 100"] {
    start_basket(tab, title)
    skip(tab)
    tab.click("Back to the lesson")
  }

  tab.reload()
  expect bests(tab)
    == ["2 to 100", "Best: 97 buried, 76 s", "The top hundred", "Best: 100 buried, 77 s"]
}

fn my_list(tab: BrowserTab) -> Text {
  tab.type("Basket", "My own list")
  tab.value("My list")
}

test "your list outlasts starting over and a reload, just as it was typed" {
  tab = open_tab("/")
  expect my_list(tab) == ""
  tab.type("My list", "12, 70\n9-7 ")
  start_over(tab, :bare_floor)
  tab.reload()
  expect my_list(tab) == "12, 70\n9-7 "
}

test "a mill that was kept before there were trials opens with no bests and no notice" {
  tab = open_with([("mill", samples.small_mill)])
  expect bests(tab) == [] and tab.count(css(".toast, .panel [role=alert]")) == 0
  expect tab.value("Pace") == "20" and pour_to_list_missing(tab)[0] == "3"
}

test "a damaged best is dropped with a notice, and costs nothing else" {
  set_time_limit(3m)
  for damaged in samples.damaged_bests() {
    tab = open_with([
      ("mill", samples.small_mill),
      ("list", "5 7"),
      ("best/first_hundred", samples.small_best),
      ("best/needles", damaged),
      ("best/top_hundred", samples.small_best),
    ])

    for notices in [1, 0] {
      expect tab.count(css(".toast")) == notices
      expect tab.has_text(css("body"), "“{haystack}” couldn't be read") == (notices == 1)
      expect bests(tab)
        == ["2 to 100", "Best: 90 buried, 400 s", "The top hundred", "Best: 90 buried, 400 s"]
      expect tab.value("Pace") == "20" and my_list(tab) == "5 7"
      tab.reload()
    }

    tab.close()
  }
}

test "while the browser won't save, a trial gives its result and the panel says it isn't kept" {
  tab = open_on(Preset.spiral.layout())
  tab.set_storage_full(true)
  start_basket(tab, haystack)
  skip(tab)
  expect score(tab)[..2] == ["10", "198 s"]
  expect tab.has_text(css(".panel"), "The best for “{haystack}” isn't being kept")

  tab.click("Back to the lesson")
  start_list(tab, "12")
  skip(tab)
  expect score(tab)[0] == "0" and tab.has_text(css(".panel"), "Your list isn't being kept")

  // Each is saved at its next chance.
  tab.click("Back to the lesson")
  tab.set_storage_full(false)
  tab.type("My list", "13")
  _ = try_needles(tab)
  expect not tab.has_text(css(".panel"), "isn't being kept")
  tab.reload()
  expect bests(tab) == [haystack, "Best: 10 buried, 198 s"] and my_list(tab) == "13"
}

// ## After a save has failed

fn try_needles_on(tab: BrowserTab, preset: Preset) -> Text {
  start_over(tab, preset)
  try_needles(tab).0
}

fn warns_of_best(tab: BrowserTab) -> Bool { tab.has_text(css(".panel"), "” isn't being kept") }

// Returns a tab that couldn't save its result on one floor. There's room again, and another tab
// has since saved its result on another floor.
fn after_failed_save(ours: Preset, theirs: Preset) -> BrowserTab {
  tab = open_on(ours.layout())
  tab.set_storage_full(true)
  expect try_needles(tab).0.ends_with("That's the best so far.") and warns_of_best(tab)
  tab.set_storage_full(false)

  second = open_tab("/")
  expect try_needles_on(second, theirs).ends_with("That's the best so far.")
  second.close()
  tab
}

test "a best that couldn't be saved isn't lost to another tab's worse one" {
  set_time_limit(3m)
  (preset, verdict, figures) = each(
    (
      Preset.whole_mill,
      "None is buried. That's a new best! The old one was 0 buried, 357 s.",
      "0 buried, 204 s",
    ),
    (Preset.spiral, "10 of 100 are buried. The best stays.", "0 buried, 357 s"),
  )

  tab = after_failed_save(:one_loop, :spiral)
  expect try_needles_on(tab, preset) == verdict and not warns_of_best(tab)
  tab.reload()
  expect bests(tab) == [haystack, "Best: {figures}"]
  tab.click("Use this layout")
  expect kept_setup(tab)?.plan
    == if preset == :spiral { Preset.one_loop.layout() } else { preset.layout() }
}

test "a tab that couldn't save its best judges a result against another tab's better one" {
  set_time_limit(3m)
  tab = after_failed_save(:spiral, :whole_mill)
  start_over(tab, :one_loop)
  (verdict, best_figures) = try_needles(tab)
  expect verdict == "None is buried. The best stays." and best_figures[..2] == ["0", "204 s"]
  expect bests(tab) == [haystack, "Best: 0 buried, 204 s"] and not warns_of_best(tab)
  tab.reload()
  expect bests(tab) == [haystack, "Best: 0 buried, 204 s"]
}

test "a result is judged against a best that a sleeping tab never heard of" {
  tab = open_on(Preset.bare_floor.layout())
  tab.store(:local, "best/needles", samples.small_best, is_heard: false)
  expect try_needles(tab).0.ends_with("The best stays.")
  expect tab.stored(:local, "best/needles") == samples.small_best
}

// The number buried and the seconds, so that the lesser of two is the better.
type Figures = (Int, Int)

fn least(all: [Figures?]) -> Figures? { all.filter_map(it => it).min() }

fn figures_shown(tab: BrowserTab) -> Figures {
  numbers = score(tab)[..2].filter_map(text => text.replace(" s", "").to_int())
  (numbers[0], numbers[1])
}

fn in_words(figures: Figures) -> Text { "{figures.0} buried, {figures.1} s" }

test "however two tabs' trials meet a full storage, each is judged against the best, and that's kept" {
  set_time_limit(5m)
  var rng = random.new(each(0..12)), kept: Figures? = none, own: List<Figures?> = [none, none]
  tabs = [open_on(Preset.bare_floor.layout()), open_tab("/")]
  for round in 0..6 {
    // The storage is full at first, since a best is soon too good to beat.
    (turn, is_full) = (round % 2, round == 0 or rng.below(3) == 0)
    tab = tabs[turn]
    tab.set_storage_full(is_full)
    if rng.below(8) == 0 {
      tab.reload()
      own[turn] = none
    }

    start_over(tab, Preset.all[rng.below(4)])
    start_basket(tab, "2 to 100")
    skip(tab)
    (reached, rival) = (figures_shown(tab), least([own[turn], kept]))
    expect tab.texts(css(".verdict"))[0].ends_with(match rival {
      none => "That's the best so far."
      some(best) if reached < best => "The old one was {in_words(best)}."
      some(best) if reached == best => "which stays."
      some(_) => "The best stays."
    })

    tab.click("Back to the lesson")
    own[turn] = least([reached, rival])
    if not is_full { kept = own[turn] }

    saved = best.read(tab.stored(:local, "best/first_hundred") else "", :first_hundred)
    expect saved.map(it => (it.score.buried, it.score.seconds)) == kept
    for k, it in tabs {
      shown = least([own[k], kept])
      expect bests(it).last() == shown.map(figures => "Best: {in_words(figures)}")
      expect warns_of_best(it) == (shown != kept)
    }
  }
}
