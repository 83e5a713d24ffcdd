// Which mill is kept while several tabs are open.
import random
import test_tabs { BrowserTab, becomes_true, css, open_tab, wait }
import ./pupil { is_in_trial, pour_to_list_missing, skip, start_basket, start_over }
import ./rules/plans
import ./rules/presets { Preset }
import ./rules/primes { press_primes }
import ./rules/samples
import ./rules/setup { Setup }
import ./stored { kept_setup, kept_size }

with test_tabs

const warning = "Another tab's mill is the one being kept. A change here will replace it."

fn warns(tab: BrowserTab) -> Bool { tab.texts(css(".panel [role=alert]")).has(warning) }

test "two tabs leave each other's floors alone, and the latest change by hand is kept" {
  (first, second) = (open_tab("/"), open_tab("/"))
  for tab in [first, second] { tab.click("Pause") }
  start_over(first, :one_loop)
  expect pour_to_list_missing(second)[0] == "37"
  second.reload()
  expect pour_to_list_missing(second)[0] == "47"

  // The first tab's floor is the same after this, but it's still the latest change.
  start_over(second, :bare_floor)
  start_over(first, :one_loop)
  expect pour_to_list_missing(second)[0] == "2"
  expect pour_to_list_missing(open_tab("/"))[0] == "47"
}

// The first has all 65 presses, and the second has been left alone for a minute.
fn open_two() -> (BrowserTab, BrowserTab) {
  (first, second) = (open_tab("/"), open_tab("/"))
  start_over(first, :whole_mill)
  first.click("Pause")
  was_warned_at_once = warns(second)
  wait(1m)
  expect kept_size(first) == (68, 134)
  expect was_warned_at_once and warns(second) and not warns(first)
  (first, second)
}

test "a tab that nobody touches builds on its own floor, and leaves the other tab's mill kept" {
  set_time_limit(2m)
  (first, second) = open_two()
  expect not pour_to_list_missing(second).has("37")
  first.reload()
  expect pour_to_list_missing(first) == [] and kept_size(first) == (68, 134) and not warns(first)
}

test "with one tab alone, what the class builds is kept, and there's no warning" {
  set_time_limit(2m)
  tab = open_tab("/")
  wait(1m)
  expect not warns(tab)
  tab.reload()
  expect not pour_to_list_missing(tab).has("37") and not warns(tab)
}

test "a change by hand is kept in place of another tab's mill, and the class's work is kept again" {
  set_time_limit(2m)
  (first, second) = open_two()
  floor = pour_to_list_missing(second)
  second.type("Pace", "20")
  expect warns(first) and not warns(second)

  third = open_tab("/")
  expect third.value("Pace") == "20" and pour_to_list_missing(third) == floor and not warns(third)
  third.close()

  before = kept_setup(second)
  second.click("10×")
  wait(20s)
  expect pour_to_list_missing(second) != floor
    and kept_setup(second) != before
    and not warns(second)
}

test "a save that a sleeping tab never heard of is left alone, even if it can't be read" {
  set_time_limit(2m)
  saved = each(samples.small_mill, "a later version's mill")
  tab = open_tab("/")
  tab.store(:local, "mill", saved, is_heard: false)
  wait(30s)
  expect tab.stored(:local, "mill") == saved and warns(tab)
}

test "there's no warning of a mill that's the same as this one, or that's no longer kept" {
  set_time_limit(2m)
  (first, second) = (open_tab("/"), open_tab("/"))
  preset = each(Preset.spiral, Preset.one_loop)
  start_over(first, preset)
  first.close()
  if preset == :one_loop { second.store(:local, "mill", none) }
  expect not warns(second)
  wait(20s)
  expect kept_size(second) == (15, 28)
}

test "a mill that another tab has changed and changed back is still that tab's" {
  set_time_limit(2m)
  (first, second) = (open_tab("/"), open_tab("/"))
  start_over(first, :one_loop)
  first.click("Undo")
  first.close()
  wait(20s)
  expect kept_size(second) == (14, 26) and warns(second)
}

test "a tab is warned during its trial, and neither its best nor its own layout ends that" {
  set_time_limit(2m)
  (first, second) = (open_tab("/"), open_tab("/"))
  second.click("Pause")
  start_basket(first, "2 to 100")
  start_over(second, :one_loop)
  expect is_in_trial(first) and warns(first)

  skip(first)
  first.click("Back to the lesson")
  for uses_layout in [false, true] {
    if uses_layout { first.click("Use this layout") }
    expect first.texts(css(".bests b")) == ["Best: 0 buried, 85 s"] and warns(first)
    expect kept_setup(first)?.plan == Preset.one_loop.layout()
  }
}

// ## Any turns that three tabs might take

type Step = start_over | change_pour | class_builds | reload | fill_or_free_storage

const steps: List<Step> = Step.all + [:class_builds, :class_builds]

// A paused page, and a plain account of it. It's overtaken once another tab has saved a different
// mill since it opened or last saved.
data Account { tab: BrowserTab, setup: Setup, is_overtaken: Bool = false }

fn pause_on(tab: BrowserTab, kept: Setup) -> Account {
  tab.click("Pause")
  Account { tab, setup: kept }
}

// Nothing is poured but an egg that needs every press, so the class builds them in order.
fn let_class_build(edit account: Account) {
  missing = pour_to_list_missing(account.tab)
  account.tab.click("10×")
  expect becomes_true(1m, () => account.tab.count(css(".tests .missing")) < missing.size)
  account.tab.click("Pause")
  plans.provide(edit account.setup.plan, press_primes[65 - missing.size])
}

test "whatever three tabs do, the right mill is kept, and just those that are overtaken warn" {
  set_time_limit(5m)
  var rng = random.new(each(1, 2, 3)), is_full = false
  var kept = Setup { plan: Preset.spiral.layout(), pour: :lesson, pace: 0, class_builds: true }
  first = open_tab("/")
  first.type("Pace", "0")
  first.reload()
  var accounts = [first, open_tab("/"), open_tab("/")].map(tab => pause_on(tab, kept))
  for _ in 0..50 {
    (step, turn) = (steps[rng.below(steps.size)], rng.below(3))
    edit account = accounts[turn]
    match step {
      :start_over => {
        preset = [Preset.spiral, Preset.one_loop][rng.below(2)]
        start_over(account.tab, preset)
        account.setup.plan = preset.layout()
      }
      :change_pour => {
        account.setup.pour = if account.setup.pour == :lesson { :evens } else { :lesson }
        account.tab.type("Numbers to pour", account.setup.pour.title)
      }
      :class_builds => let_class_build(edit account)
      :reload => {
        account.tab.reload()
        account = pause_on(account.tab, kept)
      }
      :fill_or_free_storage => {
        is_full = not is_full and rng.below(2) == 0
        account.tab.set_storage_full(is_full)
      }
    }

    is_to_be_kept =
      step is :start_over | :change_pour or (step == :class_builds and not account.is_overtaken)

    // Even a full storage takes the text that it already has.
    if is_to_be_kept and account.setup == kept {
      account.is_overtaken = false
    } else if is_to_be_kept and not is_full {
      (kept, account.is_overtaken) = (account.setup, false)
      for edit other in accounts {
        other.is_overtaken = other.is_overtaken or other.setup != kept
      }
    }

    expect kept_setup(first) == kept
    expect accounts.map(it => warns(it.tab)) == accounts.map(it => it.is_overtaken)
  }
}
