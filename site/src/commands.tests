import random
import test_tabs { css, open_tab, wait }
import ./pupil { pour, pour_to_list_missing, start_over }
import ./rules/plans { Plan }

with test_tabs

test "keys pick a tool, undo a change and open the help" {
  tab = open_tab("/")
  tab.click("The class builds what's missing")
  tab.press("b")
  expect tab.has_text(css(".hint"), "build a press") and tab.value("Prime to press") == "37"

  tab.click("Build it")
  wait(1s)
  expect not tab.has_text(css(".shortage"), "for 37.")
  tab.press("control+z")
  wait(20s)
  expect tab.has_text(css(".shortage"), "for 37.")

  tab.press("?")
  tab.click("Back to the mill")
  expect tab.count(css("dialog")) == 0
}

test "undo also takes away what the class has built since, and redo puts it back" {
  tab = open_tab("/")
  tab.click("Build it")
  tab.click("10×")
  wait(30s)
  tab.click("Pause")
  pour(tab, "{53 * 53}")
  tab.click("1×")
  wait(3s)
  tab.click("Pause")
  expect tab.count(css(".tests li")) == 16 and tab.count(css(".tests .missing")) == 0

  tab.click("Undo")
  expect tab.texts(css(".tests .missing")) == ["37", "41", "43", "47", "53"]
  expect tab.has_text(css(".sum"), "2,809")
  tab.click("Redo")
  expect tab.count(css(".tests .missing")) == 0
}

test "nothing that can be clicked or typed makes the page panic" {
  set_time_limit(2m)
  open_tab("/").run_random_steps(150)
}

test "undo brings back the layout that starting over took away" {
  tab = open_tab("/")
  tab.click("Pause")
  tab.click("Build it")
  start_over(tab, :bare_floor)
  expect pour_to_list_missing(tab)[0] == "2" and tab.is_enabled("Undo")
  tab.click("Undo")
  expect pour_to_list_missing(tab)[0] == "41"
}

type Step = start_over(Plan) | undo | redo

const steps: List<Step> =
  Plan.all.map(plan => Step.start_over(plan)) + [:undo, :undo, :undo, :redo, :redo]

table presses_lacking(plan: Plan) -> Int {
  :spiral     => 54
  :one_loop   => 51
  :whole_mill => 0
  :bare_floor => 65
}

test "each layout that's left behind can be reached again by undo or redo" {
  set_time_limit(5m)
  tab = open_tab("/")
  tab.click("Pause")
  var layouts: List<Plan> = [:spiral], at = 0, rng = random.new(each(1, 2))
  for _ in 0..60 {
    match steps[rng.below(steps.size)] {
      :start_over(plan) => {
        start_over(tab, plan)
        if plan != layouts[at] { (layouts, at) = (layouts[..at + 1] + [plan], at + 1) }
      }
      :undo => {
        tab.press("control+z")
        at = max(at - 1, 0)
      }
      :redo => {
        tab.press("control+shift+z")
        at = min(at + 1, layouts.size - 1)
      }
    }

    expect pour_to_list_missing(tab).size == presses_lacking(layouts[at])
  }
}
