import test_tabs { css, open_tab, wait }

with test_tabs

test "keys pick a tool, undo a change and open the help" {
  tab = open_tab("/")
  tab.click("The class builds what's missing")
  tab.press("b")
  expect tab.has_text(css(".hint"), "build a press") and tab.value("Prime to press") == "37"

  tab.click("Build it")
  wait(1s)
  expect not tab.has_text(css(".shortage"), "for 37.")
  tab.press("control+z")
  wait(20s)
  expect tab.has_text(css(".shortage"), "for 37.")

  tab.press("?")
  tab.click("Back to the mill")
  expect tab.count(css("dialog")) == 0
}

test "nothing that can be clicked or typed makes the page panic" {
  set_time_limit(2m)
  open_tab("/").run_random_steps(150)
}

test "How it works mentions guessing" {
  tab = open_tab("/")
  tab.click("How it works")
  expect tab.has_text(css("dialog"), "Guess a factor")
}

test "How it works explains trials" {
  tab = open_tab("/")
  tab.click("How it works")
  expect ["run a trial", "buried", "best"].all(words => tab.has_text(css("dialog"), words))
}
