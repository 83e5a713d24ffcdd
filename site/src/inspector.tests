import test_tabs { css, open_tab, wait }
import ./pupil { pour, start_over }

with test_tabs

test "an egg of your own shows its pieces, its failed tests and the press that it lacks" {
  tab = open_tab("/")
  tab.type("Pace", "0")
  start_over(tab, :spiral)
  tab.click("The class builds what's missing")
  pour(tab, "1")
  expect tab.is_visible("Choose a whole number from 2 to 100,000.")

  pour(tab, "{2 * 37 * 41}")
  expect tab.is_visible("3,034 is next into the mill.")
  wait(1s)
  expect tab.texts(css(".sum, .doing")) == ["Is 3,034 prime?", "It's going to be tested for 2."]

  wait(90s)
  expect tab.texts(css(".sum, .doing"))
    == ["3,034 = 2 × 1,517?", "It's circling until it can get to a press for 37."]
  expect tab.texts(css(".tests .failed")).join(" ") == "2 3 5 7 11 13 17 19 23 29 31"
  expect tab.texts(css(".tests .missing")) == ["37"]
  expect tab.is_visible("1 egg is circling. There's no press for 37.")

  tab.click("Build it")
  wait(60s)
  expect tab.texts(css(".sum")) == ["3,034 = 2 × 37 × 41"]
  tab.click("Stop watching")
  expect tab.count(css(".sum")) == 0 and tab.is_disabled("find the oldest")
}

test "the oldest egg is the one that was poured first" {
  tab = open_tab("/")
  tab.click("find the oldest")
  first = session.opening_room().mill.rollers[0]
  expect tab.has_text(css(".sum"), first.egg.number.with_commas())
}

test "a number of your own isn't lost if you pour another before it has gone in" {
  tab = open_tab("/")
  tab.click("Pause")
  tab.type("Pace", "0")
  start_over(tab, :spiral)
  for number in ["91", "35"] { pour(tab, number) }

  expect tab.is_visible("35 is in line behind 1 more of yours.")
  tab.click("10×")
  wait(10s)
  expect tab.texts(css(".equations li")).sorted() == ["35 = 5 × 7", "91 = 7 × 13"]
  expect tab.texts(css(".sum")) == ["35 = 5 × 7"]
}
