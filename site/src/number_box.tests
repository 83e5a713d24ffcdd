// What comes of sending "Your own number" or "Guess a factor" twice.
import random
import test_tabs { becomes_true, wait }
import ./pupil {
  answer, bins, equation, figures, guess, has_box, pour_and_pause, press_all, refusal, start_over,
}
import ./stored { open_quiet_spiral }

with test_tabs

const no_number = "Choose a whole number from 2 to 100,000."

const no_guess =
  "A guess has to be a whole number, at least 2 and less than the 2,003 that's left in the shell."

test "a double click on Pour or Try it, or a second Enter, counts once and leaves the answer" {
  tab = open_quiet_spiral()
  start_over(tab, :spiral)
  tab.type("Your own number", "50,653")
  tab.double_click("Pour")
  expect refusal(tab) == "" and tab.is_visible("50,653 is next into the mill.")
  expect becomes_true(2s, () => has_box(tab))
  tab.click("Pause")
  expect figures(tab)[2] == "1"

  tab.click("Try it")
  expect refusal(tab).starts_with("A guess has to be a whole number")
  tab.type("Guess a factor", "41")
  press_all(tab, "enter enter")
  expect answer(tab).contains("the remainder is 18.") and refusal(tab) == ""

  tab.type("Guess a factor", "37")
  tab.double_click("Try it")
  expect answer(tab) == "Yes! 37 divides 50,653, and is cracked off." and refusal(tab) == ""
  expect equation(tab) == "50,653 = 37 × 1,369?" and bins(tab) == "0 0 0 0 0 1 0 0"
  expect tab.is_focused("Guess a factor")
}

// What's in a box. It's spent if what it held has been taken, and nothing has been typed since.
type Contents = blank | sound | unsound | spent

type Step = type_sound | type_unsound | type_and_delete | click | double_click | enter | run_a_trial

// Each of these boxes takes 1,999 as often as it's given, since that's a wrong guess at 2,003.
test "a box takes what's typed once, and only refuses what's wrong or was never filled in" {
  set_time_limit(3m)
  (box, button) = each(("Your own number", "Pour"), ("Guess a factor", "Try it"))
  tab = open_quiet_spiral()
  tab.click("Pause")
  if button == "Try it" {
    tab.click("1×")
    pour_and_pause(tab, "2,003")
  }

  var rng = random.new(1), contents = Contents.blank, taken = 0, is_refused = false
  for _ in 0..150 {
    step = Step.all[rng.below(Step.all.size)]
    match step {
      :type_sound => tab.type(box, "1,999")
      :type_unsound => tab.type(box, "1")
      :type_and_delete => {
        tab.type(box, "7")
        tab.press("backspace")
      }
      :click => tab.click(button)
      :double_click => tab.double_click(button)
      :enter => tab.press_in(box, "enter")
      :run_a_trial => {
        // A trial clears the typing and any refusal, so this is only tried where there's neither.
        if contents != :spent { continue }
        tab.click("Run a trial")
        tab.click("Back to the lesson")
      }
    }

    match (step, contents) {
      (:type_sound, _) => contents = :sound
      (:type_unsound, _) => contents = :unsound
      (:type_and_delete, _) => contents = :blank
      (_, :sound) => (contents, taken, is_refused) = (:spent, taken + 1, false)
      (_, :blank | :unsound) => is_refused = true
      (_, :spent) => {}
    }

    expect (refusal(tab) != "") == is_refused
    if button == "Try it" {
      expect answer(tab).contains("the remainder is 4.") == (taken > 0 and not is_refused)
    } else if taken > 1 {
      expect tab.is_visible("1,999 is in line behind {taken - 1} more of yours.")
    }
  }
}

test "the box of an egg that has had no guess is refused while it's empty, whatever the last egg had" {
  tab = open_quiet_spiral()
  pour_and_pause(tab, "2,003")
  guess(tab, "37")
  tab.click("1×")
  pour_and_pause(tab, "91")
  tab.click("Try it")
  expect refusal(tab).starts_with("A guess has to be a whole number")
}

test "the box for guesses starts afresh when its egg is watched again, and Pour's never does" {
  tab = open_quiet_spiral()
  tab.click("Pour")
  expect refusal(tab) == no_number
  pour_and_pause(tab, "2,003")
  guess(tab, "37")

  tab.click("Stop watching")
  tab.click("find the oldest")
  tab.click("Try it")
  expect refusal(tab) == no_guess

  start_over(tab, :spiral)
  tab.click("Pour")
  expect refusal(tab) == "" and tab.count("Stop watching") == 0
  tab.click("1×")
  wait(5s)
  expect figures(tab)[..3] == ["0", "0", "0"]
}

test "a trial empties both boxes, and what had been typed in them still counts as typing" {
  tab = open_quiet_spiral()
  pour_and_pause(tab, "2,003")
  guess(tab, "37")
  tab.type("Guess a factor", "41")
  tab.type("Your own number", "91")
  tab.click("Run a trial")
  tab.click("Back to the lesson")
  expect tab.value("Guess a factor") == "" and tab.value("Your own number") == ""
  expect answer(tab).contains("the remainder is 5.")

  tab.click("Try it")
  expect refusal(tab) == no_guess
  tab.click("Pour")
  expect refusal(tab) == no_number + no_guess
}

test "watching a trial's egg doesn't make the lesson's box start afresh" {
  tab = open_quiet_spiral()
  pour_and_pause(tab, "2,003")
  guess(tab, "37")
  tab.click("Run a trial")
  wait(1s)
  tab.click("find the oldest")
  tab.click("Stop watching")
  tab.click("Back to the lesson")
  tab.click("Try it")
  expect refusal(tab) == "" and answer(tab).contains("the remainder is 5.")
}
