import shading { vec2 }
import test_tabs { BrowserTab, becomes_true, css, wait }
import ./pupil {
  answer, bins, equation, figures, guess, has_box, is_circling_for, pour, pour_and_pause,
  pour_until_circling, press_all, refusal, skip, start_list, start_over,
}
import ./rules/mill { Mill }
import ./rules/presets { Preset }
import ./scene/eggs
import ./scene/motion
import ./scene/paint
import ./scene/shelf { Shelf }
import ./session
import ./stored { open_quiet_spiral }
import ./viewer { Viewer, is_shade_of }

with test_tabs

const no_primes = "0 0 0 0 0 0 0 0"

fn is_struck_out(tab: BrowserTab, prime: Str) -> Bool { tab.texts(css(".tests s")).has(prime) }

test "a right guess is cracked off, and the egg floats back and hatches with no press built" {
  (factor, rest, bins_between) =
    each(("97", "103", "0 0 0 0 0 1 0 0"), ("103", "97", "0 0 0 0 0 0 1 0"))
  tab = open_quiet_spiral()
  kept = tab.stored(:local, "mill")
  pour_until_circling(tab, "9,991")
  guess(tab, factor)
  expect answer(tab) == "Yes! {factor} divides 9,991, and is cracked off."
  expect equation(tab) == "9,991 = {factor} × {rest}?" and bins(tab) == bins_between
  expect tab.value("Guess a factor") == "" and tab.is_focused("Guess a factor")
  expect tab.is_visible("No egg is waiting for a press.")

  wait(3s)
  expect has_box(tab) and bins(tab) == bins_between
  wait(2s)
  expect equation(tab) == "9,991 = 97 × 103" and bins(tab) == "0 0 0 0 0 1 1 0"
  expect answer(tab).starts_with("Yes!") and not has_box(tab)
  expect tab.stored(:local, "mill") == kept and tab.is_disabled("Undo")
}

test "wrong guesses are remembered, and can prove an egg prime" {
  tab = open_quiet_spiral()
  pour_until_circling(tab, "2,003")
  expect not is_struck_out(tab, "37")
  guess(tab, "37")
  expect answer(tab) == "37 doesn't divide 2,003: the remainder is 5. The egg will remember that."
  expect is_struck_out(tab, "37") and is_circling_for(tab, 41)
  expect tab.is_visible("1 egg is circling. There's no press for 41.")

  guess(tab, "41")
  expect answer(tab).contains("the remainder is 35.") and is_circling_for(tab, 43)
  guess(tab, "43")
  expect answer(tab).contains("the remainder is 25.") and bins(tab) == no_primes
  wait(5s)
  expect equation(tab) == "2,003 is prime" and bins(tab) == "0 0 0 0 0 0 0 1"
}

test "a guess is cracked off once, even if it divides again" {
  tab = open_quiet_spiral()
  pour_until_circling(tab, "50,653")
  guess(tab, "37")
  wait(10s)
  expect equation(tab) == "50,653 = 37 × 1,369?" and is_circling_for(tab, 37)
  guess(tab, "37")
  wait(5s)
  expect equation(tab) == "50,653 = 373" and bins(tab) == "0 0 0 0 0 3 0 0"
}

test "a guess works while paused, Undo doesn't take it back, and the egg counts in the figures" {
  tab = open_quiet_spiral()
  start_over(tab, :one_loop)
  tab.click("Undo")
  pour_and_pause(tab, "91")
  guess(tab, "13")
  for step in ["Redo", "Undo"] {
    expect equation(tab) == "91 = 13 × 7?" and bins(tab) == "0 0 0 0 1 0 0 0"
    tab.click(step)
  }

  tab.click("1×")
  wait(20s)
  expect equation(tab) == "91 = 7 × 13" and tab.texts(css(".equations li")) == ["91 = 7 × 13"]
  expect figures(tab)[..3] == ["1", "1", "0"] and bins(tab) == "0 0 0 1 1 0 0 0"
}

test "an egg that's floating back can be guessed at, and each of its primes is binned once" {
  tab = open_quiet_spiral()
  pour_until_circling(tab, "1,517")
  tab.click("Pause")
  tab.click("Build it")
  expect tab.is_visible("It's floating back to the hopper.")
  guess(tab, "41")
  expect tab.is_visible("No test is left, so that's prime.")

  tab.click("1×")
  wait(10s)
  expect equation(tab) == "1,517 = 37 × 41" and bins(tab) == "0 0 0 0 0 2 0 0"
}

test "a guess that can't be taken says why, keeps the typing, and changes nothing" {
  tab = open_quiet_spiral()
  pour_until_circling(tab, "2,003")
  before = tab.texts(css(".tests s"))
  for typed in ["", "1", "2,003", "5000", "3.5", "3,7", "seven", "-37", "9".repeat(30)] {
    guess(tab, typed)
    reason = match typed {
      "2,003" => "2,003 is too large. A guess has to be"
      "5000" => "5,000 is too large. A guess has to be"
      else => "A guess has to be a whole number, at least 2 and"
    }

    expect refusal(tab) == "{reason} less than the 2,003 that's left in the shell."
    expect tab.value("Guess a factor") == typed and answer(tab) == ""
    expect is_circling_for(tab, 37) and bins(tab) == no_primes
    expect tab.texts(css(".tests s")) == before
  }

  guess(tab, " 2,002 ")
  expect refusal(tab) == "" and answer(tab).contains("the remainder is 1.")
}

test "a guess is only for the egg that's being watched, and so is what the panel said" {
  tab = open_quiet_spiral()
  for _ in 0..2 { pour_until_circling(tab, "2,003") }
  expect tab.has_text(css(".shortage"), "2 eggs are circling.")
  guess(tab, "37")
  expect is_circling_for(tab, 41)

  tab.click("Stop watching")
  tab.click("find the oldest")
  expect is_circling_for(tab, 37) and not is_struck_out(tab, "37")
  expect not tab.has_text(css(".panel"), "remainder")
}

test "there's only a box while the watched egg is in the mill" {
  tab = open_quiet_spiral()
  tab.click("Pause")
  expect not has_box(tab)
  pour(tab, "91")
  expect not has_box(tab)
  tab.click("1×")
  wait(1s)
  expect has_box(tab)
  guess(tab, "91")
  wait(1m)
  expect equation(tab) == "91 = 7 × 13" and not has_box(tab) and refusal(tab) == ""
}

test "a right guess that isn't prime goes into the bins as its primes" {
  tab = open_quiet_spiral()
  pour_and_pause(tab, "99,960")
  guess(tab, "1,020")
  expect answer(tab)
    == "Yes! 1,020 divides 99,960. It isn't prime, so it's cracked off as 2 × 2 × 3 × 5 × 17."
  expect equation(tab) == "99,960 = 22 × 3 × 5 × 17 × 98?" and bins(tab) == "2 1 1 0 1 0 0 0"

  // The next guess is held against what's left, and not against the number that was poured.
  guess(tab, "4")
  expect answer(tab).starts_with("4 doesn't divide 98: the remainder is 2.")
  guess(tab, "98")
  expect refusal(tab).starts_with("98 is too large.") and answer(tab) == ""
  tab.click("1×")
  wait(1m)
  expect equation(tab) == "99,960 = 23 × 3 × 5 × 72 × 17" and bins(tab) == "3 1 1 2 1 0 0 0"
}

test "a guess that the egg has already failed gets its remainder too" {
  tab = open_quiet_spiral()
  pour_until_circling(tab, "2,003")
  guess(tab, "31")
  expect answer(tab) == "31 doesn't divide 2,003: the remainder is 19. The egg already knew that."
  expect tab.value("Guess a factor") == "" and is_circling_for(tab, 37)
}

test "what the panel said doesn't pass to the next number, or to a new mill's egg" {
  tab = open_quiet_spiral()
  pour_until_circling(tab, "2,003")
  guess(tab, "37")
  guess(tab, "seven")
  if each(true, false) { start_over(tab, :spiral) }
  pour_and_pause(tab, "2,003")
  expect answer(tab) == "" and refusal(tab) == "" and tab.value("Guess a factor") == ""
}

test "a trial's egg can't be guessed at, and the lesson's answer is there afterward" {
  tab = open_quiet_spiral()
  pour_until_circling(tab, "2,003")
  guess(tab, "37")
  said = answer(tab)
  start_list(tab, "91")
  wait(1s)
  tab.click("find the oldest")
  expect equation(tab) == "Is 91 prime?" and not has_box(tab)
  expect tab.has_text(css(".inspector"), "There's no guessing in a trial")
  skip(tab)
  expect equation(tab) == "91 = 7 × 13" and answer(tab) == ""

  tab.click("Back to the lesson")
  expect answer(tab) == said and has_box(tab) and is_circling_for(tab, 41)
}

// ## The picture

test "while paused, a guessed egg stays where it is and turns gold, and its yolk flies to its bin" {
  set_time_limit(5m)
  var viewer = Viewer.on_bare_floor()
  pour(viewer.tab, "39")
  viewer.zoom(2)
  viewer.run("1×", 600ms)
  wait(1s)

  // It's poured on the first beat, and is nearly in its pocket after six frames.
  var mill = Mill.new(Preset.bare_floor.layout())
  expect mill.pour(39) and mill.guess(0, 13) is not none
  now = viewer.instant(1, phase: 0.8)
  shell = motion.position_of(mill.rollers[0], mill, now) + vec2(-0.3, 0)
  yolk = Shelf().yolks(mill.bins, now)[0]

  // It's seen before the guess, with the yolk on its way, and once that has landed.
  for (is_guessed, has_landed) in [(false, false), (true, false), (true, true)] {
    if is_guessed and not has_landed { guess(viewer.tab, "13") }
    viewer.look()
    expect is_shade_of(viewer.on_floor(shell), eggs.gold) == is_guessed
    in_bin = viewer.on_canvas(yolk.at + vec2(0.3, -0.7) * yolk.radius)
    expect is_shade_of(in_bin, paint.color_of(13)) == has_landed
  }
}

test "clicking another egg empties the box and the answer, and clicking the same one doesn't" {
  set_time_limit(5m)
  var viewer = Viewer.open()
  mill = session.opening_room().mill
  rolling = mill.rollers.filter(roller => roller.was is :slot(_, 1) and roller.egg.rest > 100)
  for k, roller in [rolling[0], rolling[0], rolling[1]] {
    viewer.click_at(motion.spot_of(roller.was, mill))
    expect equation(viewer.tab).contains(roller.egg.number.with_commas())
    expect viewer.tab.value("Guess a factor") == if k == 1 { "5" } else { "" }
    expect answer(viewer.tab).is_empty() == (k != 1)
    guess(viewer.tab, "97")
    viewer.tab.type("Guess a factor", "5")

    // That keeps the view from following the egg.
    viewer.tab.click("Show all")
    wait(5s)
  }
}

// ## The keyboard

test "an egg can be proved prime by the keyboard alone, on a phone, without leaving the box" {
  set_time_limit(3m)
  tab = open_quiet_spiral()
  tab.resize(320, 600)
  tab.focus("Your own number")
  press_all(tab, "2 0 0 3 enter")
  expect becomes_true(2m, () => is_circling_for(tab, 37))

  // The letters are also the keys for tools.
  press_all(tab, "tab tab e m b enter")
  expect refusal(tab) != "" and tab.attribute("Track", "aria-pressed") == "true"
  expect not tab.overflows_horizontally(css("html"))
  press_all(tab, "backspace backspace backspace")
  for (keys, remainder) in [("3 7 enter", 5), ("4 1 enter", 35), ("4 3 enter", 25)] {
    press_all(tab, keys)
    expect answer(tab).contains("the remainder is {remainder}.")
    expect tab.is_focused("Guess a factor") and tab.value("Guess a factor") == ""
    expect not tab.overflows_horizontally(css("html"))
    expect tab.bounding_box("Guess a factor").width > 200
  }

  wait(5s)
  expect equation(tab) == "2,003 is prime" and tab.is_focused(css(".inspector"))
  expect 0 <= tab.bounding_box(css(".sum")).y < 580
}
