import test_tabs { open_tab, wait }
import ./pupil { figures, start_over }

with test_tabs

test "each speed runs the mill as fast as it says" {
  (label, seconds) = each(("½×", 130s), ("1×", 65s), ("3×", 22s), ("10×", 6.5s))
  tab = open_tab("/")
  tab.type("Numbers to pour", "Any to 100,000")
  tab.type("Pace", "30")
  start_over(tab, :bare_floor)
  tab.click(label)

  // With no presses these can't hatch, so there's an egg for every two of the mill's seconds.
  wait(seconds)
  expect figures(tab)[2] == if label == "3×" { "33" } else { "32" }
}
