import shading { vec2 }
import ./rules/helpers { prime, row_of }
import ./rules/layout { Refusal }

// In this layout, the hopper is at x = -60, and wheels 1 and 2 are at -54 and -48.
const plan = row_of([2, 3])

test "a drag lays a track to a wheel, or branches to a new switch" {
  expect Tool.track.on_drop(plan, 2, vec2(-53, 1)) == :lay(Track { from: 2, to: 1 })
  expect Tool.track.on_drop(plan, 2, vec2(-47, 1)) is none

  change = Tool.track.on_drop(plan, 2, vec2(-48, 8)) else panic("nothing happened")
  branched = change.applied_to(plan)
  expect branched.center(3) == vec2(-48, 8) and branched.press_at(3) is none
  expect branched.tracks.last() == Track { from: 2, to: 3 }
}

test "a tap builds, refits or erases what's under it" {
  expect Tool.press.on_tap(plan, vec2(0, 0), prime(5)) == :build(vec2(0, 0), prime(5))
  expect Tool.press.on_tap(plan, vec2(-54, 0), prime(5)) == :refit(1, prime(5))
  expect Tool.erase.on_tap(plan, vec2(-54, 0), prime(5)) == :remove(1)
  expect Tool.erase.on_tap(plan, vec2(-51, -1), prime(5)) == :lift(Track { from: 1, to: 2 })
  expect Tool.erase.on_tap(plan, vec2(0, 0), prime(5)) is none
}

test "a change that would be refused is marked in red" {
  (crowded, clear) = (Change.move(2, vec2(-52, 0)), Change.move(2, vec2(-40, 0)))
  expect crowded.applied_to(plan) fails Refusal.too_close
  expect crowded.marks(plan).all(mark => mark.color == paint.alarm)
  expect clear.marks(plan).all(mark => mark.color == paint.chalk)
}

test "a drag lays no track if the eraser has been picked up on the way" {
  expect Tool.erase.on_drop(plan, 2, vec2(-53, 1)) is none
}
