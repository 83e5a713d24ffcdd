import shading { vec2 }
import ./rules/helpers { prime, row_of }
import ./rules/layout { Refusal }

// In this layout, the hopper is at x = -60, and wheels 1 and 2 are at -54 and -48.
const plan = row_of([2, 3])

test "a drag lays a track to a wheel, or branches to a new switch" {
  expect Tool.track.on_drop(plan, 2, vec2(-53, 1)) == :lay(Track { from: 2, to: 1 })
  expect Tool.track.on_drop(plan, 2, vec2(-47, 1)) is none

  change = Tool.track.on_drop(plan, 2, vec2(-48, 8)) else panic("nothing happened")
  branched = change.applied_to(plan)
  expect branched.center(3) == vec2(-48, 8) and branched.press_at(3) is none
  expect branched.tracks.last() == Track { from: 2, to: 3 }
}

test "a tap builds, refits or erases what's under it" {
  expect Tool.press.on_tap(plan, vec2(0, 0), prime(5), none) == :build(vec2(0, 0), prime(5))
  expect Tool.press.on_tap(plan, vec2(-54, 0), prime(5), none) == :refit(1, prime(5))
  expect Tool.erase.on_tap(plan, vec2(-54, 0), prime(5), none) == :remove(1)
  expect Tool.erase.on_tap(plan, vec2(-51, -1), prime(5), none) == :lift(Track { from: 1, to: 2 })
  expect Tool.erase.on_tap(plan, vec2(0, 0), prime(5), none) is none
}

test "only a tap in the ring with Track provides its press, and that adds no mark" {
  ring = Ring { prime: prime(7), center: vec2(0, 0) }
  (inside, outside) = (vec2(1.9, 0), vec2(2, 0))
  expect Tool.all.map(tool => tool.on_tap(plan, inside, prime(5), ring))
    == [some(:provide(prime(7))), some(:build(inside, prime(5))), none, none]
  expect Tool.track.on_tap(plan, outside, prime(5), ring) is none
  expect Tool.track.on_tap(plan, inside, prime(5), none) is none
  expect Change.provide(prime(7)).marks(plan).is_empty()
}

test "a change that would be refused is marked in red" {
  (crowded, clear) = (Change.move(2, vec2(-52, 0)), Change.move(2, vec2(-40, 0)))
  expect crowded.applied_to(plan) fails Refusal.too_close
  expect crowded.marks(plan).all(mark => mark.color == paint.alarm)
  expect clear.marks(plan).all(mark => mark.color == paint.chalk)
}

test "a drag lays no track if the eraser has been picked up on the way" {
  expect Tool.erase.on_drop(plan, 2, vec2(-53, 1)) is none
}
