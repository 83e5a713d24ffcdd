// Small mills for the other tests to use.
import shading { vec2 }
import ./layout { Layout, Track, hopper }
import ./primes { Number, Prime }

pub fn prime(n: Number) -> Prime { Prime.of(n) else panic("{n} isn't prime") }

// The hopper, and then a row of presses to its right, numbered from 1. A track joins each wheel to
// the next.
pub fn row_of(presses: [Number]) -> Layout {
  var plan = Layout.new(vec2(-60, 0))
  for k, n in presses {
    id = plan.add_wheel(vec2(F32(k + 1) * 6 - 60, 0), prime(n))
    plan.lay(Track { from: id - 1, to: id })
  }

  plan
}

// The same, with a track from the last wheel back to the hopper.
pub fn loop_of(presses: [Number]) -> Layout {
  var plan = row_of(presses)
  plan.lay(Track { from: presses.size, to: hopper })
  plan
}
