// The four ready-made layouts.
import math { pi, tau }
import shading { Vec2, direction, vec2 }
import ./layout { Layout, Track }
import ./plans { spiral_sites }
import ./primes { Prime, press_primes }

pub table Preset | title: Str {
  spiral         | "A young spiral"
  one_loop       | "One long loop"
  whole_mill     | "All 65 presses"
  bare_floor     | "A bare floor"
}

pub fn Preset.layout(self) -> Layout {
  var plan = Layout.new(if self == :one_loop { on_oval(0) } else { spiral_sites[0] })
  _ = @build(edit plan) catch refusal { panic("a ready-made layout was refused: {refusal.reason}") }
  plan
}

fn Preset.build(self, edit plan: Layout) {
  match self {
    :spiral => build_spiral(edit plan, press_primes[..11])
    :whole_mill => build_spiral(edit plan, press_primes)
    :one_loop => build_loop(edit plan)
    :bare_floor => {}
  }
}

// ## The spiral

fn build_spiral(edit plan: Layout, presses: [Prime]) {
  // Most of the cracking is of 2s and 3s, so they get two presses each.
  for k, prime in (presses[..2] + presses).sorted_by(prime => prime.value) {
    wheel = plan.add_wheel(spiral_sites[k + 1], prime)
    plans.join(edit plan, wheel, plan.wheels.keys())
  }
}

// ## The loop

const loop_wheels = 15

fn on_oval(k: Int) -> Vec2 {
  direction(F32(k) / F32(loop_wheels) * tau + pi) * vec2(17, 11.5)
}

fn build_loop(edit plan: Layout) {
  for k in 1..loop_wheels {
    wheel = plan.add_wheel(on_oval(k), press_primes[k - 1])
    plan.lay(Track { from: wheel - 1, to: wheel })
  }

  plan.lay(Track { from: loop_wheels - 1, to: layout.hopper })
}
