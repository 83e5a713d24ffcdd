import ./helpers { prime, row_of }
import ./presets { Preset }
import ./primes { press_primes }

fn reachable(plan: Layout, from: WheelId) -> Set<Prime> {
  Set.of(Network.of(plan).routes_from(from).map(route => route.prime))
}

test "in every ready-made layout, each press can be reached from each wheel" {
  for (preset, count) in [
    (Preset.spiral, 11),
    (:one_loop, 14),
    (:whole_mill, 65),
    (:bare_floor, 0),
  ] {
    plan = preset.layout()
    for id, _ in plan.wheels { expect reachable(plan, id) == Set.of(press_primes[..count]) }
  }
}

test "any layout can be grown into a whole mill" {
  var plan = each(Preset.all).layout()
  for prime in press_primes { provide(edit plan, prime) }
  expect reachable(plan, layout.hopper).size == 65
}

test "a press that's cut off is joined up, and not built again" {
  var plan = Preset.spiral.layout()
  _ = plan.add_wheel(vec2(40, 0), prime(41))
  wheels = plan.wheels.size
  provide(edit plan, prime(41))
  expect plan.wheels.size == wheels and reachable(plan, layout.hopper).has(prime(41))
}

type SmallId = Int where 0 <= it <= 4

test "in any layout, the class makes a press reachable and takes nothing away" (
  tracks: List<(SmallId, SmallId)>,
  cut: SmallId,
  choice: SmallId,
) {
  var before = row_of([2, 3, 5, 2])
  before.lift(Track { from: cut, to: cut + 1 })
  for (from, to) in tracks {
    if from != to and not before.tracks.has(Track { from, to }) { before.lay(Track { from, to }) }
  }

  var plan = copy before
  wanted = press_primes[choice]
  provide(edit plan, wanted)
  expect reachable(plan, layout.hopper).has(wanted)
  expect before.tracks.all(track => plan.tracks.has(track))
  expect before.wheels.all((id, wheel) => plan.wheels.get(id) == wheel)
  expect plan.wheels.size == if wanted.value > 5 { 6 } else { 5 }
}

// A bare floor, with a switch between each pair of the spiral's sites.
pub fn blocked_spiral() -> Layout {
  var plan = Preset.bare_floor.layout()
  for pair in spiral_sites[1..].chunks(2) { _ = plan.add_wheel(pair[0].mix(pair[1], 0.5), none) }
  expect plan.wheels.size == 85 and spiral_sites.all(site => plan.objection_to(site) is not none)
  plan
}

type Nudge = Int where -6 <= it <= 6

test "however wheels are put in the way, there's a site near the mill until there are 150" (
  hopper_at: (Nudge, Nudge),
  nudges: List<(Nudge, Nudge)>,
) {
  set_time_limit(120s)
  var plan = blocked_spiral()
  _ = plan.move_wheel(layout.hopper, vec2(F32(hopper_at.0) * 11, F32(hopper_at.1) * 8)) catch _ {}
  while plan.wheels.size < 150 {
    site = next_site(plan) else panic("there's no site with {plan.wheels.size} wheels")
    expect plan.objection_to(site) is none
    expect plan.wheels.any((_, wheel) => (wheel.at - site).length() < 10)

    // A wheel that's a little off one site may block its neighbors too.
    (x, y) = if nudges.is_empty() { (5, 5) } else { nudges[plan.wheels.size % nudges.size] }
    beside = site + vec2(F32(x), F32(y)) / 2
    _ = plan.add_wheel(if plan.objection_to(beside) is none { beside } else { site }, none)
  }

  expect next_site(plan) is none
}
