import ./rules/helpers { prime }
import ./rules/mill { Mill }
import ./rules/plans
import ./rules/presets { Preset }
import ./rules/primes { Prime }
import ./scene/instant { Instant }
import ./scene/sky { Sky }

// A mill with this layout, in which this many eggs are circling for want of a press for 2.
fn crowded(plan: Layout, eggs: Int) -> Mill {
  var mill = Mill.new(Preset.bare_floor.layout())
  while mill.aloft() < eggs {
    if mill.poured < eggs { _ = mill.pour(4) }
    _ = mill.beat()
  }

  mill.rebuild(plan)
  expect mill.rollers.count(roller => roller.place == :circling) == eggs
  mill
}

// Points round the edges of an egg and its balloon, as they're drawn.
fn outline_of(at: Vec2, size: F32) -> List<Vec2> {
  egg = [vec2(-0.53, 0), vec2(0.53, 0), vec2(0, 0.41)]
  balloon = [vec2(-0.8, -1.35), vec2(0.8, -1.35), vec2(0, -2.03)]
  (egg[..] + balloon).map(edge => at + edge * size)
}

// Runs the sky and the lens for a lap of the outermost eggs, and checks each frame once they've
// had time to settle.
fn check_crowd(mill: Mill, canvas: Vec2) {
  var lens = Lens { size: canvas }, air = Sky(), extent = List<Vec2>()
  for frame in 0..50 {
    lens.frame(mill.plan, extent, 0.7)
    now = Instant.new(lens.camera(), lens.zoom(), 1, frame * 2, 0)
    air.follow(mill, now, 2)
    extent = air.crowd_extent(mill, now)
    if frame < 10 { continue }
    for rank, balloon in air.sprites(mill, now).balloons {
      for point in outline_of(balloon.at, balloon.size) {
        at = now.to_canvas(point)
        expect 0 <= at.x <= canvas.x and 0 <= at.y <= lens.clear_size().y
        if rank >= 12 and frame % 4 == 0 { expect mill.plan.wheel_under(point) is none }
      }
    }
  }
}

type Eggs = Int where 1 <= it <= 130
type Across = Int where -70 <= it <= 70
type Down = Int where -50 <= it <= 50
type Side = Int where 300 <= it <= 2000

// With the presses for 2 erased, the crowd gathers deep inside the mill.
test "on any floor and screen, each circling egg shows, and only a dozen may be over a wheel" (
  preset: Preset,
  switches: List<(Across, Down)>,
  cut_off_press: (Across, Down)?,
  eggs: Eggs,
  screen: (Side, Side),
) {
  set_time_limit(120s)
  var plan = preset.layout()
  while plan.wheel_with(prime(2)) is some(wheel) { plan.remove_wheel(wheel) }
  if cut_off_press is some((x, y)) { try_to_add(edit plan, vec2(F32(x), F32(y)), prime(2)) }
  for (x, y) in switches { try_to_add(edit plan, vec2(F32(x), F32(y)), none) }
  check_crowd(crowded(plan, eggs), vec2(F32(screen.0), F32(screen.1)))
}

fn try_to_add(edit plan: Layout, at: Vec2, press: Prime?) {
  if plan.wheels.size < 150 and plan.objection_to(at) is none { _ = plan.add_wheel(at, press) }
}

test "so do 300 eggs, on a phone, over a floor that's full or whose sites are blocked" {
  set_time_limit(120s)
  var plan = plans.blocked_spiral()
  for k in 0..each(0, 65) {
    try_to_add(edit plan, vec2(F32(k % 4 + 11), F32(k / 4 - 8)) * 5, none)
  }

  check_crowd(crowded(plan, 300), vec2(390, 410))
}
