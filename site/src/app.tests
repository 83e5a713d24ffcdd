import shading { Vec2, vec2 }
import test_tabs { BrowserTab, TestColor, css, open_blank_tab, open_tab, wait }
import ./scene/motion

with test_tabs

test "without a GPU, the page says what it needs" {
  expect open_tab("/").is_visible("This page needs WebGPU.")
}

test "the board, the machinery and the eggs are drawn" {
  set_time_limit(120s)
  tab = open_blank_tab()
  tab.add_gpu()
  tab.resize(900, 560)
  tab.visit("/")
  wait(40ms)

  mill = session.opening_room().mill
  var lens = Lens()
  lens.size = vec2(900, 560)
  lens.frame(mill.plan, 1)
  board = color_on_floor(tab, lens, vec2(0, -3))
  expect board.g > board.r and board.g < 110
  hammer = color_on_floor(tab, lens, mill.plan.center(1) + vec2(0.4, -0.45))
  expect hammer.r > 220 and hammer.g < 150
  now = Instant {
    camera: lens.camera(),
    zoom: lens.zoom(),
    pixel: 0,
    phase: 0.05,
    turn: 0,
    seconds: 0,
  }

  for roller in mill.rollers {
    if roller.place is not :slot(..) or roller.was is not :slot(..) { continue }

    // Any one point of a shell may be under a speckle or a crack.
    top = motion.position_of(roller, mill, now) - vec2(0, 0.27)
    expect [-1, 0, 1].any(k => color_on_floor(tab, lens, top + vec2(F32(k) * 0.12, 0)).b > 130)
  }

  twos = tab.color_at(css("canvas"), 70, 496)
  expect twos.r > twos.g + 20
}

fn color_on_floor(tab: BrowserTab, lens: Lens, at: Vec2) -> TestColor {
  on_canvas = (at - lens.camera().top_left) * lens.zoom()
  tab.color_at(css("canvas"), F64(on_canvas.x), F64(on_canvas.y))
}
