import shading { Vec2, vec2 }
import test_tabs { BrowserTab, TestColor, css, open_blank_tab, open_tab, wait }
import ./rules/plans { Plan }

with test_tabs

test "without a GPU, the page says what it needs" {
  expect open_tab("/").is_visible("This page needs WebGPU.")
}

test "the board, the wheels, the tracks and the presses are drawn" {
  set_time_limit(120s)
  tab = open_blank_tab()
  tab.add_gpu()
  tab.resize(900, 560)
  tab.visit("/")
  wait(40ms)

  plan = Plan.spiral.layout()
  var lens = Lens()
  lens.size = vec2(900, 560)
  lens.frame(plan.wheels.values().map(wheel => wheel.at), 2.6, 1)
  board = color_on_floor(tab, lens, vec2(0, -3))
  expect board.g > board.r and board.g < 110
  hammer = color_on_floor(tab, lens, plan.center(1) + vec2(0.4, -0.66))
  expect hammer.r > 220 and hammer.g < 150
  for brown in [plan.center(1) + vec2(1.6, 0.65), plan.center(1) + vec2(2.75, -0.75)] {
    color = color_on_floor(tab, lens, brown)
    expect color.r > color.g > color.b
  }
}

fn color_on_floor(tab: BrowserTab, lens: Lens, at: Vec2) -> TestColor {
  on_canvas = (at - lens.camera().top_left) * lens.zoom()
  tab.color_at(css("canvas"), F64(on_canvas.x), F64(on_canvas.y))
}
