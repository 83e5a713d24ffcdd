// How the view allows for a crowd of circling eggs.
import shading { vec2 }
import test_tabs { css, wait }
import ./rules/plans { Plan }
import ./scene/paint
import ./viewer { Viewer, is_red, is_shade_of }

with test_tabs

// The class has stopped building, and hard numbers will pour at ten times the speed once P is
// pressed.
fn about_to_crowd(width: Int, height: Int) -> Viewer {
  var viewer = Viewer.open()
  viewer.tab.click("The class builds what's missing")
  viewer.tab.type("Numbers to pour", "Any to 100,000")
  viewer.run("10×", 0s)
  viewer.tab.resize(width, height)
  wait(5s)
  viewer.frame(Plan.spiral.layout())
  viewer
}

fn let_it_crowd(viewer: Viewer) {
  viewer.tab.press("p")
  wait(30s)
  viewer.tab.press("p")
  expect viewer.tab.is_visible("76 eggs are circling. There's no press for 37.")
  expect viewer.tab.texts(css(".figures dd"))[2] == "76"
}

fn shows_every_press(viewer: Viewer) -> Bool {
  Plan.spiral.layout().wheels.values().all(wheel => {
    prime = wheel.press else return true
    is_shade_of(viewer.on_floor(wheel.at + vec2(0.48, -0.72)), paint.color_of(prime.value))
  })
}

fn has_red_at_an_edge(viewer: Viewer) -> Bool {
  far = viewer.lens.clear_size() - vec2(1, 1)
  List
    .filled_by(30, k => far * (F32(k) / 30))
    .any(
      at => [vec2(at.x, 0), vec2(at.x, far.y), vec2(0, at.y), vec2(far.x, at.y)].any(
        edge => is_red(viewer.on_canvas(edge))
      )
    )
}

test "76 circling eggs are all in the picture, and hide no press" {
  set_time_limit(5m)
  viewer = about_to_crowd(each(1280, 390), 800)
  let_it_crowd(viewer)
  viewer.look()
  expect not has_red_at_an_edge(viewer)
  expect shows_every_press(viewer)
}
