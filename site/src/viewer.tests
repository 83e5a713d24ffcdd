// Helpers for tests that point at the picture and read its colors.
import shading { Rgb, Vec2, vec2 }
import test_tabs { BrowserTab, TestColor, css, open_blank_tab, wait }
import extra/gestures { Motion }
import ./lens { Lens }
import ./pupil { start_over }
import ./rules/layout { Layout }
import ./rules/presets { Preset }
import ./scene/instant { Instant }

// A page that's paused, and which draws only when it's looked at, since drawing is slow here.
pub data Viewer { tab: BrowserTab, lens: Lens }

pub fn Viewer.open() -> Viewer {
  tab = open_blank_tab()
  tab.add_gpu()
  tab.resize(1200, 760)
  tab.set_frame_rate(10)
  tab.set_gpu_drawing(false)
  tab.visit("/")
  tab.click("Pause")
  wait(300ms)
  var viewer = Viewer { tab, lens: Lens() }
  viewer.frame(Preset.spiral.layout())
  viewer
}

// Reloads the page and pauses it. `plan` is the layout that it should then have.
pub fn Viewer.reload(edit self, plan: Layout) {
  @tab.reload()
  @tab.click("Pause")
  wait(300ms)
  @frame(plan)
}

pub fn Viewer.frame(edit self, plan: Layout) {
  box = @tab.bounding_box(css("canvas"))
  @lens.size = vec2(F32(box.width.round()), F32(box.height.round()))
  @lens.frame(plan, [], 1)
}

// Gives a new wheel time to rise, and then draws the picture.
pub fn Viewer.look(self) {
  wait(600ms)
  @tab.set_gpu_drawing(true)
  wait(100ms)
  @tab.set_gpu_drawing(false)
}

pub fn Viewer.instant(self, beats: Int, phase: F64 = 0) -> Instant {
  Instant.new(@lens.camera(), @lens.zoom(), 1, beats, phase)
}

pub fn Viewer.on_canvas(self, at: Vec2) -> TestColor {
  @tab.color_at(css("canvas"), F64(at.x), F64(at.y))
}

pub fn Viewer.on_floor(self, at: Vec2) -> TestColor { @on_canvas(@instant(0).to_canvas(at)) }

pub fn is_board(color: TestColor) -> Bool { color.r < color.g < 110 }
pub fn is_brown(color: TestColor) -> Bool { color.r > color.g > color.b and color.b < 110 }

pub fn is_red(color: TestColor) -> Bool {
  color.r > 170 and color.r > color.g + 60 and color.r > color.b + 60
}

// Whether it's a lighter or darker shade of a color.
pub fn is_shade_of(color: TestColor, wanted: Rgb) -> Bool {
  (seen, hue) = (shading.vec3(F32(color.r), F32(color.g), F32(color.b)), wanted.to_srgb())
  seen.length() > 150
    and seen.normalize_or_zero().dot(shading.vec3(hue.r, hue.g, hue.b).normalize_or_zero()) > 0.993
}

// Any one point of a shell may be under a speckle or a crack.
pub fn Viewer.has_egg_at(self, at: Vec2) -> Bool {
  [-1, 0, 1].any(k => @on_floor(at + vec2(F32(k) * 0.12, -0.27)).b > 130)
}

// Whether there's any ink along a short level line, which is to say that a number is written there.
pub fn Viewer.has_ink_across(self, middle: Vec2) -> Bool {
  List
    .filled_by(13, k => @on_canvas(middle + vec2(F32(k - 6), 0)))
    .any(color => max(color.r, color.g) < 80)
}

pub fn Viewer.point_at(self, at: Vec2) {
  on_canvas = @instant(0).to_canvas(at)
  @tab.point_at(css("canvas"), F64(on_canvas.x), F64(on_canvas.y))
}

pub fn Viewer.click_at(self, at: Vec2) {
  @point_at(at)
  @tab.pointer_down()
  @tab.pointer_up()
}

pub fn Viewer.drag(self, from: Vec2, to: Vec2) {
  @point_at(from)
  @tab.pointer_down()
  @point_at(to)
  @tab.pointer_up()
}

// A finger's tap, or its drag if there's a `to`.
pub fn Viewer.touch(self, at: Vec2, to: Vec2?) {
  (start, end) = (@instant(0).to_canvas(at), @instant(0).to_canvas(to else at))
  @tab.finger_down(css("canvas"), F64(start.x), F64(start.y))
  @tab.finger_move(css("canvas"), F64(end.x), F64(end.y))
  @tab.finger_up()
}

// Starts on a bare floor with nothing being poured, and holds the view still.
pub fn Viewer.on_bare_floor() -> Viewer {
  var viewer = Viewer.open()
  viewer.tab.type("Pace", "0")
  start_over(viewer.tab, :bare_floor)
  wait(300ms)
  viewer.frame(Preset.bare_floor.layout())
  viewer.zoom(0.5)
  viewer
}

pub fn Viewer.zoom(edit self, factor: F64) {
  @tab.click(if factor < 1 { "Zoom out" } else { "Zoom in" })
  middle = @lens.clear_size() / 2
  @lens.follow(Motion { x: F64(middle.x), y: F64(middle.y), scale: factor })
}

// Lets the mill run for a while, and pauses it again.
pub fn Viewer.run(self, speed: Str, time: Duration) {
  @tab.click(speed)
  wait(time)
  @tab.click("Pause")
}

// Gives the picture the focus, and uses the arrow keys to bring this place as near as they can to
// its middle. Each moves the view by a tenth of its size.
pub fn Viewer.aim_at(edit self, at: Vec2) {
  step = @lens.size / 10
  off = (@instant(0).to_canvas(at) - @lens.clear_size() / 2) / step
  (across, down) = (off.x.round().to_int_clamped(-50, 50), off.y.round().to_int_clamped(-50, 50))
  for key in ["left", "right"] { @tab.press_in(css("canvas"), key) }
  for _ in 0..across.abs() {
    @tab.press(if across < 0 { "left" } else { "right" })
  }

  for _ in 0..down.abs() {
    @tab.press(if down < 0 { "up" } else { "down" })
  }

  @lens.follow(Motion { x: 0, y: 0, dx: F64(step.x) * F64(-across), dy: F64(step.y) * F64(-down) })
}
