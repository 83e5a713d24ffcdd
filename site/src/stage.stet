// The canvas, and the loop that runs the mill and draws it.
import browser
import gpu
import graphics
import shading { vec2 }
import extra/gestures
import extra/zoomable/buttons
import ./chimes
import ./clock
import ./hand
import ./scene/instant { Instant }
import ./scene/scene { Scene }
import ./session
import ./trial_run
import ./viewpoint
import ./workbench

// A hidden tab gets no frames, so the time that one frame can cover is limited.
const longest_frame = 0.25

var screen: HTMLCanvasElement? = none
var has_gpu: Bool? = none

// A browser may take its GPU away, as after a long sleep, and then have none for a while.
task find_gpu {
  loop {
    @has_gpu = await gpu.start()
    if @has_gpu == true {
      await gpu.lost()
      @has_gpu = none
    }

    await sleep(2s)
  }
}

task play {
  run while @has_gpu == true and @screen is some(canvas)
  restart on session.fresh_starts

  // The lesson's scene is set aside with it, so that even the eggs in the air are where they were.
  var lesson_scene = Scene(session.room.mill), trial_scene: (Int, Scene)? = none
  var last_frame = await Window.next_frame()
  viewpoint.show_all()
  viewpoint.see_eggs(Map(), [])
  aim(canvas, 1, is_dragging: false)
  loop {
    this_frame = await Window.next_frame()
    real_seconds = min((this_frame - last_frame) / 1000, longest_frame)
    last_frame = this_frame
    aim(canvas, F32(1 - (real_seconds * -2.5).exp()), is_dragging: hand.is_dragging())
    if trial_run.is_on and trial_scene?.0 != trial_run.started {
      trial_scene = (trial_run.started, Scene(session.mill()))
    }

    if trial_run.is_on and edit trial_scene is some((_, scene)) {
      show_frame(edit scene, canvas, real_seconds)
    } else {
      show_frame(edit lesson_scene, canvas, real_seconds)
    }
  }
}

// With no picture, the figures beside it can still be watched.
task play_unseen {
  run while @has_gpu == false

  loop {
    await sleep(250ms)
    _ = session.advance(clock.mill_seconds(0.25))
  }
}

// Moves the lens part of the way, from 0.0 to 1.0, toward what it should show.
fn aim(canvas: HTMLCanvasElement, part: F32, is_dragging: Bool) {
  graphics.resize_to_display(canvas)
  size = vec2(F32(max(canvas.client_width, 1)), F32(max(canvas.client_height, 1)))
  viewpoint.aim(size, part, is_dragging)
}

fn show_frame(edit scene: Scene, canvas: HTMLCanvasElement, real_seconds: F64) {
  seconds = clock.mill_seconds(real_seconds)
  scene.advance(F32(seconds), F32(real_seconds))
  passed = session.advance(seconds)
  scene.hear(passed.beats, passed.found, session.mill())
  chimes.play(passed.found)
  now = instant_on(canvas)
  scene.follow(session.mill(), now, F32(seconds), F32(real_seconds))
  viewpoint.see_eggs(scene.sky.positions, scene.sky.crowd_extent(session.mill(), now))
  marks = viewpoint.watch_marks() + hand.marks()
  scene.draw(canvas, session.mill(), marks, trial_run.work_shown, now)
}

fn instant_on(canvas: HTMLCanvasElement) -> Instant {
  pixel_ratio = F32(max(canvas.height, 1)) / viewpoint.lens.size.y
  Instant.new(
    viewpoint.lens.camera(),
    viewpoint.lens.zoom(),
    pixel_ratio,
    session.mill().beats,
    clock.phase,
  )
}

pub view Stage() {
  <div class="stage">
    <canvas
      role="img"
      aria-label="A mill on a chalkboard, where numbered eggs roll along tracks from press to press, and primes drop into colored bins."
      tabindex="0"
      class={if trial_run.is_on { "in-trial" } else { "with-{workbench.tool.name}" }}
      on.mount={@screen = element}
      on.pointerdown={hand.press(event)}
      on.pointermove={hand.move(event)}
      on.pointerup={hand.lift(event)}
      on.pointercancel={hand.cancel(event)}
      on.pointerleave={hand.leave()}
      on.wheel.prevent={viewpoint.move(gestures.wheel(event, always_zooms: true))}
      on.keydown={hand.hear(event)}
      on.keyup={if event.key == "Tab" { hand.start_aiming() }}
      on.blur={hand.stop_aiming()}
    ></canvas>
    <div class="zoom-corner">
      <buttons.Buttons can_zoom_in={true} can_zoom_out={true} on.zoom={viewpoint.zoom(value)}/>
    </div>
    if @has_gpu == false {
      <p class="no-gpu">"The picture needs a browser with WebGPU."</p>
    }
  </div>
}
