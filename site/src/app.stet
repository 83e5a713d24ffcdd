// The page.
import browser
import gpu
import graphics
import shading { vec2 }
import ./lens { Lens }
import ./rules/layout
import ./scene/instant { Instant }
import ./scene/scene { Scene }
import ./session

var screen: HTMLCanvasElement? = none
var has_gpu: Bool? = none

// A browser may take its GPU away, as after a long sleep, and then have none for a while.
task find_gpu {
  loop {
    @has_gpu = await gpu.start()
    if @has_gpu == true {
      await gpu.lost()
      @has_gpu = none
    }

    await sleep(2s)
  }
}

task play {
  run while @has_gpu == true and @screen is some(canvas)

  var scene = Scene(), lens = Lens(), last_frame = await Window.next_frame()
  loop {
    this_frame = await Window.next_frame()

    // A hidden tab gets no frames, so the gap is limited.
    seconds = min(this_frame - last_frame, 250.0) / 1000
    last_frame = this_frame
    scene.advance(F32(seconds))
    for news in session.advance(seconds) { scene.hear(news, session.room.mill) }

    graphics.resize_to_display(canvas)
    lens.size = vec2(F32(max(canvas.client_width, 1)), F32(max(canvas.client_height, 1)))
    lens.frame(session.room.mill.plan, 1)
    camera = lens.camera()
    now = Instant {
      camera,
      zoom: lens.zoom(),
      pixel: camera.size.y / F32(max(canvas.height, 1)),
      phase: F32(session.phase),
      turn: F32(session.room.mill.beats % layout.pocket_count),
      seconds: F32(this_frame / 1000),
    }

    scene.follow(session.room.mill, now, F32(seconds))
    scene.draw(canvas, session.room.mill, now)
  }
}

view Page() {
  <main>
    <canvas role="img" aria-label="The mill" on.mount={@screen = element}></canvas>
    if @has_gpu == false { <p>"This page needs WebGPU."</p> }
  </main>
}
