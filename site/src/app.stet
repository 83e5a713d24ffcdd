// The page.
import browser
import gpu
import graphics
import shading { vec2 }
import ./lens { Lens }
import ./rules/classroom { Classroom }
import ./scene/instant { Instant }
import ./scene/numerals { Numerals }
import ./scene/scene

var screen: HTMLCanvasElement? = none
var has_gpu: Bool? = none

// A browser may take its GPU away, as after a long sleep, and then have none for a while.
task find_gpu {
  loop {
    @has_gpu = await gpu.start()
    if @has_gpu == true {
      await gpu.lost()
      @has_gpu = none
    }

    await sleep(2s)
  }
}

task play {
  run while @has_gpu == true and @screen is some(canvas)

  numerals = Numerals()
  room = Classroom.new(:spiral, 1)
  var lens = Lens()
  loop {
    _ = await Window.next_frame()
    graphics.resize_to_display(canvas)
    lens.size = vec2(F32(max(canvas.client_width, 1)), F32(max(canvas.client_height, 1)))
    lens.frame(room.mill.plan.wheels.values().map(wheel => wheel.at), 2.6, 1)
    camera = lens.camera()
    pixel = camera.size.y / F32(max(canvas.height, 1))
    now = Instant { camera, zoom: lens.zoom(), pixel, phase: 0, turn: 0, seconds: 0 }
    scene.draw(canvas, numerals, room.mill, now)
  }
}

view Page() {
  <main>
    <canvas role="img" aria-label="The mill" on.mount={@screen = element}></canvas>
    if @has_gpu == false { <p>"This page needs WebGPU."</p> }
  </main>
}
