// The whole picture, from back to front.
import browser
import gpu
import graphics as g
import shading { black }
import ../rules/mill { Mill }
import ./board
import ./instant { Instant }
import ./machinery { Machinery }
import ./numerals { Numerals }

pub fn draw(canvas: HTMLCanvasElement, numerals: Numerals, mill: Mill, now: Instant) {
  parts = Machinery.of(mill)
  presses = gpu.Buffer.of(parts.presses)
  g.Frame.new(canvas).render_to_screen(black, (edit pass) => {
    pass.camera = now.camera
    pass.fill(pixel => board.color_at(pixel.position_2d(), pixel.uv, now))
    pass.draw_quads(
      gpu.Buffer.of(parts.tracks),
      :premultiplied,
      it => it.quad(),
      (pixel, it) => it.color_at(pixel.position_2d(), now),
    )
    pass.draw_quads(
      gpu.Buffer.of(parts.wheels),
      :premultiplied,
      it => it.quad(),
      (pixel, it) => it.color_at(pixel.position_2d(), now),
    )
    pass.draw_quads(
      presses,
      :premultiplied,
      it => it.quad(),
      (pixel, it) => it.frame_at(pixel.position_2d(), now),
    )
    pass.draw_quads(
      presses,
      :premultiplied,
      it => it.quad(),
      (pixel, it) => it.hammer_at(pixel.position_2d(), now, numerals),
    )
  })
}
