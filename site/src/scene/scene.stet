// The whole picture, from back to front.
import browser
import gpu
import graphics as g
import shading { Camera2d, Quad, Rgba, Vec2, black }
import ../rules/bins { Bin }
import ../rules/finds { Find }
import ../rules/mill { Mill, News, beats_a_minute }
import ../rules/work { Work }
import ./board
import ./debris { Debris }
import ./eggs { EggSprite }
import ./instant { Instant }
import ./machinery { Machinery }
import ./marks { Mark }
import ./moods { Moods }
import ./numerals { Numerals }
import ./shelf { Shelf, YolkSprite }
import ./sky { Aloft, Sky }
import ./tracks { TrackSprite }

// What the picture has to remember from one frame to the next. The mill never depends on it.
pub type Scene {
  numerals: Numerals,
  shelf: Shelf,
  debris: Debris,
  moods: Moods,
  pub readonly sky: Sky,
}

pub fn Scene.new(mill: Mill) -> Scene {
  Scene { numerals: Numerals(), shelf: Shelf(), debris: Debris(), moods: Moods(mill), sky: Sky() }
}

// Call this with the beats that have run since the last frame, and the primes found since then.
pub fn Scene.hear(edit self, beats: [News], found: [Find], mill: Mill) {
  @shelf.hear(found, mill, @sky.positions)
  for news in beats { @debris.hear(news, mill) }
}

pub fn Scene.advance(edit self, seconds: F32, real_seconds: F32) {
  @shelf.advance(seconds, real_seconds)
  @debris.advance(seconds)
}

// Call this once the mill has caught up with the same stretch of time.
pub fn Scene.follow(edit self, mill: Mill, now: Instant, seconds: F32, real_seconds: F32) {
  @moods.follow(mill, real_seconds)
  @sky.follow(mill, now, seconds * beats_a_minute / 60)
}

pub fn Scene.draw(
  self,
  canvas: HTMLCanvasElement,
  mill: Mill,
  marks: [Mark],
  work: Work?,
  now: Instant,
) {
  var parts = Machinery.of(mill, @moods, now)
  if work is some(done) { parts.show_work(done, now) }
  g.Frame.new(canvas).render_to_screen(black, (edit pass) => {
    pass.camera = now.camera
    pass.fill(pixel => board.color_at(pixel.position_2d(), pixel.uv, now))
    draw_machinery(edit pass, parts, now, @numerals)
    layer(edit pass, @debris.specks, it => it.quad(), (it, at) => it.color_at(at, now))
    aloft = @sky.sprites(mill, now)
    draw_marks(edit pass, aloft.marks + marks, now, @numerals)
    draw_aloft(edit pass, aloft, now, @numerals)
    layer(edit pass, parts.counts, it => it.quad(), (it, at) => it.color_at(at, now, @numerals))

    pass.camera = Camera2d { top_left: Vec2.zero(), size: now.canvas_size() }
    draw_bins(edit pass, @shelf.yolks(mill.bins, now), now, @numerals)
  })
}

fn draw_machinery(edit pass: g.RenderPass, parts: Machinery, now: Instant, numerals: Numerals) {
  presses = parts.presses.values()
  draw_tracks(edit pass, parts.ground.tracks.values(), now)
  layer(edit pass, parts.wheels.values(), it => it.quad(), (it, at) => it.color_at(at, now))
  layer(edit pass, presses, it => it.quad(), (it, at) => it.frame_at(at, now))
  draw_darts(edit pass, parts.ground.tracks.values(), now)
  draw_eggs(edit pass, parts.ground.eggs, now, numerals)
  layer(edit pass, presses, it => it.quad(), (it, at) => it.hammer_at(at, now, numerals))
  layer(edit pass, [parts.hopper], it => it.quad(), (it, at) => it.color_at(at, now))
  draw_tracks(edit pass, parts.bridges.tracks.values(), now)
  draw_darts(edit pass, parts.bridges.tracks.values(), now)
  draw_eggs(edit pass, parts.bridges.eggs, now, numerals)
}

fn draw_tracks(edit pass: g.RenderPass, sprites: [TrackSprite], now: Instant) {
  layer(edit pass, sprites, it => it.quad(), (it, at) => it.color_at(at, now))
}

fn draw_darts(edit pass: g.RenderPass, sprites: [TrackSprite], now: Instant) {
  if tracks.dart_opacity(now) == 0 { return }
  layer(edit pass, sprites, it => it.dart_quad(now), (it, at) => it.dart_at(at, now))
}

fn draw_eggs(edit pass: g.RenderPass, sprites: [EggSprite], now: Instant, numerals: Numerals) {
  layer(edit pass, sprites, it => it.quad(), (it, at) => it.color_at(at, now, numerals))
}

fn draw_marks(edit pass: g.RenderPass, marks: [Mark], now: Instant, numerals: Numerals) {
  layer(edit pass, marks, it => it.quad(), (it, at) => it.color_at(at, now, numerals))
}

fn draw_aloft(edit pass: g.RenderPass, aloft: Aloft, now: Instant, numerals: Numerals) {
  layer(edit pass, aloft.balloons, it => it.quad(), (it, at) => it.color_at(at, now, numerals))
  draw_eggs(edit pass, aloft.eggs, now, numerals)
}

fn draw_bins(edit pass: g.RenderPass, yolks: [YolkSprite], now: Instant, numerals: Numerals) {
  bins = Bin.all.map(bin => shelf.bin_sprite(bin, now.canvas_size()))
  layer(edit pass, bins, it => it.quad(), (it, at) => it.back_at(at, now))
  layer(edit pass, yolks, it => it.quad(), (it, at) => it.color_at(at, now, numerals))
  layer(edit pass, bins, it => it.quad(), (it, at) => it.front_at(at, now))
}

// Draws sprites of one kind, in order.
fn layer<T: Plain>(
  edit pass: g.RenderPass,
  sprites: [T],
  quad: pure fn(T) -> Quad,
  color_at: pure fn(T, Vec2) -> Rgba,
) {
  pass.draw_quads(
    gpu.Buffer.of(sprites),
    :premultiplied,
    sprite => quad(sprite),
    (pixel, sprite) => color_at(sprite, pixel.position_2d()),
  )
}
