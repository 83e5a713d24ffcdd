// Tracks: two brass rails on a wooden bed, with arrows that creep the way the eggs go.
import shading { Quad, Rgba, Vec2, fract, saturate, srgb, vec2 }
import ../rules/layout { Course }
import ./instant { Instant }
import ./paint { amber, brass, chalk, outline }

const bed = srgb(0x4a3020)
const worn_bed = srgb(0xffe9a0)

// `signal` lights the arrows as the switch sends an egg this way, and `jam` turns the bed amber.
// `wear` makes it bright with use. They all go from 0.0 to 1.0.
pub data TrackSprite {
  start: Vec2,
  end: Vec2,
  height: F32 = 0.14,
  half_width: F32 = 0.36,
  signal: F32 = 0,
  jam: F32 = 0,
  wear: F32 = 0,
  opacity: F32 = 1,
  dart_size: F32 = 1,
}

// A long track is raised, so that it can cross whatever is in its way.
pub fn is_bridge(course: Course) -> Bool { course.slots >= 7 }

pub const bridge_height: F32 = 0.45

pub fn TrackSprite.of(course: Course) -> TrackSprite {
  if not is_bridge(course) { return TrackSprite { start: course.start, end: course.end } }

  // Other tracks run in under their wheels, but a bridge has to stop short of the pockets.
  inset = (course.end - course.start).normalize_or_zero() * 0.8
  TrackSprite { start: course.start + inset, end: course.end - inset, height: bridge_height }
}

// After a trial, a track is wider and brighter the more eggs it carried, or else it's a ghost.
pub fn TrackSprite.show_load(edit self, load: Int, heaviest: Int) {
  if load == 0 {
    (@half_width, @opacity, @dart_size) = (0.26, 0.2, 0.5)
  } else {
    @wear = (F32(load) / F32(heaviest)).sqrt()
    (@half_width, @dart_size) = (shading.mix(0.3, 0.68, @wear), shading.mix(0.5, 1, @wear))
  }
}

pub fn TrackSprite.quad(self) -> Quad {
  Quad.stroke(@start, @end, @half_width + 0.29 + @height * 1.6)
}

pub fn TrackSprite.color_at(self, at: Vec2, now: Instant) -> Rgba {
  var coat = now.paint()
  coat.shadow(@edge(at - paint.shadow_fall * @height), 0.06 + @height * 0.4)

  (local, edge) = (@local(at), @edge(at))
  sleeper = shading.smoothstep(0.3, 0.38, (fract(local.x * 3) - 0.5).abs())
  coat.fill(edge, bed.mix(amber * 0.6, @jam).mix(worn_bed, @wear * @wear) * (1.15 - sleeper * 0.45))

  arrow = (fract(local.x + local.y.abs() * 0.9 - now.travel()) - 0.5).abs() * 0.7 - 0.05
  lit = @signal * saturate(2.2 - local.x * 0.7)
  arrow_color = if @wear > 0.4 { paint.ink } else { brass.mix(chalk, lit) }
  coat.fill(max(max(arrow, local.y.abs() - 0.19), edge), arrow_color, 0.45 + max(lit, @wear) * 0.55)

  shine = 0.95 + edge * 3
  coat.fill(outline(edge + 0.04, 0.045), brass * shine)
  coat.color * @opacity
}

// From far away the creeping arrows are too small to read, so each track also has one white dart.
// This is how plainly that shows, from 0.0 to 1.0.
pub fn dart_opacity(now: Instant) -> F32 { shading.smoothstep(22.5, 19, now.zoom) }

fn dart_length(now: Instant) -> F32 { min(0.6 + 8 / now.zoom, 2.1) }

pub fn TrackSprite.dart_quad(self, now: Instant) -> Quad {
  Quad.square(@start.mix(@end, 0.5), dart_length(now))
}

pub fn TrackSprite.dart_at(self, at: Vec2, now: Instant) -> Rgba {
  local = @local(at) - vec2((@end - @start).length() / 2, 0)
  (ahead, aside, length) = (local.x, local.y.abs(), dart_length(now) * @dart_size)
  point = (ahead - length * 0.55) * 0.37 + aside * 0.93
  notch = (-length * 0.25 - ahead) * 0.87 - aside * 0.5
  var coat = now.paint()
  coat.fill(max(point, notch) - 1 / now.zoom, paint.ink)
  coat.fill(max(point, notch), shading.white)
  coat.color * (dart_opacity(now) * @opacity)
}

// A point's distance along the track, and to the right of it.
fn TrackSprite.local(self, at: Vec2) -> Vec2 {
  ahead = (@end - @start).normalize_or_zero()
  vec2((at - @start).dot(ahead), (at - @start).dot(ahead.perpendicular()))
}

fn TrackSprite.edge(self, at: Vec2) -> F32 { paint.segment(at, @start, @end) - @half_width }
