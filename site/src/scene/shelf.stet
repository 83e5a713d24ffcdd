// The bins along the bottom of the window, and the yolks that fly into them. Each yolk is a proven
// prime. Lengths here are in the page's pixels, since the bins stay put when the floor is moved.
import shading { Quad, Rgb, Rgba, Vec2, mix, smoothstep, srgb, vec2, white }
import ../rules/bins { Bin, Bins, Pile }
import ../rules/finds { Find }
import ../rules/layout
import ../rules/mill { Mill }
import ./instant { Instant }
import ./motion
import ./numerals { Label, Numerals }
import ./paint { Paint, circle, outline, rounded_box }

const flight_seconds: F32 = 1.3

// How much of a canvas of this size the bins take up.
pub fn height_in(canvas: Vec2) -> F32 { shading.clamp(canvas.y * 0.125, 44, 110) }

// `from` is a place on the floor, and `progress` goes from 0.0 to 1.0.
data Flight { bin: Bin, from: Vec2, is_guessed: Bool, progress: F32 = 0 }

// The rules put a prime in its bin at once. These are the latest, which still seem to be on the
// way.
pub type Shelf { flights: List<Flight> = [] }

pub fn Shelf.new() -> Shelf { Shelf {} }

// Each flight is matched to its yolk by its order. `eggs` has where each egg was last drawn.
pub fn Shelf.hear(edit self, found: [Find], mill: Mill, eggs: Map<Int, Vec2>) {
  for find in found {
    from = match find.source {
      :hatching(place) => motion.spot_of(place, mill)
      :press(wheel) => motion.spot_of(:anvil(wheel), mill)

      // An egg has no position if it was poured while there was no picture, and is yet to be drawn.
      :guess(roller) => eggs.get(roller) else mill.plan.center(layout.hopper)
    }

    @launch(find.bin(), from, is_guessed: find.source is :guess(_))
  }
}

fn Shelf.launch(edit self, bin: Bin, from: Vec2, is_guessed: Bool = false) {
  @flights.push(Flight { bin, from, is_guessed })
}

// A yolk that was guessed flies in real seconds, so that it lands even while the mill is paused.
pub fn Shelf.advance(edit self, seconds: F32, real_seconds: F32) {
  for edit flight in @flights {
    flown = if flight.is_guessed { real_seconds } else { seconds }
    flight.progress = min(flight.progress + flown / flight_seconds, 1)
  }

  // One that has landed is kept until those before it have, so that each still matches its yolk.
  @flights.remove_range(0, @flights.find_where(flight => flight.progress < 1) else @flights.size)
}

pub data BinSprite { center: Vec2, half_size: Vec2, color: Rgb }
pub data YolkSprite { at: Vec2, radius: F32, color: Rgb, label: Label }

pub fn bin_sprite(bin: Bin, canvas: Vec2) -> BinSprite {
  (width, height) = (canvas.x / F32(Bin.all.size), height_in(canvas))
  BinSprite {
    center: vec2((F32(Int(bin)) + 0.5) * width, canvas.y - height / 2),
    half_size: vec2(width * 0.46, height / 2),
    color: srgb(paint.bin_hex(bin)),
  }
}

pub fn Shelf.yolks(self, bins: Bins, now: Instant) -> List<YolkSprite> {
  var yolks = List<YolkSprite>()
  for bin in Bin.all {
    flights = @flights.filter(flight => flight.bin == bin)
    yolks.extend(yolks_of(bins.pile(bin), flights, bin_sprite(bin, now.canvas_size()), now))
  }

  yolks
}

fn yolks_of(pile: Pile, flights: [Flight], bin: BinSprite, now: Instant) -> List<YolkSprite> {
  // The pile sinks as yolks come in, so that it never overflows.
  stack = Stack.inside(bin, F32(pile.count) - flights.sum(flight => 1 - flight.progress))
  var yolks = List<YolkSprite>()
  for k, prime in pile.top {
    from_last = pile.top.size - k
    var at = stack.place_of(pile.count - from_last), radius = stack.radius
    if from_last <= flights.size {
      flight = flights[flights.size - from_last]
      at = on_arc(now.to_canvas(flight.from), at, flight.progress)
      radius = mix(max(now.zoom * 0.4, radius), radius, flight.progress)
        * smoothstep(-0.1, 0.1, flight.progress)
    }

    if at.y - radius > bin.center.y + bin.half_size.y and from_last > flights.size { continue }
    label = Label.fit(prime.value, 1.66, 0.9)
    yolks.push(YolkSprite { at, radius, color: bin.color, label })
  }

  yolks
}

// A yolk is tossed up, and comes down steeply into its bin.
fn on_arc(from: Vec2, to: Vec2, progress: F32) -> Vec2 {
  toss = 260 + (to.y - from.y).abs() * 0.7
  vec2(
    mix(from.x, to.x, smoothstep(0, 1, progress)),
    mix(from.y, to.y, progress * progress) - toss * progress * (1 - progress) * (1 - progress),
  )
}

// Yolks are stacked in staggered rows. `first` is where the very first would be.
data Stack { first: Vec2, radius: F32, columns: Int }

fn Stack.inside(bin: BinSprite, landed: F32) -> Stack {
  width = bin.half_size.x * 2 - 6
  columns = (width / (bin.half_size.y * 0.62)).to_int_clamped(2, 12)
  radius = width / (F32(columns) * 2 + 1)
  rows_that_fit = (bin.half_size.y * 2 - radius * 2.5) / (radius * 1.75)
  sunk = max(landed / F32(columns) - rows_that_fit, 0) * radius * 1.75
  first = bin.center + vec2(radius - width / 2, bin.half_size.y - radius + sunk)
  Stack { first, radius, columns }
}

fn Stack.place_of(self, index: Int) -> Vec2 {
  (row, column) = (index / @columns, index % @columns)
  @first + vec2(F32(column * 2 + row % 2), F32(row) * -1.75) * @radius
}

// ## Shaders

pub fn BinSprite.quad(self) -> Quad { Quad.rectangle(@center, @half_size * 2 + vec2(24, 24), 0) }

// A bin runs off the bottom of the canvas, so its lower corners are never seen.
fn BinSprite.edge(self, at: Vec2) -> F32 {
  rounded_box(at - @center - vec2(0, 20), @half_size + vec2(0, 20), 7)
}

pub fn BinSprite.back_at(self, at: Vec2, now: Instant) -> Rgba {
  var coat = Paint { pixel: now.pixel * now.zoom }
  coat.shadow(@edge(at), 10)
  coat.fill(@edge(at), @color * 0.07 + shading.gray(0.006))
  coat.color
}

// The front is tinted glass, in a frame of the bin's color.
pub fn BinSprite.front_at(self, at: Vec2, now: Instant) -> Rgba {
  var coat = Paint { pixel: now.pixel * now.zoom }
  local = (at - @center) / @half_size
  glint = smoothstep(0.16, 0.08, (local.x + local.y * 0.22 + 0.6).abs())
  coat.fill(@edge(at), @color.mix(white, 0.6), 0.01 + glint * 0.045)
  coat.fill(@edge(at), shading.black, smoothstep(0.3, 1, local.y) * 0.5)
  coat.fill(outline(@edge(at), 1.5), @color, smoothstep(-1, -0.8, local.y) * 0.75 + 0.15)
  coat.color
}

pub fn YolkSprite.quad(self) -> Quad { Quad.square(@at, @radius * 1.35) }

pub fn YolkSprite.color_at(self, on_canvas: Vec2, now: Instant, numerals: Numerals) -> Rgba {
  at = (on_canvas - @at) / @radius
  var coat = Paint { pixel: now.pixel * now.zoom / @radius }
  coat.shadow(circle(at - vec2(0.06, 0.1), 1), 0.18)
  coat.fill(circle(at, 1), @color * paint.dome_light(at))
  coat.blur(circle(at - vec2(-0.36, -0.58), 0.1), 0.16, white, 0.8)
  coat.write(numerals.distance(@label, at))
  coat.color
}
