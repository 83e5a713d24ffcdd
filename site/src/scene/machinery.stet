// Turns the mill's layout into things to draw.
import ../rules/layout { Track }
import ../rules/mill { Mill }
import ./paint
import ./presses { PressSprite }
import ./tracks { TrackSprite }
import ./wheels { WheelSprite }

pub data Machinery {
  tracks: List<TrackSprite> = [],
  wheels: List<WheelSprite> = [],
  presses: List<PressSprite> = [],
}

pub fn Machinery.of(mill: Mill) -> Machinery {
  var parts = Machinery {}
  for _, course in mill.network.courses { parts.tracks.push(TrackSprite.of(course)) }
  for _, wheel in mill.plan.wheels {
    hub_color = wheel.press.map(prime => paint.color_of(prime.value)) else paint.brass
    parts.wheels.push(WheelSprite { at: wheel.at, hub_color })
    if wheel.press is some(prime) { parts.presses.push(PressSprite.of(wheel.at, prime.value)) }
  }

  parts
}
