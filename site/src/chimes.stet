// The mill as a music box: each bin has a note, which rings when a prime is found for it.
import browser
import ./rules/bins { Bin }
import ./rules/finds { Find }

// A browser only allows sound after a click, so this is made when the chimes are first turned on.
var audio: AudioContext? = none
pub var are_on = false

// The scale is pentatonic, so any of its notes sound well together. Small primes are low.
const semitones_above_c = [0, 4, 7, 9, 12, 14, 16, 19]
const middle_c = 261.63

pub fn toggle() {
  if @audio is none and window.supports("AudioContext") { @audio = AudioContext() }
  @are_on = not @are_on
}

// The pitches for these primes, in hertz. Each rings once, however fast the mill is going.
fn pitches_for(found: [Find]) -> List<F64> {
  bins = Set.of(found.map(find => find.bin()))
  Bin.all
    .filter(bin => bins.has(bin))
    .map(bin => middle_c * F64(2).pow(F64(semitones_above_c[Int(bin)]) / 12))
}

pub fn play(found: [Find]) {
  if not @are_on { return }
  context = @audio else return
  for pitch in pitches_for(found) { ring(context, pitch) }
}

fn ring(context: AudioContext, pitch: F64) {
  start = context.current_time
  tone = OscillatorNode(context, frequency: pitch, type: :triangle)
  volume = GainNode(context)
  volume.gain.set_value_at_time(0, start)
  volume.gain.linear_ramp_to_value_at_time(0.07, start + 0.008)
  volume.gain.exponential_ramp_to_value_at_time(0.0005, start + 1.1)
  tone.connect(volume)
  volume.connect(context.destination)
  tone.start(start)
  tone.stop(start + 1.1)
}
