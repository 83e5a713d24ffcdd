// Turns real time into the mill's beats, for whichever mill is showing.
import ./rules/mill { beats_a_minute }

pub table Speed | label: Str | factor: F64 {
  slow          | "½×"       | 0.5
  normal        | "1×"       | 1.0
  fast          | "3×"       | 3.0
  racing        | "10×"      | 10.0
}

pub var speed = Speed.normal
pub var is_paused = false

// How far the present beat has got, from 0.0 to 1.0. It's more while further beats are due.
pub var phase = 0.0

pub fn set_speed(chosen: Speed) { (@speed, @is_paused) = (chosen, false) }
pub fn toggle_pause() { @is_paused = not @is_paused }
pub fn resume() { @is_paused = false }

// How much of the mill's time passes in this many real seconds.
pub fn mill_seconds(real_seconds: F64) -> F64 {
  if @is_paused { 0 } else { real_seconds * @speed.factor }
}

// ## Beats

pub fn advance(seconds: F64) { @phase += seconds * F64(beats_a_minute) / 60 }

// Returns false if none is due.
pub fn take_beat() -> Bool {
  if @phase < 1 { return false }
  @phase -= 1
  true
}

pub fn drop_due_beats() { @phase = min(@phase, 1) }
pub fn restart_beat() { @phase = 0 }

// ## Lending it to a trial

// How the lesson had the clock.
pub type Bookmark { speed: Speed, phase: F64 }

// It runs on at the same speed, from the start of a beat.
pub fn lend() -> Bookmark {
  @is_paused = false
  Bookmark { speed: @speed, phase: replace(edit @phase, 0) }
}

pub fn give_back(left: Bookmark) {
  (@speed, @phase, @is_paused) = (left.speed, left.phase, true)
}
