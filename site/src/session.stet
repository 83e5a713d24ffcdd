// The lesson: its classroom, each way that the page changes that, and the passing of time. It's
// kept here and not with the picture, so it outlasts the loss of the GPU.
import ./clock
import ./kept_mill
import ./rules/classroom { Classroom }
import ./rules/finds { Find }
import ./rules/layout { Layout }
import ./rules/mill { Mill, News }
import ./rules/presets { Preset }
import ./rules/primes { Number }
import ./rules/teacher { Pace, Pour }
import ./trial_run
import ./watching

// A first visit opens partway through a lesson, with eggs on the tracks and a few already circling.
const head_start = 250

// It stands still while there's a trial.
pub var room = if kept_mill.found is some(found) {
  Classroom.reopened(found, new_seed())
} else {
  opening_room()
}

// What guesses have cracked off since the lesson was last advanced.
var untold = List<Find>()

// This goes up each time that the mill is replaced by a new one.
pub var fresh_starts = 0

// The mill that's showing.
pub fn mill() -> Mill {
  if trial_run.current is some(run) { run.trial.mill } else { @room.mill }
}

fn new_seed() -> Int { Random.below(1_000_000) }

pub fn opening_room() -> Classroom {
  var opening = Classroom.new(kept_mill.first_preset, 1)
  opening.class_builds = false
  for _ in 0..head_start { _ = opening.beat() }
  opening.class_builds = true
  opening
}

pub fn start_over(preset: Preset) {
  if trial_run.is_on { panic("nothing can be built in a trial") }
  var fresh = Classroom.new(preset, new_seed())
  (fresh.teacher.pour, fresh.teacher.pace) = (@room.teacher.pour, @room.teacher.pace)
  if fresh.mill.plan != @room.mill.plan { trial_run.wipe_marks() }
  @room = fresh
  watching.choose(none)
  clock.restart_beat()
  @untold.clear()
  @fresh_starts += 1
  kept_mill.keep_change(@room.setup())
}

pub fn ask_for(number: Number) { @room.ask_for(number) }

// Tries a guess on the egg that's being watched. Returns false if it can't be taken.
pub fn guess(factor: Number) -> Bool {
  if trial_run.is_on { panic("nothing can be guessed in a trial") }
  some(:rolling(id)) = watching.watch else return false
  given = @room.guess(id, factor) else return false
  @untold.append(finds.of_guess(id, given))
  watching.note_verdict(given)
  true
}

pub fn rebuild(plan: Layout) {
  if trial_run.is_on { panic("nothing can be built in a trial") }
  is_a_change = plan != @room.mill.plan
  @room.rebuild(plan)
  if not is_a_change { return }
  trial_run.wipe_marks()
  kept_mill.keep_change(@room.setup())
}

pub fn set_pour(pour: Pour) {
  @room.teacher.pour = pour
  kept_mill.keep_change(@room.setup())
}

pub fn set_pace(pace: Pace) {
  @room.teacher.pace = pace
  kept_mill.keep_change(@room.setup())
}

pub fn set_class_builds(is_on: Bool) {
  @room.class_builds = is_on
  kept_mill.keep_change(@room.setup())
}

// The beats that began in a stretch of time, and the primes that were found by them, after any that
// had been guessed since the stretch before.
pub data Stretch { beats: List<News> = [], found: List<Find> = [] }

// Lets some of the mill's time pass.
pub fn advance(seconds: F64) -> Stretch {
  var passed = Stretch {}
  if not @untold.is_empty() and not trial_run.is_on { passed.found = replace(edit @untold, []) }
  if seconds > 0 and not trial_run.is_on { trial_run.wipe_marks() }
  clock.advance(seconds)
  while trial_run.outcome is none and clock.take_beat() {
    news = if trial_run.is_on { trial_run.beat() } else { lesson_beat() }
    passed.found.append(finds.of_beat(news))
    passed.beats.push(news)
  }

  // A trial that's over stands at the end of its last beat.
  clock.drop_due_beats()
  passed
}

fn lesson_beat() -> News {
  before = @room.mill.plan
  news = @room.beat()
  if @room.mill.plan != before { kept_mill.keep_class_work(@room.setup()) }
  watching.keep_up(news, @room.requests.size, @room.mill.poured)
  news
}
