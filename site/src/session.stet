// The classroom, and any trial that's showing in its place. They're kept here and not with the
// picture, so they outlast the loss of the GPU.
import ./clock
import ./keepsakes
import ./kept_mill
import ./rules/baskets { Basket, Eggs }
import ./rules/best { Best, Standing }
import ./rules/classroom { Classroom }
import ./rules/egg { Verdict }
import ./rules/finds { Find }
import ./rules/layout { Layout }
import ./rules/mill { Mill, News }
import ./rules/outcome { Outcome }
import ./rules/presets { Preset }
import ./rules/primes { Number }
import ./rules/teacher { Pace, Pour }
import ./rules/trial { Trial }
import ./rules/watch { Watch }
import ./rules/work { Work }

// A first visit opens partway through a lesson, with eggs on the tracks and a few already circling.
const head_start = 250

const beats_skipped_at_once = 30

pub var room = if kept_mill.found is some(found) {
  Classroom.reopened(found, new_seed())
} else {
  opening_room()
}

pub var watch: Watch? = none

// What came of the latest guess at the egg that's being watched.
pub var verdict: Verdict? = none

// What guesses have cracked off since the lesson was last advanced.
var untold = List<Find>()

// This goes up each time that the mill is replaced by a new one.
pub var fresh_starts = 0

// While there's a trial, `room` stands still.
pub var trial: Trial? = none
pub live is_in_trial = @trial is not none

// The trial's, or none if it's of a list that was typed.
pub var basket: Basket? = none

// These are none unless a trial is showing and is over. A list that was typed has no standing.
pub var outcome: Outcome? = none
pub var standing: Standing? = none

pub var is_skipping = false

// That of the latest trial to finish, until the lesson runs or the layout changes.
var last_work: Work? = none
pub live work_shown = if @is_in_trial { @outcome?.work } else { @last_work }

// This goes up each time that a trial is started.
pub var trials_started = 0

// A trial borrows the clock and the watch, so this is how the lesson had them.
data Bookmark { clock: clock.Bookmark, watch: Watch?, verdict: Verdict? }

var bookmark: Bookmark? = none

// The mill that's showing.
pub fn mill() -> Mill {
  if @trial is some(trial) { trial.mill } else { @room.mill }
}

fn new_seed() -> Int { Random.below(1_000_000) }

pub fn opening_room() -> Classroom {
  var opening = Classroom.reopened(kept_mill.first_visit(), 1)
  opening.class_builds = false
  for _ in 0..head_start { _ = opening.beat() }
  opening.class_builds = true
  opening
}

pub fn start_over(preset: Preset) {
  if @is_in_trial { panic("nothing can be built in a trial") }
  var fresh = Classroom.new(preset, new_seed())
  (fresh.teacher.pour, fresh.teacher.pace) = (@room.teacher.pour, @room.teacher.pace)
  if fresh.mill.plan != @room.mill.plan { @last_work = none }
  (@room, @watch, @verdict) = (fresh, none, none)
  clock.restart_beat()
  @untold.clear()
  @fresh_starts += 1
  kept_mill.keep_change(@room)
}

pub fn set_watch(take chosen: Watch?) {
  if chosen is some(:asked_for(number)) { @room.ask_for(number) }
  if chosen != @watch { @verdict = none }
  @watch = chosen
}

// Tries a guess on the egg that's being watched. Returns false if it can't be taken.
pub fn guess(factor: Number) -> Bool {
  if @is_in_trial { panic("nothing can be guessed in a trial") }
  some(:rolling(id)) = @watch else return false
  given = @room.guess(id, factor) else return false
  @untold.append(finds.of_guess(id, given))
  @verdict = given
  true
}

pub fn rebuild(plan: Layout) {
  if @is_in_trial { panic("nothing can be built in a trial") }
  is_a_change = plan != @room.mill.plan
  @room.rebuild(plan)
  if not is_a_change { return }
  @last_work = none
  kept_mill.keep_change(@room)
}

pub fn set_pour(pour: Pour) {
  @room.teacher.pour = pour
  kept_mill.keep_change(@room)
}

pub fn set_pace(pace: Pace) {
  @room.teacher.pace = pace
  kept_mill.keep_change(@room)
}

pub fn set_class_builds(is_on: Bool) {
  @room.class_builds = is_on
  kept_mill.keep_change(@room)
}

// The beats that began in a stretch of time, and the primes that were found by them, after any that
// had been guessed since the stretch before.
pub data Stretch { beats: List<News> = [], found: List<Find> = [] }

// Lets some of the mill's time pass.
pub fn advance(seconds: F64) -> Stretch {
  var passed = Stretch {}
  if not @untold.is_empty() and not @is_in_trial { passed.found = replace(edit @untold, []) }
  if seconds > 0 and not @is_in_trial { @last_work = none }
  clock.advance(seconds)
  while @outcome is none and clock.take_beat() {
    news = trial_beat() else lesson_beat()
    passed.found.append(finds.of_beat(news))
    passed.beats.push(news)
  }

  // A trial that's over stands at the end of its last beat.
  clock.drop_due_beats()
  passed
}

fn lesson_beat() -> News {
  news = @room.beat()
  kept_mill.keep_class_work(@room)
  if edit @watch is some(watched) { watched.keep_up(news, @room) }
  news
}

// ## Trials

pub fn start_trial(eggs: Eggs, of: Basket?) {
  if @is_in_trial { return }
  @bookmark = Bookmark { clock: clock.lend(), watch: @watch, verdict: @verdict }
  (@trial, @watch) = (Trial.new(@room.mill.plan, eggs), none)
  (@basket, @verdict) = (of, none)
  @trials_started += 1
}

pub fn back_to_lesson() {
  left = @bookmark.take() else return
  clock.give_back(left.clock)
  (@watch, @verdict) = (left.watch, left.verdict)
  (@trial, @outcome, @standing, @is_skipping) = (none, none, none, false)
}

pub fn skip_to_end() {
  @is_skipping = true
  clock.resume()
}

// The page gets a turn after each few beats.
task skip {
  run while @is_skipping and not clock.is_paused

  while @outcome is none {
    for _ in 0..beats_skipped_at_once {
      if @outcome is none { _ = trial_beat() }
    }

    await sleep(1ms)
  }
}

// It's none if there's no trial.
fn trial_beat() -> News? {
  edit running = @trial else return none
  news = running.beat()
  if edit @watch is some(watched) { watched.hear(news) }
  if running.is_over() { finish(running.outcome()) }
  news
}

fn finish(reached: Outcome) {
  (@outcome, @last_work) = (reached, reached.work)
  if @basket is some(basket) {
    @standing = keepsakes.offer(basket, Best { score: reached.score, plan: @room.mill.plan })
  }
}
