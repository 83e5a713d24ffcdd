// The trial that's showing in the lesson's place, if there is one, and the marks that it leaves.
import ./clock
import ./keepsakes
import ./rules/baskets { Basket, Eggs }
import ./rules/best { Best, Standing }
import ./rules/layout { Layout }
import ./rules/mill { News }
import ./rules/outcome { Outcome }
import ./rules/trial { Trial }
import ./rules/watch { Watch }
import ./rules/work { Work }

const beats_skipped_at_once = 30

// A list that was typed has no standing.
type Stage = running | skipping | over(outcome: Outcome, standing: Standing?)

// All that lasts from "Run a trial" to "Back to the lesson".
pub type Run {
  pub readonly trial: Trial,

  // It's none for a list that was typed.
  basket: Basket?,

  // The lesson's, which is the one that a best keeps. The trial's own has its tracks sorted.
  plan: Layout,
  lesson_clock: clock.Bookmark,
  stage: Stage = :running,
  watch: Watch? = none,
}

pub var current: Run? = none

// The parts of it that other files read.
pub live is_on = @current is not none
pub live basket = @current?.basket
pub live watch = @current?.watch
pub live is_skipping = @current?.stage is some(:skipping)
pub live outcome: Outcome? = if @current?.stage is some(:over(outcome, _)) { outcome } else { none }
pub live standing = if @current?.stage is some(:over(_, standing)) { standing } else { none }

// This goes up each time that a trial is started.
pub var started = 0

// That of the latest trial to finish, until the lesson runs or the layout changes.
var last_work: Work? = none
pub live work_shown = if @is_on { @outcome?.work } else { @last_work }

pub fn wipe_marks() { @last_work = none }

pub fn start(plan: Layout, eggs: Eggs, basket: Basket?) {
  if @is_on { return }
  @current = Run { trial: Trial.new(plan, eggs), basket, plan, lesson_clock: clock.lend() }
  @started += 1
}

pub fn leave() {
  if @current.take() is some(run) { clock.give_back(run.lesson_clock) }
}

pub fn set_watch(take chosen: Watch?) {
  if edit @current is some(run) { run.watch = chosen }
}

pub fn skip_to_end() {
  if edit @current is some(run) and run.stage is :running { run.stage = :skipping }
  clock.resume()
}

// The page gets a turn after each few beats.
task skip {
  run while @is_skipping and not clock.is_paused

  while @is_skipping {
    for _ in 0..beats_skipped_at_once {
      // allow(stops-itself): the trial's last beat is meant to end the skip.
      if @is_skipping { _ = beat() }
    }

    await sleep(1ms)
  }
}

// Call this only while there's a trial that isn't over.
pub fn beat() -> News {
  edit run = @current else panic("there's no trial")
  news = run.trial.beat()
  if edit run.watch is some(watched) { watched.hear(news) }
  if run.trial.is_over() { finish(run.trial.outcome(), copy run.plan) }
  news
}

fn finish(reached: Outcome, take plan: Layout) {
  entry = Best { score: reached.score, plan }
  judged = @basket.map(basket => keepsakes.offer(basket, entry))
  if edit @current is some(run) { run.stage = :over(reached, judged) }
  @last_work = reached.work
}
