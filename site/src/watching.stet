// The egg that's being watched, and what came of guessing at it. A trial has a watch of its own, so
// the lesson's is still there afterward.
import ./number_box
import ./rules/egg { Verdict }
import ./rules/mill { News }
import ./rules/watch { Watch }
import ./trial_run

var lesson_watch: Watch? = none
var lesson_verdict: Verdict? = none

pub live watch = if trial_run.is_on { trial_run.watch } else { @lesson_watch }

// What came of the latest guess at the egg that's being watched.
pub live verdict = if trial_run.is_on { none } else { @lesson_verdict }

// The box for guesses is only spent for as long as its answer stays.
pub live guess_latch = number_box.latch()

pub fn choose(take chosen: Watch?) {
  if trial_run.is_on { return trial_run.set_watch(chosen) }
  if chosen == @lesson_watch { return }
  (@lesson_watch, @lesson_verdict) = (chosen, none)
  @guess_latch.renew()
}

pub fn note_verdict(given: Verdict) { @lesson_verdict = given }

// Call this after each of the lesson's beats. It isn't given the classroom, which would then be
// copied at the next beat.
pub fn keep_up(news: News, in_line: Int, poured: Int) {
  if edit @lesson_watch is some(watched) { watched.keep_up(news, in_line, poured) }
}
