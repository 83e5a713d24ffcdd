// Where a mill's work went.
import ./layout { Track, WheelId }
import ./mill { Mill, News }

// An egg counts each time that it comes, to a press or onto a track. Unused ones aren't listed.
pub type Work {
  pub readonly tests: Map<WheelId, Int> = Map(),
  pub readonly loads: Map<Track, Int> = Map(),
}

pub fn Work.new() -> Work { Work {} }

// Call this after each beat.
pub fn Work.record(edit self, news: News, mill: Mill) {
  for stroke in news.strokes { @tests.get_or_insert(stroke.wheel, 0) += 1 }
  for roller in mill.rollers {
    if roller.was is :pocket(..) and roller.place is :slot(track, _) {
      @loads.get_or_insert(track, 0) += 1
    }
  }
}

pub fn Work.tests_at(self, wheel: WheelId) -> Int { @tests.get(wheel) else 0 }
pub fn Work.load_on(self, track: Track) -> Int { @loads.get(track) else 0 }
