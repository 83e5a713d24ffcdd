// What's kept of a classroom from one visit to the next, and the text that it's kept as.
import json { Json }
import ./layout { Layout }
import ./teacher { Pace, Pour }

// No class could have built more wheels than this, and counting on from far more would overflow.
pub const most_ever_built = 1_000_000_000_000

pub data Setup { plan: Layout, pour: Pour, pace: Pace, class_builds: Bool }
pub Setup is Json

pub fn write(setup: Setup) -> Text {
  claim json.spells(result, setup)

  json.encode(setup)
}

// It's none if the text is damaged, or has a layout that the tools couldn't have made.
pub fn read(text: Str) -> Setup? {
  // What comes back is exactly what was written.
  claim every kept: Setup {
    if json.spells(text, kept) and kept.plan.next_id <= most_ever_built {
      json.is_copy(result, kept)
    }
  }

  setup = try json.try_decode<Setup>(text)
  if setup.plan.next_id <= most_ever_built { setup } else { none }
}
