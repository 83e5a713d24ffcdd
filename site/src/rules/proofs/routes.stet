// What the proof of the shortest routes needs to say about a search that's under way.
part of routes

// Whether the legs that leave each wheel are just its tracks, with their lengths.
spec fn are_exits(exits: Map<WheelId, List<Leg>>, courses: Map<Track, Course>) -> Bool {
  are_legs(exits, courses) and every track, _ in courses { has_exit(exits, track) }
}

spec fn are_legs(exits: Map<WheelId, List<Leg>>, courses: Map<Track, Course>) -> Bool {
  every wheel, legs in exits {
    every leg in legs {
      leg.track.from == wheel
        and courses.get(leg.track) is some(course)
        and leg.beats == course.slots + 3
    }
  }
}

spec fn has_exit(exits: Map<WheelId, List<Leg>>, track: Track) -> Bool {
  exits.get(track.from) is some(legs) and any leg in legs { leg.track == track }
}

spec fn has_reached(ways: Map<WheelId, Way>, wheel: WheelId, within: Int) -> Bool {
  ways.get(wheel) is some(way) and way.distance <= within
}

spec fn will_reach(
  ways: Map<WheelId, Way>,
  waiting: [(WheelId, Way)],
  wheel: WheelId,
  within: Int,
) -> Bool {
  has_reached(ways, wheel, within)
    or any item in waiting { item.0 == wheel and item.1.distance <= within }
}

// If no track is a shortcut, then no longer way is one.
proof fn no_way_is_shorter(
  courses: Map<Track, Course>,
  ways: Map<WheelId, Way>,
  start: WheelId,
  end: WheelId,
  beats: Int,
  first: Track?,
) {
  require has_reached(ways, start, 0)
  require every track, course in courses {
    if ways.get(track.from) is some(way) {
      has_reached(ways, track.to, way.distance + course.slots + 3)
    }
  }

  decreases beats
  claim if is_way(courses, start, end, beats, first) { has_reached(ways, end, beats) }

  prove every last, course in courses {
    before = beats - course.slots - 3
    if before > 0 and is_way(courses, start, last.from, before, first) {
      has_reached(ways, last.from, before)
    }
  } by {
    no_way_is_shorter(courses, ways, start, last.from, beats - course.slots - 3, first)
  }
}
