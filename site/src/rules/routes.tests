import ./helpers { row_of }

fn route_to(plan: Layout, from: WheelId, to: WheelId) -> Route? {
  Network.of(plan).routes_from(from).first_where(route => route.wheel == to)
}

test "routes only run the way that the tracks do" {
  plan = row_of([2, 3, 5])
  expect route_to(plan, 1, 1)?.distance == 0
  expect route_to(plan, 1, 3)?.distance == 12
  expect route_to(plan, 1, 3)?.first_track == Track { from: 1, to: 2 }
  expect route_to(plan, 3, 1) is none
}

test "a route takes a shortcut" {
  var plan = row_of([2, 3, 5, 7])
  shortcut = Track { from: 1, to: 4 }
  plan.lay(shortcut)
  expect route_to(plan, 1, 4)?.first_track == shortcut
}

type SmallId = Int where 0 <= it <= 6

// Tries every path that visits no wheel twice.
fn shortest(plan: Layout, from: WheelId, to: WheelId, seen: [WheelId]) -> Int? {
  if from == to { return 0 }
  plan.tracks
    .filter(track => track.from == from and not seen.has(track.to))
    .filter_map(track => via(plan, track, to, seen + [from]))
    .min()
}

fn via(plan: Layout, track: Track, to: WheelId, seen: [WheelId]) -> Int? {
  plan.course(track).slots + 3 + try shortest(plan, track.to, to, seen)
}

test "every route is as short as any path" (extra: List<(SmallId, SmallId)>, from: SmallId) {
  var plan = row_of([2, 3, 5, 7, 11, 13])
  for (a, b) in extra {
    track = Track { from: a, to: b }
    if a != b and not plan.tracks.has(track) { plan.lay(track) }
  }

  for to in 1..=6 {
    route = route_to(plan, from, to)
    expect route?.distance == shortest(plan, from, to, [])
    if route?.first_track is some(track) {
      expect track.from == from and route?.distance == via(plan, track, to, [from])
    }
  }
}
