// Texts that a browser might have kept, written out by hand.

// A later version of the page has to go on reading this.
pub const small_mill = `{"plan":{"wheels":[[0,{"at":{"x":0,"y":0}}],`
  + `[1,{"at":{"x":6,"y":0.1},"press":{"value":2}}],[3,{"at":{"x":12,"y":0}}]],`
  + `"tracks":[{"from":0,"to":1},{"from":1,"to":3}],"next_id":999},`
  + `"pour":"evens","pace":20,"class_builds":false}`

// The small mill, with switches added to make this many wheels.
pub fn mill_of(wheels: Int) -> Text {
  added = List.filled_by(
    wheels - 3,
    k => ",[{k + 4},\{\"at\":\{\"x\":{k % 13 * 5},\"y\":{k / 13 * 5 - 45 + Int(k >= 104) * 15}}}]",
  )

  small_mill.replace(`],"tracks"`, added.join("") + `],"tracks"`)
}

pub table Damage            | sound: Str        | damaged: Str {
  two_wheels_in_one_place   | `"x":12,"y":0`    | `"x":0,"y":0`
  wheels_too_close          | `"x":12`          | `"x":10`
  wheel_beyond_the_floor    | `"x":12`          | `"x":70.5`
  wheel_at_no_place         | `"x":12`          | `"x":"NaN"`
  hopper_beyond_the_floor   | `"x":0,"y":0`     | `"x":0,"y":-51`
  no_hopper                 | `[0,`             | `[2,`
  one_wheel_twice           | `[3,`             | `[3,{"at":{"x":30,"y":0}}],[3,`
  press_for_4               | `"value":2`       | `"value":4`
  press_for_317             | `"value":2`       | `"value":317`
  press_on_the_hopper       | `"x":0,"y":0}`    | `"x":0,"y":0},"press":{"value":2}`
  track_to_a_missing_wheel  | `"to":3`          | `"to":2`
  track_to_its_own_wheel    | `"to":3`          | `"to":1`
  one_track_twice           | `"from":1,"to":3` | `"from":0,"to":1`
  next_id_in_use            | `999`             | `3`
  next_id_about_to_overflow | `999`             | `9007199254740991`
  unknown_pour              | `evens`           | `odds`
  pace_too_fast             | `"pace":20`       | `"pace":181`
}

// None of these should be accepted.
pub fn damaged_texts() -> List<Text> {
  Damage.all.map(damage => small_mill.replace(damage.sound, damage.damaged))
    + ["", "{small_mill[..small_mill.size / 2]}", mill_of(151)]
}

// The small mill's floor, as the best for a basket. A later version has to go on reading this too.
pub const small_best = small_mill.replace(
  `"pour":"evens","pace":20,"class_builds":false`,
  `"score":{"buried":90,"seconds":400,"slowest_easy":{"number":2048,"seconds":70}}`,
)

const impossible_figures: List<(Text, Text)> = [
  (`"buried":90`, `"buried":-1`),
  (`"buried":90`, `"buried":101`),
  (`"buried":90,`, ""),
  (`400,"slowest_easy":{"number":2048,"seconds":70}`, "20"),
  (`"seconds":400`, `"seconds":601`),
  (`"seconds":70`, `"seconds":401`),
  (`"seconds":70`, `"seconds":0`),
  (`2048`, `1`),
]

// None of these should be accepted.
pub fn damaged_bests() -> List<Text> {
  floors = Damage.all.filter(damage => damage is not :unknown_pour | :pace_too_fast)
  floors.map(damage => small_best.replace(damage.sound, damage.damaged))
    + impossible_figures.map(((sound, damaged)) => small_best.replace(sound, damaged))
    + ["", "null", "{small_best[..small_best.size / 2]}"]
}
