// The classroom that the page is showing, and its clock. They're kept here and not with the
// picture, so they outlast the loss of the GPU.
import ./rules/classroom { Classroom }
import ./rules/mill { News }
import ./rules/teacher { beats_a_minute }

// The page opens partway through a lesson, with eggs on the tracks and a few already circling.
const head_start = 250

pub var room = opening_room()

// How far the present beat has got, from 0.0 to 1.0.
pub var phase = 0.0

pub fn opening_room() -> Classroom {
  var opening = Classroom.new(:spiral, 1)
  opening.class_builds = false
  for _ in 0..head_start { _ = opening.beat() }
  opening.class_builds = true
  opening
}

// Lets some time pass, and returns the news of each beat that began in it.
pub fn advance(seconds: F64) -> List<News> {
  var news = List<News>()
  @phase += seconds * F64(beats_a_minute) / 60
  while @phase >= 1 {
    @phase -= 1
    news.push(@room.beat())
  }

  news
}
