import ./classroom { Classroom }
import ./helpers { prime }

test "a number that's asked for goes in ahead of the teacher's, and is watched until it hatches" {
  var room = Classroom.new(:spiral, 1), watch = Watch.asked_for(1001)
  room.teacher.pace = 180
  for _ in 0..100 { _ = room.beat() }
  room.ask_for(1001)
  for _ in 0..1000 {
    news = room.beat()
    watch.keep_up(news, room.requests.size, room.mill.poured)
    if watch.roller(room.mill) is some(roller) { expect roller.egg.number == 1001 }
  }

  :hatched(factors) = watch else panic("it never hatched")
  expect factors.number == 1001 and factors.pieces.has(prime(7))
}
