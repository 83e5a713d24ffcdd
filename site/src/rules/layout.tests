fn two_wheels() -> Layout {
  var layout = Layout.new(vec2(0, 0))
  _ = layout.add_wheel(vec2(6, 0), Prime.of(2))
  layout.lay(Track { from: hopper, to: 1 })
  layout
}

test "wheels can't overlap or leave the floor" {
  var layout = two_wheels()
  expect layout.add_wheel(vec2(3, 3), none) fails Refusal.too_close
  expect layout.add_wheel(vec2(0, 51), none) fails Refusal.off_the_floor
  expect layout.move_wheel(1, vec2(4, 0)) fails Refusal.too_close
  expect layout == two_wheels()

  layout.move_wheel(1, vec2(7, 0))
  expect layout.center(1) == vec2(7, 0)
}

test "a track joins two wheels, once each way" {
  var layout = two_wheels()
  expect layout.lay(Track { from: hopper, to: 1 }) fails Refusal.already_laid
  expect layout.lay(Track { from: 1, to: 1 }) fails Refusal.same_wheel
  expect layout.lay(Track { from: 1, to: 9 }) fails Refusal.no_such_wheel

  layout.lay(Track { from: 1, to: hopper })
  expect layout.track_under(vec2(3, -1)) == Track { from: hopper, to: 1 }
  expect layout.track_under(vec2(3, 1)) == Track { from: 1, to: hopper }
  expect layout.track_under(vec2(3, 0)) is none
}

test "a wheel takes its tracks with it, and the hopper stays" {
  var layout = two_wheels()
  expect layout.remove_wheel(hopper) fails Refusal.is_the_hopper
  expect layout.fit_press(hopper, Prime.of(2)) fails Refusal.is_the_hopper

  layout.remove_wheel(1)
  expect layout.wheels.keys() == [hopper] and layout.tracks.is_empty()
}

test "a track to the right runs from the top right pocket to the top left one" {
  course = course_between(vec2(0, 0), vec2(6, 0))
  expect (course.exit, course.entry, course.slots) == (7, 5, 3)
}

test "the mill has a limit on its wheels" {
  var layout = Layout.new(vec2(0, -20))
  for k in 1..most_wheels {
    _ = layout.add_wheel(vec2(F32(k % 13), F32(k / 13) - 2) * 5, none)
  }

  expect layout.add_wheel(vec2(-20, 0), none) fails Refusal.too_many_wheels
}

test "a track in any direction leaves and arrives on the sides that face each other" {
  (from, ahead) = (vec2(10, -20), direction(F32(each(0..16)) / 16 * tau + 0.1))
  to = from + ahead * 10
  course = course_between(from, to)
  expect (course.start - from).dot(ahead) > 0 and (course.end - to).dot(ahead) < 0
  expect (F32(course.slots + 1) - (course.end - course.start).length()).abs() < 1
}
