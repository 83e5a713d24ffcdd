import shading { vec2 }
import ./classroom { Classroom }
import ./helpers { prime }
import ./layout { Track }
import ./presets { Preset }
import ./samples

test "a kept mill is read, with its wheels, its tracks and the teacher's choices" {
  setup = read(samples.small_mill) else panic("it wasn't read")
  expect setup.plan.wheels.map((id, wheel) => (id, wheel.at, wheel.press))
    == [(0, vec2(0, 0), none), (1, vec2(6, 0.1), some(prime(2))), (3, vec2(12, 0), none)]
  expect setup.plan.tracks == [Track { from: 0, to: 1 }, Track { from: 1, to: 3 }]
  expect (setup.pour, setup.pace, setup.class_builds) == (:evens, 20, false)
  expect read(samples.mill_of(150))?.plan.wheels.size == 150
}

test "what's damaged, or couldn't have been made with the tools, isn't read" {
  for text in samples.damaged_texts() { expect read(text) is none }
  for end in 0..samples.small_mill.size { expect read(samples.small_mill[..end]) is none }
}

test "each ready-made layout comes back as it was" {
  setup = Classroom.new(each(Preset.all), 1).setup()
  expect read(write(setup)) == setup
}
