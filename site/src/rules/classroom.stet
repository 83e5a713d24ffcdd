// The mill and the people around it: the teacher pours, and the class builds what's missing.
import ./mill { Mill, News }
import ./plans { Plan }

import ./tally { Tally }
import ./teacher { Teacher }

// The class notices circling eggs after this many beats, or sooner if there are a lot of them.
const slowest_to_notice = 60
const quickest_to_notice = 12

pub type Classroom {
  pub mill: Mill,
  pub teacher: Teacher,
  pub class_builds: Bool,
  pub readonly tally: Tally,
  unnoticed_beats: Int = 0,
}

pub fn Classroom.new(plan: Plan, seed: Int) -> Classroom {
  Classroom {
    mill: Mill.new(plan.layout()),
    teacher: Teacher.new(seed),
    class_builds: plan != :bare_floor,
    tally: Tally.new(),
  }
}

pub fn Classroom.beat(edit self) -> News {
  @build_if_noticed()
  news = @mill.beat()
  @tally.record(news.hatchings, @mill.beats)
  @teacher.attend(edit @mill)
  news
}

fn Classroom.build_if_noticed(edit self) {
  prime = @mill.wanted().first() else {
    @unnoticed_beats = 0
    return
  }

  if not @class_builds { return }
  @unnoticed_beats += 1
  if @unnoticed_beats < max(slowest_to_notice - @mill.aloft(), quickest_to_notice) { return }
  @unnoticed_beats = 0

  // If there's no room for another press, the eggs go on circling until someone makes some.
  var plan = copy @mill.plan
  plans.provide(edit plan, prime) catch _ { return }
  @mill.rebuild(plan)
}
