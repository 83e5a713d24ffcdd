// The mill and the people around it: the teacher pours, and the class builds what's missing.
import ./egg { Verdict }
import ./layout { Layout, Pocket }
import ./mill { Mill, News }
import ./plans
import ./presets { Preset }
import ./primes { Number }
import ./roller { are_unchanged }
import ./setup { Setup }
import ./tally { Tally }
import ./teacher { Teacher }

// The class notices circling eggs after this many beats, or sooner if there are a lot of them.
const slowest_to_notice = 60
const quickest_to_notice = 12

// `requests` has the numbers that people have asked for. They go in ahead of any other egg.
// `waited` is the number of beats that have passed without the first of them going in.
pub type Classroom {
  pub readonly mill: Mill,
  pub teacher: Teacher,
  pub class_builds: Bool,
  pub readonly tally: Tally,
  pub readonly requests: List<Number> = [],
  unnoticed_beats: Int = 0,
  waited: ProofOnly<Int> = proof_only(0),
}
  // The first number in line is in within 105 beats, which is 35 seconds.
  claim @waited < 105
  claim @waited == 0 or not @requests.is_empty()
  // It's only kept waiting by eggs that have been stuck for as long, and those are soon lifted.
  claim every roller in @mill.rollers {
    roller.riding() != layout.hopper or roller.stalled >= @waited
  }
  // The page can only reach the mill through these methods, and none of them swaps an egg.
  claim every method { @mill.grew_from(old @mill) }

pub fn Classroom.new(preset: Preset, seed: Int) -> Classroom {
  Classroom {
    mill: Mill.new(preset.layout()),
    teacher: Teacher.new(seed),
    class_builds: preset != :bare_floor,
    tally: Tally.new(),
  }
}

pub fn Classroom.reopened(setup: Setup, seed: Int) -> Classroom {
  claim identical(result.setup(), setup)
  claim result.mill.poured == 0 and result.mill.rollers.is_empty() and result.requests.is_empty()

  var teacher = Teacher.new(seed)
  (teacher.pour, teacher.pace) = (setup.pour, setup.pace)
  Classroom {
    mill: Mill.new(setup.plan),
    teacher,
    class_builds: setup.class_builds,
    tally: Tally.new(),
  }
}

pub fn Classroom.setup(self) -> Setup {
  Setup { plan: @mill.plan, pour: @teacher.pour, pace: @teacher.pace, class_builds: @class_builds }
}

pub fn Classroom.beat(edit self) -> News {
  claim @mill.hatched == old @mill.hatched + result.hatchings.size

  // A request only leaves the line by being poured, and nothing else is poured while one waits.
  claim if (old @requests).first() is some(next) and @mill.poured > old @mill.poured {
    @mill.poured == old @mill.poured + 1
      and @mill.rollers.last()?.egg.number == next
      and @requests == (old @requests)[1..]
  } else {
    @requests == old @requests
  }

  claim @waited == if 0 < @requests.size == old @requests.size { old @waited + 1 } else { 0 }

  // It's never left waiting while the hopper's wheel has a free pocket.
  claim @waited == 0 or every pocket: Pocket {
    any roller in @mill.rollers { roller.place == :pocket(layout.hopper, pocket) }
  }

  @build_if_noticed()
  news = @mill.beat(is_reserved: not @requests.is_empty())
  @tally.record(news.hatchings, @mill.beats)
  if @requests.first() is some(number) {
    is_in = @mill.pour(number, is_request: true)
    if is_in { _ = @requests.remove(0) }
    @waited = proof_only(if is_in { 0 } else { @waited + 1 })
  } else {
    @teacher.attend(edit @mill)
  }

  news
}

pub fn Classroom.rebuild(edit self, take plan: Layout) {
  claim are_unchanged(@mill.rollers, old @mill.rollers)

  @mill.rebuild(plan)
}

pub fn Classroom.ask_for(edit self, number: Number) {
  claim @requests == old @requests + [number]

  @requests.push(number)
}

pub fn Classroom.guess(edit self, id: Int, guess: Number) -> Verdict? {
  claim identical(self, Classroom { ..old self, mill: @mill })

  @mill.guess(id, guess)
}

fn Classroom.build_if_noticed(edit self) {
  claim are_unchanged(@mill.rollers, old @mill.rollers) and @mill.hatched == old @mill.hatched
  claim if not old @class_builds { identical(@mill, old @mill) }

  prime = @mill.next_wanted() else {
    @unnoticed_beats = 0
    return
  }

  if not @class_builds { return }
  @unnoticed_beats += 1
  if @unnoticed_beats < max(slowest_to_notice - @mill.aloft(), quickest_to_notice) { return }
  @unnoticed_beats = 0

  // If there's no room for another press, the eggs go on circling until someone makes some.
  var plan = copy @mill.plan
  plans.provide(edit plan, prime) catch refusal {
    if refusal == :too_many_wheels { return }
    panic("the class only builds where it may: {refusal.reason}")
  }

  @mill.rebuild(plan)
}
