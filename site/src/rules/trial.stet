// A basket of eggs, run through an empty copy of a floor. There's no chance in it, and nothing can
// change it but its own beats.
import ./baskets { Eggs }
import ./bins { Bin }
import ./egg { Egg }
import ./layout { Layout }
import ./mill { Hatching, Mill, News, beats_a_minute }
import ./outcome { Fate, Outcome, Score }
import ./work { Work }

pub const most_seconds = 600
const most_beats = most_seconds * beats_a_minute / 60

// An egg's id in the mill is its position in `eggs`, and in `hatchings`.
pub type Trial {
  pub readonly eggs: Eggs,
  pub readonly mill: Mill,
  hatchings: List<Hatching?>,
  work: Work,
}
  // It never runs past 600 seconds. The number is spelled out, so that a change is noticed.
  claim @mill.beats <= 1800
  claim @hatchings.size == @eggs.size and 0 <= @mill.poured <= @eggs.size
  // Each egg of the basket is in just one state: still to be poured, in the mill, or hatched.
  claim every roller in @mill.rollers {
    roller.id >= 0 and roller.egg.number == @eggs[roller.id] and @hatchings[roller.id] is none
  }
  claim every id, found in @hatchings {
    if found is some(hatching) { id < @mill.poured and hatching.factors.number == @eggs[id] }
  }
  claim every id in 0..@mill.poured {
    @hatchings[id] is not none or any roller in @mill.rollers { roller.id == id }
  }
  claim @hatchings.count(found => found is not none) == @mill.hatched
  // Nothing is built in a trial.
  claim every method { identical(@mill.plan, old @mill.plan) and @eggs == old @eggs }

pub fn Trial.new(take plan: Layout, take eggs: Eggs) -> Trial {
  claim result.eggs == old eggs and result.mill.poured == 0 and result.mill.beats == 0
  claim every bin: Bin { result.mill.bins.pile(bin).count == 0 }
  claim identical(result.mill.plan.wheels, old plan.wheels)
  claim is_permutation(result.mill.plan.tracks, old plan.tracks)

  plan.sort_tracks()
  Trial { mill: Mill.new(plan), hatchings: List.filled(eggs.size, none), eggs, work: Work.new() }
}

pub fn Trial.is_over(self) -> Bool {
  spec circling = @mill.rollers.count(roller => roller.place == :circling)
  claim result == (@mill.beats == 1800 or @mill.hatched + circling == @eggs.size)

  @mill.beats >= most_beats
    or (@mill.poured == @eggs.size and @mill.rollers.all(roller => roller.place == :circling))
}

// At top pace, the teacher offers the hopper an egg after each beat, and so does this.
pub fn Trial.beat(edit self) -> News {
  require not @is_over()
  claim @mill.beats == old @mill.beats + 1

  news = @mill.beat()
  @work.record(news, @mill)

  // Each egg that was in the mill has either hatched or stayed.
  prove every earlier in old @mill.rollers {
    (any hatching in news.hatchings { hatching.roller == earlier.id })
      or any roller in @mill.rollers { roller.id == earlier.id }
  }

  // Whichever it did, it kept its number.
  prove every hatching in news.hatchings {
    any earlier in old @mill.rollers {
      earlier.id == hatching.roller and earlier.egg.number == hatching.factors.number
    }
  }

  prove every roller in @mill.rollers {
    any earlier in old @mill.rollers {
      earlier.id == roller.id and earlier.egg.number == roller.egg.number
    }
  }

  // None did both.
  prove every hatching in news.hatchings {
    every roller in @mill.rollers { roller.id != hatching.roller }
  }

  file(edit @hatchings, news.hatchings)
  if @eggs.get(@mill.poured) is some(next) { _ = @mill.pour(next) }
  news
}

// Puts each hatching in its egg's place.
fn file(edit places: [Hatching?], news: [Hatching]) {
  proved require every hatching in news {
    0 <= hatching.roller < places.size and places[hatching.roller] is none
  }

  proved require every later in 0..news.size {
    every earlier in 0..later { news[earlier].roller < news[later].roller }
  }

  claim every hatching in news { identical(places[hatching.roller], some(hatching)) }
  claim every id, place in places {
    identical(place, (old places)[id]) or any hatching in news { hatching.roller == id }
  }

  claim places.count(it => it is not none) == (old places).count(it => it is not none) + news.size

  for hatching in news { places[hatching.roller] = hatching }
}

pub fn Trial.outcome(self) -> Outcome {
  // Each egg of the basket is there once, in its place, and any that hasn't hatched is buried.
  claim result.fates.size == @eggs.size
  claim every id, fate in result.fates { fate.number() == @eggs[id] }
  claim result.score.buried == @eggs.size - @mill.hatched
  claim result.score.seconds <= 600

  // An egg that's still in the mill is shown as it is, with the first press that it's circling for.
  claim every roller in @mill.rollers {
    result.fates[roller.id] is :buried(egg, need)
      and identical(egg, roller.egg)
      and need == if roller.place == :circling { roller.egg.needs().first() } else { none }
  }

  fates = List.filled_by(@eggs.size, id => @fate_of(id))
  Outcome { score: Score.of(fates, @mill.beats), fates, work: @work }
}

fn Trial.fate_of(self, id: Int) -> Fate {
  if @hatchings[id] is some(hatching) { return :hatched(hatching.factors, hatching.beats) }
  roller =
    @mill.rollers.first_where(it => it.id == id) else return :buried(Egg.new(@eggs[id]), none)
  :buried(roller.egg, if roller.place == :circling { roller.egg.needs().first() } else { none })
}
