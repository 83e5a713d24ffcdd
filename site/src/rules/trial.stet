// A basket of eggs, run through an empty copy of a floor. There's no chance in it, and nothing can
// change it but its own beats.
import ./baskets { Eggs }
import ./egg { Egg }
import ./layout { Layout }
import ./mill { Hatching, Mill, News }
import ./outcome { Fate, Outcome, Score }
import ./teacher { beats_a_minute }
import ./work { Work }

pub const most_seconds = 600
const most_beats = most_seconds * beats_a_minute / 60

// An egg's id in the mill is its position in `eggs`, and in `hatchings`.
pub type Trial {
  pub readonly eggs: Eggs,
  pub readonly mill: Mill,
  hatchings: List<Hatching?>,
  work: Work,
}

pub fn Trial.new(take plan: Layout, take eggs: Eggs) -> Trial {
  plan.sort_tracks()
  Trial { mill: Mill.new(plan), hatchings: List.filled(eggs.size, none), eggs, work: Work.new() }
}

pub fn Trial.is_over(self) -> Bool {
  @mill.beats >= most_beats
    or (@mill.poured == @eggs.size and @mill.rollers.all(roller => roller.place == :circling))
}

// At top pace, the teacher offers the hopper an egg after each beat, and so does this.
pub fn Trial.beat(edit self) -> News {
  require not @is_over()

  news = @mill.beat()
  @work.record(news, @mill)
  for hatching in news.hatchings { @hatchings[hatching.roller] = hatching }
  if @eggs.get(@mill.poured) is some(next) { _ = @mill.pour(next) }
  news
}

pub fn Trial.outcome(self) -> Outcome {
  fates = List.filled_by(@eggs.size, id => @fate_of(id))
  Outcome { score: Score.of(fates, @mill.beats), fates, work: @work }
}

fn Trial.fate_of(self, id: Int) -> Fate {
  if @hatchings[id] is some(hatching) { return :hatched(hatching.factors, hatching.beats) }
  roller =
    @mill.rollers.first_where(it => it.id == id) else return :buried(Egg.new(@eggs[id]), none)
  :buried(roller.egg, if roller.place == :circling { roller.egg.needs().first() } else { none })
}
