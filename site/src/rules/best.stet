// A basket's best result, and the text that it's kept as.
import json { Json }
import ./baskets { Basket }
import ./layout { Layout }
import ./outcome { Score }
import ./setup { most_ever_built }
import ./trial { most_seconds }

pub data Best { score: Score, plan: Layout }
pub Best is Json { is_saved = true }

// How a result compares with the best that there was before it.
pub type Standing = first | better(than: Score) | tied | worse

pub fn offer(edit kept: Best?, entry: Best) -> Standing {
  spec is_better = if old kept is some(rival) {
    entry.score.buried < rival.score.buried
      or (entry.score.buried == rival.score.buried and entry.score.seconds < rival.score.seconds)
  } else {
    true
  }

  claim if is_better { identical(kept, some(entry)) } else { identical(kept, old kept) }
  claim (result is :first | :better(_)) == is_better

  // However quick a floor is, it never takes the place of one that buried fewer.
  claim kept is some(best)
    and best.score.buried <= entry.score.buried
    and if old kept is some(rival) { best.score.buried <= rival.score.buried }

  standing = standing_of(entry.score, kept?.score)
  if standing is :first | :better(_) { kept = entry }
  standing
}

// A tie goes to the one that's kept.
pub fn better_of(take kept: Best?, unsaved: Best?) -> Best? {
  // It's one of the two, and neither is better than it.
  claim identical(result, old kept) or identical(result, unsaved)
  claim is_no_worse(result, old kept) and is_no_worse(result, unsaved)

  if unsaved is some(entry) { _ = offer(edit kept, entry) }
  kept
}

spec fn is_no_worse(one: Best?, other: Best?) -> Bool {
  rival = other else return true
  best = one else return false
  best.score.buried < rival.score.buried
    or (best.score.buried == rival.score.buried and best.score.seconds <= rival.score.seconds)
}

fn standing_of(score: Score, best: Score?) -> Standing {
  rival = best else return :first
  ours = (score.buried, score.seconds)
  theirs = (rival.buried, rival.seconds)
  if ours < theirs { :better(rival) } else if ours == theirs { :tied } else { :worse }
}

pub fn write(best: Best) -> Text {
  claim json.spells(result, best)

  json.encode(best)
}

// It's none if the text is damaged, or has a layout that the tools couldn't have made.
pub fn read(text: Str, basket: Basket) -> Best? {
  // What comes back is exactly what was written.
  claim every kept: Best {
    if json.spells(text, kept) and is_possible(kept, basket.eggs().size) {
      json.is_copy(result, kept)
    }
  }

  best = try json.try_decode<Best>(text)
  if is_possible(best, basket.eggs().size) { best } else { none }
}

// Figures that no trial could give might never be beaten. The hopper takes at most one egg a beat.
fn is_possible(best: Best, eggs: Int) -> Bool {
  score = best.score
  best.plan.next_id <= most_ever_built
    and 0 <= score.buried <= eggs
    and outcome.whole_seconds(eggs) <= score.seconds <= most_seconds
    and [score.slowest_easy, score.slowest_hard].all(
      egg => 1 <= (egg?.seconds else 1) <= score.seconds
    )
}
