// The primes that have just gone into the bins, for the picture to show and the chimes to ring.
// They're listed in the order that the mill fills its bins.
import ./bins { Bin }
import ./egg { Verdict }
import ./layout { WheelId }
import ./mill { News }
import ./primes { Prime }
import ./roller { Place }

pub type Source = hatching(Place) | press(WheelId) | guess(roller: Int)

pub data Find { prime: Prime, source: Source }

pub fn Find.bin(self) -> Bin { Bin.for_number(@prime.value) }

pub fn of_beat(news: News) -> List<Find> {
  var found = List<Find>()
  for hatching in news.hatchings {
    prime = hatching.factors.pieces.last() else continue
    found.push(Find { prime, source: :hatching(hatching.place) })
  }

  for stroke in news.strokes {
    if stroke.cracked {
      found.push(Find { prime: stroke.prime, source: :press(stroke.wheel) })
    }
  }

  found
}

pub fn of_guess(roller: Int, verdict: Verdict) -> List<Find> {
  verdict.pieces.map(prime => Find { prime, source: :guess(roller) })
}
