// The panel for one egg: its pieces, the tests that it remembers, and where it's going.
import ./equation { Equation }
import ./guessing { Answer, GuessBox }
import ./number_box { NumberBox }
import ./rules/bins { Bin }
import ./rules/primes { Number, press_primes }
import ./rules/roller { Roller }
import ./session
import ./trial_run
import ./viewpoint
import ./watching

pub view Inspector() {
  // It takes the focus if the egg hatches while that's in the box for guesses.
  <section class="inspector" tabindex="-1">
    <h2>"Watch one egg"</h2>
    if not trial_run.is_on { <Request/> }
    if watching.watch is some(watch) {
      match watch {
        :asked_for(number) => <p>"{number.with_commas()} is {place_in_line()}."</p>
        :hatched(factors) => {
          <p class="sum"><Equation number={factors.number} pieces={factors.pieces}/></p>
          <Answer verdict={watching.verdict}/>
        }
        :rolling(_) => if watch.roller(session.mill()) is some(roller) {
          <Progress roller={roller}/>
        }
      }
      <button class="small" on.click={viewpoint.stop_watching()}>"Stop watching"</button>
    } else {
      <p class="muted">
        if trial_run.is_on { "Click any egg, or " } else { "Or click any egg, or " }
        <button class="link" disabled={session.mill().rollers.is_empty()} on.click={watch_oldest()}>
          "find the oldest"
        </button>
        "."
      </p>
    }
  </section>
}

fn place_in_line() -> Text {
  ahead = session.room.requests.size - 1
  if ahead == 0 { "next into the mill" } else { "in line behind {ahead} more of yours" }
}

fn watch_oldest() {
  if session.mill().rollers.min_by(roller => roller.id) is some(oldest) {
    viewpoint.watch(:rolling(oldest.id))
  }
}

live request_latch = number_box.latch()

view Request() {
  var is_refused = false

  fn pour(typed: Number?) -> Bool {
    @is_refused = typed is none
    number = typed else return false
    session.ask_for(number)
    viewpoint.watch(:asked_for(number))
    true
  }

  <NumberBox label="Your own number" button="Pour" latch={@request_latch} offer={pour}/>
  if @is_refused {
    <p class="danger" role="alert">"Choose a whole number from 2 to 100,000."</p>
  }
}

view Progress(roller: Roller) {
  live tests = press_primes.filter(prime => prime.value * prime.value <= roller.egg.rest)

  <p class="sum">
    if roller.egg.pieces.is_empty() {
      "Is {roller.egg.number.with_commas()} prime?"
    } else {
      <Equation number={roller.egg.number} pieces={roller.egg.pieces} rest={roller.egg.rest}/>
    }
  </p>
  if trial_run.is_on {
    <p class="muted">"There's no guessing in a trial, which only tests the floor."</p>
  } else {
    <GuessBox key={roller.id} rest={roller.egg.rest}/>
  }
  <p class="doing">{doing(roller)}</p>
  <ul class="tests" aria-label="The tests up to its square root">
    for prime in @tests key prime.value {
      <li
        class="bin-{Bin.for_number(prime.value).name}"
        class.failed={roller.egg.failed.has(prime.value)}
        class.next={roller.errand?.prime == prime}
        class.missing={session.mill().plan.wheel_with(prime) is none}
      >
        if roller.egg.failed.has(prime.value) { <s>"{prime.value}"</s> } else { "{prime.value}" }
      </li>
    }
  </ul>
}

fn doing(roller: Roller) -> Text {
  need = roller.egg.needs().first() else return "No test is left, so that's prime."
  if roller.place == :circling {
    return "It's circling until it can get to a press for {need.value}."
  }

  if roller.place == :returning { return "It's floating back to the hopper." }
  route = roller.errand else return "It's waiting for a switch to choose a press."
  "It's going to be tested for {route.prime.value}."
}
