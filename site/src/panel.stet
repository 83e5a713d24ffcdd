// What's written around the picture: the teacher's choices, and how the mill is doing.
import ./equation { Equation }
import ./keepsakes
import ./kept_mill
import ./rules/baskets { Basket }
import ./rules/bins { Bin }
import ./rules/teacher { Pace, Pour }
import ./session
import ./workbench

pub view BinCounts() {
  <dl class="bin-counts" aria-label="Primes in the bins">
    for bin in Bin.all {
      <div class="bin-{bin.name}">
        <dt>{bin.label}</dt>
        <dd>"{session.mill().bins.pile(bin).count.with_commas()} found"</dd>
      </div>
    }
  </dl>
}

pub view Unkept() {
  if kept_mill.is_overtaken {
    <section>
      <p class="warning" role="alert">
        "Another tab's mill is the one being kept. A change here will replace it."
      </p>
    </section>
  }
  if kept_mill.is_unkept { <NotSaved what="The mill"/> }
  for basket in Basket.all {
    if keepsakes.is_unkept(basket) { <NotSaved what="The best for “{basket.title}”"/> }
  }
  if keepsakes.is_list_unkept { <NotSaved what="Your list"/> }
}

view NotSaved(what: Str) {
  <section>
    <p class="danger" role="alert">
      "{what} isn't being kept, because this browser won't save it. "
      "A reload would lose your latest changes."
    </p>
  </section>
}

pub view Pouring() {
  live pour = session.room.teacher.pour
  live pace: Int = session.room.teacher.pace

  <section>
    <h2>"The teacher pours"</h2>
    <select aria-label="Numbers to pour" value={@pour} on.change={session.set_pour(value)}>
      for choice in Pour.all {
        <option value={choice.name}>{choice.title}</option>
      }
    </select>
    <label>
      <span class="pace">"{@pace} eggs a minute"</span>
      <input
        type="range"
        aria-label="Pace"
        min="0"
        max="180"
        step="10"
        value={@pace}
        on.input={if Pace.of(value) is some(chosen) { session.set_pace(chosen) }}
      />
    </label>
    if session.room.teacher.is_waiting(session.room.mill) {
      <p class="muted">"The air is full of eggs, so the teacher is waiting."</p>
    } else if session.room.teacher.outpaces_the_hopper() {
      <p class="muted">"The hopper can't keep up with this pace, so fewer eggs are going in."</p>
    }
  </section>
}

pub view Shortage() {
  live wanted = session.room.mill.next_wanted()
  live circling = session.room.mill.rollers.count(roller => roller.place == :circling)

  <section>
    <div class="shortage" class.wanting={@wanted is not none}>
      if @wanted is some(prime) {
        is_built = session.room.mill.plan.wheel_with(prime) is not none
        lack = if is_built { "No track leads to" } else { "There's no press for" }
        <p>"{@circling.with_noun("egg is", "eggs are")} circling. {lack} {prime.value}."</p>
        <button class="primary small" on.click={workbench.make(:provide(prime))}>
          if is_built { "Join it" } else { "Build it" }
        </button>
      } else {
        <p class="muted">"No egg is waiting for a press."</p>
      }
    </div>
    <label>
      <input
        type="checkbox"
        role="switch"
        checked={session.room.class_builds}
        on.change={session.set_class_builds(checked)}
      />
      "The class builds what's missing"
    </label>
  </section>
}

pub view Figures() {
  <section>
    <h2>"How it's going"</h2>
    <dl class="figures">
      <div>
        <dt>"Hatched in the last minute"</dt><dd>"{session.room.tally.in_last_minute()}"</dd>
      </div>
      <div><dt>"The best minute so far"</dt><dd>"{session.room.tally.best_minute}"</dd></div>
      <div><dt>"Eggs in the mill"</dt><dd>"{session.room.mill.rollers.size}"</dd></div>
      <div tabindex="0" data-tip="The common work: eggs that the presses from 2 to 31 can finish">
        <dt>"An easy egg takes"</dt><dd>{in_seconds(session.room.tally.easy_seconds())}</dd>
      </div>
      <div tabindex="0" data-tip="The rare work: eggs that need a press beyond 31">
        <dt>"A hard egg takes"</dt><dd>{in_seconds(session.room.tally.hard_seconds())}</dd>
      </div>
    </dl>
    if session.room.tally.latest.is_empty() {
      <p class="equations muted">"Nothing has hatched yet. The latest eggs will be listed here."</p>
    } else {
      <ol class="equations" aria-label="The latest eggs to hatch">
        for hatching in session.room.tally.latest key hatching.roller {
          <li><Equation number={hatching.factors.number} pieces={hatching.factors.pieces}/></li>
        }
      </ol>
    }
  </section>
}

fn in_seconds(seconds: Int?) -> Text { seconds.map(n => "{n} s") else "–" }
