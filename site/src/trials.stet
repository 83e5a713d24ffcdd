// The panel's part in a trial: choosing a basket, and following it through the mill.
import ./keepsakes
import ./results
import ./rules/baskets { Basket }
import ./rules/outcome { whole_seconds }
import ./rules/trial { Trial, most_seconds }
import ./session
import ./trial_run
import ./workbench

const own_list = "own_list"
const own_title = "My own list"

// It's none for "My own list".
var basket: Basket? = :first_hundred

pub view Trials() {
  var refusal: Text? = none
  live chosen: Text = @basket?.name else own_list

  fn run() {
    eggs = if @basket is some(basket) {
      basket.eggs()
    } else {
      baskets.read_list(keepsakes.typed_list) catch mistake {
        @refusal = mistake.reason()
        return
      }
    }

    trial_run.start(session.room.mill.plan, eggs, @basket)
    Window.focus("trial")
  }

  <section>
    <h2>"Trials"</h2>
    <form class="basket" on.submit={run()}>
      <select
        aria-label="Basket"
        value={@chosen}
        on.change={(@basket, @refusal) = (Basket.from_name(value), none)}
      >
        for choice in Basket.all {
          <option value={choice.name}>{choice.title}</option>
        }
        <option value={own_list}>{own_title}</option>
      </select>
      if @basket is none {
        <textarea
          aria-label="My list"
          placeholder="12, 70 90-99 2,003"
          value={keepsakes.typed_list}
          on.input={keepsakes.set_list(value)}
        ></textarea>
      }
      <button id="run-trial">"Run a trial"</button>
      if @refusal is some(reason) { <p class="danger" role="alert">{reason}</p> }
    </form>
    <Bests/>
    if trial_run.work_shown is not none {
      <p class="muted">
        "The floor shows the last trial's work, until the lesson runs or the layout changes."
      </p>
    }
  </section>
}

view Bests() {
  if Basket.all.all(it => keepsakes.best_for(it) is none) { return }
  <ul class="bests" aria-label="The best results">
    for choice in Basket.all {
      best = keepsakes.best_for(choice) else continue
      <li>
        <span id="best-{choice.name}">{choice.title}</span>
        <b>"Best: {results.summary(best.score)}"</b>
        <button
          class="link"
          aria-describedby="best-{choice.name}"
          on.click={workbench.adopt(best.plan)}
        >
          "Use this layout"
        </button>
      </li>
    }
  </ul>
}

fn go_back() {
  trial_run.leave()
  Window.focus("run-trial")
}

pub view TrialPanel() {
  live best = if trial_run.basket is some(basket) {
    keepsakes.best_for(basket)?.score
  } else {
    none
  }

  <section id="trial" class="trial" tabindex="-1" aria-labelledby="trial-title">
    <h2 id="trial-title">"Trial: {trial_run.basket?.title else own_title}"</h2>
    <div class="row">
      <button class="small" on.click={go_back()}>"Back to the lesson"</button>
      if trial_run.outcome is none {
        <button class="small" aria-busy={trial_run.is_skipping} on.click={trial_run.skip_to_end()}>
          "Skip to the end"
        </button>
      }
    </div>
    <p class="verdict" role="status">
      if trial_run.outcome is some(outcome) { {results.verdict(outcome, trial_run.standing)} }
    </p>
    if trial_run.outcome is some(outcome) {
      <results.Scores score={outcome.score} best={@best}/>
      <results.TestCounts plan={session.room.mill.plan} work={outcome.work}/>
    } else if trial_run.current is some(run) {
      <Progress trial={run.trial}/>
    }
  </section>
}

view Progress(trial: Trial) {
  live circling = trial.mill.rollers.count(roller => roller.place == :circling)

  <progress
    aria-label="Eggs hatched or circling"
    max={trial.eggs.size}
    value={trial.mill.hatched + @circling}
  ></progress>
  <dl class="figures">
    <div><dt>"Clock"</dt><dd>"{whole_seconds(trial.mill.beats)} s of {most_seconds}"</dd></div>
    <div><dt>"Poured"</dt><dd>"{trial.mill.poured} of {trial.eggs.size}"</dd></div>
    <div><dt>"Hatched"</dt><dd>"{trial.mill.hatched}"</dd></div>
    <div><dt>"Circling"</dt><dd>"{@circling}"</dd></div>
  </dl>
}
