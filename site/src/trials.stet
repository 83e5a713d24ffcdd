// The panel's part in a trial: choosing a basket, and following it through the mill.
import ./rules/baskets { Basket }
import ./rules/outcome { whole_seconds }
import ./rules/trial { most_seconds }
import ./session

const own_list = "own_list"

// It's none for "My own list".
var basket: Basket? = :first_hundred
var typed = ""

live title: Text = @basket?.title else "My own list"

pub view Trials() {
  var refusal: Text? = none
  live chosen: Text = @basket?.name else own_list

  fn run() {
    eggs = if @basket is some(basket) {
      basket.eggs()
    } else {
      baskets.read_list(@typed) catch mistake {
        @refusal = mistake.reason()
        return
      }
    }

    session.start_trial(eggs)
    Window.focus("trial")
  }

  <section>
    <h2>"Trials"</h2>
    <form class="basket" on.submit={run()}>
      <select
        aria-label="Basket"
        value={@chosen}
        on.change={(@basket, @refusal) = (Basket.from_name(value), none)}
      >
        for choice in Basket.all {
          <option value={choice.name}>{choice.title}</option>
        }
        <option value={own_list}>"My own list"</option>
      </select>
      if @basket is none {
        <textarea
          aria-label="My list"
          placeholder="12, 70 90-99 2,003"
          value={edit @typed}
        ></textarea>
      }
      <button id="run-trial">"Run a trial"</button>
      if @refusal is some(reason) { <p class="danger" role="alert">{reason}</p> }
    </form>
  </section>
}

fn go_back() {
  session.back_to_lesson()
  Window.focus("run-trial")
}

pub view TrialProgress() {
  <section id="trial" class="trial" tabindex="-1" aria-labelledby="trial-title">
    <h2 id="trial-title">"Trial: {@title}"</h2>
    <div class="row">
      <button class="small" on.click={go_back()}>"Back to the lesson"</button>
    </div>
    if session.trial is some(trial) {
      mill = trial.mill
      circling = mill.rollers.count(roller => roller.place == :circling)
      <progress
        aria-label="Eggs hatched or circling"
        max={trial.eggs.size}
        value={mill.hatched + circling}
      ></progress>
      <dl class="figures">
        <div><dt>"Clock"</dt><dd>"{whole_seconds(mill.beats)} s of {most_seconds}"</dd></div>
        <div><dt>"Poured"</dt><dd>"{mill.poured} of {trial.eggs.size}"</dd></div>
        <div><dt>"Hatched"</dt><dd>"{mill.hatched}"</dd></div>
        <div><dt>"Circling"</dt><dd>"{circling}"</dd></div>
      </dl>
    }
  </section>
}
