// What the panel says of a trial that's over.
import fields
import extra/data_table { Query, column }
import ./equation { Equation }
import ./rules/best { Standing }
import ./rules/layout { Layout }
import ./rules/outcome { Fate, Outcome, Score, Slowest, whole_seconds }
import ./rules/work { Work }

pub fn summary(score: Score) -> Text { "{score.buried} buried, {score.seconds} s" }

pub fn verdict(outcome: Outcome, standing: Standing?) -> Text {
  buried = match outcome.score.buried {
    0 => "None is buried."
    1 => "1 of {outcome.fates.size} is buried."
    else => "{outcome.score.buried} of {outcome.fates.size} are buried."
  }

  compared = standing else return buried
  match compared {
    :first => "{buried} That's the best so far."
    :better(old_best) => "{buried} That's a new best! The old one was {summary(old_best)}."
    :tied => "{buried} That ties with the best, which stays."
    :worse => "{buried} The best stays."
  }
}

data Figure { name: Text, ours: Text, best: Text }
Figure is fields.Fields

const figure_names = ["Buried", "Time", "Slowest easy", "Slowest hard"]

fn figures_of(score: Score) -> List<Text> {
  ["{score.buried}", "{score.seconds} s", written(score.slowest_easy), written(score.slowest_hard)]
}

fn written(slowest: Slowest?) -> Text {
  slowest.map(egg => "{egg.number.with_commas()} in {egg.seconds} s") else "–"
}

pub view Scores(score: Score, best: Score?) {
  live rows = List.filled_by(figure_names.size, k => Figure {
    name: figure_names[k],
    ours: figures_of(score)[k],
    best: best.map(it => figures_of(it)[k]) else "",
  })

  live columns = [
    column("name", "Result", sortable: false),
    column("ours", "This trial", sortable: false, numeric: true),
    column("best", "Best", sortable: false, hidden: best is none, numeric: true),
  ]

  live table = data_table.table(@rows, row => row.name, @columns)

  <data_table.Table table={@table} label="The result" cards={false} class="scores"/>
}

// The floor shows these too, but not to a screen reader, and they're small on a phone.
pub view TestCounts(plan: Layout, work: Work) {
  live presses =
    plan.wheels.keys().filter_map(id => plan.press_at(id).map(prime => (prime.value, id)))

  <details>
    <summary>"Tests at each press"</summary>
    <ul class="test-counts">
      for (prime, id) in @presses.sorted() key id {
        <li>"The {prime}: {work.tests_at(id).with_noun("test", "tests")}"</li>
      }
    </ul>
    if @presses.is_empty() { <p class="muted">"This floor has no presses."</p> }
  </details>
}

// An egg is known by its place in the basket, since a number may be there twice.
data Line { position: Int }
Line is fields.Fields

pub view Fates(fates: List<Fate>) {
  live lines = List.filled_by(fates.size, position => Line { position })
  live columns = [
    column("egg", "Egg", sortable: false, has_data: false),
    column("time", "Time", sortable: false, numeric: true, has_data: false),
  ]

  live table =
    data_table.table(@lines, line => "{line.position}", @columns, Query { page_size: fates.size })

  <section>
    <h2>"Every egg"</h2>
    <data_table.Table table={@table} label="Every egg" cards={false} class="fates">
      view cell(line, field) {
        if fates.get(line.position) is some(fate) {
          if field == "time" { <Ending fate={fate}/> } else { <Pieces fate={fate}/> }
        }
      }
    </data_table.Table>
  </section>
}

view Pieces(fate: Fate) {
  match fate {
    :hatched(factors, _) => <Equation number={factors.number} pieces={factors.pieces}/>
    :buried(egg, _) => if egg.pieces.is_empty() {
      {egg.number.with_commas()}
    } else {
      <Equation number={egg.number} pieces={egg.pieces} rest={egg.rest}/>
    }
  }
}

view Ending(fate: Fate) {
  match fate {
    :hatched(_, beats) => "{whole_seconds(beats)} s"
    :buried(_, some(prime)) => <span class="buried">"circling for {prime.value}"</span>
    :buried(_, none) => <span class="buried">"out of time"</span>
  }
}
