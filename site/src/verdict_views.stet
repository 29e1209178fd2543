// The balanced comparison's verdicts, on the results screen.
import fields
import icons { Icon }
import locale
import extra/data_table
import widgets/toasts
import ../../share/goal { max_goal }
import ../../share/scale { points_text, Measure, SmallestGap }
import ../../share/square { max_prototypes, Index }
import ../../share/verdict { min_testers }
import ../../src/results { Results }
import ../../src/studies
import ../../src/verdicts { Headline, Outlook, Pair, Verdicts }
import ./charts { mean_text, GapChart }
import ./tiles { Tile }

pub fn names_of(found: Results) -> List<Text> { found.by_prototype.map(it => it.name) }

pub fn headline_text(headline: Headline, names: [Text]) -> Text {
  if headline is :clear_best(best) { "Clear best: {names[best]}" } else { "No clear best" }
}

pub fn unbeaten_text(headline: Headline, names: [Text]) -> Text? {
  :no_clear_best(unbeaten) = headline else return none
  "Unbeaten: {locale.list(unbeaten.map(it => names[it]))}"
}

// These go in a list of stats.
pub view Headlines(found: Results) {
  judged = found.head_to_head else return
  names = names_of(found)

  for (measure, given) in judged.by_measure key measure {
    <div class="headline">
      <dt>"{measure.label} "<Provisional is_provisional={judged.is_provisional}/></dt>
      <dd class="answer">{headline_text(given.headline, names)}</dd>
      if unbeaten_text(given.headline, names) is some(unbeaten) { <dd>{unbeaten}</dd> }
    </div>
  }
}

pub view Provisional(is_provisional: Bool) {
  if is_provisional { <span class="badge warning">"Provisional"</span> }
}

pub view HeadToHeadSection(study_id: Text, found: Results) {
  <section id="head-to-head">
    <div class="row">
      <h2>"Head to head"</h2>
      <a class="button end" href="/downloads/{study_id}/verdicts" download="">
        <Icon name={icons.download}/>"Download verdicts"
      </a>
    </div>
    if found.head_to_head is some(judged) {
      <p class="muted">
        "The margin is how far a gap could be from the true one, just by chance. "
        "Each dot is a gap, and its bar is the margin either side. "
        "The solid line is zero, and the dashed one is the smallest gap that matters, {points_text(judged.smallest_gap)}."
      </p>
      if judged.is_provisional {
        <p id="provisional" class="muted">
          "These verdicts are provisional until each order has the goal of {judged.goal} finishers."
        </p>
      }
      for (measure, given) in judged.by_measure key measure {
        <div id="verdicts-{measure.name}" class="stack rating">
          <h3>"{measure.label} "<Provisional is_provisional={judged.is_provisional}/></h3>
          <MoreTesters study_id={study_id} outlook={given.outlook} goal={judged.goal}/>
          <PairTable
            found={found}
            measure={measure}
            given={given}
            smallest_gap={judged.smallest_gap}
          />
        </div>
      }
    } else {
      rounds = min_testers.ceil_div(found.by_prototype.size)
      <p class="muted">
        "There's no verdict yet. That takes at least {min_testers} testers in the balanced comparison, so {rounds.with_noun("finisher", "finishers")} in each order."
      </p>
    }
  </section>
}

view MoreTesters(study_id: Text, outlook: Outlook, goal: Int) {
  match outlook {
    :settled => {}
    :may_exceed_any_goal => <p class="outlook">
      "It could take more than {max_goal} finishers in each order to settle what's too close to call, or far fewer if the true gap is wide."
    </p>
    :unsettled_by(rounds) => <p class="outlook">
      "Even {rounds} finishers in each order haven't settled what's too close to call."
    </p>
    :wants(wanted) => <div class="outlook row">
      <p>"{wanted} finishers in each order should settle what's too close to call."</p>
      if wanted > goal {
        <button
          on.click={
            raised = await Server.studies.raise_goal(study_id, wanted)
            toasts.show("The goal is {raised} finishers in each order.", kind: :success)
          }
        >
          "Raise the goal to {wanted}"
        </button>
      }
    </div>
  }
}

data PairRow { name: Text, place: Int, verdict: Text, gap: F64 }

PairRow is fields.Fields

// The table's usual page is too short for the largest study's pairs.
const one_page = data_table.Query { page_size: max_prototypes * max_prototypes }

view PairTable(found: Results, measure: Measure, given: Verdicts, smallest_gap: SmallestGap) {
  live names = names_of(found)
  live rows = List.filled_by(given.pairs.size, place => {
    pair = given.pairs[place]
    PairRow {
      name: "{@names[pair.first]} and {@names[pair.second]}",
      place,
      verdict: pair.verdict.text(@names),
      gap: pair.gap,
    }
  })

  live columns = [
    data_table.column("name", "Pair", sortable: false),
    data_table.column("verdict", "Verdict", sortable: false, cell_class: "own-line"),
    data_table.column("gap", "Gap", sortable: false, numeric: true),
    data_table.column("margin", "Margin", numeric: true, has_data: false),
    data_table.column("chart", "Gap ± margin", cell_class: "own-line", has_data: false),
  ]
  live table = data_table.table(@rows, row => "{row.place}", @columns, one_page)

  <data_table.Table table={@table} label="{measure.label}, pair by pair">
    view cell(row, field) {
      pair = given.pairs.get(row.place) else return
      match field {
        "name" => <span class="pair">
          for prototype in [pair.first, pair.second] {
            <span class="named"><Tile prototype={prototype}/>{@names[prototype]}</span>
          }
        </span>
        "verdict" => <strong class="verdict">{row.verdict}</strong>
        "gap" => "{row.gap.to_fixed(2)}"
        "margin" => "{given.margin.to_fixed(2)}"
        else => <GapChart
          gap={row.gap}
          margin={given.margin}
          smallest_gap={smallest_gap}
          widest_gap={given.pairs.map(it => it.gap).max() else row.gap}
          measure={measure}
        />
      }
    }
  </data_table.Table>
}
