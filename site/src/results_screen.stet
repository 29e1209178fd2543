// A study's scores, by prototype and by position, and the verdicts on them.
import icons { Icon }
import ../../share/scale { Measure }
import ../../src/results { PrototypeResult, Results, Scope }
import ./charts { ordinal, PositionChart }
import ./closing_list { ClosingsSection }
import ./score_tables { PositionTable, PrototypeTable }
import ./study_layout { StudyLayout }
import ./tiles { Tile }
import ./verdict_views { Headlines, HeadToHeadSection }

view ResultsScreen(
  id: Text,
  edit scope: Scope = :balanced,
) at "/studies/{id}/results" in StudyLayout {
  live found = await Server.results.of_study(id, @scope)

  <section>
    <div class="row controls">
      <div class="segmented" role="group" aria-label="Whose answers">
        <button aria-pressed={@scope is :balanced} on.click={@scope = :balanced}>
          "Balanced comparison"
        </button>
        <button aria-pressed={@scope is :everyone} on.click={@scope = :everyone}>
          "All answers"
        </button>
      </div>
      <a class="button end" href="/downloads/{id}" download="">
        <Icon name={icons.download}/>"Download CSV"
      </a>
    </div>
    <Basis found={@found}/>
    if @found.withdrawn_count > 0 {
      <p id="withdrawals" class="muted">
        "{@found.withdrawn_count.with_noun("tester", "testers")} withdrew after answering, by their own choice or the lead's. Their answers are left out."
      </p>
    }
    if @found.scope is :everyone {
      <p id="no-verdicts" class="muted">
        "To see whether one prototype is really better, go to "
        <a href="/studies/{id}/results">"the balanced comparison"</a>
        "."
      </p>
    }
  </section>
  if @found.tester_count > 0 { <Highlights found={@found}/> }
  if @found.scope is :balanced {
    <HeadToHeadSection study_id={id} found={@found}/>
    <ClosingsSection study_id={id} found={@found}/>
  }
  if @found.tester_count == 0 { return }

  <section id="by-prototype">
    <hgroup>
      <h2>"By prototype"</h2>
      <p>
        "Mean ratings, from 1 to 7, where higher is better. The bars show how often each rating was given."
      </p>
    </hgroup>
    <PrototypeTable found={@found}/>
  </section>
  <section>
    <hgroup>
      <h2>"By position"</h2>
      <p>
        "Mean ratings for whichever headset came first, second and so on. A falling line suggests tired eyes."
        if @found.scope is :everyone { " Each n is a number of answers." }
      </p>
    </hgroup>
    <div class="columns measures" class.many={@found.by_position.size > 4}>
      for measure in Measure.all {
        <div class="card stack {measure.name}">
          <h3>{measure.label}</h3>
          <PositionChart by_position={@found.by_position} measure={measure}/>
          <PositionTable found={@found} measure={measure}/>
        </div>
      }
    </div>
  </section>
  <Remarks prototypes={@found.by_prototype.filter(it => not it.remarks.is_empty())}/>
}

// Says whose answers the figures come from.
view Basis(found: Results) {
  live testers = found.tester_count.with_noun("tester", "testers")
  live rounds = found.tester_count / found.by_position.size
  live earliest = if @rounds == 1 { "the first" } else { "the first {@rounds}" }

  match (found.scope, found.tester_count) {
    (:balanced, 0) => <p id="basis" class="empty">
      "The balanced comparison starts once every order has a finisher."
    </p>
    (:balanced, _) => <p id="basis" class="muted">
      "From {@testers}: {@earliest} to finish in each order, so every prototype had every position equally often."
    </p>
    (:everyone, 0) => <p id="basis" class="empty">"There are no answers yet."</p>
    (:everyone, _) => <p id="basis" class="alert warning">
      "From {@testers}, finished or not. The orders may be uneven, so tiredness can favor some prototypes."
    </p>
  }
}

view Highlights(found: Results) {
  <div class="stack">
    // This comes first, since on a phone the other figures would part it from the headlines.
    if found.head_to_head is not none {
      <p id="after-effects" class="alert warning">
        "The verdicts allow for position, but not for after-effects. A headset that strains the eyes can lower the next one's scores, and so look better than it is."
      </p>
    }
    <dl class="stats">
      <Headlines found={found}/>
      for measure in Measure.all {
        <div>
          <dt>"{measure.label}, first trial to last"</dt><dd>{drift(found, measure) else "–"}</dd>
        </div>
      }
    </dl>
  </div>
}

fn drift(found: Results, measure: Measure) -> Text? {
  first = try found.by_position.first()?.mean(measure)
  last = try found.by_position.last()?.mean(measure)
  sign = if last > first { "+" } else if last < first { "−" } else { "" }
  "{sign}{(last - first).abs().to_fixed(2)}"
}

view Remarks(prototypes: [PrototypeResult]) {
  if prototypes.is_empty() { return }

  <section id="remarks">
    <h2>"What testers noticed"</h2>
    <div class="columns">
      for about in prototypes {
        <div class="card stack">
          <h3 class="named"><Tile prototype={about.prototype}/>{about.name}</h3>
          <ul class="list" class.long={about.remarks.size > 20}>
            for i, remark in about.remarks key i {
              <li>
                <div class="prose">
                  {remark.text}
                  <small>"{remark.tester_name}, who tried it {ordinal(remark.position)}"</small>
                </div>
              </li>
            }
          </ul>
        </div>
      }
    </div>
  </section>
}
