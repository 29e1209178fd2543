// What the results said each time that a study was closed, for its lead. The figures are worked out
// afresh from the testers that a closing counted, whose answers never change.
import server/backend { User }
import ../share/scale { Measure }
import ../share/verdict { min_testers }
import ./access
import ./access { LedStudy }
import ./balance { Entry }
import ./closing { Closing }
import ./evidence { evidence_of }
import ./results
import ./state { State }
import ./verdicts { judge, Headline }

const max_listed = 10

pub data Finding { key measure: Measure, headline: Headline, margin: F64 }

// Findings are withheld once any tester that they rest on has withdrawn.
pub type Outcome = no_verdict | found(List<Finding>) | withheld

pub data ClosingLine {
  key number: Int,
  at: Moment,
  goal: Int,
  tester_count: Int,
  is_provisional: Bool,
  outcome: Outcome,
}

// The newest is first.
export query of_study(user: User, db: State, study_id: Text) -> List<ClosingLine> {
  led = access.led_study(db, user, study_id)
  latest = db.closings.all().under(study_id).reversed().limit(max_listed).to_list()
  latest.map(((key, saved)) => line_of(db, led, key.1, saved))
}

fn line_of(db: State, led: LedStudy, number: Int, saved: Closing) -> ClosingLine {
  tester_count = saved.counted_ids.size
  ClosingLine {
    number,
    at: saved.at,
    goal: saved.goal,
    tester_count,
    is_provisional: min_testers <= tester_count < saved.goal * led.study.side(),
    outcome: outcome_of(db, led, saved.counted_ids),
  }
}

fn outcome_of(db: State, led: LedStudy, counted_ids: [Text]) -> Outcome {
  if counted_ids.size < min_testers { return :no_verdict }
  counted = counted_ids.map(user_id => Entry {
    user_id,
    tester: db.testers.get((led.id, user_id)) else panic("a tester is never removed"),
  })

  if counted.any(it => it.tester.is_withdrawn) { return :withheld }
  :found(Measure.all.map(measure => {
    sheets = results.sheets_of(db, led, counted, measure)
    given = judge(evidence_of(sheets, led.study.side()), led.study.plan.smallest_gap)
    Finding { measure, headline: given.headline, margin: given.margin }
  }))
}
