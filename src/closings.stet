// What the results said each time that a study was closed, for its lead. The figures are worked out
// afresh from the testers that a closing counted, whose answers never change.
import server/backend { User }
import ../share/scale { Measure }
import ../share/square { Side }
import ../share/verdict { min_testers }
import ./access
import ./access { LedStudy }
import ./balance { Entry }
import ./closing { Closing }
import ./evidence { evidence_of, Sheet }
import ./history { sheets_agree_by_id }
import ./score_sheets { sheets_of }
import ./state { State }
import ./study { Study }
import ./verdicts { are_provisional, judge, Headline }

const max_listed = 10

pub data Finding { key measure: Measure, headline: Headline, margin: F64 }

// Findings are withheld once any tester that they rest on has withdrawn.
pub type Outcome = no_verdict | found(List<Finding>) | withheld

pub data ClosingLine {
  key number: Int,
  at: Moment,
  goal: Int,
  tester_count: Int,
  is_provisional: Bool,
  outcome: Outcome,
}

export query of_study(user: User, db: State, study_id: Text) -> List<ClosingLine> {
  // It has the latest 10 closings, with the newest first.
  spec newest = db.closings.count_under(study_id)
  claim if succeeds {
    db.studies.row(study_id) is some(study)
      and result.size == min(newest, 10)
      and every i, line in result {
        db.closings.row((study_id, newest - i)) is some(saved)
          and line.number == newest - i
          and identical(line, expected_line(db, study_id, study, newest - i, saved))
      }
  }

  // Whoever withdraws is in no headline or margin.
  claim if succeeds {
    every line in result {
      if line.outcome is :found(_) and db.closings.row((study_id, line.number)) is some(saved) {
        every id in saved.counted_ids { db.testers.row((study_id, id))?.is_withdrawn == false }
      }
    }
  }

  led = access.led_study(db, user, study_id)
  count = db.closings.count_under(study_id)
  List.filled_by(min(count, max_listed), i => {
    saved = db.closings.get((study_id, count - i)) else panic("closings are numbered from 1")
    line_of(led.study, count - i, saved, outcome_of(db, led, saved))
  })
}

fn line_of(study: Study, number: Int, saved: Closing, outcome: Outcome) -> ClosingLine {
  tester_count = saved.counted_ids.size
  ClosingLine {
    number,
    at: saved.at,
    goal: saved.goal,
    tester_count,
    is_provisional: are_provisional(tester_count, study.side(), saved.goal),
    outcome,
  }
}

fn outcome_of(db: State, led: LedStudy, saved: Closing) -> Outcome {
  claim identical(result, expected_outcome(db, led.id, led.study, saved))

  if saved.counted_ids.size < min_testers { return :no_verdict }
  counted = saved.counted_ids.map(user_id => Entry {
    user_id,
    tester: db.testers.get((led.id, user_id)) else panic("a tester is never removed"),
  })

  if counted.any(it => it.tester.is_withdrawn) { return :withheld }
  proof sheets_agree_by_id(db, led.id, led.study.side(), counted, saved.counted_ids, :sharpness)
  proof sheets_agree_by_id(db, led.id, led.study.side(), counted, saved.counted_ids, :comfort)
  :found([
    finding_of(led.study, :sharpness, sheets_of(db, led, counted, :sharpness)),
    finding_of(led.study, :comfort, sheets_of(db, led, counted, :comfort)),
  ])
}

fn finding_of(study: Study, measure: Measure, sheets: [Sheet]) -> Finding {
  given = judge(evidence_of(sheets, study.side()), study.plan.smallest_gap)
  Finding { measure, headline: given.headline, margin: given.margin }
}

// ## What the saved rows call for, for the proofs

pub spec fn expected_line(
  db: State,
  study_id: Str,
  study: Study,
  number: Int,
  saved: Closing,
) -> ClosingLine {
  line_of(study, number, saved, expected_outcome(db, study_id, study, saved))
}

pub spec fn expected_outcome(db: State, study_id: Str, study: Study, saved: Closing) -> Outcome {
  ids = saved.counted_ids
  if ids.size < 3 { return :no_verdict }
  if ids.any(id => db.testers.row((study_id, id))?.is_withdrawn != false) { return :withheld }
  :found([
    finding_of(
      study,
      :sharpness,
      expected_sheets_by_id(db, study_id, study.side(), ids, :sharpness),
    ),
    finding_of(study, :comfort, expected_sheets_by_id(db, study_id, study.side(), ids, :comfort)),
  ])
}

// A closing has only its testers' ids. history.stet proves that these are the results' own sheets.
pub spec fn expected_sheets_by_id(
  db: State,
  study_id: Str,
  side: Side,
  ids: [Text],
  measure: Measure,
) -> [Sheet] {
  ids.map(id => expected_sheet_by_id(db, study_id, side, id, measure))
}

// It depends only on the tester's order and their answers.
pub spec fn expected_sheet_by_id(
  db: State,
  study_id: Str,
  side: Side,
  id: Str,
  measure: Measure,
) -> Sheet {
  answers = range_list(0, side).filter_map(at => access.saved_answer(db, study_id, id, at))
  Sheet {
    order: db.testers.row((study_id, id))?.order else 0,
    scores: answers.map(it => it.rating(measure)),
  }
}
