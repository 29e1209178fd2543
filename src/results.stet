// A study's scores by prototype and by position, and the verdicts on them, for its lead.
import server/backend { User }
import ../share/scale { Measure, Scores, SmallestGap }
import ../share/square
import ../share/square { Index, Side }
import ../share/verdict { min_testers }
import ./access
import ./access { LedStudy }
import ./balance
import ./balance { Entry }
import ./evidence { evidence_of, Sheet }
import ./observations
import ./observations { expected_observations, Observation }
import ./score_sheets { expected_sheets, sheets_of }
import ./state { State }
import ./study { Study }
import ./verdicts { are_provisional, judge, Verdicts }

// `everyone` has the answers of all who haven't withdrawn, whether or not they've finished.
pub type Scope = balanced | everyone

pub data Remark { tester_name: Text, position: Index, text: Text }

pub data PrototypeResult {
  key prototype: Index,
  name: Text,
  overall: Scores,
  by_position: List<Scores>,
  remarks: List<Remark>,
}

pub data HeadToHead {
  smallest_gap: SmallestGap,
  goal: Int,
  is_provisional: Bool,
  by_measure: List<(Measure, Verdicts)>,
}

pub data Results {
  scope: Scope,
  tester_count: Int,
  withdrawn_count: Int,  // Those who withdrew, or were withdrawn, after at least one answer.
  by_prototype: List<PrototypeResult>,
  by_position: List<Scores>,
  head_to_head: HeadToHead?,  // Only the balanced comparison has one, once it has enough testers.
}

export query of_study(user: User, db: State, study_id: Text, scope: Scope) -> Results {
  // The scores are the saved answers of just the testers that the scope calls for.
  claim if succeeds {
    entries = db.entries_of(study_id)
    db.studies.row(study_id) is some(saved) and match scope {
      :balanced => reports(
        result,
        saved,
        expected_observations(db, study_id, saved.side(), balance.balanced(entries, saved.side())),
      )
      :everyone =>
        reports(result, saved, expected_observations(db, study_id, saved.side(), entries))
    }
  }

  claim if succeeds {
    result.withdrawn_count == withdrawn_after_answering(db.entries_of(study_id))
  }

  // It depends on no other answers. Only the balanced comparison has verdicts, from the same
  // testers.
  claim if succeeds {
    identical(result, expected_results(db, access.led_study(db, user, study_id), scope))
  }

  led = access.led_study(db, user, study_id)
  (entries, side) = (access.entries(db, led), led.study.side())
  withdrawn_count = withdrawn_after_answering(entries)
  chosen = if scope is :balanced { balance.balanced(entries, side) } else { entries }
  seen = observations.of_testers(db, led, chosen)
  judged = if scope is :balanced {
    head_to_head(
      led.study,
      sheets_of(db, led, chosen, :sharpness),
      sheets_of(db, led, chosen, :comfort),
    )
  } else {
    none
  }

  results_of(led, scope, withdrawn_count, seen, judged)
}

fn results_of(
  led: LedStudy,
  scope: Scope,
  withdrawn_count: Int,
  seen: [Observation],
  judged: HeadToHead?,
) -> Results {
  claim reports(result, led.study, seen)
  claim result.withdrawn_count == withdrawn_count and identical(result.head_to_head, judged)

  Results {
    scope,
    tester_count: seen.count(it => it.position == 0),
    withdrawn_count,
    by_prototype: square.all(led.study.side())
      .map(prototype => prototype_result(led, prototype, seen)),
    by_position: scores_by_position(led, seen),
    head_to_head: judged,
  }
}

pub fn head_to_head(saved: Study, sharpness: [Sheet], comfort: [Sheet]) -> HeadToHead? {
  claim (result is none) == (sharpness.size < 3)
  claim if result is some(judged) {
    judged.is_provisional == (sharpness.size / saved.side() < saved.plan.goal)
  }

  // Each rating is judged on all of its own sheets.
  claim if result is some(judged) {
    judged.by_measure.size == 2 and every i, (measure, given) in judged.by_measure {
      sheets = if measure is :comfort { comfort } else { sharpness }
      Int(measure) == i
        and identical(given, judge(evidence_of(sheets, saved.side()), saved.plan.smallest_gap))
    }
  }

  if sharpness.size < min_testers { return none }
  (plan, side) = (saved.plan, saved.side())
  HeadToHead {
    smallest_gap: plan.smallest_gap,
    goal: plan.goal,
    is_provisional: are_provisional(sharpness.size, side, plan.goal),
    by_measure: [
      (:sharpness, judge(evidence_of(sharpness, side), plan.smallest_gap)),
      (:comfort, judge(evidence_of(comfort, side), plan.smallest_gap)),
    ],
  }
}

fn withdrawn_after_answering(entries: [Entry]) -> Int {
  // Everyone who has answered is either still in the study, or counted here.
  claim result + entries.count(it => it.tester.answered != 0 and not it.tester.is_withdrawn)
    == entries.count(it => it.tester.answered != 0)

  entries.count(it => it.tester.is_withdrawn and it.tester.answered > 0)
}

fn prototype_result(led: LedStudy, prototype: Index, seen: [Observation]) -> PrototypeResult {
  claim reports_on(result, led.study, prototype, seen.filter(it => it.prototype == prototype))

  own = seen.filter(it => it.prototype == prototype)
  with_comments = own.filter(it => not it.given.comment.is_blank())
  PrototypeResult {
    prototype,
    name: led.study.plan.prototypes[prototype].name,
    overall: scores_of(own),
    by_position: scores_by_position(led, own),
    remarks: with_comments.sorted_by(it => it.position).map(it => Remark {
      tester_name: it.tester_name,
      position: it.position,
      text: it.given.comment,
    }),
  }
}

fn scores_by_position(led: LedStudy, seen: [Observation]) -> List<Scores> {
  claim splits_by_position(result, led.study.side(), seen)

  square.all(led.study.side())
    .map(position => scores_of(seen.filter(it => it.position == position)))
}

fn scores_of(seen: [Observation]) -> Scores {
  Scores {
    sharpness: seen.map(it => it.given.sharpness),
    comfort: seen.map(it => it.given.comfort),
  }
}

// ## What the saved rows call for, for the proofs

pub spec fn expected_results(db: State, led: LedStudy, scope: Scope) -> Results {
  (entries, side) = (db.entries_of(led.id), led.study.side())
  withdrawn_count = withdrawn_after_answering(entries)
  if scope is :everyone {
    return results_of(
      led,
      scope,
      withdrawn_count,
      expected_observations(db, led.id, side, entries),
      none,
    )
  }

  counted = balance.balanced(entries, side)
  judged = head_to_head(
    led.study,
    expected_sheets(db, led.id, side, counted, :sharpness),
    expected_sheets(db, led.id, side, counted, :comfort),
  )
  results_of(led, scope, withdrawn_count, expected_observations(db, led.id, side, counted), judged)
}

// Each group of scores has the ratings and the comments that belong to it, and no others.
spec fn reports(found: Results, saved: Study, rated: [Observation]) -> Bool {
  found.by_prototype.size == saved.side()
    and found.tester_count == rated.count(it => it.position == 0)
    and splits_by_position(found.by_position, saved.side(), rated)
    and every prototype, about in found.by_prototype {
      reports_on(about, saved, prototype, rated.filter(it => it.prototype == prototype))
    }
}

spec fn reports_on(
  about: PrototypeResult,
  saved: Study,
  prototype: Int,
  own: [Observation],
) -> Bool {
  about.prototype == prototype
    and saved.plan.prototypes.get(prototype)?.name == about.name
    and has_ratings(about.overall, own)
    and splits_by_position(about.by_position, saved.side(), own)
    and has_comments(about.remarks, own)
}

spec fn has_comments(remarks: [Remark], rated: [Observation]) -> Bool {
  remarks.size == rated.count(it => not it.given.comment.is_blank())
    and remarks.all(remark => rated.any(it => quotes(remark, it)))
    and rated.all(it => it.given.comment.is_blank() or remarks.any(remark => quotes(remark, it)))
}

spec fn quotes(remark: Remark, source: Observation) -> Bool {
  remark.text == source.given.comment
    and remark.tester_name == source.tester_name
    and remark.position == source.position
}

spec fn splits_by_position(groups: [Scores], side: Side, rated: [Observation]) -> Bool {
  groups.size == side and every position, scores in groups {
    has_ratings(scores, rated.filter(it => it.position == position))
  }
}

spec fn has_ratings(scores: Scores, rated: [Observation]) -> Bool {
  scores.sharpness == rated.map(it => it.given.sharpness)
    and scores.comfort == rated.map(it => it.given.comfort)
}
