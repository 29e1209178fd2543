// Makes the sheets that verdicts are judged from, for today's results and for each closing.
import ../share/scale { Measure }
import ../share/square { Side }
import ./access { LedStudy }
import ./balance { Entry }
import ./evidence { Sheet }
import ./observations
import ./observations { expected_observations_of, Observation }
import ./state { State }

pub fn sheets_of(db: State, led: LedStudy, entries: [Entry], measure: Measure) -> List<Sheet> {
  proved require every entry in entries { db.testers.row((led.id, entry.user_id)) == entry.tester }
  claim identical(result, expected_sheets(db, led.id, led.study.side(), entries, measure))

  entries.map(entry => sheet_of(entry, observations.of_tester(db, led, entry), measure))
}

pub fn sheet_of(entry: Entry, own: [Observation], measure: Measure) -> Sheet {
  claim result.order == entry.tester.order and result.scores.size == own.size
  claim every i, it in own {
    result.scores[i] == if measure is :comfort { it.given.comfort } else { it.given.sharpness }
  }

  Sheet { order: entry.tester.order, scores: own.map(it => it.given.rating(measure)) }
}

// ## What the saved rows call for, for the proofs

// One sheet for each of these testers, with their saved ratings.
pub spec fn expected_sheets(
  db: State,
  study_id: Str,
  side: Side,
  entries: [Entry],
  measure: Measure,
) -> [Sheet] {
  entries.map(
    entry => sheet_of(entry, expected_observations_of(db, study_id, side, entry), measure)
  )
}
