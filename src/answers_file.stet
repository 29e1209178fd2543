// A study's answers as a CSV file, so that its lead can do their own statistics.
import csv
import error
import server/backend
import server/backend { Request, Staff, User }
import server/http
import server/verbs { Verbs }
import ../share/square
import ./access
import ./access { LedStudy }
import ./balance
import ./balance { Entry }
import ./csv_file
import ./observations
import ./observations { expected_observations_of }
import ./state { database, State }
import ./study { Study }

pub fn add_route(edit router: backend.Router) {
  router.read("GET /downloads/:study_id", (staff: Staff, request: Request, study_id: Text) => {
    database.read(request, db => download(User.of_staff(staff), db, study_id))
  })
}

pub fn download(user: User, db: State, study_id: Str) -> http.Response {
  claim if succeeds {
    identical(
      result,
      csv_file.download("answers.csv", lines_of(db, access.led_study(db, user, study_id))),
    )
  }

  led = access.led_study(db, user, study_id) catch _ { fail error.not_found() }
  csv_file.download("answers.csv", lines_of(db, led))
}

// Testers are numbered, since two may have the same name.
pub data Line {
  tester: Int,
  name: Text,
  order: Int,
  position: Int,
  letter: Text,
  prototype: Text,
  sharpness: Int,
  comfort: Int,
  in_balanced_comparison: Bool,
  comment: Text,
}

pub Line is csv.Csv

fn lines_of(db: State, led: LedStudy) -> List<Line> {
  claim identical(result, expected_lines(db, led.id, led.study))

  entries = access.entries(db, led)
  counted = balance.balanced(entries, led.study.side())
  places = List.filled_by(entries.size, i => i)
  places.flat_map(i => tester_lines(db, led, entries[i], i + 1, counted.has(entries[i])))
}

fn tester_lines(db: State, led: LedStudy, entry: Entry, number: Size, is_used: Bool) -> List<Line> {
  proved require db.testers.row((led.id, entry.user_id)) == entry.tester
  claim identical(result, expected_lines_of(db, led.id, led.study, entry, number, is_used))

  observations.of_tester(db, led, entry).map(seen => Line {
    tester: number,
    name: seen.tester_name,
    order: entry.tester.order + 1,
    position: seen.position + 1,
    letter: square.letter(seen.prototype),
    prototype: led.study.plan.prototypes[seen.prototype].name,
    sharpness: seen.given.sharpness,
    comfort: seen.given.comfort,
    in_balanced_comparison: is_used,
    comment: seen.given.comment,
  })
}

// ## What the saved rows call for, for the proofs

// The file has a line for each answer, which is marked just if the balanced comparison uses it.
pub spec fn expected_lines(db: State, study_id: Str, saved: Study) -> [Line] {
  entries = db.entries_of(study_id)
  used = balance.balanced(entries, saved.side())
  range_list(0, entries.size).flat_map(i => {
    expected_lines_of(db, study_id, saved, entries[i], i + 1, used.has(entries[i]))
  })
}

spec fn expected_lines_of(
  db: State,
  study_id: Str,
  saved: Study,
  entry: Entry,
  number: Size,
  is_used: Bool,
) -> [Line] {
  expected_observations_of(db, study_id, saved.side(), entry).map(rated => Line {
    tester: number,
    name: rated.tester_name,
    order: entry.tester.order + 1,
    position: rated.position + 1,
    letter: square.letter(rated.prototype),
    prototype: saved.plan.prototypes.get(rated.prototype)?.name else "",
    sharpness: rated.given.sharpness,
    comfort: rated.given.comfort,
    in_balanced_comparison: is_used,
    comment: rated.given.comment,
  })
}
