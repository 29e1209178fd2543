// A study's answers as a CSV file, so that its lead can do their own statistics.
import csv
import error
import server/backend
import server/backend { Request, Staff, User }
import server/sheets
import server/verbs { Verbs }
import ../share/square
import ./access
import ./access { LedStudy }
import ./balance
import ./results
import ./state { database, State }

pub fn add_route(edit router: backend.Router) {
  router.read("GET /downloads/:study_id", (staff: Staff, request: Request, study_id: Text) => {
    database.read(request, db => {
      led = access.led_study(db, User.of_staff(staff), study_id) catch _ { fail error.not_found() }
      sheets.download("answers.csv", sheet_of(db, led))
    })
  })
}

// Testers are numbered, since two may have the same name.
data Line {
  tester: Int,
  name: Text,
  order: Int,
  position: Int,
  letter: Text,
  prototype: Text,
  sharpness: Int,
  comfort: Int,
  in_balanced_comparison: Bool,
  comment: Text,
}

Line is csv.Csv

fn sheet_of(db: State, led: LedStudy) -> csv.Writer {
  entries = access.entries(db, led)
  counted = balance.balanced(entries, led.study.side())
  var sheet = csv.Writer.for_people(',')
  sheet.write_header<Line>()
  for i, entry in entries {
    for seen in results.observations(db, led, entry) {
      line = Line {
        tester: i + 1,
        name: seen.tester_name,
        order: entry.tester.order + 1,
        position: seen.position + 1,
        letter: square.letter(seen.prototype),
        prototype: led.study.plan.prototypes[seen.prototype].name,
        sharpness: seen.given.sharpness,
        comfort: seen.given.comfort,
        in_balanced_comparison: counted.has(entry),
        comment: seen.given.comment,
      }

      sheet.write_record(line) catch _ { panic("each field of a Line fits in a cell") }
    }
  }

  sheet
}
