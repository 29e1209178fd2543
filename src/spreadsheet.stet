// A study's answers as a CSV file, so that its lead can do their own statistics.
import csv
import error
import server/backend
import server/backend { Request, Staff, User }
import server/http
import server/sheets
import server/verbs { Verbs }
import ../share/square
import ./access
import ./access { LedStudy }
import ./balance
import ./balance { Entry }
import ./results
import ./state { database, State }

pub fn add_route(edit router: backend.Router) {
  router.read("GET /downloads/:study_id", (staff: Staff, request: Request, study_id: Text) => {
    database.read(request, db => download(User.of_staff(staff), db, study_id))
  })
}

pub fn download(user: User, db: State, study_id: Str) -> http.Response {
  claim if succeeds {
    identical(result, file_of(lines_of(db, access.led_study(db, user, study_id))))
  }

  led = access.led_study(db, user, study_id) catch _ { fail error.not_found() }
  file_of(lines_of(db, led))
}

// Testers are numbered, since two may have the same name.
data Line {
  tester: Int,
  name: Text,
  order: Int,
  position: Int,
  letter: Text,
  prototype: Text,
  sharpness: Int,
  comfort: Int,
  in_balanced_comparison: Bool,
  comment: Text,
}

Line is csv.Csv

fn lines_of(db: State, led: LedStudy) -> List<Line> {
  spec joined = db.entries_of(led.id)
  claim every line in result { 1 <= line.tester <= joined.size }

  // A tester's lines are their answers, and are marked just if the balanced comparison uses them.
  claim every i, entry in joined {
    is_used = balance.balanced(joined, led.study.side()).has(entry)
    are_lines_of(result.filter(it => it.tester == i + 1), db, led, entry, is_used)
  }

  entries = access.entries(db, led)
  counted = balance.balanced(entries, led.study.side())
  var lines = List<Line>()
  for i, entry in entries {
    invariant every line in lines { 1 <= line.tester <= i }
    invariant every j in 0..i {
      own = lines.filter(it => it.tester == j + 1)
      are_lines_of(own, db, led, entries[j], counted.has(entries[j]))
    }

    added = tester_lines(db, led, entry, i + 1, counted.has(entry))
    proof filter_none(lines, it => it.tester == i + 1)
    proof filter_all(added, it => it.tester == i + 1)
    prove (lines + added).filter(it => it.tester == i + 1) == added
    prove every j in 0..i {
      (lines + added).filter(it => it.tester == j + 1) == lines.filter(it => it.tester == j + 1)
    } by {
      filter_none(added, it => it.tester == j + 1)
    }

    lines.append(added)
  }

  lines
}

fn tester_lines(db: State, led: LedStudy, entry: Entry, number: Int, is_used: Bool) -> List<Line> {
  proved require db.testers.row((led.id, entry.user_id)) == entry.tester
  claim are_lines_of(result, db, led, entry, is_used)
  claim every line in result { line.tester == number }

  results.observations(db, led, entry).map(seen => Line {
    tester: number,
    name: seen.tester_name,
    order: entry.tester.order + 1,
    position: seen.position + 1,
    letter: square.letter(seen.prototype),
    prototype: led.study.plan.prototypes[seen.prototype].name,
    sharpness: seen.given.sharpness,
    comfort: seen.given.comfort,
    in_balanced_comparison: is_used,
    comment: seen.given.comment,
  })
}

// People count orders and positions from 1.
spec fn are_lines_of(lines: [Line], db: State, led: LedStudy, entry: Entry, is_used: Bool) -> Bool {
  opaque

  rated = results.rated_by_one(db, led.id, led.study.side(), entry)
  lines.size == rated.size and every i, line in lines {
    line.in_balanced_comparison == is_used
      and line.name == rated[i].tester_name
      and line.order - 1 == entry.tester.order
      and line.position - 1 == rated[i].position
      and line.letter == square.letter(rated[i].prototype)
      and led.study.plan.prototypes.get(rated[i].prototype)?.name == line.prototype
      and line.sharpness == rated[i].given.sharpness
      and line.comfort == rated[i].given.comfort
      and line.comment == rated[i].given.comment
  }
}

fn file_of(lines: [Line]) -> http.Response {
  var sheet = csv.Writer.for_people(',')
  sheet.write_header<Line>()
  for line in lines {
    sheet.write_record(line) catch _ { panic("each field of a Line fits in a cell") }
  }

  sheets.download("answers.csv", sheet)
}
