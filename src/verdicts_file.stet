// A study's verdicts as a CSV file, for its lead's report. It has the results screen's own figures.
import csv
import error
import server/backend
import server/backend { Request, Staff, User }
import server/http
import server/verbs { Verbs }
import ../share/scale { Measure }
import ../share/square
import ./csv_file
import ./results
import ./results { PrototypeResult, Results }
import ./state { database, State }

pub fn add_route(edit router: backend.Router) {
  router.read(
    "GET /downloads/:study_id/verdicts",
    (staff: Staff, request: Request, study_id: Text) => {
      database.read(request, db => download(User.of_staff(staff), db, study_id))
    },
  )
}

pub fn download(user: User, db: State, study_id: Text) -> http.Response {
  found = results.of_study(user, db, study_id, :balanced) catch _ { fail error.not_found() }
  csv_file.download("verdicts.csv", lines_of(found))
}

// A number that's written as text would reach a spreadsheet as text.
type Figure = Decimal(2)

fn figure_of(points: F64) -> Figure {
  Figure.read(points.to_fixed(2)) else panic("it has two decimals")
}

data Line {
  rating: Text,
  first_letter: Text,
  first_prototype: Text,
  second_letter: Text,
  second_prototype: Text,
  first_mean: Figure,
  second_mean: Figure,
  gap: Figure,
  margin: Figure,
  verdict: Text,
  testers: Int,
  provisional: Bool,
}

Line is csv.Csv

fn lines_of(found: Results) -> List<Line> {
  judged = found.head_to_head else return []
  names = found.by_prototype.map(it => it.name)
  judged.by_measure.flat_map(((measure, given)) => given.pairs.map(pair => Line {
    rating: measure.name,
    first_letter: square.letter(pair.first),
    first_prototype: names[pair.first],
    second_letter: square.letter(pair.second),
    second_prototype: names[pair.second],
    first_mean: mean_of(found.by_prototype[pair.first], measure),
    second_mean: mean_of(found.by_prototype[pair.second], measure),
    gap: figure_of(pair.gap),
    margin: figure_of(given.margin),
    verdict: pair.verdict.text(names),
    testers: found.tester_count,
    provisional: judged.is_provisional,
  }))
}

fn mean_of(about: PrototypeResult, measure: Measure) -> Figure {
  figure_of(about.overall.mean(measure) else panic("a prototype with a verdict has scores"))
}
