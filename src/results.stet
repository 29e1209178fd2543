// A study's scores by prototype and by position, for its lead.
import server/backend { User }
import ../share/scale { Scores }
import ../share/square
import ../share/square { Index }
import ./access
import ./access { LedStudy }
import ./account
import ./answer { Answer }
import ./balance
import ./balance { Entry }
import ./state { State }

// `everyone` has the answers of all who haven't withdrawn, whether or not they've finished.
pub type Scope = balanced | everyone

pub data Remark { tester_name: Text, position: Index, text: Text }

pub data PrototypeResult {
  key prototype: Index,
  name: Text,
  overall: Scores,
  by_position: List<Scores>,
  remarks: List<Remark>,
}

pub data Results {
  scope: Scope,
  tester_count: Int,
  by_prototype: List<PrototypeResult>,
  by_position: List<Scores>,
}

export query of_study(user: User, db: State, study_id: Text, scope: Scope) -> Results {
  led = access.led_study(db, user, study_id)
  (entries, side) = (access.entries(db, led), led.study.side())
  chosen = if scope is :balanced { balance.balanced(entries, side) } else { entries }
  seen = chosen.flat_map(entry => observations(db, led, entry))
  Results {
    scope,
    tester_count: seen.count(it => it.position == 0),
    by_prototype: square.all(side).map(prototype => prototype_result(led, prototype, seen)),
    by_position: scores_by_position(led, seen),
  }
}

// An answer, with who gave it and what it was about.
pub type Observation {
  pub readonly tester_name: Text,
  pub readonly position: Index,
  pub readonly prototype: Index,
  pub readonly given: Answer,
}

pub fn observations(db: State, led: LedStudy, entry: Entry) -> List<Observation> {
  side = led.study.side()
  square.all(side).filter_map(position => Observation {
    tester_name: account.name_of(db, entry.user_id),
    position,
    prototype: square.prototype_at(side, entry.tester.order, position),
    given: try access.answer_for_lead(db, led, entry.user_id, position),
  })
}

fn prototype_result(led: LedStudy, prototype: Index, seen: [Observation]) -> PrototypeResult {
  own = seen.filter(it => it.prototype == prototype)
  with_comments = own.filter(it => not it.given.comment.is_blank())
  PrototypeResult {
    prototype,
    name: led.study.plan.prototypes[prototype].name,
    overall: scores_of(own),
    by_position: scores_by_position(led, own),
    remarks: with_comments.sorted_by(it => it.position).map(it => Remark {
      tester_name: it.tester_name,
      position: it.position,
      text: it.given.comment,
    }),
  }
}

fn scores_by_position(led: LedStudy, seen: [Observation]) -> List<Scores> {
  square.all(led.study.side())
    .map(position => scores_of(seen.filter(it => it.position == position)))
}

fn scores_of(seen: [Observation]) -> Scores {
  Scores {
    sharpness: seen.map(it => it.given.sharpness),
    comfort: seen.map(it => it.given.comfort),
  }
}
