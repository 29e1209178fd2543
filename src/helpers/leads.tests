// What a study's lead does, and what they're sent.
import calls { Edit }
import csv
import server/scenarios { TestClient }
import ../progress { TesterRow }
import ../spreadsheet { Line }
import ../studies
import ../study { Plan, Prototype }
import ./accounts { invited }

// With three prototypes, the orders are ABC, BCA and CAB.
pub fn sample_plan(names: [Str] = ["Aurora", "Borealis", "Corona"]) -> Plan {
  prototypes = List.filled_by(names.size, id => Prototype { id, name: names[id] })
  Plan { title: "Optics", prototypes, is_blind: false, is_listed: true }
}

// The orders are ABDC, BCAD, CDBA and DACB. A smaller square reads the same down as across, so it
// can't show that an order was mixed up with a position.
pub fn plan_of_four() -> Plan { sample_plan(["Aurora", "Borealis", "Corona", "Dawn"]) }

// Returns Lena, and the id of a study that she has opened.
pub fn opened(plan: Plan = sample_plan()) -> (TestClient, Text) {
  (lena, _) = invited("lena", :lead)
  id = lena.send(Server.studies.create(plan))
  lena.send(Server.studies.set_open(id, true))
  (lena, id)
}

pub fn change_plan(lena: TestClient, id: Str, change: fn(edit Plan)) {
  was = lena.send(Server.studies.setup(id)).plan
  var plan = copy was
  change(edit plan)
  _ = lena.send(Server.studies.update(id, Edit.of(was, plan)))
}

pub fn row_of(lena: TestClient, id: Str, name: Str) -> TesterRow {
  testers = lena.send(Server.progress.of_study(id)).testers
  copy (testers.first_where(it => it.name == name) else panic("not listed"))
}

pub fn downloaded(client: TestClient, id: Str) -> List<Line> {
  csv.decode<Line>(client.get("/downloads/{id}").body, ',')
}
