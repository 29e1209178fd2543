// What a study's lead does, and what they're sent.
import calls { Edit, Seen }
import csv
import server/scenarios { TestClient }
import ../answers_file { Line }
import ../handovers
import ../people
import ../progress { TesterRow }
import ../studies
import ../study { Plan, Prototype }
import ./accounts { id_of, invited, signed_in }

// With three prototypes, the orders are ABC, BCA and CAB.
pub fn sample_plan(names: [Str] = ["Aurora", "Borealis", "Corona"]) -> Plan {
  prototypes = List.filled_by(names.size, id => Prototype { id, name: names[id] })
  Plan { title: "Optics", prototypes, is_blind: false, is_listed: true }
}

// The orders are ABDC, BCAD, CDBA and DACB. A smaller square reads the same down as across, so it
// can't show that an order was mixed up with a position.
pub fn plan_of_four() -> Plan { sample_plan(["Aurora", "Borealis", "Corona", "Dawn"]) }

// Returns Lena, and the id of a study that she has opened.
pub fn opened(plan: Plan = sample_plan()) -> (TestClient, Text) {
  (lena, _) = invited("lena", :lead)
  id = lena.send(Server.studies.create(plan))
  set_open(lena, id, true)
  (lena, id)
}

pub fn set_open(lead: TestClient, id: Str, is_open: Bool) {
  lead.send(Server.studies.set_open(id, is_open))
}

pub fn close_and_reopen(lead: TestClient, id: Str) {
  for is_open in [false, true] { set_open(lead, id, is_open) }
}

pub fn change_plan(lena: TestClient, id: Str, change: fn(edit Plan)) {
  was = lena.send(Server.studies.setup(id)).plan
  var plan = copy was
  change(edit plan)
  _ = lena.send(Server.studies.update(id, Edit.of(was, plan)))
}

pub fn row_of(lena: TestClient, id: Str, name: Str) -> TesterRow {
  testers = lena.send(Server.progress.of_study(id)).testers
  copy (testers.first_where(it => it.name == name) else panic("not listed"))
}

// The lead withdraws a tester, having seen that they've answered this many trials.
pub fn send_away(lead: TestClient, id: Str, name: Str, answered: Int) {
  lead.send(Server.progress.withdraw_tester(id, row_of(lead, id, name).user_id, Seen.of(answered)))
}

pub fn downloaded_answers(client: TestClient, id: Str) -> List<Line> {
  csv.decode<Line>(client.get("/downloads/{id}").body, ',')
}

// The admin makes the study's lead a tester, hands it over, and makes them a lead again.
pub fn replace_lead(id: Str, lead_name: Str, successor_id: Str) {
  admin = signed_in("admin")
  lead_id = id_of(admin, lead_name)
  admin.send(Server.people.set_role(lead_id, :tester))
  admin.send(Server.handovers.hand_over(id, Seen.of(lead_id), successor_id))
  admin.send(Server.people.set_role(lead_id, :lead))
}
