import server/scenarios { TestClient }
import ./account { signed_in }
import ./main { play }
import ./sessions { enrolled, order_of, rate }
import ./studies { opened }

// Returns Lena and her study, which wants two finishers in each order. It stands like this:
//
//     ABC   Di finished, and then Ann, who had joined first
//     BCA   Bo finished, and Ed has answered one trial
//     CAB   Cy finished but withdrew, and Flo finished
pub fn study_under_way() -> (TestClient, Text) {
  (lena, id) = opened()
  (ann, bo, cy) = (enrolled("ann", id), enrolled("bo", id), enrolled("cy", id))
  (di, ed, flo) = (enrolled("di", id), enrolled("ed", id), enrolled("flo", id))
  rate(di, id, [(7, 6), (4, 5), (2, 1)])
  rate(ann, id, [(3, 7), (3, 3), (6, 2)])
  rate(bo, id, [(5, 7), (3, 3), (6, 2)])
  rate(cy, id, [(1, 1), (1, 1), (1, 1)])
  rate(flo, id, [(2, 5), (7, 4), (4, 4)])
  rate(ed, id, [(1, 2)])
  cy.send(Server.sessions.withdraw(id))
  (lena, id)
}

fn row_of(lena: TestClient, id: Str, name: Str) -> TesterRow {
  testers = lena.send(Server.progress.of_study(id)).testers
  copy (testers.first_where(it => it.name == name) else panic("not listed"))
}

test "an order that has met the goal still needs to catch up with one that's ahead" {
  entries = [0, 0, 0, 1].map(order => Entry {
    user_id: "",
    tester: Tester { order, active_at: Moment.epoch(), finish_place: 1 },
  })

  expect order_rows(entries, 3, 1).map(it => it.needed) == [0, 2, 3]
  expect order_rows(entries, 3, 5).map(it => it.needed) == [2, 4, 5]
}

test "when a counted finisher withdraws, the next in their order is counted" with scenarios {
  play(() => {
    (lena, id) = study_under_way()
    expect row_of(lena, id, "ann").standing is :waiting
    signed_in("di").send(Server.sessions.withdraw(id))
    expect row_of(lena, id, "ann").standing is :counted
  })
}

test "only the lead withdraws a tester, and not one who has finished or moved on" with scenarios {
  play(() => {
    (lena, id) = study_under_way()
    (bo, ed) = (row_of(lena, id, "bo"), row_of(lena, id, "ed"))
    expect ed.may_withdraw and not bo.may_withdraw
    expect lena.send(Server.progress.withdraw_tester(id, bo.user_id, Seen.of(3))) fails e
      and e.message.contains("They've finished")
    expect lena.send(Server.progress.withdraw_tester(id, ed.user_id, Seen.of(0))) fails e
      and e.code == "changed_elsewhere"

    withdrawing = Server.progress.withdraw_tester(id, ed.user_id, Seen.of(1))
    expect signed_in("bo").send(withdrawing) fails e and e.kind is :forbidden
    expect signed_in("admin").send(withdrawing) fails e and e.kind is :not_found
    lena.send(Server.studies.set_open(id, false))
    expect lena.send(withdrawing) fails e and e.message == "This study is closed."
    lena.send(Server.studies.set_open(id, true))
    lena.send(withdrawing)
    expect order_of(enrolled("gus", id), id) == "BCA"
  })
}
