// The figures are those of the ticket that asked for the list.
import calls { Seen }
import tasks
import server/scenarios { TestClient, anonymous, kill, start, wait }
import ./account { signed_in }
import ./head_to_head { case_of_two, finish, finished_by, Finisher }
import ./main { play }
import ./people { id_of, invited }
import ./sessions
import ./studies { opened, sample_plan }
import ./handovers

const second_four: List<Finisher> = [
  ("ed", "45", "73"), ("flo", "54", "36"), ("gus", "55", "63"), ("hal", "45", "47"),
]

fn listed(lead: TestClient, id: Str) -> List<ClosingLine> {
  lead.send(Server.closings.of_study(id))
}

fn set_open(lead: TestClient, id: Str, is_open: Bool) {
  lead.send(Server.studies.set_open(id, is_open))
}

fn close_and_reopen(lead: TestClient, id: Str) {
  for is_open in [false, true] { set_open(lead, id, is_open) }
}

fn margins(line: ClosingLine) -> List<Text> {
  :found(findings) = line.outcome else return []
  findings.map(it => it.margin.to_fixed(2))
}

test "a closing has the time at which it was made, and belongs to its own study" with scenarios {
  play(() => {
    (lena, id) = opened()
    other_id = lena.send(Server.studies.create(sample_plan()))
    expect lena.send(Server.studies.set_open(other_id, false)) fails _
    set_open(lena, other_id, true)
    wait(3h)
    before = Clock.now()
    set_open(lena, id, false)
    after = Clock.now()
    wait(3h)
    expect listed(lena, id).map(it => before <= it.at <= after) == [true]
    expect listed(lena, other_id).is_empty()

    set_open(lena, other_id, false)
    lena.send(Server.studies.delete(id))
    expect listed(lena, other_id).map(it => it.number) == [1]
  })
}

test "of several closes at once, only one adds a line" with scenarios {
  play(() => {
    (lena, id) = opened()
    simulate(only: [], () => {
      _ = tasks.map_index(4, _ => lena.post_call(Server.studies.set_open(id, false)))
    })

    expect listed(lena, id).map(it => it.number) == [1]
  })
}

test "a last answer that races a closing is in its line just if it was saved" with scenarios {
  play(() => {
    (lena, id) = finished_by(case_of_two[..3] + [("di", "4", "6")])
    (di, head_start) = (signed_in("di"), each(-20ms, 0ms, 20ms))
    last = Server.sessions.submit(id, 1, sessions.Feedback { sharpness: 7, comfort: 5 })
    statuses = simulate(only: [], () => tasks.map_index(2, i => {
      wait(max(0ms, if i == 0 { 0ms - head_start } else { head_start }))
      if i == 0 { return Int(di.post_call(last).status()) }
      Int(lena.post_call(Server.studies.set_open(id, false)).status())
    }))

    expect (statuses[0], listed(lena, id)[0].tester_count) is (200, 4) | (400, 2)
  })
}

test "a withdrawal takes the figures off just the lines that counted that tester" with scenarios {
  play(() => {
    (lena, id) = finished_by(case_of_two[..2])
    close_and_reopen(lena, id)

    // Ed has finished by the second closing, but is only counted at the third.
    finish(id, case_of_two[2..] + second_four[..1])
    close_and_reopen(lena, id)
    finish(id, second_four[1..])
    set_open(lena, id, false)
    if each(false, true) { set_open(lena, id, true) }
    lines = listed(lena, id)
    expect lines.map(it => margins(it)) == [["1.87", "1.48"], ["1.08", "2.41"], []]

    signed_in("ed").send(Server.sessions.withdraw(id))
    third = ClosingLine { ..lines[0], outcome: :withheld }
    expect listed(lena, id) == [third, lines[1], lines[2]]

    signed_in("ann").send(Server.sessions.withdraw(id))
    kill()
    start([])
    second = ClosingLine { ..lines[1], outcome: :withheld }
    expect listed(lena, id) == [third, second, lines[2]] and lines[2].outcome is :no_verdict
  })
}

test "someone who withdrew before a closing isn't in it, and costs it nothing" with scenarios {
  play(() => {
    (lena, id) = finished_by(case_of_two + [("ed", "45", "54")])
    signed_in("ann").send(Server.sessions.withdraw(id))
    set_open(lena, id, false)
    expect listed(lena, id).map(it => margins(it)) == [["4.30", "1.08"]]
  })
}

test "only the lead gets the lines, and after a handover, only the successor" with scenarios {
  play(() => {
    (lena, id) = finished_by(case_of_two)
    (admin, (noor, noor_id)) = (signed_in("admin"), invited("noor", :lead))
    set_open(lena, id, false)
    (lines, asking) = (listed(lena, id), Server.closings.of_study(id))
    expect lines.size == 1
    expect anonymous().send(asking) fails e and e.kind is :signed_out
    expect signed_in("ann").send(asking) fails e and e.kind is :forbidden
    for other in [copy noor, copy admin] {
      expect other.send(asking) fails e and e.kind is :not_found
    }

    lena_id = id_of(admin, "lena")
    admin.send(Server.people.set_role(lena_id, :tester))
    expect lena.send(asking) fails e and e.kind is :forbidden
    admin.send(Server.handovers.hand_over(id, Seen.of(lena_id), noor_id))
    admin.send(Server.people.set_role(lena_id, :lead))
    expect listed(noor, id) == lines
    expect lena.send(asking) fails e and e.kind is :not_found
  })
}
