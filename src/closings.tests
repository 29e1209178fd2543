// The figures here come from the method in README.md, and not from the app.
import tasks
import test_tabs { BrowserTab, css }
import server/scenarios { TestClient, anonymous, kill, start, wait }
import ./helpers/accounts { id_of, invited, signed_in }
import ./helpers/leads {
  change_plan, close_and_reopen, opened, replace_lead, sample_plan, set_open,
}
import ./helpers/samples { case_of_three, case_of_two, finish, finished_by, Finisher }
import ./helpers/testers { rate, withdraw }
import ./helpers/timing { press_while_behind, race }
import ./main { play }
import ./people
import ./sessions
import ./studies

const second_four: List<Finisher> = [
  ("ed", "45", "73"), ("flo", "54", "36"), ("gus", "55", "63"), ("hal", "45", "47"),
]

fn listed(lead: TestClient, id: Str) -> List<ClosingLine> {
  lead.send(Server.closings.of_study(id))
}

fn margins(line: ClosingLine) -> List<Text> {
  :found(findings) = line.outcome else return []
  findings.map(it => it.margin.to_fixed(2))
}

test "a closing has the time at which it was made, and belongs to its own study" with scenarios {
  play(() => {
    (lena, id) = opened()
    other_id = lena.send(Server.studies.create(sample_plan()))
    expect set_open(lena, other_id, false) fails _
    set_open(lena, other_id, true)
    wait(3h)
    before = Clock.now()
    set_open(lena, id, false)
    after = Clock.now()
    wait(3h)
    expect listed(lena, id).map(it => before <= it.at <= after) == [true]
    expect listed(lena, other_id).is_empty()

    set_open(lena, other_id, false)
    lena.send(Server.studies.delete(id))
    expect listed(lena, other_id).map(it => it.number) == [1]
  })
}

test "of several closes at once, only one adds a line" with scenarios {
  play(() => {
    (lena, id) = opened()
    simulate(only: [], () => {
      _ = tasks.map_index(4, _ => lena.post_call(Server.studies.set_open(id, false)))
    })

    expect listed(lena, id).map(it => it.number) == [1]
  })
}

test "a last answer that races a closing is in its line just if it was saved" with scenarios {
  play(() => {
    (lena, id) = finished_by(case_of_two[..3] + [("di", "4", "6")])
    di = signed_in("di")
    last = Server.sessions.submit(id, 1, sessions.Feedback { sharpness: 7, comfort: 5 })
    closing_it = Server.studies.set_open(id, false)
    (answering, _) = race(() => di.post_call(last), () => lena.post_call(closing_it))
    expect (answering, listed(lena, id)[0].tester_count) is (200, 4) | (400, 2)
  })
}

test "a withdrawal takes the figures off just the lines that counted that tester" with scenarios {
  play(() => {
    (lena, id) = finished_by(case_of_two[..2])
    close_and_reopen(lena, id)

    // Ed has finished by the second closing, but is only counted at the third.
    finish(id, case_of_two[2..] + second_four[..1])
    close_and_reopen(lena, id)
    finish(id, second_four[1..])
    set_open(lena, id, false)
    if each(false, true) { set_open(lena, id, true) }
    lines = listed(lena, id)
    expect lines.map(it => margins(it)) == [["1.87", "1.48"], ["1.08", "2.41"], []]

    withdraw(signed_in("ed"), id)
    third = ClosingLine { ..lines[0], outcome: :withheld }
    expect listed(lena, id) == [third, lines[1], lines[2]]

    withdraw(signed_in("ann"), id)
    kill()
    start([])
    second = ClosingLine { ..lines[1], outcome: :withheld }
    expect listed(lena, id) == [third, second, lines[2]] and lines[2].outcome is :no_verdict
  })
}

test "someone who withdrew before a closing isn't in it, and costs it nothing" with scenarios {
  play(() => {
    (lena, id) = finished_by(case_of_two + [("ed", "45", "54")])
    withdraw(signed_in("ann"), id)
    set_open(lena, id, false)
    expect listed(lena, id).map(it => margins(it)) == [["4.30", "1.08"]]
  })
}

test "only the lead gets the lines, and after a handover, only the successor" with scenarios {
  play(() => {
    (lena, id) = finished_by(case_of_two)
    (admin, (noor, noor_id)) = (signed_in("admin"), invited("noor", :lead))
    set_open(lena, id, false)
    (lines, asking) = (listed(lena, id), Server.closings.of_study(id))
    expect lines.size == 1
    expect anonymous().send(asking) fails e and e.kind is :signed_out
    expect signed_in("ann").send(asking) fails e and e.kind is :forbidden
    for other in [copy noor, copy admin] {
      expect other.send(asking) fails e and e.kind is :not_found
    }

    admin.send(Server.people.set_role(id_of(admin, "lena"), :tester))
    expect lena.send(asking) fails e and e.kind is :forbidden
    replace_lead(id, "lena", noor_id)
    expect listed(noor, id) == lines
    expect lena.send(asking) fails e and e.kind is :not_found
  })
}

// ## Through the page

fn cells(tab: BrowserTab, column: Int) -> List<Text> {
  tab.texts(css("#closings tbody td:nth-child({column})"))
}

// Each line's number, goal, testers and verdicts.
fn shown(tab: BrowserTab) -> List<Text> {
  columns = [1, 3, 4, 5].map(it => cells(tab, it))
  List.filled_by(columns[0].size, row => columns.map(it => it[row]).join(" | "))
}

fn times(tab: BrowserTab) -> List<Text> { cells(tab, 2).map(it => it.replace("\u{202f}", " ")) }

fn has_no_list(tab: BrowserTab) -> Bool { not tab.screen().contains("At each closing") }

const first_line = "Closing 1 | 2 | 2 | No verdict"

const second_line = "Closing 2 | 2 | 4 | Sharpness Clear best: Aurora Margin 1.08 "
  + "Comfort No clear best Unbeaten: Aurora and Borealis Margin 2.41"

const third_line = "Closing 3 | 11 | 8 | Sharpness No clear best Unbeaten: Aurora and Borealis "
  + "Margin 1.87 Comfort Clear best: Aurora Margin 1.48 Provisional"

test "a study that's closed three times keeps each line as it was" with scenarios, test_tabs {
  play(() => {
    (lena, id) = finished_by(case_of_two[..3] + [("di", "4", "6")])
    tab = lena.open_tab("/studies/{id}/results")
    expect has_no_list(tab)
    tab.click("Close study")
    expect shown(tab) == [first_line] and times(tab) == ["Mar 1, 2027, 9:00 AM"]

    // This screen hears of the second closing only after it has sent one of its own.
    wait(1h)
    tab.click("Reopen study")
    rate(signed_in("di"), id, [(7, 5)])
    press_while_behind(tab, "Close study", () => {
      set_open(lena, id, false)
      wait(10m)
    })

    expect shown(tab) == [second_line, first_line]
    expect times(tab) == ["Mar 1, 2027, 10:00 AM", "Mar 1, 2027, 9:00 AM"]

    tab.click("Raise the goal to 11")
    tab.click("Reopen study")
    finish(id, second_four)
    wait(2s)
    expect shown(tab) == [second_line, first_line]
    set_open(lena, id, false)
    wait(2s)
    expect shown(tab) == [third_line, second_line, first_line]
    expect tab.has_text(css("#head-to-head"), "Provisional")

    lines = listed(lena, id)
    change_plan(lena, id, it => { it.goal = 4 })
    wait(2s)
    expect not tab.has_text(css("#head-to-head"), "Provisional")
    expect shown(tab) == [third_line, second_line, first_line]

    kill()
    start([])
    tab.reload()
    expect shown(tab) == [third_line, second_line, first_line] and listed(lena, id) == lines
  })
}

test "three prototypes' provisional closing is listed in the balanced view alone"
    with scenarios, test_tabs {
  play(() => {
    (lena, id) = finished_by(case_of_three[..4])
    tab = lena.open_tab("/studies/{id}/results")
    files = ["", "/verdicts"].map(it => lena.get("/downloads/{id}{it}").body)
    tab.click("Close study")
    expect shown(tab) == [
      "Closing 1 | 2 | 3 | Sharpness Clear best: Aurora Margin 1.80 "
        + "Comfort No clear best Unbeaten: Aurora, Borealis, and Corona Margin 6.25 Provisional",
    ]
    expect tab.texts(css("main h2"))[..3] == ["Head to head", "At each closing", "By prototype"]
    expect ["", "/verdicts"].map(it => lena.get("/downloads/{id}{it}").body) == files
    tab.click("All answers")
    expect has_no_list(tab)
  })
}

test "of 12 closings with no testers, the latest 10 are listed, and the study can be deleted"
    with scenarios, test_tabs {
  play(() => {
    (lena, id) = opened()
    for _ in 0..12 { close_and_reopen(lena, id) }
    tab = lena.open_tab("/studies/{id}/results")
    expect shown(tab) == List.filled_by(10, i => "Closing {12 - i} | 2 | 0 | No verdict")
    tab.click("Setup")
    tab.click("Delete study")
    tab.click("Delete")
    expect lena.send(Server.studies.mine()).is_empty()
  })
}

test "a line says why its figures are gone, as soon as one of its testers withdraws"
    with scenarios, test_tabs {
  play(() => {
    (lena, id) = finished_by(case_of_three[..3])
    tab = lena.open_tab("/studies/{id}/results")
    tab.click("Close study")
    withdraw(signed_in("bo"), id)
    wait(2s)
    expect shown(tab) == [
      "Closing 1 | 2 | 3 | No longer shown, because a tester in this comparison has since "
        + "withdrawn. Provisional",
    ]
  })
}
