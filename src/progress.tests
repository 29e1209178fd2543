import test_tabs { BrowserTab, css }
import server/scenarios { becomes_true, wait }
import ./helpers/accounts { disable, joined, signed_in }
import ./helpers/leads {
  downloaded, opened, plan_of_four, row_of, sample_plan, send_away, set_open,
}
import ./helpers/samples { study_under_way }
import ./helpers/testers { enrolled, fair, order_of, rate, withdraw }
import ./helpers/timing { race }
import ./main { play }
import ./sessions
import ./tester { in_order }

test "an order that has met the goal still needs to catch up with one that's ahead" {
  entries =
    [0, 0, 0, 1].map(order => Entry { user_id: "", tester: in_order(order, finish_place: 1) })

  expect order_rows(entries, 3, 1).map(it => it.needed) == [0, 2, 3]
  expect order_rows(entries, 3, 5).map(it => it.needed) == [2, 4, 5]
}

test "when a counted finisher withdraws, the next in their order is counted" with scenarios {
  play(() => {
    (lena, id) = study_under_way()
    expect row_of(lena, id, "ann").standing is :waiting
    withdraw(signed_in("di"), id)
    expect row_of(lena, id, "ann").standing is :counted
  })
}

test "only the lead withdraws a tester, and not one who has finished or moved on" with scenarios {
  play(() => {
    (lena, id) = study_under_way()
    (bo, ed) = (row_of(lena, id, "bo"), row_of(lena, id, "ed"))
    expect ed.may_withdraw and not bo.may_withdraw
    expect lena.send(Server.progress.withdraw_tester(id, bo.user_id, Seen.of(3))) fails e
      and e.message.contains("They've finished")
    expect lena.send(Server.progress.withdraw_tester(id, ed.user_id, Seen.of(0))) fails e
      and e.code == "changed_elsewhere"

    withdrawing = Server.progress.withdraw_tester(id, ed.user_id, Seen.of(1))
    expect signed_in("bo").send(withdrawing) fails e and e.kind is :forbidden
    expect signed_in("admin").send(withdrawing) fails e and e.kind is :not_found
    set_open(lena, id, false)
    expect lena.send(withdrawing) fails e and e.message == "This study is closed."
    set_open(lena, id, true)
    lena.send(withdrawing)
    expect order_of(enrolled("gus", id), id) == "BCA"
  })
}

// ## Acting at the same time

test "if the lead withdraws a tester just as they finish, only one of the two happens"
    with scenarios {
  play(() => {
    (lena, id) = opened()
    ann = enrolled("ann", id)
    rate(ann, id, [(4, 4), (4, 4)])
    withdrawing = Server.progress.withdraw_tester(id, row_of(lena, id, "ann").user_id, Seen.of(2))
    finishing = Server.sessions.submit(id, 2, fair)
    statuses = race(() => ann.post_call(finishing), () => lena.post_call(withdrawing))
    after = row_of(lena, id, "ann")
    expect (statuses, after.answered, after.standing) is ((200, 403), 3, :waiting)
      | ((400, 200), 2, :withdrawn)
  })
}

// ## Through the page

test "the lead sees the totals, what each order needs, and where each tester is"
    with scenarios, test_tabs {
  play(() => {
    (lena, _) = study_under_way()
    tab = lena.open_tab("/")
    expect tab.is_visible("3 of 6 in the balanced comparison")
    tab.click("Optics")
    expect tab.texts(css(".stats dd")) == ["3", "The goal is 6", "4", "1", "1"]
    expect tab.texts(css("#next-step"))
      == ["Orders 2 and 3 each need a finisher before the balanced comparison can grow."]
    expect tab.texts(css("#orders li")) == [
      "Order 1 A B C 2 finished · 0 testing Complete",
      "Order 2 B C A 1 finished · 1 testing Needs 1 finisher",
      "Order 3 C A B 1 finished · 0 testing Needs 1 finisher",
    ]
    expect ["i", ".finished", ".testing"].map(seat => tab.count(css(".seats {seat}"))) == [6, 4, 1]
    expect tab.texts(css(".legend li")) == ["A Aurora", "B Borealis", "C Corona"]
    expect tab.texts(css("tbody tr")) == [
      "ann 1 3 of 3 Waiting for other orders now",
      "bo 2 3 of 3 Counted now",
      "cy 3 3 of 3 Withdrawn now",
      "di 1 3 of 3 Counted now",
      "ed 2 1 of 3 Testing headset C now Withdraw",
      "flo 3 3 of 3 Counted now",
    ]

    tab.click("Withdraw ed")
    tab.click("Cancel")
    expect tab.count(css("dialog")) == 0 and tab.is_visible("Testing headset C")
    wait(1s)
    tab.click("Withdraw ed")
    tab.click("Withdraw tester")
    expect tab.texts(css(".stats dd")) == ["3", "The goal is 6", "4", "0", "2"]
  })
}

test "the lead is told to hand over the headset that the tester's form asks about"
    with scenarios, test_tabs {
  play(() => {
    (lena, id) = opened(plan_of_four())
    ann = enrolled("ann", id)
    (lenas_tab, anns_tab) = (lena.open_tab("/studies/{id}"), ann.open_tab("/take-part/{id}"))
    for name in ["Aurora", "Borealis", "Dawn", "Corona"] {
      expect becomes_true(5s, () => anns_tab.is_visible("Try {name}"))
      expect becomes_true(5s, () => lenas_tab.is_visible("Testing headset {name[..1]}"))
      rate(ann, id, [(4, 4)])
    }
  })
}

test "the lead's screen follows the testers until the goal is met" with scenarios, test_tabs {
  play(() => {
    (lena, id) = study_under_way()
    tab = lena.open_tab("/studies/{id}")
    rate(signed_in("ed"), id, [(4, 4), (4, 4)])
    expect becomes_true(5s, () => tab.has_text(css("#next-step"), "Order 3 needs a finisher"))
    rate(enrolled("gus", id), id, [(4, 4), (4, 4), (4, 4)])
    expect becomes_true(5s, () => tab.has_text(css("#next-step"), "Every order has met the goal"))
  })
}

test "an order that's short of the goal isn't named while others are further behind"
    with scenarios, test_tabs {
  play(() => {
    (lena, id) = opened()
    rate(enrolled("ann", id), id, [(4, 4), (4, 4), (4, 4)])
    tab = lena.open_tab("/studies/{id}")
    expect tab.has_text(css("#next-step"), "Orders 2 and 3 each need a finisher")
    expect tab.texts(css(".need")) == ["Needs 1 finisher", "Needs 2 finishers", "Needs 2 finishers"]
  })
}

test "a tester who is disabled keeps their order, and a finisher who is stays counted"
    with scenarios, test_tabs {
  play(() => {
    ((lena, id), admin) = (opened(sample_plan(["Aurora", "Borealis"])), signed_in("admin"))
    rate(enrolled("ann", id), id, [(4, 4), (4, 4)])
    rate(enrolled("bo", id), id, [(4, 4)])
    disable(admin, "bo")
    expect order_of(enrolled("cy", id), id) == "AB"

    disable(admin, "ann")
    send_away(lena, id, "bo", answered: 1)
    di = enrolled("di", id)
    expect order_of(di, id) == "BA"
    rate(di, id, [(4, 4), (4, 4)])
    expect lena.open_tab("/studies/{id}").texts(css("tbody tr")) == [
      "ann 1 2 of 2 Counted now",
      "bo 2 1 of 2 Withdrawn now",
      "cy 1 0 of 2 Testing headset A now Withdraw",
      "di 2 2 of 2 Counted now",
    ]
  })
}

test "two testers with the same name are two rows, and two numbers in the file of answers"
    with scenarios, test_tabs {
  play(() => {
    (lena, id) = opened(sample_plan(["Aurora", "Borealis"]))
    for name in ["sam", "samuel"] {
      sam = joined(name, shown_as: "Sam Lee")
      sam.send(Server.sessions.join(id))
      rate(sam, id, [(4, 4), (4, 4)])
    }

    expect lena.open_tab("/studies/{id}").texts(css("tbody tr")).sorted()
      == ["Sam Lee 1 2 of 2 Counted now", "Sam Lee 2 2 of 2 Counted now"]
    expect downloaded(lena, id).map(it => "{it.tester} {it.name}")
      == ["1 Sam Lee", "1 Sam Lee", "2 Sam Lee", "2 Sam Lee"]
  })
}

test "a study with no testers needs every order, and offers its link" with scenarios, test_tabs {
  play(() => {
    (lena, id) = opened()
    tab = lena.open_tab("/studies/{id}")
    expect tab.texts(css("#next-step"))
      == ["Orders 1, 2, and 3 each need a finisher before the balanced comparison can start."]
    expect tab.is_visible("Nobody has joined yet.")
      and tab.has_text(css(".share a"), "/take-part/{id}")
  })
}

test "the prototypes lock if someone joins while they're being edited" with scenarios, test_tabs {
  play(() => {
    (lena, id) = opened()
    tab = lena.open_tab("/studies/{id}")
    tab.click("Setup")
    tab.type("Title", "Lenses")
    tab.type("Prototype A", "Zenith")
    _ = enrolled("ann", id)
    expect becomes_true(5s, () => tab.attribute("Prototype A", "readonly") is not none)
    expect tab.value("Prototype A") == "Aurora" and not tab.is_visible("Delete study")
    tab.press_in("Title", "enter")
    expect tab.texts(css("h1")) == ["Lenses"]
  })
}

// ## Withdrawing from a screen that has been open for a while

const answered_again = "They've answered again, so they haven't been withdrawn."

fn row_says(tab: BrowserTab, name: Str, text: Str) -> Bool {
  tab.texts(css("tbody tr")).any(it => it.starts_with(name) and it.contains(text))
}

test "a lead's first Withdraw works, unless the tester answers while the question is open"
    with scenarios, test_tabs {
  set_time_limit(2m)
  play(() => {
    (lena, id) = opened()
    ann = enrolled("ann", id)
    tab = lena.open_tab("/studies/{id}")
    rate(ann, id, [(4, 4)])
    expect becomes_true(5s, () => row_says(tab, "ann", "1 of 3"))
    wait(each(1s, 1h))
    tab.click("Withdraw ann")
    tab.click("Withdraw tester")
    expect row_says(tab, "ann", "Withdrawn")

    bo = enrolled("bo", id)
    rate(bo, id, [(4, 4)])
    wait(3s)
    expect row_says(tab, "bo", "1 of 3")
    tab.click("Withdraw bo")
    rate(bo, id, [(4, 4)])
    expect becomes_true(5s, () => row_says(tab, "bo", "2 of 3"))
    tab.click("Withdraw tester")
    expect tab.has_text(css("#notices"), answered_again)
    expect row_of(lena, id, "bo").standing is :testing

    wait(1s)
    tab.click("Withdraw bo")
    tab.click("Withdraw tester")
    expect row_says(tab, "bo", "Withdrawn") and not tab.screen().contains(answered_again)
  })
}

type Answers = Int where 0 <= it <= 2

// How many trials Zoe answers at each point.
data Timing {
  before_opening: Answers,
  while_open: Answers,
  unheard: Answers,
  while_asking: Answers,
}

test "a lead's Withdraw is refused just if the tester has an answer that its row didn't show" (
  timing: Timing,
  is_long_after: Bool,
) with scenarios, test_tabs {
  set_time_limit(5m)
  play(() => {
    (lena, id) = opened(sample_plan(["A", "B", "C", "D", "E", "F", "G", "H"]))
    (zoe, _) = (enrolled("zoe", id), enrolled("bo", id))
    rate(zoe, id, List.filled(timing.before_opening, (4, 4)))
    tab = lena.open_tab("/studies/{id}")
    rate(zoe, id, List.filled(timing.while_open, (4, 4)))
    wait(if is_long_after { 11m } else { 3s })
    if timing.unheard > 0 { tab.set_network(:offline) }
    rate(zoe, id, List.filled(timing.unheard, (4, 4)))

    shown = timing.before_opening + timing.while_open
    expect row_says(tab, "zoe", "{shown} of 8")
    tab.click("Withdraw zoe")
    tab.set_network(:ok)
    rate(zoe, id, List.filled(timing.while_asking, (4, 4)))
    rate(signed_in("bo"), id, [(4, 4)])
    wait(3s)
    tab.click("Withdraw tester")

    after = row_of(lena, id, "zoe")
    expect (after.standing is :withdrawn) == (after.answered == shown)
    expect tab.screen().contains(answered_again) == (shown < after.answered < 8)
    expect tab.screen().contains("They've finished") == (after.answered == 8)
  })
}

test "the question is about the same tester after their row has left the table's page"
    with scenarios, test_tabs {
  play(() => {
    (lena, id) = opened()
    for i in 0..24 { _ = enrolled("tester{i}", id) }
    _ = enrolled("zoe", id)
    tab = lena.open_tab("/studies/{id}")
    tab.click("Withdraw zoe")
    _ = enrolled("ann", id)
    expect becomes_true(5s, () => not row_says(tab, "zoe", ""))
    tab.click("Withdraw tester")
    rows = lena.send(Server.progress.of_study(id)).testers
    expect rows.filter(it => it.standing is :withdrawn).map(it => it.name) == ["zoe"]
  })
}
