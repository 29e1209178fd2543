import test_tabs { css }
import server/scenarios { becomes_true, wait }
import ./helpers/accounts { disable, joined, signed_in }
import ./helpers/leads { downloaded_answers, opened, plan_of_four, sample_plan, send_away }
import ./helpers/samples { study_under_way }
import ./helpers/testers { enrolled, order_of, rate }
import ./main { play }
import ./sessions
import ./tester { in_order }

test "an order that has met the goal still needs to catch up with one that's ahead" {
  entries =
    [0, 0, 0, 1].map(order => Entry { user_id: "", tester: in_order(order, finish_place: 1) })

  expect order_rows(entries, 3, 1).map(it => it.needed) == [0, 2, 3]
  expect order_rows(entries, 3, 5).map(it => it.needed) == [2, 4, 5]
}

// ## Through the page

test "the lead sees the totals, what each order needs, and where each tester is"
    with scenarios, test_tabs {
  play(() => {
    (lena, _) = study_under_way()
    tab = lena.open_tab("/")
    expect tab.is_visible("3 of 6 in the balanced comparison")
    tab.click("Optics")
    expect tab.texts(css(".stats dd")) == ["3", "The goal is 6", "4", "1", "1"]
    expect tab.texts(css("#next-step"))
      == ["Orders 2 and 3 each need a finisher before the balanced comparison can grow."]
    expect tab.texts(css("#orders li")) == [
      "Order 1 A B C 2 finished · 0 testing Complete",
      "Order 2 B C A 1 finished · 1 testing Needs 1 finisher",
      "Order 3 C A B 1 finished · 0 testing Needs 1 finisher",
    ]
    expect ["i", ".finished", ".testing"].map(seat => tab.count(css(".seats {seat}"))) == [6, 4, 1]
    expect tab.texts(css(".legend li")) == ["A Aurora", "B Borealis", "C Corona"]
    expect tab.texts(css("tbody tr")) == [
      "ann 1 3 of 3 Waiting for other orders now",
      "bo 2 3 of 3 Counted now",
      "cy 3 3 of 3 Withdrawn now",
      "di 1 3 of 3 Counted now",
      "ed 2 1 of 3 Testing headset C now Withdraw",
      "flo 3 3 of 3 Counted now",
    ]

    tab.click("Withdraw ed")
    tab.click("Cancel")
    expect tab.count(css("dialog")) == 0 and tab.is_visible("Testing headset C")
    wait(1s)
    tab.click("Withdraw ed")
    tab.click("Withdraw tester")
    expect tab.texts(css(".stats dd")) == ["3", "The goal is 6", "4", "0", "2"]
  })
}

test "the lead is told to hand over the headset that the tester's form asks about"
    with scenarios, test_tabs {
  play(() => {
    (lena, id) = opened(plan_of_four())
    ann = enrolled("ann", id)
    (lenas_tab, anns_tab) = (lena.open_tab("/studies/{id}"), ann.open_tab("/take-part/{id}"))
    for name in ["Aurora", "Borealis", "Dawn", "Corona"] {
      expect becomes_true(5s, () => anns_tab.is_visible("Try {name}"))
      expect becomes_true(5s, () => lenas_tab.is_visible("Testing headset {name[..1]}"))
      rate(ann, id, [(4, 4)])
    }
  })
}

test "the lead's screen follows the testers until the goal is met" with scenarios, test_tabs {
  play(() => {
    (lena, id) = study_under_way()
    tab = lena.open_tab("/studies/{id}")
    rate(signed_in("ed"), id, [(4, 4), (4, 4)])
    expect becomes_true(5s, () => tab.has_text(css("#next-step"), "Order 3 needs a finisher"))
    rate(enrolled("gus", id), id, [(4, 4), (4, 4), (4, 4)])
    expect becomes_true(5s, () => tab.has_text(css("#next-step"), "Every order has met the goal"))
  })
}

test "an order that's short of the goal isn't named while others are further behind"
    with scenarios, test_tabs {
  play(() => {
    (lena, id) = opened()
    rate(enrolled("ann", id), id, [(4, 4), (4, 4), (4, 4)])
    tab = lena.open_tab("/studies/{id}")
    expect tab.has_text(css("#next-step"), "Orders 2 and 3 each need a finisher")
    expect tab.texts(css(".need")) == ["Needs 1 finisher", "Needs 2 finishers", "Needs 2 finishers"]
  })
}

test "a tester who is disabled keeps their order, and a finisher who is stays counted"
    with scenarios, test_tabs {
  play(() => {
    ((lena, id), admin) = (opened(sample_plan(["Aurora", "Borealis"])), signed_in("admin"))
    rate(enrolled("ann", id), id, [(4, 4), (4, 4)])
    rate(enrolled("bo", id), id, [(4, 4)])
    disable(admin, "bo")
    expect order_of(enrolled("cy", id), id) == "AB"

    disable(admin, "ann")
    send_away(lena, id, "bo", answered: 1)
    di = enrolled("di", id)
    expect order_of(di, id) == "BA"
    rate(di, id, [(4, 4), (4, 4)])
    expect lena.open_tab("/studies/{id}").texts(css("tbody tr")) == [
      "ann 1 2 of 2 Counted now",
      "bo 2 1 of 2 Withdrawn now",
      "cy 1 0 of 2 Testing headset A now Withdraw",
      "di 2 2 of 2 Counted now",
    ]
  })
}

test "two testers with the same name are two rows, and two numbers in the file of answers"
    with scenarios, test_tabs {
  play(() => {
    (lena, id) = opened(sample_plan(["Aurora", "Borealis"]))
    for name in ["sam", "samuel"] {
      sam = joined(name, shown_as: "Sam Lee")
      sam.send(Server.sessions.join(id))
      rate(sam, id, [(4, 4), (4, 4)])
    }

    expect lena.open_tab("/studies/{id}").texts(css("tbody tr")).sorted()
      == ["Sam Lee 1 2 of 2 Counted now", "Sam Lee 2 2 of 2 Counted now"]
    expect downloaded_answers(lena, id).map(it => "{it.tester} {it.name}")
      == ["1 Sam Lee", "1 Sam Lee", "2 Sam Lee", "2 Sam Lee"]
  })
}

test "a study with no testers needs every order, and offers its link" with scenarios, test_tabs {
  play(() => {
    (lena, id) = opened()
    tab = lena.open_tab("/studies/{id}")
    expect tab.texts(css("#next-step"))
      == ["Orders 1, 2, and 3 each need a finisher before the balanced comparison can start."]
    expect tab.is_visible("Nobody has joined yet.")
      and tab.has_text(css(".share a"), "/take-part/{id}")
  })
}
