// How a tester withdraws, and how a lead withdraws one. What that does to the results, the closings
// and the CSV files is tested with each of those.
import calls { Seen }
import tasks
import test_tabs { BrowserTab, css, TabStorageArea }
import server/scenarios { TestClient, becomes_true, wait }
import ./account
import ./helpers/accounts { joined, signed_in, usual_password }
import ./helpers/leads { opened, row_of, sample_plan, set_open }
import ./helpers/samples { case_of_two, finished_by, study_under_way }
import ./helpers/testers {
  confirm_withdrawal, enrolled, fair, order_of, rate, tablet_in_use, withdraw,
}
import ./helpers/timing { race }
import ./main { play }
import ./progress
import ./results
import ./sessions

// ## Withdrawing yourself

test "someone who withdraws frees their order, and a finisher doesn't" with scenarios {
  play(() => {
    (_, id) = opened()
    (ann, bo, _) = (enrolled("ann", id), enrolled("bo", id), enrolled("cy", id))
    rate(ann, id, [(4, 4), (4, 4), (4, 4)])
    withdraw(bo, id)
    expect ["di", "ed", "flo"].map(name => order_of(enrolled(name, id), id))
      == ["BCA", "ABC", "BCA"]
  })
}

test "withdrawing is final, even from a closed study that then reopens" with scenarios {
  play(() => {
    (lena, id) = opened()
    (ann, bo) = (enrolled("ann", id), enrolled("bo", id))
    for _ in 0..2 { withdraw(ann, id) }
    expect ann.send(Server.sessions.join(id)) fails e
      and e.message.contains("only join a study once")
    expect ann.send(Server.sessions.submit(id, 0, fair)) fails e
      and e.message.contains("no longer in this study")

    set_open(lena, id, false)
    withdraw(bo, id)
    expect withdraw(joined("cy"), id) fails e and e.kind is :forbidden
    set_open(lena, id, true)
    expect bo.send(Server.sessions.submit(id, 0, fair)) fails e
      and e.message.contains("no longer in this study")
  })
}

test "when a counted finisher withdraws, the next in their order is counted" with scenarios {
  play(() => {
    (lena, id) = study_under_way()
    expect row_of(lena, id, "ann").standing is :waiting
    withdraw(signed_in("di"), id)
    expect row_of(lena, id, "ann").standing is :counted
  })
}

test "a tester is asked before they withdraw" with scenarios, test_tabs {
  play(() => {
    (_, id) = opened()
    tab = enrolled("ann", id).open_tab("/take-part/{id}")
    tab.click("Withdraw from this study")
    tab.click("Cancel")
    expect tab.is_visible("Try Aurora")
    tab.click("Withdraw from this study")
    confirm_withdrawal(tab)
    expect tab.is_visible("You're no longer in this study, and your answers aren't used.")
    expect not tab.is_visible("Try Aurora")
  })
}

test "the screens say that a tester can withdraw from a closed study, and let them"
    with scenarios, test_tabs {
  play(() => {
    (lena, id) = opened()
    ann = joined("ann")
    tab = ann.open_tab("/take-part/{id}")
    expect tab.is_visible("You can withdraw at any time, even after the study has closed.")
    tab.click("Join this study")
    if each(true, false) { rate(ann, id, [(4, 4), (4, 4), (4, 4)]) }
    set_open(lena, id, false)
    expect lena.open_tab("/studies/{id}").has_text(css("main"), "Testers can still withdraw.")

    tab.reload()
    expect tab.has_text(css("main"), "The study is closed, but you can still withdraw.")
    tab.click("Withdraw from this study")
    confirm_withdrawal(tab)
    expect tab.is_visible("You're no longer in this study, and your answers aren't used.")
  })
}

// ## It takes your password

fn expect_four_testers_and_their_closing(lena: TestClient, id: Str) {
  expect lena.send(Server.results.of_study(id, :balanced)).tester_count == 4
  expect lena.open_tab("/studies/{id}/results").texts(css("#closings .findings p"))[0]
    == "Sharpness Clear best: Aurora Margin 1.08"
}

test "whoever picks up a finisher's tablet can't withdraw them, and they themselves can"
    with scenarios, test_tabs {
  play(() => {
    (lena, id) = finished_by(case_of_two)
    set_open(lena, id, false)
    signed_in("bo").send(Server.account.change_password(usual_password, "bos-own-password"))
    ann = signed_in("ann")
    tablet = ann.open_tab("/take-part/{id}")
    tablet.click("Withdraw from this study")
    expect tablet.name_of(css("dialog")) == "Withdraw ann from this study?"
    tablet.click("Withdraw")
    expect tablet.texts(css("dialog .field-error")) == ["This is required."]
    for guess in ["a-wrong-one", "bos-own-password"] {
      confirm_withdrawal(tablet, guess)
      expect tablet.texts(css("dialog .field-error")) == ["That isn't your password."]
    }

    refusal = ann.post("/_calls/sessions/withdraw", `{"study_id": "` + id + `"}`)
    expect refusal.status() == 400 and refusal.text_at("message") == "password: is needed"
    expect_four_testers_and_their_closing(lena, id)

    confirm_withdrawal(tablet)
    expect tablet.is_visible("You're no longer in this study, and your answers aren't used.")
    expect tablet.count(css("dialog")) == 0
    expect lena.send(Server.results.of_study(id, :balanced)).tester_count == 2
    expect lena.open_tab("/studies/{id}/results").texts(css("#closings .findings p"))
      == ["No longer shown, because a tester in this comparison has since withdrawn."]
  })
}

test "withdrawing takes the password at every stage, in an open study or a closed one"
    with scenarios {
  play(() => {
    (lena, id) = opened(sample_plan(["Aurora", "Borealis"]))
    zoe = enrolled("Zoe", id)
    rate(zoe, id, List.filled(each(0, 1, 2), (4, 4)))
    set_open(lena, id, each(true, false))
    before = row_of(lena, id, "Zoe")
    for guess in ["", "A-password", "a-passwor"] {
      expect zoe.send(Server.sessions.withdraw(id, guess)) fails e
        and e.message == "That isn't your password."
    }

    expect row_of(lena, id, "Zoe") == before
    withdraw(zoe, id)
    expect row_of(lena, id, "Zoe").standing is :withdrawn
  })
}

test "guesses are slowed, even from several devices at once, and the tester can still withdraw"
    with scenarios {
  play(() => {
    (lena, id) = opened()
    zoe = enrolled("Zoe", id)
    devices = List.filled_by(3, _ => signed_in("Zoe"))
    replies = simulate(only: [], () => tasks.map_index(30, i => {
      devices[i % 3].post_call(Server.sessions.withdraw(id, "guess-number-{i}"))
    }))

    expect replies.count(it => it.contains("That isn't your password.")) == 5
    expect replies.count(it => it.contains("too many attempts")) == 25
    expect row_of(lena, id, "Zoe").standing is :testing

    wait(30s)
    withdraw(zoe, id)
    expect row_of(lena, id, "Zoe").standing is :withdrawn
  })
}

fn stored_on(tablet: BrowserTab) -> Text {
  TabStorageArea.all
    .flat_map(
      area => tablet.stored_keys(area).map(key => "{key} {tablet.stored(area, key) else ""}")
    )
    .join("\n")
}

type Abandoning = cancel | escape | reload | sent_offline

test "a password that was typed to withdraw doesn't stay on the tablet" with scenarios, test_tabs {
  play(() => {
    (lena, id) = opened()
    tablet = tablet_in_use(enrolled("Zoe", id), id)
    tablet.click("Withdraw from this study")
    tablet.type("Your password", usual_password)
    wait(2s)
    expect stored_on(tablet).contains("Dizzy") and not stored_on(tablet).contains(usual_password)
    match each(Abandoning.all) {
      :cancel => tablet.click("Cancel")
      :escape => tablet.press("escape")
      :reload => tablet.reload()
      :sent_offline => {
        tablet.set_network(:offline)
        tablet.click("Withdraw")
        wait(5s)
        expect not stored_on(tablet).contains(usual_password)
        wait(1m)
        tablet.set_network(:ok)
        tablet.click("Cancel")
      }
    }

    wait(10s)
    tablet.click("Withdraw from this study")
    expect tablet.value("Your password") == "" and not tablet.screen().contains(usual_password)
    expect not stored_on(tablet).contains(usual_password)
    expect row_of(lena, id, "Zoe").standing is :testing
  })
}

// ## Being withdrawn by the lead

test "only the lead withdraws a tester, and not one who has finished or moved on" with scenarios {
  play(() => {
    (lena, id) = study_under_way()
    (bo, ed) = (row_of(lena, id, "bo"), row_of(lena, id, "ed"))
    expect ed.may_withdraw and not bo.may_withdraw
    expect lena.send(Server.progress.withdraw_tester(id, bo.user_id, Seen.of(3))) fails e
      and e.message.contains("They've finished")
    expect lena.send(Server.progress.withdraw_tester(id, ed.user_id, Seen.of(0))) fails e
      and e.code == "changed_elsewhere"

    withdrawing = Server.progress.withdraw_tester(id, ed.user_id, Seen.of(1))
    expect signed_in("bo").send(withdrawing) fails e and e.kind is :forbidden
    expect signed_in("admin").send(withdrawing) fails e and e.kind is :not_found
    set_open(lena, id, false)
    expect lena.send(withdrawing) fails e and e.message == "This study is closed."
    set_open(lena, id, true)
    lena.send(withdrawing)
    expect order_of(enrolled("gus", id), id) == "BCA"
  })
}

test "if the lead withdraws a tester just as they finish, only one of the two happens"
    with scenarios {
  play(() => {
    (lena, id) = opened()
    ann = enrolled("ann", id)
    rate(ann, id, [(4, 4), (4, 4)])
    withdrawing = Server.progress.withdraw_tester(id, row_of(lena, id, "ann").user_id, Seen.of(2))
    finishing = Server.sessions.submit(id, 2, fair)
    statuses = race(() => ann.post_call(finishing), () => lena.post_call(withdrawing))
    after = row_of(lena, id, "ann")
    expect (statuses, after.answered, after.standing) is ((200, 403), 3, :waiting)
      | ((400, 200), 2, :withdrawn)
  })
}

// ## From a lead's screen that has been open for a while

const answered_again = "They've answered again, so they haven't been withdrawn."

fn row_says(tab: BrowserTab, name: Str, text: Str) -> Bool {
  tab.texts(css("tbody tr")).any(it => it.starts_with(name) and it.contains(text))
}

test "a lead's first Withdraw works, unless the tester answers while the question is open"
    with scenarios, test_tabs {
  set_time_limit(2m)
  play(() => {
    (lena, id) = opened()
    ann = enrolled("ann", id)
    tab = lena.open_tab("/studies/{id}")
    rate(ann, id, [(4, 4)])
    expect becomes_true(5s, () => row_says(tab, "ann", "1 of 3"))
    wait(each(1s, 1h))
    tab.click("Withdraw ann")
    tab.click("Withdraw tester")
    expect row_says(tab, "ann", "Withdrawn")

    bo = enrolled("bo", id)
    rate(bo, id, [(4, 4)])
    wait(3s)
    expect row_says(tab, "bo", "1 of 3")
    tab.click("Withdraw bo")
    rate(bo, id, [(4, 4)])
    expect becomes_true(5s, () => row_says(tab, "bo", "2 of 3"))
    tab.click("Withdraw tester")
    expect tab.has_text(css("#notices"), answered_again)
    expect row_of(lena, id, "bo").standing is :testing

    wait(1s)
    tab.click("Withdraw bo")
    tab.click("Withdraw tester")
    expect row_says(tab, "bo", "Withdrawn") and not tab.screen().contains(answered_again)
  })
}

type Answers = Int where 0 <= it <= 2

// How many trials Zoe answers at each point.
data Timing {
  before_opening: Answers,
  while_open: Answers,
  unheard: Answers,
  while_asking: Answers,
}

test "a lead's Withdraw is refused just if the tester has an answer that its row didn't show" (
  timing: Timing,
  is_long_after: Bool,
) with scenarios, test_tabs {
  set_time_limit(5m)
  play(() => {
    (lena, id) = opened(sample_plan(["A", "B", "C", "D", "E", "F", "G", "H"]))
    (zoe, _) = (enrolled("zoe", id), enrolled("bo", id))
    rate(zoe, id, List.filled(timing.before_opening, (4, 4)))
    tab = lena.open_tab("/studies/{id}")
    rate(zoe, id, List.filled(timing.while_open, (4, 4)))
    wait(if is_long_after { 11m } else { 3s })
    if timing.unheard > 0 { tab.set_network(:offline) }
    rate(zoe, id, List.filled(timing.unheard, (4, 4)))

    shown = timing.before_opening + timing.while_open
    expect row_says(tab, "zoe", "{shown} of 8")
    tab.click("Withdraw zoe")
    tab.set_network(:ok)
    rate(zoe, id, List.filled(timing.while_asking, (4, 4)))
    rate(signed_in("bo"), id, [(4, 4)])
    wait(3s)
    tab.click("Withdraw tester")

    after = row_of(lena, id, "zoe")
    expect (after.standing is :withdrawn) == (after.answered == shown)
    expect tab.screen().contains(answered_again) == (shown < after.answered < 8)
    expect tab.screen().contains("They've finished") == (after.answered == 8)
  })
}

test "the question is about the same tester after their row has left the table's page"
    with scenarios, test_tabs {
  play(() => {
    (lena, id) = opened()
    for i in 0..24 { _ = enrolled("tester{i}", id) }
    _ = enrolled("zoe", id)
    tab = lena.open_tab("/studies/{id}")
    tab.click("Withdraw zoe")
    _ = enrolled("ann", id)
    expect becomes_true(5s, () => not row_says(tab, "zoe", ""))
    tab.click("Withdraw tester")
    rows = lena.send(Server.progress.of_study(id)).testers
    expect rows.filter(it => it.standing is :withdrawn).map(it => it.name) == ["zoe"]
  })
}
