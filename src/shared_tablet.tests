// A lab's tablet is passed around, and people put it down without signing out.
import tasks
import test_tabs { BrowserTab, css, TabStorageArea }
import server/scenarios { TestClient, wait }
import ./account
import ./helpers/accounts { sign_in_by_form, signed_in, usual_password }
import ./helpers/leads { opened, row_of, sample_plan, send_away, set_open }
import ./helpers/samples { case_of_two, finished_by }
import ./helpers/testers { choose, confirm_withdrawal, enrolled, rate, withdraw }
import ./main { play }
import ./results
import ./sessions { Feedback }

test "whoever picks up a finisher's tablet doesn't see their answers" with scenarios, test_tabs {
  play(() => {
    (_, id) = opened(sample_plan(["Aurora", "Borealis"]))
    tablet = enrolled("Zoe", id).open_tab("/take-part/{id}")
    choose(tablet, 6, 2)
    tablet.click("Save and go on")
    choose(tablet, 5, 3)
    tablet.type(css("textarea"), "Glare")
    tablet.click("Save and finish")
    for _ in 0..2 {
      expect tablet.is_visible("That's every headset. Thank you!")
      expect tablet.texts(css("#own-order li")) == ["A 1. Aurora", "B 2. Borealis"]
      expect tablet.texts(css("main button.primary")) == ["Sign out"]
      tablet.reload()
    }

    tablet.click("Show my answers")
    expect tablet.texts(css("#own-order li"))
      == ["A 1. Aurora Sharpness 6 · Comfort 2", "B 2. Borealis Glare Sharpness 5 · Comfort 3"]
    tablet.reload()
    expect tablet.texts(css("#own-order li")) == ["A 1. Aurora", "B 2. Borealis"]
  })
}

test "a finisher who signs out leaves the study ready for the next tester"
    with scenarios, test_tabs {
  play(() => {
    (_, id) = opened()
    (zoe, _) = (enrolled("Zoe", id), enrolled("bo", id))
    rate(zoe, id, [(6, 2), (6, 2), (6, 2)])
    tablet = zoe.open_tab("/take-part/{id}")
    tablet.click(css("main button.primary"))
    expect zoe.send(Server.sessions.one(id)) fails e and e.kind is :signed_out
    sign_in_by_form(tablet, "bo")
    expect tablet.has_text(css("main form"), "Answering as bo")
  })
}

test "each trial's form names who is answering" with scenarios, test_tabs {
  play(() => {
    (_, id) = opened()
    tablet = enrolled("Zoe", id).open_tab("/take-part/{id}")
    for button in ["Save and go on", "Save and go on", "Save and finish"] {
      expect tablet.has_text(css("main form"), "Answering as Zoe")
      choose(tablet, 4, 4)
      tablet.click(button)
    }
  })
}

// The ways in which a tester comes to have no trial due.
type Ending = finished | withdrew | was_withdrawn | closed

fn bring_about(ending: Ending, lena: TestClient, zoe: TestClient, id: Str) {
  match ending {
    :finished => rate(zoe, id, [(4, 4), (4, 4)])
    :withdrew => withdraw(zoe, id)
    :was_withdrawn => send_away(lena, id, "Zoe", answered: 1)
    :closed => set_open(lena, id, false)
  }

  wait(3s)
}

// Zoe has saved an answer for her first trial, and filled in the second's form without sending it.
fn tablet_in_use(zoe: TestClient, id: Str) -> BrowserTab {
  zoe.send(Server.sessions.submit(id, 0, Feedback { sharpness: 6, comfort: 2, comment: "Glare" }))
  tablet = zoe.open_tab("/take-part/{id}")
  choose(tablet, 5, 3)
  tablet.type(css("textarea"), "Dizzy")
  wait(2s)
  tablet
}

fn answers_on(tablet: BrowserTab) -> List<Text> {
  screen = tablet.screen()
  entered: List<Text> = ["Sharpness 6", "Comfort 2", "Glare", "Sharpness 5", "Comfort 3", "Dizzy"]
  entered.filter(it => screen.contains(it))
}

test "with no trial due, nothing that a tester entered shows until they ask"
    with scenarios, test_tabs {
  play(() => {
    (lena, id) = opened()
    zoe = enrolled("Zoe", id)
    tablet = tablet_in_use(zoe, id)
    bring_about(each(Ending.all), lena, zoe, id)
    expect answers_on(tablet).is_empty()
      and tablet.texts(css("main button.primary")) == ["Sign out"]

    tablet.click("Show my answers")
    expect answers_on(tablet).size == 6
    tablet.click("Hide my answers")
    expect answers_on(tablet).is_empty()

    tablet.click("Show my answers")
    tablet.click("Studies")
    expect answers_on(tablet).is_empty()
    tablet.back()
    expect answers_on(tablet).is_empty()

    tablet.click("Show my answers")
    tablet.reload()
    expect answers_on(tablet).is_empty()
  })
}

test "withdrawing at the tablet hides what was shown, and what was never sent"
    with scenarios, test_tabs {
  play(() => {
    (lena, id) = opened()
    zoe = enrolled("Zoe", id)
    tablet = tablet_in_use(zoe, id)
    if each(true, false) {
      bring_about(:finished, lena, zoe, id)
      tablet.click("Show my answers")
    }

    tablet.click("Withdraw from this study")
    confirm_withdrawal(tablet)
    expect tablet.is_visible("Show my answers") and answers_on(tablet).is_empty()
  })
}

test "answers that were shown during one pause are hidden at the next" with scenarios, test_tabs {
  play(() => {
    (lena, id) = opened()
    zoe = enrolled("Zoe", id)
    tablet = tablet_in_use(zoe, id)
    bring_about(:closed, lena, zoe, id)
    tablet.click("Show my answers")
    set_open(lena, id, true)
    wait(3s)
    expect tablet.is_visible("Glare") and not tablet.is_visible("Show my answers")

    bring_about(each(Ending.all), lena, zoe, id)
    expect answers_on(tablet).is_empty()
  })
}

test "a form that's refused because it came too late doesn't stay on the screen"
    with scenarios, test_tabs {
  play(() => {
    (lena, id) = opened()
    zoe = enrolled("Zoe", id)
    tablet = tablet_in_use(zoe, id)
    tablet.set_network(:late_request(2s))
    tablet.click("Save and go on")
    bring_about(each(Ending.all), lena, zoe, id)
    wait(10s)
    expect answers_on(tablet).is_empty()
  })
}

// ## Withdrawing someone else

fn expect_four_testers_and_their_closing(lena: TestClient, id: Str) {
  expect lena.send(Server.results.of_study(id, :balanced)).tester_count == 4
  expect lena.open_tab("/studies/{id}/results").texts(css("#closings .findings p"))[0]
    == "Sharpness Clear best: Aurora Margin 1.08"
}

test "whoever picks up a finisher's tablet can't withdraw them, and they themselves can"
    with scenarios, test_tabs {
  play(() => {
    (lena, id) = finished_by(case_of_two)
    set_open(lena, id, false)
    signed_in("bo").send(Server.account.change_password(usual_password, "bos-own-password"))
    ann = signed_in("ann")
    tablet = ann.open_tab("/take-part/{id}")
    tablet.click("Withdraw from this study")
    expect tablet.name_of(css("dialog")) == "Withdraw ann from this study?"
    tablet.click("Withdraw")
    expect tablet.texts(css("dialog .field-error")) == ["This is required."]
    for guess in ["a-wrong-one", "bos-own-password"] {
      confirm_withdrawal(tablet, guess)
      expect tablet.texts(css("dialog .field-error")) == ["That isn't your password."]
    }

    refusal = ann.post("/_calls/sessions/withdraw", `{"study_id": "` + id + `"}`)
    expect refusal.status() == 400 and refusal.text_at("message") == "password: is needed"
    expect_four_testers_and_their_closing(lena, id)

    confirm_withdrawal(tablet)
    expect tablet.is_visible("You're no longer in this study, and your answers aren't used.")
    expect tablet.count(css("dialog")) == 0
    expect lena.send(Server.results.of_study(id, :balanced)).tester_count == 2
    expect lena.open_tab("/studies/{id}/results").texts(css("#closings .findings p"))
      == ["No longer shown, because a tester in this comparison has since withdrawn."]
  })
}

test "withdrawing takes the password at every stage, in an open study or a closed one"
    with scenarios {
  play(() => {
    (lena, id) = opened(sample_plan(["Aurora", "Borealis"]))
    zoe = enrolled("Zoe", id)
    rate(zoe, id, List.filled(each(0, 1, 2), (4, 4)))
    set_open(lena, id, each(true, false))
    before = row_of(lena, id, "Zoe")
    for guess in ["", "A-password", "a-passwor"] {
      expect zoe.send(Server.sessions.withdraw(id, guess)) fails e
        and e.message == "That isn't your password."
    }

    expect row_of(lena, id, "Zoe") == before
    withdraw(zoe, id)
    expect row_of(lena, id, "Zoe").standing is :withdrawn
  })
}

test "guesses are slowed, even from several devices at once, and the tester can still withdraw"
    with scenarios {
  play(() => {
    (lena, id) = opened()
    zoe = enrolled("Zoe", id)
    devices = List.filled_by(3, _ => signed_in("Zoe"))
    replies = simulate(only: [], () => tasks.map_index(30, i => {
      devices[i % 3].post_call(Server.sessions.withdraw(id, "guess-number-{i}"))
    }))

    expect replies.count(it => it.contains("That isn't your password.")) == 5
    expect replies.count(it => it.contains("too many attempts")) == 25
    expect row_of(lena, id, "Zoe").standing is :testing

    wait(30s)
    withdraw(zoe, id)
    expect row_of(lena, id, "Zoe").standing is :withdrawn
  })
}

fn stored_on(tablet: BrowserTab) -> Text {
  TabStorageArea.all
    .flat_map(
      area => tablet.stored_keys(area).map(key => "{key} {tablet.stored(area, key) else ""}")
    )
    .join("\n")
}

type Abandoning = cancel | escape | reload | sent_offline

test "a password that was typed to withdraw doesn't stay on the tablet" with scenarios, test_tabs {
  play(() => {
    (lena, id) = opened()
    tablet = tablet_in_use(enrolled("Zoe", id), id)
    tablet.click("Withdraw from this study")
    tablet.type("Your password", usual_password)
    wait(2s)
    expect stored_on(tablet).contains("Dizzy") and not stored_on(tablet).contains(usual_password)
    match each(Abandoning.all) {
      :cancel => tablet.click("Cancel")
      :escape => tablet.press("escape")
      :reload => tablet.reload()
      :sent_offline => {
        tablet.set_network(:offline)
        tablet.click("Withdraw")
        wait(5s)
        expect not stored_on(tablet).contains(usual_password)
        wait(1m)
        tablet.set_network(:ok)
        tablet.click("Cancel")
      }
    }

    wait(10s)
    tablet.click("Withdraw from this study")
    expect tablet.value("Your password") == "" and not tablet.screen().contains(usual_password)
    expect not stored_on(tablet).contains(usual_password)
    expect row_of(lena, id, "Zoe").standing is :testing
  })
}
