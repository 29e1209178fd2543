// A lab's tablet is passed around, and people put it down without signing out.
import test_tabs { BrowserTab, css }
import server/scenarios { TestClient, wait }
import ./helpers/accounts { sign_in_by_form }
import ./helpers/leads { opened, sample_plan, send_away, set_open }
import ./helpers/testers { choose, confirm_withdrawal, enrolled, rate, tablet_in_use, withdraw }
import ./main { play }
import ./sessions

test "whoever picks up a finisher's tablet doesn't see their answers" with scenarios, test_tabs {
  play(() => {
    (_, id) = opened(sample_plan(["Aurora", "Borealis"]))
    tablet = enrolled("Zoe", id).open_tab("/take-part/{id}")
    choose(tablet, 6, 2)
    tablet.click("Save and go on")
    choose(tablet, 5, 3)
    tablet.type(css("textarea"), "Glare")
    tablet.click("Save and finish")
    for _ in 0..2 {
      expect tablet.is_visible("That's every headset. Thank you!")
      expect tablet.texts(css("#own-order li")) == ["A 1. Aurora", "B 2. Borealis"]
      expect tablet.texts(css("main button.primary")) == ["Sign out"]
      tablet.reload()
    }

    tablet.click("Show my answers")
    expect tablet.texts(css("#own-order li"))
      == ["A 1. Aurora Sharpness 6 · Comfort 2", "B 2. Borealis Glare Sharpness 5 · Comfort 3"]
    tablet.reload()
    expect tablet.texts(css("#own-order li")) == ["A 1. Aurora", "B 2. Borealis"]
  })
}

test "a finisher who signs out leaves the study ready for the next tester"
    with scenarios, test_tabs {
  play(() => {
    (_, id) = opened()
    (zoe, _) = (enrolled("Zoe", id), enrolled("bo", id))
    rate(zoe, id, [(6, 2), (6, 2), (6, 2)])
    tablet = zoe.open_tab("/take-part/{id}")
    tablet.click(css("main button.primary"))
    expect zoe.send(Server.sessions.one(id)) fails e and e.kind is :signed_out
    sign_in_by_form(tablet, "bo")
    expect tablet.has_text(css("main form"), "Answering as bo")
  })
}

test "each trial's form names who is answering" with scenarios, test_tabs {
  play(() => {
    (_, id) = opened()
    tablet = enrolled("Zoe", id).open_tab("/take-part/{id}")
    for button in ["Save and go on", "Save and go on", "Save and finish"] {
      expect tablet.has_text(css("main form"), "Answering as Zoe")
      choose(tablet, 4, 4)
      tablet.click(button)
    }
  })
}

// The ways in which a tester comes to have no trial due.
type Ending = finished | withdrew | was_withdrawn | closed

fn bring_about(ending: Ending, lena: TestClient, zoe: TestClient, id: Str) {
  match ending {
    :finished => rate(zoe, id, [(4, 4), (4, 4)])
    :withdrew => withdraw(zoe, id)
    :was_withdrawn => send_away(lena, id, "Zoe", answered: 1)
    :closed => set_open(lena, id, false)
  }

  wait(3s)
}

fn answers_on(tablet: BrowserTab) -> List<Text> {
  screen = tablet.screen()
  entered: List<Text> = ["Sharpness 6", "Comfort 2", "Glare", "Sharpness 5", "Comfort 3", "Dizzy"]
  entered.filter(it => screen.contains(it))
}

test "with no trial due, nothing that a tester entered shows until they ask"
    with scenarios, test_tabs {
  play(() => {
    (lena, id) = opened()
    zoe = enrolled("Zoe", id)
    tablet = tablet_in_use(zoe, id)
    bring_about(each(Ending.all), lena, zoe, id)
    expect answers_on(tablet).is_empty()
      and tablet.texts(css("main button.primary")) == ["Sign out"]

    tablet.click("Show my answers")
    expect answers_on(tablet).size == 6
    tablet.click("Hide my answers")
    expect answers_on(tablet).is_empty()

    tablet.click("Show my answers")
    tablet.click("Studies")
    expect answers_on(tablet).is_empty()
    tablet.back()
    expect answers_on(tablet).is_empty()

    tablet.click("Show my answers")
    tablet.reload()
    expect answers_on(tablet).is_empty()
  })
}

test "withdrawing at the tablet hides what was shown, and what was never sent"
    with scenarios, test_tabs {
  play(() => {
    (lena, id) = opened()
    zoe = enrolled("Zoe", id)
    tablet = tablet_in_use(zoe, id)
    if each(true, false) {
      bring_about(:finished, lena, zoe, id)
      tablet.click("Show my answers")
    }

    tablet.click("Withdraw from this study")
    confirm_withdrawal(tablet)
    expect tablet.is_visible("Show my answers") and answers_on(tablet).is_empty()
  })
}

test "answers that were shown during one pause are hidden at the next" with scenarios, test_tabs {
  play(() => {
    (lena, id) = opened()
    zoe = enrolled("Zoe", id)
    tablet = tablet_in_use(zoe, id)
    bring_about(:closed, lena, zoe, id)
    tablet.click("Show my answers")
    set_open(lena, id, true)
    wait(3s)
    expect tablet.is_visible("Glare") and not tablet.is_visible("Show my answers")

    bring_about(each(Ending.all), lena, zoe, id)
    expect answers_on(tablet).is_empty()
  })
}

test "a form that's refused because it came too late doesn't stay on the screen"
    with scenarios, test_tabs {
  play(() => {
    (lena, id) = opened()
    zoe = enrolled("Zoe", id)
    tablet = tablet_in_use(zoe, id)
    tablet.set_network(:late_request(2s))
    tablet.click("Save and go on")
    bring_about(each(Ending.all), lena, zoe, id)
    wait(10s)
    expect answers_on(tablet).is_empty()
  })
}
