// A lab's tablet is passed around, and people put it down without signing out.
import test_tabs { css }
import server/scenarios
import ./main { play }
import ./sessions { choose, enrolled }
import ./studies { opened, sample_plan }

test "whoever picks up a finisher's tablet doesn't see their answers" with scenarios, test_tabs {
  play(() => {
    (_, id) = opened(sample_plan(["Aurora", "Borealis"]))
    tablet = enrolled("Zoe", id).open_tab("/take-part/{id}")
    choose(tablet, 6, 2)
    tablet.click("Save and go on")
    choose(tablet, 5, 3)
    tablet.type(css("textarea"), "Glare")
    tablet.click("Save and finish")
    for _ in 0..2 {
      expect tablet.is_visible("That's every headset. Thank you!")
      expect tablet.texts(css("#own-order li")) == ["A 1. Aurora", "B 2. Borealis"]
      expect tablet.texts(css("main .primary")) == ["Sign out"]
      tablet.reload()
    }

    tablet.click("Show my answers")
    expect tablet.texts(css("#own-order li"))
      == ["A 1. Aurora Sharpness 6 · Comfort 2", "B 2. Borealis Glare Sharpness 5 · Comfort 3"]
    tablet.reload()
    expect tablet.texts(css("#own-order li")) == ["A 1. Aurora", "B 2. Borealis"]
  })
}

test "each trial's form names who is answering" with scenarios, test_tabs {
  play(() => {
    (_, id) = opened()
    tablet = enrolled("Zoe", id).open_tab("/take-part/{id}")
    for button in ["Save and go on", "Save and go on", "Save and finish"] {
      expect tablet.has_text(css("main form"), "Answering as Zoe")
      choose(tablet, 4, 4)
      tablet.click(button)
    }
  })
}
