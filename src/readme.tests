// Follows the example in README.md, press by press.
import test_tabs { css, open_tab }
import server/scenarios
import ./helpers/accounts { join_by_form, sign_in_by_form }
import ./helpers/testers { choose }
import ./main { play }

// Each tester's headsets in turn, with the sharpness and the comfort that they give.
const example: List<(Text, List<(Text, Int, Int)>)> = [
  ("Ann", [("A", 7, 6), ("B", 4, 5), ("C", 3, 3)]),
  ("Bo", [("B", 4, 6), ("C", 3, 4), ("A", 5, 2)]),
  ("Cy", [("C", 4, 4), ("A", 6, 5), ("B", 3, 4)]),
]

test "README.md's example goes from a new server to the verdicts that it gives"
    with scenarios, test_tabs {
  play(() => {
    lead = open_tab("/")
    sign_in_by_form(lead, "admin")
    lead.click("New study")
    lead.type("Title", "Optics")
    lead.type("Finishers wanted in each order", "1")
    for (letter, name) in [("A", "Aurora"), ("B", "Borealis"), ("C", "Corona")] {
      lead.type("Prototype {letter}", name)
    }

    lead.click("Create study")
    lead.click("Open to testers")
    link = lead.attribute(css(".share a"), "href") else panic("it's a link")

    tablet = open_tab(link, browser: "private window")
    for (name, trials) in example {
      join_by_form(tablet, name)
      tablet.click("Join this study")
      for i, (letter, sharpness, comfort) in trials {
        expect tablet.is_visible("Try Headset {letter}")
        choose(tablet, sharpness, comfort)
        tablet.click(if i < 2 { "Save and go on" } else { "Save and finish" })
      }

      tablet.click(css("main button", text: "Sign out"))
    }

    lead.click("Results")
    expect lead.texts(css(".headline")) == [
      "Sharpness Clear best: Aurora",
      "Comfort No clear best Unbeaten: Aurora, Borealis, and Corona",
    ]
    expect lead.texts(css("#verdicts-sharpness tbody tr:first-child td"))[1..4]
      == ["Aurora is ahead", "2.33", "1.80"]
    expect lead.texts(css("#verdicts-comfort .verdict"))
      == List.filled(3, Text("Too close to call"))
    expect lead.texts(css("#verdicts-comfort tbody tr:first-child td"))[3] == "6.25"
    expect lead.texts(css("#verdicts-comfort .outlook p"))
      == ["16 finishers in each order should settle what's too close to call."]
  })
}
