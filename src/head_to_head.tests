// The verdicts, as a lead sees them. The figures here come from the method in README.md, and not
// from the app.
import random
import tasks
import test_tabs { BrowserTab, css }
import server/scenarios { wait }
import ../share/scale { Measure, SmallestGap }
import ./helpers/accounts { invited, signed_in }
import ./helpers/leads { change_plan, opened, replace_lead, sample_plan, set_open }
import ./helpers/samples {
  case_of_three, case_of_two, finish, finished_by, study_of_eight, Finisher,
}
import ./helpers/testers { enrolled, rate, withdraw }
import ./helpers/timing { press_while_behind }
import ./main { play }
import ./studies
import ./study { Plan }

fn headlines(tab: BrowserTab) -> List<Text> { tab.texts(css(".headline")) }

// Each row's letters, verdict, gap and margin.
fn pairs(tab: BrowserTab, measure: Measure) -> List<Text> {
  tiles = tab.texts(css("#verdicts-{measure.name} .tile"))
  cells = tab.texts(css("#verdicts-{measure.name} tbody td"))
  List.filled_by(tiles.size / 2, i => {
    "{tiles[2 * i]}{tiles[2 * i + 1]} {cells[5 * i + 1..5 * i + 4].join(" ")}"
  })
}

fn outlook(tab: BrowserTab, measure: Measure) -> Text {
  tab.texts(css("#verdicts-{measure.name} .outlook")).join("")
}

fn wants(rounds: Int) -> Text {
  "{rounds} finishers in each order should settle what's too close to call. Raise the goal to {rounds}"
}

fn has_no_verdict(tab: BrowserTab) -> Bool {
  ["lear best", "is ahead", "Alike", "Too close", "Highest", "Margin", "Provisional", "settle"].all(
    it => not tab.screen().contains(it)
  )
}

test "two prototypes get their verdicts when the fourth tester finishes" with scenarios, test_tabs {
  play(() => {
    (lena, id) = finished_by(case_of_two[..3])
    tab = lena.open_tab("/studies/{id}/results")
    expect has_no_verdict(tab)
    expect tab.has_text(
      css("#head-to-head"),
      "3 testers in the balanced comparison, so 2 finishers in each order",
    )

    finish(id, case_of_two[3..])
    wait(2s)
    expect headlines(tab)
      == ["Sharpness Clear best: Aurora", "Comfort No clear best Unbeaten: Aurora and Borealis"]
    expect pairs(tab, :sharpness) == ["AB Aurora is ahead 3.25 1.08"]
    expect pairs(tab, :comfort) == ["AB Too close to call 0.75 2.41"]
    expect outlook(tab, :sharpness) == "" and outlook(tab, :comfort) == wants(11)
    expect tab.texts(css("#by-prototype strong")) == ["6.50", "5.25", "3.25", "4.50"]
    expect not tab.screen().contains("rovisional") and not tab.screen().contains("Highest")

    tab.click("All answers")
    expect has_no_verdict(tab)
    tab.click("the balanced comparison")
    expect headlines(tab).size == 2
  })
}

test "with no finishers, the screen says what a verdict needs" with scenarios, test_tabs {
  play(() => {
    (lena, id) = opened()
    tab = lena.open_tab("/studies/{id}/results")
    expect has_no_verdict(tab) and tab.has_text(css("#head-to-head"), "so 1 finisher in each order")
  })
}

test "the verdicts follow the balanced comparison as people finish and withdraw"
    with scenarios, test_tabs {
  play(() => {
    (lena, id) = finished_by(case_of_two)
    tab = lena.open_tab("/studies/{id}/results")
    before = tab.screen()
    finish(id, [("ed", "45", "54")])
    wait(2s)
    expect tab.screen() == before

    tab.click("Close study")
    withdraw(signed_in("ann"), id)
    wait(2s)
    expect pairs(tab, :sharpness) == ["AB Too close to call 2.00 4.30"]
    expect pairs(tab, :comfort) == ["AB Too close to call 0.25 1.08"]
    expect outlook(tab, :sharpness) == wants(32) and outlook(tab, :comfort) == wants(4)
    tab.click("Raise the goal to 32")
    setup = lena.send(Server.studies.setup(id))
    expect setup.plan.goal == 32 and setup.status is :closed

    withdraw(signed_in("bo"), id)
    wait(2s)
    expect has_no_verdict(tab)
  })
}

fn expect_the_verdicts_on_three(tab: BrowserTab) {
  expect headlines(tab)
    == ["Sharpness Clear best: Aurora", "Comfort No clear best Unbeaten: Aurora and Borealis"]
  expect pairs(tab, :sharpness)
    == ["AB Aurora is ahead 2.67 0.71", "AC Aurora is ahead 2.83 0.71", "BC Alike 0.17 0.71"]
  expect pairs(tab, :comfort) == [
    "AB Too close to call 0.33 1.25",
    "AC Too close to call 1.00 1.25",
    "BC Borealis is ahead 1.33 1.25",
  ]
  expect outlook(tab, :sharpness) == "" and outlook(tab, :comfort) == wants(9)
}

test "three prototypes' verdicts are provisional until the goal is met" with scenarios, test_tabs {
  play(() => {
    (lena, id) = finished_by(case_of_three[..3])
    tab = lena.open_tab("/studies/{id}/results")
    expect headlines(tab).count(it => it.contains("Provisional")) == 2
    expect tab.texts(css("#head-to-head h3")) == ["Sharpness Provisional", "Comfort Provisional"]
    expect pairs(tab, :sharpness).count(it => it.ends_with(" 1.80")) == 3
    expect pairs(tab, :comfort).count(it => it.ends_with(" 6.25")) == 3

    finish(id, case_of_three[3..])
    wait(2s)
    expect_the_verdicts_on_three(tab)
    expect not tab.screen().contains("rovisional")
    expect tab.texts(css("#by-prototype strong"))
      == ["6.17", "4.50", "3.50", "4.83", "3.33", "3.50"]
  })
}

test "tired third trials and a harsh Ann lower the means, and change no verdict"
    with scenarios, test_tabs {
  play(() => {
    (lena, id) = finished_by([
      ("ann", "631", "541"), ("bo", "434", "641"), ("cy", "462", "453"),
      ("di", "631", "761"), ("ed", "545", "542"), ("flo", "471", "442"),
    ])
    tab = lena.open_tab("/studies/{id}/results")
    expect_the_verdicts_on_three(tab)
    expect tab.texts(css("#by-prototype strong"))
      == ["5.67", "4.00", "3.00", "4.33", "2.83", "3.00"]
  })
}

const only_tiredness: List<Finisher> = [
  ("ann", "753", "753"), ("bo", "753", "753"), ("cy", "753", "753"),
  ("di", "642", "642"), ("ed", "642", "642"), ("flo", "642", "642"),
]

test "tiredness alone makes no winner" with scenarios, test_tabs {
  play(() => {
    smallest_gap: SmallestGap = each(1.0, 0.5)
    verdict = if smallest_gap == 1.0 { "Alike" } else { "Too close to call" }
    (lena, id) = finished_by(only_tiredness, smallest_gap)
    tab = lena.open_tab("/studies/{id}/results")
    expect headlines(tab)
      == Measure.all.map(it => "{it.label} No clear best Unbeaten: Aurora, Borealis, and Corona")
    for measure in Measure.all {
      expect pairs(tab, measure) == ["AB", "AC", "BC"].map(it => "{it} {verdict} 0.00 0.50")
      expect outlook(tab, measure) == if smallest_gap == 1.0 { "" } else { wants(6) }
    }
  })
}

fn percent_at(tab: BrowserTab, selector: Str, attribute: Str) -> F64 {
  text = tab.attribute(css(selector), attribute) else panic("it's drawn")
  text.replace("%", "").to_float() else panic("it's a percentage")
}

test "each drawing has its gap and margin to scale, between zero and the gap that matters"
    with scenarios, test_tabs {
  play(() => {
    (lena, id) = finished_by(case_of_three, 1.5)
    tab = lena.open_tab("/studies/{id}/results")
    for row, gap in [2.67, 2.83, 0.17] {
      chart = "#verdicts-sharpness tbody tr:nth-child({row + 1}) svg"
      zero = percent_at(tab, "{chart} .zero", "x1")
      point = (percent_at(tab, "{chart} .matters", "x1") - zero) / 1.5
      for (part, attribute, expected) in [
        ("circle", "cx", gap),
        (".margin", "x1", gap - 0.71),
        (".margin", "x2", gap + 0.71),
      ] {
        x = percent_at(tab, "{chart} {part}", attribute)
        expect 0.0 < x < 100.0 and ((x - zero) / point).is_near(expected, 0.01)
      }

      expect tab.texts(css("{chart} text")) == ["0", "1.5"]
    }
  })
}

// ## After-effects

const after_effects = "The verdicts allow for position, but not for after-effects. A headset that strains the eyes can lower the next one's scores, and so look better than it is."

fn warning_count(tab: BrowserTab) -> Int { tab.screen().split_text(after_effects).list().size - 1 }

test "a headset that spoils the next trial is still the clear best, but with a warning"
    with scenarios, test_tabs {
  play(() => {
    (lena, id) = finished_by(giving(["53", "55"], 0, 2))
    tab = lena.open_tab("/studies/{id}/results")
    expect warning_count(tab) == 0

    finish(id, giving(["53", "55"], 2, 4))
    expect_of_both_ratings(tab, "AB Aurora is ahead 1.00 0.88", "")
    expect headlines(tab) == ["Sharpness Clear best: Aurora", "Comfort Clear best: Aurora"]
    expect warning_count(tab) == 1

    tab.click("All answers")
    expect warning_count(tab) == 0
  })
}

type Finishers = Int where 0 <= it <= 7

test "whatever the scores, a screen has one warning if it has verdicts, and otherwise none" (
  seed: Int,
  count: Finishers,
  has_three: Bool,
  is_closed: Bool,
) with scenarios, test_tabs {
  set_time_limit(3m)
  play(() => {
    names = ["Aurora", "Borealis", "Corona"][..if has_three { 3 } else { 2 }]
    (lena, id) = opened(sample_plan(names))
    var rng = random.new(seed)
    for i in 0..count {
      ratings = List.filled_by(names.size, _ => (1 + rng.below(7), 1 + rng.below(7)))
      rate(enrolled("tester{i}", id), id, ratings)
    }

    set_open(lena, id, not is_closed)
    tab = lena.open_tab("/studies/{id}/results")
    for view_name in ["Balanced comparison", "All answers"] {
      tab.click(view_name)
      expect warning_count(tab) == if has_no_verdict(tab) { 0 } else { 1 }
    }
  })
}

// ## How many more testers

test "the button raises the goal, and keeps a new title that its screen hadn't heard of"
    with scenarios, test_tabs {
  play(() => {
    (lena, id) = finished_by(case_of_two)
    tab = lena.open_tab("/studies/{id}/results")
    (plan, figures) =
      (lena.send(Server.studies.setup(id)).plan, Measure.all.map(it => pairs(tab, it)))
    press_while_behind(tab, "Raise the goal to 11", () => {
      change_plan(lena, id, it => { it.title = "Lenses" })
    })

    expect lena.send(Server.studies.setup(id)).plan == Plan { ..plan, title: "Lenses", goal: 11 }
    expect headlines(tab).count(it => it.contains("Provisional")) == 2
    expect Measure.all.map(it => pairs(tab, it)) == figures
    expect outlook(tab, :comfort)
      == "11 finishers in each order should settle what's too close to call."
    tab.click("Progress")
    expect tab.texts(css(".need")) == ["Needs 9 finishers", "Needs 9 finishers"]
  })
}

test "the button never lowers the goal, from a screen that's behind" with scenarios, test_tabs {
  play(() => {
    (lena, id) = finished_by(case_of_two)
    tab = lena.open_tab("/studies/{id}/results")
    press_while_behind(tab, "Raise the goal to 11", () => change_plan(lena, id, it => {
      it.goal = 20
    }))

    expect lena.send(Server.studies.setup(id)).plan.goal == 20
    expect lena.send(Server.studies.raise_goal(id, 11)) == 20
  })
}

test "of several raises at once, the highest stands" with scenarios {
  play(() => {
    ((lena, id), goals) = (opened(), [11, 32, 4, 9])
    simulate(only: [], () => {
      _ = tasks.map_index(goals.size, i => lena.post_call(Server.studies.raise_goal(id, goals[i])))
    })

    expect lena.send(Server.studies.setup(id)).plan == Plan { ..sample_plan(), goal: 32 }
  })
}

test "if 50 in each order might not do, the screen says so, and has no button"
    with scenarios, test_tabs {
  play(() => {
    (lena, id) = finished_by(case_of_two + [("ed", "45", "54")], 0.5)
    withdraw(signed_in("ann"), id)
    expect outlook(lena.open_tab("/studies/{id}/results"), :sharpness) == could_take_more
  })
}

// Testers `from` up to `to`, who give these scores for both ratings, over and over.
fn giving(scores: [Str], from: Int, to: Int) -> List<Finisher> {
  List.filled_by(to - from, i => {
    given = scores[(from + i) % scores.size]
    (Text("tester{from + i}"), Text(given), Text(given))
  })
}

fn expect_of_both_ratings(tab: BrowserTab, pair: Str, advice: Str) {
  wait(2s)
  for measure in Measure.all {
    expect pairs(tab, measure) == [pair] and outlook(tab, measure) == advice
  }
}

const could_take_more = "It could take more than 50 finishers in each order to settle what's too close to call, or far fewer if the true gap is wide."

test "a lead isn't told to give up on a study that four more testers settle"
    with scenarios, test_tabs {
  play(() => {
    scores: [Str] = ["73", "36", "45", "47"]
    (lena, id) = finished_by(giving(scores, 0, 4), 0.5)
    tab = lena.open_tab("/studies/{id}/results")
    expect_of_both_ratings(tab, "AB Too close to call 2.25 5.38", could_take_more)
    finish(id, giving(scores, 4, 8))
    expect_of_both_ratings(tab, "AB Aurora is ahead 2.25 1.77", "")
  })
}

test "from 50 in each order, the advice says how many haven't been enough"
    with scenarios, test_tabs {
  set_time_limit(3m)
  play(() => {
    scores: [Str] = ["71", "71", "17", "17"]
    (lena, id) = finished_by(giving(scores, 0, 98), 0.5)
    tab = lena.open_tab("/studies/{id}/results")
    expect_of_both_ratings(tab, "AB Too close to call 0.00 1.22", could_take_more)

    // The 105th finisher isn't in the comparison.
    for (from, to, margin, rounds) in [(98, 100, "1.20", 50), (100, 105, "1.18", 52)] {
      finish(id, giving(scores, from, to))
      expect_of_both_ratings(
        tab,
        "AB Too close to call 0.00 {margin}",
        "Even {rounds} finishers in each order haven't settled what's too close to call.",
      )
    }
  })
}

// ## The largest study

test "eight prototypes have all 28 pairs on the screen, and a successor gets the same"
    with scenarios, test_tabs {
  set_time_limit(2m)
  play(() => {
    (lena, id) = study_of_eight(2)
    tab = lena.open_tab("/studies/{id}/results")
    shown = Measure.all.map(it => pairs(tab, it))
    expect shown.all(it => it.size == 28 and it[27].starts_with("GH"))

    (noor, noor_id) = invited("noor", :lead)
    replace_lead(id, "lena", noor_id)
    successors = noor.open_tab("/studies/{id}/results")
    expect Measure.all.map(it => pairs(successors, it)) == shown
    wait(2s)
    expect has_no_verdict(tab) and lena.get("/downloads/{id}/verdicts").status() == 404
  })
}
