// The figures here are worked out by hand from the ratings in helpers/samples.tests.
import test_tabs { BrowserTab, css }
import server/scenarios { TestClient, anonymous }
import ./helpers/accounts { signed_in }
import ./helpers/leads { downloaded_answers, opened, sample_plan, send_away }
import ./helpers/samples { finished_study_of_four, study_under_way }
import ./helpers/testers { enrolled, rate, withdraw }
import ./main { play }
import ./progress
import ./sessions { Feedback }

// The number of answers, and the sums of their sharpness and their comfort.
fn sums(scores: Scores) -> (Int, Int, Int) {
  (scores.answer_count(), scores.sharpness.sum(it => Int(it)), scores.comfort.sum(it => Int(it)))
}

test "the balanced results have just Di, Bo and Flo" with scenarios {
  play(() => {
    (lena, id) = study_under_way()
    found = lena.send(Server.results.of_study(id, :balanced))
    expect found.tester_count == 3
    expect found.by_prototype.map(it => sums(it.overall)) == [(3, 20, 12), (3, 13, 16), (3, 7, 9)]
    expect found.by_position.map(sums) == [(3, 14, 18), (3, 14, 12), (3, 12, 7)]
  })
}

test "everyone's results add Ann and Ed, but not Cy, who withdrew" with scenarios {
  play(() => {
    (lena, id) = study_under_way()
    found = lena.send(Server.results.of_study(id, :everyone))
    expect found.tester_count == 5
    expect found.by_prototype.map(it => sums(it.overall)) == [(4, 23, 19), (5, 17, 21), (4, 13, 11)]
    expect found.by_position.map(sums) == [(5, 18, 27), (4, 17, 15), (4, 18, 9)]
  })
}

test "with four prototypes, each score goes to its own prototype and position" with scenarios {
  play(() => {
    (lena, id) = finished_study_of_four()
    found = lena.send(Server.results.of_study(id, each(:balanced, :everyone)))
    expect found.by_prototype.map(it => it.name) == ["Aurora", "Borealis", "Corona", "Dawn"]
    expect found.by_prototype.map(it => sums(it.overall))
      == [(4, 4, 22), (4, 8, 22), (4, 12, 22), (4, 16, 22)]
    expect found.by_position.map(sums) == [(4, 10, 28), (4, 10, 24), (4, 10, 20), (4, 10, 16)]
    for i, about in found.by_prototype {
      expect about.by_position.map(sums) == [7, 6, 5, 4].map(comfort => (1, i + 1, comfort))
    }
  })
}

test "a tester, an admin or a visitor gets neither results nor progress" with scenarios {
  play(() => {
    (_, id) = study_under_way()
    for (outsider, status) in [
      (signed_in("ann"), 403), (signed_in("admin"), 404), (anonymous(), 401),
    ] {
      expect outsider.post_call(Server.results.of_study(id, :everyone)).status() == status
      expect outsider.post_call(Server.progress.of_study(id)).status() == status
    }
  })
}

// ## Through the page

// This leaves out the numbers under the bars.
fn prototype_rows(tab: BrowserTab) -> List<Text> {
  tab.texts(css("#by-prototype tbody tr")).map(row => row.replace("1 2 3 4 5 6 7 ", ""))
}

test "the page shows the balanced means, in its tables and its drawings" with scenarios, test_tabs {
  play(() => {
    (lena, id) = study_under_way()
    tab = lena.open_tab("/studies/{id}")
    tab.click("Results")
    expect tab.has_text(css("#basis"), "From 3 testers: the first to finish in each order")
    expect tab.texts(css(".stats dd")) == [
      "No clear best",
      "Unbeaten: Aurora and Borealis",
      "No clear best",
      "Unbeaten: Aurora and Borealis",
      "−0.67",
      "−3.67",
    ]
    expect prototype_rows(tab)
      == ["A Aurora 6.67 4.00 3", "B Borealis 4.33 5.33 3", "C Corona 2.33 3.00 3"]
    expect tab.attribute(css("#by-prototype tr:first-child .spread.sharpness"), "aria-label")
      == "Answers at each rating: 0, 0, 0, 0, 0, 1, 2"
    expect tab.texts(css(".card.comfort tbody tr")) == [
      "A Aurora 6.00 4.00 2.00",
      "B Borealis 7.00 5.00 4.00",
      "C Corona 5.00 3.00 1.00",
      "All 6.00 4.00 2.33",
    ]
    expect tab.texts(css(".card.sharpness .value")) == ["4.67", "4.67", "4.00"]
    expect tab.attribute(css(".chart.comfort circle:nth-of-type(1)"), "cy")?.to_float() == 50.0
    expect tab.attribute(css(".chart.comfort circle:nth-of-type(2)"), "cy")?.to_float() == 100.0

    tab.click("All answers")
    expect tab.has_text(css("#basis"), "From 5 testers, finished or not.")
    expect prototype_rows(tab)
      == ["A Aurora 5.75 4.75 4", "B Borealis 3.40 4.20 5", "C Corona 3.25 2.75 4"]
    expect tab.texts(css(".stats dd")) == ["+0.90", "−3.15"]
  })
}

test "with two rounds, the page says how many finishers it takes from each order"
    with scenarios, test_tabs {
  play(() => {
    (lena, id) = opened(sample_plan(["Aurora", "Borealis"]))
    for name in ["ann", "bo", "cy", "di"] { rate(enrolled(name, id), id, [(4, 4), (4, 4)]) }
    expect lena.open_tab("/studies/{id}/results")
      .has_text(css("#basis"), "From 4 testers: the first 2 to finish in each order")
  })
}

test "a bar is as tall as its count, and the table sorts by either mean" with scenarios, test_tabs {
  play(() => {
    (lena, id) = study_under_way()
    tab = lena.open_tab("/studies/{id}/results")

    // Aurora's sharpness got no 5s, one 6 and two 7s.
    for (rating, height) in [(5, 2), (6, 16), (7, 30)] {
      bar = css("tr:first-child .spread.sharpness rect:nth-of-type({rating})")
      expect tab.attribute(bar, "height") == "{height}"
    }

    tab.click("Comfort")
    expect tab.texts(css("#by-prototype .tile")) == ["C", "A", "B"]
    tab.click("Sharpness")
    expect tab.texts(css("#by-prototype .tile")) == ["C", "B", "A"]
  })
}

test "early results show their gaps and a comment" with scenarios, test_tabs {
  play(() => {
    (lena, id) = opened()
    expect lena.open_tab("/studies/{id}/results?scope=everyone")
      .is_visible("There are no answers yet.")
    rate(enrolled("ann", id), id, [(5, 2)])
    glare = Feedback { sharpness: 5, comfort: 6, comment: "Glare" }
    enrolled("bo", id).send(Server.sessions.submit(id, 0, glare))

    tab = lena.open_tab("/studies/{id}/results")
    expect tab.is_visible("The balanced comparison starts once every order has a finisher.")
    tab.click("All answers")
    expect tab.texts(css(".stats dd")) == ["–", "–"]
    expect prototype_rows(tab)[2] == "C Corona – – 0"
    expect tab.texts(css("#remarks .card")) == ["B Borealis Glare bo, who tried it 1st"]
  })
}

test "where the orders are uneven, each mean says how many answers it has"
    with scenarios, test_tabs {
  play(() => {
    (lena, id) = study_under_way()
    tab = lena.open_tab("/studies/{id}/results?scope=everyone")
    expect tab.texts(css(".card.comfort tbody tr")) == [
      "A Aurora 6.50 n=2 4.00 n=1 2.00 n=1",
      "B Borealis 4.50 n=2 4.00 n=2 4.00 n=1",
      "C Corona 5.00 n=1 3.00 n=1 1.50 n=2",
      "All 5.40 n=5 3.75 n=4 2.25 n=4",
    ]
  })
}

// A `time` has its exact moment as a title, but also says it in words.
test "no screen of a study keeps a fact for those who can hover" with scenarios, test_tabs {
  play(() => {
    (lena, id) = study_under_way()
    for screen in ["", "/results", "/results?scope=everyone", "/setup"] {
      expect lena.open_tab("/studies/{id}{screen}").count(css("main [title]:not(time)")) == 0
    }

    expect signed_in("ed").open_tab("/take-part/{id}").count(css("main [title]")) == 0
  })
}

// ## Withdrawals

// What the balanced comparison and "All answers" each say of them.
fn withdrawals_shown(lena: TestClient, id: Str) -> List<Text> {
  Scope.all.flat_map(scope => {
    tab = lena.open_tab("/studies/{id}/results?scope={scope.name}")
    tab.texts(css("#withdrawals")).map(it => Text(it.cut(',').0))
  })
}

test "a finisher who withdraws from a closed study leaves every result, and is counted"
    with scenarios, test_tabs {
  play(() => {
    (lena, id) = opened(sample_plan(["Aurora", "Borealis"]))
    (ann, bo, cy, di) =
      (enrolled("ann", id), enrolled("bo", id), enrolled("cy", id), enrolled("di", id))
    rate(ann, id, [(6, 1), (4, 1)])
    rate(bo, id, [(3, 1), (5, 1)])
    rate(cy, id, [(2, 1), (7, 1)])
    tab = lena.open_tab("/studies/{id}/results")
    expect prototype_rows(tab) == ["A Aurora 5.50 1.00 2", "B Borealis 3.50 1.00 2"]
    expect tab.has_text(css("#basis"), "the first to finish in each order")
    expect not tab.screen().contains("withdr") and withdrawals_shown(lena, id).is_empty()

    tab.click("Close study")
    withdraw(ann, id)
    tab.reload()
    expect prototype_rows(tab) == ["A Aurora 3.50 1.00 2", "B Borealis 5.00 1.00 2"]
    expect downloaded_answers(lena, id).map(it => it.name).sorted() == ["bo", "bo", "cy", "cy"]
    just_ann = List.filled(2, Text("1 tester withdrew after answering"))
    expect withdrawals_shown(lena, id) == just_ann

    expect send_away(lena, id, "di", answered: 0) fails e and e.message == "This study is closed."
    withdraw(di, id)
    expect withdrawals_shown(lena, id) == just_ann
  })
}

test "those whom the lead withdrew are counted too, even with no scores left to show"
    with scenarios, test_tabs {
  play(() => {
    (lena, id) = opened()
    for name in ["ann", "bo"] {
      rate(enrolled(name, id), id, [(1, 1)])
      send_away(lena, id, name, answered: 1)
    }

    expect withdrawals_shown(lena, id) == List.filled(2, Text("2 testers withdrew after answering"))
  })
}
