import tasks
import test_tabs { css, open_tab }
import server/scenarios { anonymous, kill, start, wait }
import ./helpers/accounts { join_by_form, joined }
import ./helpers/leads { opened, plan_of_four, sample_plan, set_open }
import ./helpers/testers { choose, enrolled, fair, order_of, rate, saved_ratings }
import ./main { play }
import ./studies
import ./study { Plan }

// ## Joining

test "testers get each order in turn" with scenarios {
  play(() => {
    (_, id) = opened()
    orders = ["ann", "bo", "cy", "di"].map(name => order_of(enrolled(name, id), id))
    expect orders == ["ABC", "BCA", "CAB", "ABC"]
  })
}

test "with four prototypes, each tester's trials are a row of the square" with scenarios {
  play(() => {
    (_, id) = opened(plan_of_four())
    testers = ["ann", "bo", "cy", "di"].map(name => enrolled(name, id))
    expect testers.map(it => order_of(it, id)) == ["ABDC", "BCAD", "CDBA", "DACB"]
    expect testers[1].send(Server.sessions.one(id)).trials.map(it => it.name)
      == ["Borealis", "Corona", "Aurora", "Dawn"]
  })
}

test "with five prototypes, the sixth tester starts the square again" with scenarios {
  play(() => {
    (_, id) = opened(sample_plan(["Aurora", "Borealis", "Corona", "Dawn", "Ember"]))
    expect ["ann", "bo", "cy", "di", "ed", "flo"].map(name => order_of(enrolled(name, id), id))
      == ["ABECD", "BCADE", "CDBEA", "DECAB", "EADBC", "ABECD"]
  })
}

test "another study's testers don't use up an order" with scenarios {
  play(() => {
    (lena, id) = opened()
    other_id = lena.send(Server.studies.create(sample_plan()))
    set_open(lena, other_id, true)
    _ = enrolled("ann", other_id)
    expect order_of(enrolled("bo", id), id) == "ABC"
  })
}

test "six people who join at once are spread evenly over three orders" with scenarios {
  play(() => {
    (_, id) = opened()
    crowd = ["ann", "bo", "cy", "di", "ed", "flo"].map(name => joined(name))
    simulate(only: [], () => {
      _ = tasks.map_index(crowd.size, i => crowd[i].post_call(Server.sessions.join(id)))
    })

    orders = crowd.map(client => order_of(client, id))
    expect orders.sorted() == ["ABC", "ABC", "BCA", "BCA", "CAB", "CAB"]
  })
}

test "nobody joins twice, or joins their own study, a draft or a closed one" with scenarios {
  play(() => {
    (lena, id) = opened()
    (ann, bo, joining) = (enrolled("ann", id), joined("bo"), Server.sessions.join(id))
    expect ann.send(joining) fails e and e.message == "You can only join a study once."
    expect lena.send(joining) fails e and e.message.contains("you can't be a tester in it")
    expect anonymous().send(joining) fails e and e.kind is :signed_out

    draft_id = lena.send(Server.studies.create(sample_plan()))
    expect bo.send(Server.sessions.join(draft_id)) fails e and e.kind is :not_found
    set_open(lena, id, false)
    expect bo.send(joining) fails e and e.message == "This study is closed."
    expect bo.send(Server.sessions.list()).is_empty()
    expect ann.send(Server.sessions.list()).size == 1
  })
}

test "an unlisted study is found only by its link" with scenarios {
  play(() => {
    (_, id) = opened(Plan { ..sample_plan(), is_listed: false })
    ann = joined("ann")
    expect ann.send(Server.sessions.list()).is_empty()
    ann.send(Server.sessions.join(id))
    expect ann.send(Server.sessions.list()).size == 1
  })
}

// ## Answering

test "a trial can't be skipped, answered twice, or added at the end" with scenarios {
  play(() => {
    (_, id) = opened()
    ann = enrolled("ann", id)
    expect ann.send(Server.sessions.submit(id, 1, fair)) fails e
      and e.message == "Answer for trial 1 first."
    rate(ann, id, [(7, 6)])
    expect ann.send(Server.sessions.submit(id, 0, fair)) fails e
      and e.message.contains("your first answer stands")
    rate(ann, id, [(5, 3), (1, 2)])
    expect ann.send(Server.sessions.submit(id, 3, fair)) fails e
      and e.message == "There's no such trial."
    expect saved_ratings(ann, id) == [(7, 6), (5, 3), (1, 2)]
    expect ann.send(Server.sessions.one(id)).stage == :finished
  })
}

test "only someone who has joined can answer, and only while the study is open" with scenarios {
  play(() => {
    (lena, id) = opened()
    (ann, answering) = (enrolled("ann", id), Server.sessions.submit(id, 0, fair))
    for outsider in [joined("bo"), copy lena] {
      expect outsider.send(answering) fails e and e.message == "You haven't joined this study."
    }

    set_open(lena, id, false)
    expect ann.send(answering) fails e and e.message == "This study is closed."
    set_open(lena, id, true)
    ann.send(answering)
  })
}

test "an answer is saved once, through a crash, a failing disk or a restart" with scenarios {
  play(() => {
    (_, id) = opened()
    ann = enrolled("ann", id)
    same_call = ann.with_header("idempotency-key", "first-answer")
    _ = simulate(() => same_call.post_call(Server.sessions.submit(id, 0, fair)))
    same_call.send(Server.sessions.submit(id, 0, fair))
    kill()
    start([])
    rate(ann, id, [(1, 2)])
    expect saved_ratings(ann, id) == [(4, 4), (1, 2)]
  })
}

test "of two forms that are sent at once for one trial, the one that's accepted is kept"
    with scenarios {
  play(() => {
    (_, id) = opened()
    ann = enrolled("ann", id)
    statuses = simulate(only: [], () => tasks.map_index(2, i => {
      ann.post_call(Server.sessions.submit(id, 0, Feedback { ..fair, sharpness: i + 1 })).status()
    }))

    expect statuses.sorted() == [200, 400]
    expect saved_ratings(ann, id) == [(if statuses[0] == 200 { 1 } else { 2 }, 4)]
  })
}

// ## Through the page

test "a volunteer follows the link, creates an account, and answers each trial in turn"
    with scenarios, test_tabs {
  play(() => {
    (_, id) = opened()
    _ = enrolled("ann", id)
    tab = open_tab("/take-part/{id}")
    join_by_form(tab, "bo")
    tab.click("Join this study")

    expect tab.is_visible("Trial 1 of 3") and tab.is_visible("Try Borealis")
    choose(tab, 6, 2)
    tab.type(css("textarea"), "Heavy")
    tab.click("Save and go on")
    expect tab.is_visible("Trial 2 of 3") and tab.is_visible("Try Corona")
    expect not tab.is_checked("Sharpness 6") and tab.value(css("textarea")) == ""
    expect tab.texts(css("#own-order li"))
      == ["B 1. Borealis Heavy Sharpness 6 · Comfort 2", "C 2. Corona Now", "A 3. Aurora"]

    tab.click("Studies")
    expect tab.texts(css("#joined .badge")) == ["1 of 3 answered"]
    tab.click("Optics")
    choose(tab, 5, 5)
    tab.click("Save and go on")
    choose(tab, 1, 7)
    tab.click("Save and finish")
    expect tab.is_visible("That's every headset. Thank you!")
  })
}

test "a blind study shows letters, and a form needs both ratings" with scenarios, test_tabs {
  play(() => {
    (_, id) = opened(Plan { ..sample_plan(), is_blind: true })
    ann = joined("ann")
    tab = ann.open_tab("/")
    expect tab.texts(css("#recruiting h3")) == ["Optics"]
    tab.click("Optics")
    tab.click("Join this study")
    tab.click("Sharpness 3")
    tab.click("Save and go on")
    expect tab.is_visible("Try Headset A") and tab.count(css(".field-error")) == 1
    expect saved_ratings(ann, id).is_empty()
  })
}

test "a comment has up to 1,000 characters, and one of only spaces isn't listed"
    with scenarios, test_tabs {
  play(() => {
    (lena, id) = opened(sample_plan(["Aurora", "Borealis"]))
    (ann, longest) = (enrolled("ann", id), "眩".repeat(1_000))
    tab = ann.open_tab("/take-part/{id}")
    choose(tab, 4, 4)
    tab.type(css("textarea"), "{longest}眩")
    tab.click("Save and go on")
    expect tab.is_visible("Keep the comment to 1,000 characters.")
    expect tab.is_visible("Try Aurora") and saved_ratings(ann, id).is_empty()

    tab.type(css("textarea"), longest)
    tab.click("Save and go on")
    choose(tab, 5, 5)
    tab.type(css("textarea"), "   ")
    tab.click("Save and finish")
    expect saved_ratings(ann, id) == [(4, 4), (5, 5)]

    results = lena.open_tab("/studies/{id}/results?scope=everyone")
    expect results.is_visible("What testers noticed")
    expect results.texts(css("#remarks .card")) == ["A Aurora {longest} ann, who tried it 1st"]
  })
}

test "a rest counts down between trials, and can be skipped" with scenarios, test_tabs {
  play(() => {
    (_, id) = opened(Plan { ..sample_plan(), rest_minutes: 2 })
    tab = enrolled("ann", id).open_tab("/take-part/{id}")
    choose(tab, 4, 4)
    tab.click("Save and go on")
    expect tab.is_visible("2:00")
    wait(55s)
    expect tab.is_visible("1:05")
    wait(65s)
    choose(tab, 4, 4)
    tab.click("Save and go on")
    tab.click("Skip this break")
    expect tab.is_visible("Try Corona")
  })
}

test "a reload ends a rest, and there's none after the last trial" with scenarios, test_tabs {
  play(() => {
    (_, id) = opened(Plan { ..sample_plan(["Aurora", "Borealis"]), rest_minutes: 2 })
    tab = enrolled("ann", id).open_tab("/take-part/{id}")
    choose(tab, 4, 4)
    tab.click("Save and go on")
    expect tab.is_visible("Rest your eyes") and tab.is_visible("2:00")
    tab.reload()
    expect tab.is_visible("Try Borealis") and not tab.is_visible("Rest your eyes")
    choose(tab, 4, 4)
    tab.click("Save and finish")
    expect tab.is_visible("That's every headset. Thank you!")
      and not tab.is_visible("Rest your eyes")
  })
}

test "a form is saved once, whatever the network does" with scenarios, test_tabs {
  play(() => {
    (_, id) = opened()
    ann = enrolled("ann", id)
    tab = ann.open_tab("/take-part/{id}")
    choose(tab, 6, 2)
    tab.set_network(each(:lost_request(1), :lost_reply(1), :repeat(5s)))
    tab.click("Save and go on")
    wait(45s)
    expect saved_ratings(ann, id) == [(6, 2)] and tab.is_visible("Try Borealis")
  })
}

test "a form from a screen that's behind isn't saved against the next prototype"
    with scenarios, test_tabs {
  play(() => {
    (_, id) = opened()
    ann = enrolled("ann", id)
    tab = ann.open_tab("/take-part/{id}")
    choose(tab, 1, 1)
    tab.set_network(:late_request(2s))
    tab.click("Save and go on")
    rate(ann, id, [(7, 7)])
    wait(10s)
    expect tab.has_text(css("body"), "your first answer stands")
    expect saved_ratings(ann, id) == [(7, 7)] and not tab.is_checked("Sharpness 1")
  })
}
