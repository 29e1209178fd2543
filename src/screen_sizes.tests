// The page fits phones, tablets and desktops. These tests measure it, so they need a real browser:
// `stet test --browser src/screen_sizes.tests`.
import test_tabs { browser_only, css }
import server/scenarios { TestClient }
import ./helpers/accounts { disable, invited, signed_in }
import ./helpers/leads { opened, sample_plan }
import ./helpers/samples { case_of_two, finished_by, study_of_eight, study_under_way }
import ./helpers/testers { enrolled }
import ./main { play }
import ./sessions { Feedback }
import ./study { Plan }

fn fits_a_phone(client: TestClient, address: Str) -> Bool {
  tab = client.open_tab(address)
  tab.resize(390, 800)
  not tab.overflows_horizontally(css("html"))
}

test "a long part number doesn't widen the progress screen" with scenarios, test_tabs {
  browser_only()
  play(() => {
    part_number = "pancake_lens_rev7_2027_01_08_engineering_validation_unit_4"
    (lena, id) = opened(sample_plan(["Aurora", part_number]))
    expect fits_a_phone(lena, "/studies/{id}")
  })
}

test "a trial's form names its tester where a phone shows it" with scenarios, test_tabs {
  browser_only()
  play(() => {
    (_, id) = opened()
    tab = enrolled("Zoe", id).open_tab("/take-part/{id}")
    tab.resize(390, 800)
    name = tab.bounding_box(css("main form strong", text: "Zoe"))
    expect name.width > 0.0 and name.x + name.width <= 390.0 and 0.0 <= name.y < 400.0
  })
}

test "both questions about withdrawing fit a phone, though the name is long and has no space"
    with scenarios, test_tabs {
  browser_only()
  play(() => {
    ((lena, id), name) = (opened(), "W".repeat(60))
    tester = enrolled(name, id)
    for (tab, button) in [
      (tester.open_tab("/take-part/{id}"), Text("Withdraw from this study")),
      (lena.open_tab("/studies/{id}"), Text("Withdraw {name}")),
    ] {
      tab.resize(320, 570)
      tab.click(button)
      expect tab.has_text(css("dialog"), name) and not tab.overflows_horizontally(css("dialog"))
    }
  })
}

test "every screen of the largest study fits, though none of its texts has a space"
    with scenarios, test_tabs {
  browser_only()
  play(() => {
    names = List.filled_by(8, i => "{i}".repeat(60))
    (title, briefing, comment) = ("W".repeat(100), "W".repeat(4_000), "W".repeat(1_000))
    (lena, id) = opened(Plan { ..sample_plan(names.map(it => it[..])), title, briefing, goal: 50 })
    ann = enrolled("ann", id)
    ann.send(Server.sessions.submit(id, 0, Feedback { sharpness: 4, comfort: 4, comment }))
    for screen in ["", "/results?scope=everyone", "/setup"] {
      expect fits_a_phone(lena, "/studies/{id}{screen}")
    }

    for client in [lena, ann] {
      expect fits_a_phone(client, "/") and fits_a_phone(client, "/take-part/{id}")
    }

    admin = signed_in("admin")
    _ = invited("w".repeat(60), :lead)
    disable(admin, "lena")
    expect fits_a_phone(admin, "/")
  })
}

test "on a phone of any width, the results' buttons and figures line up at the left"
    with scenarios, test_tabs {
  browser_only()
  play(() => {
    (lena, id) = study_under_way()
    tab = lena.open_tab("/studies/{id}/results")
    for width in [320, 390, 430, 600] {
      tab.resize(width, 800)
      (views, download) = (tab.bounding_box(css(".segmented")), tab.bounding_box("Download CSV"))
      expect download.x == views.x and download.width == views.width

      // Nothing is beside anything else, so no figure seems to belong to another.
      cells = tab.bounding_boxes(css("#by-prototype tbody td"))
      expect cells.size >= 9 and cells.all(it => it.x == cells[0].x)
    }
  })
}

test "the warning about after-effects is next to the headlines, at any width"
    with scenarios, test_tabs {
  browser_only()
  play(() => {
    (lena, id) = finished_by(case_of_two)
    tab = lena.open_tab("/studies/{id}/results")
    for width in [320, 390, 820, 1366] {
      tab.resize(width, 800)
      warning = tab.bounding_box(css("#after-effects"))
      expect 0.0 <= tab.bounding_boxes(css(".headline"))[0].y - (warning.y + warning.height) < 32.0
      expect not tab.overflows_horizontally(css("html"))
    }
  })
}

test "the largest study's 28 pairs for each rating can be read without scrolling sideways"
    with scenarios, test_tabs {
  browser_only()
  set_time_limit(10m)
  play(() => {
    (lena, id) = study_of_eight(50)
    tab = lena.open_tab("/studies/{id}/results")
    tab.resize(390, 800)
    expect not tab.overflows_horizontally(css("html"))
    for part in [".pair", ".verdict", "svg.gap"] {
      boxes = tab.bounding_boxes(css("#head-to-head {part}"))
      expect boxes.size == 56 and boxes.all(it => it.x >= 0.0 and it.x + it.width <= 390.0)
    }
  })
}

test "the largest study's 10 closings can be read without scrolling sideways"
    with scenarios, test_tabs {
  browser_only()
  set_time_limit(10m)
  play(() => {
    (lena, id) = study_of_eight(50)
    tab = lena.open_tab("/studies/{id}/results")
    for width in [390, 700, 1280] {
      tab.resize(width, 800)
      expect not tab.overflows_horizontally(css("html"))
      expect tab.count(css("#closings .findings p")) == 20
      boxes = tab.bounding_boxes(css("#closings :is(tbody td, .findings p > *)"))
      expect boxes.all(it => it.x >= 0.0 and it.x + it.width <= F64(width))
    }
  })
}

test "the last of a long list of comments can be read, once it's scrolled to"
    with scenarios, test_tabs {
  browser_only()
  play(() => {
    (lena, id) = opened(sample_plan(["Aurora", "Borealis"]))
    for i in 0..42 {
      remark = Feedback { sharpness: 4, comfort: 4, comment: "Glare {i}" }
      enrolled("tester{i}", id).send(Server.sessions.submit(id, 0, remark))
    }

    tab = lena.open_tab("/studies/{id}/results?scope=everyone")
    tab.resize(390, 800)
    last = css("#remarks .card:last-child .long > li:last-child")
    tab.hover(last)
    expect tab.has_text(last, "Glare 41") and not tab.overflows_horizontally(css("html"))
  })
}
