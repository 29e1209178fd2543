import test_tabs
import server/scenarios { anonymous }
import ./helpers/accounts { signed_in }
import ./helpers/leads { downloaded_answers, opened, sample_plan }
import ./helpers/samples { finished_study_of_four, study_under_way }
import ./helpers/testers { enrolled }
import ./main { play }
import ./results
import ./sessions { Feedback }

test "the file has a line for each answer, except those of a tester who withdrew" with scenarios {
  play(() => {
    (lena, id) = study_under_way()
    lines = downloaded_answers(lena, id)
    expect lines.size == 13 and lines.all(it => it.name != "cy")
    counted = lines.filter(it => it.in_balanced_comparison and it.position == 1)
    expect counted.map(it => it.name).sorted() == ["bo", "di", "flo"]

    flos = lines.filter(it => it.name == "flo")
    expect flos.map(
      it => "{it.order} {it.position} {it.letter} {it.prototype} {it.sharpness} {it.comfort}"
    ) == ["3 1 C Corona 2 5", "3 2 A Aurora 7 4", "3 3 B Borealis 4 4"]
  })
}

test "with four prototypes, each line names the one that was rated" with scenarios {
  play(() => {
    (lena, id) = finished_study_of_four()
    cys = downloaded_answers(lena, id).filter(it => it.name == "cy")
    expect cys.map(
      it => "{it.order} {it.position} {it.letter} {it.prototype} {it.sharpness} {it.comfort}"
    ) == ["3 1 C Corona 3 7", "3 2 D Dawn 4 6", "3 3 B Borealis 2 5", "3 4 A Aurora 1 4"]
  })
}

test "a comment can't run as a formula" with scenarios {
  play(() => {
    (lena, id) = study_under_way()
    formula = Feedback { sharpness: 1, comfort: 1, comment: "=1+1" }
    signed_in("ed").send(Server.sessions.submit(id, 1, formula))
    expect downloaded_answers(lena, id).any(it => it.comment == "'=1+1")
  })
}

test "text that a spreadsheet might misread is marked in the file, and not in the results"
    with scenarios {
  play(() => {
    ((lena, id), comment) = (opened(sample_plan(["007", "Borealis"])), "- Glare\n- Blur")
    listing = Feedback { sharpness: 4, comfort: 4, comment }
    enrolled("ann", id).send(Server.sessions.submit(id, 0, listing))
    expect downloaded_answers(lena, id).map(it => (it.prototype, it.comment))
      == [("'007", "'- Glare\n'- Blur")]

    about = copy lena.send(Server.results.of_study(id, :everyone)).by_prototype[0]
    expect about.name == "007" and about.remarks.map(it => it.text) == [comment]
  })
}

test "a comment can't break out of its cell and forge a line" with scenarios {
  play(() => {
    (lena, id) = study_under_way()
    comment = "Blurry\"\n9,cy,1,1,A,Aurora,7,7,true,\"très net"
    forgery = Feedback { sharpness: 1, comfort: 1, comment }
    signed_in("ed").send(Server.sessions.submit(id, 1, forgery))
    lines = downloaded_answers(lena, id)
    expect lines.size == 14 and lines.count(it => it.comment == comment) == 1
  })
}

test "the results screen links to the file, which only the lead gets" with scenarios, test_tabs {
  play(() => {
    (lena, id) = study_under_way()
    expect lena.open_tab("/studies/{id}/results").attribute("Download CSV", "href")
      == "/downloads/{id}"
    outsiders = [signed_in("ann"), signed_in("admin"), anonymous()]
    expect outsiders.map(it => it.get("/downloads/{id}").status()) == [403, 404, 401]
  })
}
