import test_tabs
import server/scenarios { TestClient, anonymous }
import ./helpers/accounts { invited, signed_in }
import ./helpers/leads { opened, sample_plan, set_open }
import ./helpers/samples { case_of_three, case_of_two, finish, finished_by }
import ./helpers/testers { withdraw }
import ./main { play }

const header = "rating,first_letter,first_prototype,second_letter,second_prototype,first_mean,second_mean,gap,margin,verdict,testers,provisional"

// The lines under the header, without the quotes that any cell may have.
fn lines(client: TestClient, id: Str) -> List<Text> {
  rows =
    client.get("/downloads/{id}/verdicts").body.replace("\u{feff}", "").replace("\"", "").lines()
  expect rows[0] == header
  rows[1..].map(it => Text(it))
}

test "the file has a line for each rating and pair, and names no tester" with scenarios {
  play(() => {
    (lena, id) = finished_by(case_of_three[..3])
    expect lines(lena, id).count(it => it.ends_with(",3,true")) == 6
    finish(id, case_of_three[3..])
    expect lines(lena, id) == [
      "sharpness,A,Aurora,B,Borealis,6.17,3.50,2.67,0.71,Aurora is ahead,6,false",
      "sharpness,A,Aurora,C,Corona,6.17,3.33,2.83,0.71,Aurora is ahead,6,false",
      "sharpness,B,Borealis,C,Corona,3.50,3.33,0.17,0.71,Alike,6,false",
      "comfort,A,Aurora,B,Borealis,4.50,4.83,0.33,1.25,Too close to call,6,false",
      "comfort,A,Aurora,C,Corona,4.50,3.50,1.00,1.25,Too close to call,6,false",
      "comfort,B,Borealis,C,Corona,4.83,3.50,1.33,1.25,Borealis is ahead,6,false",
    ]
  })
}

test "the file follows the balanced comparison, and with no verdicts has only its header"
    with scenarios {
  play(() => {
    (lena, id) = opened(sample_plan(["Aurora", "Borealis"]))
    for finisher in case_of_two {
      expect lines(lena, id).is_empty()
      finish(id, [finisher])
    }

    finish(id, [("ed", "45", "54")])
    expect lines(lena, id) == [
      "sharpness,A,Aurora,B,Borealis,6.50,3.25,3.25,1.08,Aurora is ahead,4,false",
      "comfort,A,Aurora,B,Borealis,5.25,4.50,0.75,2.41,Too close to call,4,false",
    ]

    set_open(lena, id, false)
    withdraw(signed_in("ann"), id)
    expect lines(lena, id) == [
      "sharpness,A,Aurora,B,Borealis,5.75,3.75,2.00,4.30,Too close to call,4,false",
      "comfort,A,Aurora,B,Borealis,5.00,4.75,0.25,1.08,Too close to call,4,false",
    ]

    withdraw(signed_in("bo"), id)
    expect lines(lena, id).is_empty()
  })
}

test "a prototype's name can't run as a formula, even in a verdict" with scenarios {
  play(() => {
    (lena, id) = opened(sample_plan(["=1+1", "Lens, \"new\""]))
    finish(id, case_of_two)
    line = csv.decode<Line>(lena.get("/downloads/{id}/verdicts").body, ',')[0]
    expect line.first_prototype == "'=1+1" and line.verdict == "'=1+1 is ahead"
    expect line.second_prototype == "Lens, \"new\""
  })
}

test "the results screen links to the file, and only the lead gets that or the verdicts"
    with scenarios, test_tabs {
  play(() => {
    (lena, id) = finished_by(case_of_two)
    expect lena.open_tab("/studies/{id}/results").attribute("Download verdicts", "href")
      == "/downloads/{id}/verdicts"
    for (outsider, status) in [
      (signed_in("ann"), 403),
      (invited("max", :lead).0, 404),
      (signed_in("admin"), 404),
      (anonymous(), 401),
    ] {
      expect outsider.get("/downloads/{id}/verdicts").status() == status
      expect outsider.post_call(Server.results.of_study(id, :balanced)).status() == status
    }
  })
}
