import test_tabs { css }
import server/scenarios
import ./account { joined }
import ./main { play }
import ./people { invited }

test "a study is listed for its lead, and for nobody else" with scenarios, test_tabs {
  play(() => {
    (lena, _) = invited("lena", :lead)
    _ = lena.send(Server.studies.create(Plan { title: "Optics" }))
    expect lena.open_tab("/").texts(css("li")) == ["Optics"]
    expect joined("bo").open_tab("/").count(css("li")) == 0
  })
}

test "a tester can't set up a study" with scenarios {
  play(() => {
    creating = Server.studies.create(Plan { title: "Optics" })
    expect joined("bo").send(creating) fails e and e.kind is :forbidden
  })
}
