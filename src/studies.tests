import test_tabs { css }
import server/scenarios
import ./account { joined }
import ./main { play }

test "a study is listed for its lead, and for nobody else" with scenarios, test_tabs {
  play(() => {
    lena = joined("lena")
    _ = lena.send(Server.studies.create(Plan { title: "Optics" }))
    expect lena.open_tab("/").texts(css("li")) == ["Optics"]
    expect joined("bo").open_tab("/").count(css("li")) == 0
  })
}
