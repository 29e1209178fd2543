// These measure the page, so they need a real browser: `stet test --browser src/phones.tests`.
import test_tabs { browser_only, css }
import server/scenarios { TestClient }
import ./main { play }
import ./studies { opened, sample_plan }

fn fits_a_phone(client: TestClient, address: Str) -> Bool {
  tab = client.open_tab(address)
  tab.resize(390, 800)
  not tab.overflows_horizontally(css("html"))
}

test "a long part number doesn't widen the progress screen" with scenarios, test_tabs {
  browser_only()
  play(() => {
    part_number = "pancake_lens_rev7_2027_01_08_engineering_validation_unit_4"
    (lena, id) = opened(sample_plan(["Aurora", part_number]))
    expect fits_a_phone(lena, "/studies/{id}")
  })
}
