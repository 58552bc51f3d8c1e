import test_tabs { css, role, wait }
import server/scenarios
import ./account { signed_in }
import ./factory { at, factory_with_failure, open_factory }
import ./main { play }
import ./page_steps { column }
import ./pallets

with scenarios, test_tabs

test "the list has each pallet's status, times and holds, newest first" {
  play(() => {
    plant = factory_with_failure()
    _ = plant.log_pallet("E", "02:00", "03:00")
    plant.ship(["E"])
    plant.scrap(["C"])
    tab = signed_in("admin").open_tab("/pallets")
    expect tab.texts(role(:tab))
      == ["All 5", "On hold 1", "To recall 0", "Clear 2", "Shipped 1", "Scrapped 1"]
    expect column(tab, 1) == ["D", "C", "B", "A", "E"]
    expect column(tab, 2) == ["Clear not checked yet", "Scrapped", "On hold", "Clear", "Shipped"]
    expect column(tab, 5)[2] == "Mar 1, 4:00 AM – 5:00 AM"
    expect column(tab, 6) == ["", "", "Check 2", "", ""]

    tab.click("Clear 2")
    expect column(tab, 1) == ["D", "A"]
    tab.click("Pallet")
    expect column(tab, 1) == ["A", "D"]
  })
}

test "the list is searched by label or product, and filtered by line" {
  play(() => {
    plant = factory_with_failure()
    plant.add_long_goods()
    _ = plant.olga.send(Server.pallets.log(2, "LG-7", "Spaghetti", at("04:00"), at("05:00")))
    tab = signed_in("admin").open_tab("/pallets")
    tab.type("Label or product", each("lg-7", "spag"))
    wait(1s)
    expect column(tab, 1) == ["LG-7"] and column(tab, 2) == ["Clear not checked yet"]
    tab.visit("/pallets?filter=line:1")
    expect column(tab, 1) == ["D", "C", "B", "A"]
  })
}

test "a second page goes on from the first, and an empty list says so" {
  play(() => {
    plant = open_factory()
    tab = signed_in("admin").open_tab("/pallets")
    expect tab.has_text(css("main"), "There are no pallets here.")
    for minute in 1..=27 {
      _ = plant.log_pallet("P{minute}", "01:00", "02:{minute.zero_pad(2)}")
    }

    tab.visit("/pallets?page=2")
    expect column(tab, 1) == ["P2", "P1"]
  })
}

test "a pallet counts as checked once a pass was sampled with its last pasta, or after it" {
  play(() => {
    plant = open_factory()
    _ = plant.log_check("04:00", 12.00)
    _ = (plant.log_pallet("A", "05:00", "06:00"), plant.log_pallet("B", "05:00", "06:01"))
    expect column(signed_in("admin").open_tab("/pallets"), 2) == ["Clear not checked yet", "Clear"]
  })
}
