// A pallet that was packed wholly within a stop is asked about, even if the stop was logged first.
import test_tabs { BrowserTab, css }
import extra/data_table { Query }
import server/scenarios
import ./factory { Factory, after_usual_checks }
import ./main { play }
import ./stock

with scenarios, test_tabs

const question = "[role=alertdialog]"

fn fill_in_pallet(tab: BrowserTab, label: Str, began: Str, ended: Str) {
  tab.type("Label", label)
  tab.type("Product", "Penne")
  tab.type("Packing began", "2027-03-01T{began}")
  tab.type("Packing ended", "2027-03-01T{ended}")
}

fn labels(plant: Factory) -> List<Text> {
  plant.olga.send(Server.stock.list(none, Query { sort: "label" })).rows.map(it => it.label)
}

test "a pallet that's logged within a stop isn't saved until that's confirmed" {
  play(() => {
    plant = after_usual_checks()
    tab = plant.olga.open_tab("/")
    tab.click("Log pallet on Short goods")
    _ = plant.log_stop("10:30", "16:00")
    fill_in_pallet(tab, "P", "12:30", "13:30")
    tab.click("Save pallet")
    expect labels(plant) == []
    expect tab.texts(css("{question} p")) == [
      "P was packed wholly within stop 1 on Short goods, Mar 1, 10:30 AM – 4:00 PM. That stop may be wrong, or its restart may have been forgotten.",
    ]

    tab.click(css("{question} button", text: "Cancel"))
    expect labels(plant) == []
    expect ["Label", "Product", "Packing began", "Packing ended"].map(field => tab.value(field))
      == ["P", "Penne", "2027-03-01T12:30", "2027-03-01T13:30"]

    tab.click("Save pallet")
    tab.click("Confirm and save")
    expect tab.is_visible("P is logged, and is clear.") and tab.count(css("dialog")) == 0
    expect plant.void_stop(1, "16:00") == 1 and plant.holds(["P"]) == [[2]]
  })
}
