// A pallet that was packed wholly within a stop is asked about, even if the stop was logged first.
import calls { CallError }
import tasks
import test_tabs { BrowserTab, css, wait }
import extra/data_table { Query }
import server/scenarios
import ./factory { Factory, after_usual_checks, at, stop_entry }
import ./main { play }
import ./page_steps { asked, cancel_question, press_unanswered, question }
import ./pallets
import ./stock
import ./stops

with scenarios, test_tabs

fn fill_in_pallet(tab: BrowserTab, label: Str, began: Str, ended: Str) {
  tab.type("Label", label)
  tab.type("Product", "Penne")
  tab.type("Packing began", "2027-03-01T{began}")
  tab.type("Packing ended", "2027-03-01T{ended}")
}

fn labels(plant: Factory) -> List<Text> {
  plant.olga.send(Server.stock.list(none, Query { sort: "label" })).rows.map(it => it.label)
}

test "a pallet that's logged within a stop isn't saved until that's confirmed" {
  play(() => {
    plant = after_usual_checks()
    tab = plant.olga.open_tab("/")
    tab.click("Log pallet on Short goods")
    _ = plant.log_stop("10:30", "16:00")
    fill_in_pallet(tab, "P", "12:30", "13:30")
    tab.click("Save pallet")
    expect labels(plant) == []
    expect asked(tab) == [
      "P was packed wholly within stop 1 on Short goods, Mar 1, 10:30 AM – 4:00 PM. That stop may be wrong, or its restart may have been forgotten.",
    ]

    cancel_question(tab)
    expect labels(plant) == []
    expect ["Label", "Product", "Packing began", "Packing ended"].map(field => tab.value(field))
      == ["P", "Penne", "2027-03-01T12:30", "2027-03-01T13:30"]

    tab.click("Save pallet")
    tab.click("Confirm and save")
    expect tab.is_visible("P is logged, and is clear.") and tab.count(css("dialog")) == 0
    expect plant.void_stop(1, "16:00") == 1 and plant.holds(["P"]) == [[2]]
  })
}

fn needs_confirming(save: fn() fails CallError) -> Bool {
  save() catch e {
    expect e.code == "within_stop"
    return true
  }

  false
}

test "a pallet needs confirming just if it comes to lie wholly within one unvoided stop on its line" {
  play(() => {
    plant = after_usual_checks()
    plant.add_long_goods()
    _ = plant.log_stop("10:30", "16:00")
    expect needs_confirming(() => { _ = plant.log_pallet("Q", "10:30", "16:00") })
    _ = (
      plant.log_pallet("Q", "10:30", "16:00", within: 1),
      plant.log_pallet("R", "10:29", "11:00"),
    )
    expect needs_confirming(() => plant.correct("R", "10:30"))
    plant.correct("Q", "10:30", product: "Fusilli")
    expect needs_confirming(() => plant.correct("Q", "10:31", product: "Penne"))

    _ = plant.log_stop("16:30", none)
    expect needs_confirming(() => { _ = plant.log_pallet("S", "16:30", "16:50") })
    _ = plant.log_pallet("T", "16:30", "16:50", line: 2)
    expect needs_confirming(() => plant.correct("T", "16:30", line: 1))
    _ = (plant.void_stop(2, none), plant.log_pallet("S", "16:30", "16:50"))

    // Neither of two stops that touch has all of this one.
    _ = (plant.log_stop("16:00", "16:20"), plant.log_pallet("U", "15:50", "16:10"))
    expect labels(plant) == ["Q", "R", "S", "T", "U"]
  })
}

test "a confirmation covers only the stop that was named" {
  play(() => {
    plant = after_usual_checks()
    _ = (plant.log_pallet("P1", "09:00", "13:30"), plant.log_stop("10:30", none))
    is_new = each(true, false)
    tab = plant.olga.open_tab(if is_new { "/" } else { "/pallets/P1" })
    tab.click(if is_new { "Log pallet on Short goods" } else { "Correct details" })
    tab.type("Packing began", "2027-03-01T12:30")
    tab.press("enter")
    expect tab.has_text(css(question), "stop 1 on Short goods, from Mar 1, 10:30 AM on.")

    _ = plant.void_stop(1, none, stop_entry("11:00"))
    wait(5s)
    tab.click("Confirm and save")
    expect tab.has_text(css(question), "stop 2 on Short goods, from Mar 1, 11:00 AM on.")
    cancel_question(tab)
    expect starts(plant) == [at("09:00")] and tab.value("Packing began") == "2027-03-01T12:30"

    tab.click(css("dialog button.primary"))
    tab.click("Confirm and save")
    expect starts(plant).has(at("12:30")) and tab.count(css("dialog")) == 0
  })
}

fn starts(plant: Factory) -> List<Moment> {
  plant.olga.send(Server.stock.list(none, Query {})).rows.map(it => it.began)
}

test "a confirmed pallet is saved once if it's tried again, and another in its place is asked about" {
  play(() => {
    plant = after_usual_checks()
    _ = plant.log_stop("10:30", "16:00")
    tab = plant.olga.open_tab("/")
    tab.click("Log pallet on Short goods")
    fill_in_pallet(tab, "P", "12:30", "13:30")
    tab.click("Save pallet")
    press_unanswered(tab, "Confirm and save")
    if each(true, false) {
      tab.click("Save pallet")
      expect tab.is_visible("P is logged, and is clear.") and tab.count(css("dialog")) == 0
    } else {
      fill_in_pallet(tab, "Q", "13:30", "14:30")
      tab.click("Save pallet")
      expect tab.has_text(css("dialog"), "Your earlier try was saved")
      wait(1s)
      tab.click("Save pallet")
      expect tab.has_text(css(question), "Q was packed wholly within stop 1")
    }

    expect labels(plant) == ["P"]
  })
}

test "of a stop and a pallet within it that are entered at once, only one is saved unasked" {
  play(() => {
    simulate(only: [], () => {
      plant = after_usual_checks()
      stop = Server.stops.log(1, stop_entry("10:30", "16:00"))
      pallet = Server.pallets.log(1, "P", "Penne", at("12:30"), at("13:30"))
      replies = tasks.map_index(2, i => match i {
        0 => plant.quinn.post_call(stop)
        else => plant.olga.post_call(pallet)
      })

      expect replies.map(it => it.status()).sorted() == [200, 400]
    })
  })
}
