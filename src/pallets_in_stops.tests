// A pallet that was packed wholly within a stop is asked about, whichever was entered first.
import calls { CallError }
import tasks
import test_tabs { BrowserTab, css, wait }
import extra/data_table { Query }
import server/scenarios
import ./factory {
  Factory, after_usual_checks, at, between, factory_with_failure, open_factory, stop_entry,
}
import ./main { play }
import ./page_steps { asked, cancel_question, enter_stop, press_unanswered, question }
import ./pallets
import ./stock
import ./stop_list
import ./stops { StopEntry }

with scenarios, test_tabs

fn fill_in_pallet(tab: BrowserTab, label: Str, began: Str, ended: Str) {
  tab.type("Label", label)
  tab.type("Product", "Penne")
  tab.type("Packing began", "2027-03-01T{began}")
  tab.type("Packing ended", "2027-03-01T{ended}")
}

fn labels(plant: Factory) -> List<Text> {
  plant.olga.send(Server.stock.list(none, Query { sort: "label" })).rows.map(it => it.label)
}

// ## The pallet is entered second

test "a pallet that's logged within a stop isn't saved until that's confirmed" {
  play(() => {
    plant = after_usual_checks()
    tab = plant.olga.open_tab("/")
    tab.click("Log pallet on Short goods")
    _ = plant.log_stop("10:30", "16:00")
    fill_in_pallet(tab, "P", "12:30", "13:30")
    tab.click("Save pallet")
    expect labels(plant) == []
    expect asked(tab) == [
      "P was packed wholly within stop 1 on Short goods, Mar 1, 10:30 AM – 4:00 PM. That stop may be wrong, or its restart may have been forgotten.",
    ]

    cancel_question(tab)
    expect labels(plant) == []
    expect ["Label", "Product", "Packing began", "Packing ended"].map(field => tab.value(field))
      == ["P", "Penne", "2027-03-01T12:30", "2027-03-01T13:30"]

    tab.click("Save pallet")
    tab.click("Confirm and save")
    expect tab.is_visible("P is logged, and is clear.") and tab.count(css("dialog")) == 0
    expect plant.void_stop(1, "16:00") == 1 and plant.holds(["P"]) == [[2]]
  })
}

fn needs_confirming(save: fn() fails CallError) -> Bool {
  save() catch e {
    expect e.code == "within_stop"
    return true
  }

  false
}

test "a pallet needs confirming just if it comes to lie wholly within one unvoided stop on its line" {
  play(() => {
    plant = after_usual_checks()
    plant.add_long_goods()
    _ = plant.log_stop("10:30", "16:00")
    expect needs_confirming(() => { _ = plant.log_pallet("Q", "10:30", "16:00") })
    _ = (
      plant.log_pallet("Q", "10:30", "16:00", within: 1),
      plant.log_pallet("R", "10:29", "11:00"),
    )
    expect needs_confirming(() => plant.correct("R", "10:30"))
    plant.correct("Q", "10:30", product: "Fusilli")
    expect needs_confirming(() => plant.correct("Q", "10:31", product: "Penne"))

    _ = plant.log_stop("16:30", none)
    expect needs_confirming(() => { _ = plant.log_pallet("S", "16:30", "16:50") })
    _ = plant.log_pallet("T", "16:30", "16:50", line: 2)
    expect needs_confirming(() => plant.correct("T", "16:30", line: 1))
    _ = (plant.void_stop(2, none), plant.log_pallet("S", "16:30", "16:50"))

    // Neither of two stops that touch has all of this one.
    _ = (plant.log_stop("16:00", "16:20"), plant.log_pallet("U", "15:50", "16:10"))
    expect labels(plant) == ["Q", "R", "S", "T", "U"]
  })
}

test "a confirmation covers only the stop that was named" {
  play(() => {
    plant = after_usual_checks()
    _ = (plant.log_pallet("P1", "09:00", "13:30"), plant.log_stop("10:30", none))
    is_new = each(true, false)
    tab = plant.olga.open_tab(if is_new { "/" } else { "/pallets/P1" })
    tab.click(if is_new { "Log pallet on Short goods" } else { "Correct details" })
    tab.type("Packing began", "2027-03-01T12:30")
    tab.press("enter")
    expect tab.has_text(css(question), "stop 1 on Short goods, from Mar 1, 10:30 AM on.")

    _ = plant.void_stop(1, none, stop_entry("11:00"))
    wait(5s)
    tab.click("Confirm and save")
    expect tab.has_text(css(question), "stop 2 on Short goods, from Mar 1, 11:00 AM on.")
    cancel_question(tab)
    expect starts(plant) == [at("09:00")] and tab.value("Packing began") == "2027-03-01T12:30"

    tab.click(css("dialog button.primary"))
    tab.click("Confirm and save")
    expect starts(plant).has(at("12:30")) and tab.count(css("dialog")) == 0
  })
}

fn starts(plant: Factory) -> List<Moment> {
  plant.olga.send(Server.stock.list(none, Query {})).rows.map(it => it.began)
}

test "a confirmed pallet is saved once if it's tried again, and another in its place is asked about" {
  play(() => {
    plant = after_usual_checks()
    _ = plant.log_stop("10:30", "16:00")
    tab = plant.olga.open_tab("/")
    tab.click("Log pallet on Short goods")
    fill_in_pallet(tab, "P", "12:30", "13:30")
    tab.click("Save pallet")
    press_unanswered(tab, "Confirm and save")
    if each(true, false) {
      tab.click("Save pallet")
      expect tab.is_visible("P is logged, and is clear.") and tab.count(css("dialog")) == 0
    } else {
      fill_in_pallet(tab, "Q", "13:30", "14:30")
      tab.click("Save pallet")
      expect tab.has_text(css("dialog"), "Your earlier try was saved")
      wait(1s)
      tab.click("Save pallet")
      expect tab.has_text(css(question), "Q was packed wholly within stop 1")
    }

    expect labels(plant) == ["P"]
  })
}

test "a correction asks about its old dates and then its stop, and both again after a cancel" {
  play(() => {
    plant = open_factory()
    _ = plant.log_pallet("A", "03:00", "04:00")
    (began, ended) = (at("10:00") - 24h * 28, at("16:00") - 24h * 28)
    _ = plant.quinn.send(Server.stops.log(1, StopEntry { began, ended, note: "" }, [began, ended]))
    (was, tab) = (plant.details("A"), plant.quinn.open_tab("/pallets/A"))
    tab.click("Correct details")
    tab.type("Packing began", "2027-02-01T12:00")
    tab.type("Packing ended", "2027-02-01T13:00")
    for confirms in [false, true] {
      tab.click("Save")
      expect asked(tab)
        == ["Feb 1, 2027, 12:00 PM was 28 days ago. Feb 1, 2027, 1:00 PM was 28 days ago."]
      tab.click("Confirm and save")
      expect tab.has_text(css(question), "A was packed wholly within stop 1 on Short goods")
      if confirms { tab.click("Confirm and save") } else { cancel_question(tab) }
      expect (plant.details("A") == was) != confirms
    }

    expect (plant.details("A").began, plant.details("A").ended) == (began + 2h, began + 3h)
    expect tab.count(css("dialog")) == 0
    expect tab.texts(css(".history p")) == [
      "Corrected by quinn. It was Penne, Short goods, Mar 1, 3:00 AM – 4:00 AM",
      "Logged by olga",
    ]
  })
}

test "a confirmation still counts if its stop is ended or voided while the question is open" {
  play(() => {
    plant = open_factory()
    _ = plant.log_stop("06:00", none)
    tab = plant.olga.open_tab("/")
    tab.click("Log pallet on Short goods")
    fill_in_pallet(tab, "P", "07:00", "08:00")
    tab.click("Save pallet")
    expect tab.has_text(css(question), "P was packed wholly within stop 1")
    _ = if each(true, false) {
      plant.quinn.send(Server.stops.restart(1, at("08:30")))
    } else {
      plant.void_stop(1, none)
    }

    wait(5s)
    tab.click("Confirm and save")
    expect tab.is_visible("P is logged, and is clear.") and tab.count(css("dialog")) == 0
  })
}

test "if the stop is voided before it can be named, the pallet's refusal is shown" {
  play(() => {
    plant = open_factory()
    _ = plant.log_stop("06:00", none)
    tab = plant.olga.open_tab("/")
    tab.click("Log pallet on Short goods")
    fill_in_pallet(tab, "P", "07:00", "08:00")
    tab.set_network(:late_request(5s), only: "stop_list/around")
    tab.click("Save pallet")
    _ = plant.void_stop(1, none)
    wait(10s)
    expect tab.is_visible("P was packed wholly within stop 1. Check the times, and save again.")
    expect asked(tab) == [] and labels(plant) == []
  })
}

// ## The stop is entered second

test "nothing is saved until each pallet that was packed wholly within the stop is confirmed" {
  play(() => {
    plant = factory_with_failure()  // A to D took an hour each, from 03:00.
    plant.add_long_goods()
    _ = plant.log_pallet("E", "04:00", "05:00", line: 2)
    expect plant.olga.send(Server.stops.pallets_within(1, at("04:00"), at("06:00"))) == ["B", "C"]
    expect plant.olga.send(Server.stops.pallets_within(1, at("04:01"), at("05:59"))) == []
    expect plant.log_stop("04:00", "06:00", within: ["A", "B"]) fails e
      and e.message == "C was packed wholly within this stop. Check the times, and save again."
    expect plant.log_stop("05:00", none, within: ["C"]) fails e and e.message.starts_with("D was")

    _ = plant.log_stop("05:00", none, within: ["C", "D"])
    expect plant.restart(1, "06:59") fails e and e.message.starts_with("C was")
    expect plant.void_stop(1, none, replacement: stop_entry("03:00", ended: "04:00")) fails e
      and e.message.starts_with("A was")
    _ = plant.olga.send(Server.stops.restart(1, at("06:59"), [], ["C"]))
  })
}

test "a stop or a restart is saved once its pallets are confirmed, unless another has come since" {
  play(() => {
    plant = after_usual_checks()
    _ = (plant.log_pallet("A", "12:00", "13:00"), plant.log_pallet("B", "13:00", "14:00"))
    tab = plant.olga.open_tab("/")
    enter_stop(tab, "2027-03-01T10:30", "")
    tab.click("Save stop")
    expect tab.has_text(css(question), "A and B were packed wholly within this stop.")
    tab.click("Confirm and save")

    tab.click("Log restart on Short goods")
    tab.click("Save restart")
    _ = plant.log_pallet("C", "14:00", "15:00", within: 1)
    tab.click("Confirm and save")
    expect tab.is_visible("C was packed wholly within this stop. Check the times, and save again.")
    tab.click("Save restart")
    expect tab.has_text(css(question), "A, B, and C were packed")
    tab.click("Confirm and save")
    expect plant.period(2) == between("18:30", "20:30") and tab.count(css("dialog")) == 0
  })
}

test "a replacement asks about the pallets within it, and canceling voids nothing" {
  play(() => {
    plant = after_usual_checks()
    _ = (plant.log_stop("10:30", "12:00"), plant.log_pallet("A", "12:00", "13:00"))
    tab = plant.quinn.open_tab("/stops")
    tab.click("Void stop 1")
    tab.type("Reason", "Ran again later")
    tab.click("Replace it with another stop")
    tab.type("Restarted at", "2027-03-01T13:00")
    tab.click("Void and replace")
    expect tab.has_text(css(question), "A was packed wholly within this stop.")
    cancel_question(tab)
    expect plant.period(2) == between("13:30", "15:30")

    tab.click("Void and replace")
    tab.click("Confirm and save")
    expect plant.period(2) == between("14:30", "16:30")
  })
}

test "a stop asks about its old date and then its pallets, and both again after a cancel" {
  play(() => {
    plant = open_factory()
    _ = plant.log_pallet("A", "03:00", "04:00")
    tab = plant.quinn.open_tab("/")
    enter_stop(tab, "2027-02-01T10:00", "2027-03-01T05:00")
    for confirms in [false, true] {
      tab.click("Save stop")
      expect asked(tab) == ["Feb 1, 2027, 10:00 AM was 28 days ago."]
      tab.click("Confirm and save")
      expect tab.has_text(css(question), "A was packed wholly within this stop.")
      if confirms { tab.click("Confirm and save") } else { cancel_question(tab) }
      expect stop_count(plant) == if confirms { 1 } else { 0 }
    }

    expect tab.is_visible("The stop is logged. That placed 0 new holds.")
  })
}

fn stop_count(plant: Factory) -> Int { plant.olga.send(Server.stop_list.list(Query {})).page.total }

test "a confirmed stop whose replies were lost isn't saved again" {
  play(() => {
    plant = open_factory()
    _ = plant.log_pallet("A", "03:00", "04:00")
    tab = plant.olga.open_tab("/")
    enter_stop(tab, "2027-03-01T02:00", "")
    tab.click("Save stop")
    press_unanswered(tab, "Confirm and save")
    expect tab.has_text(css("dialog"), "This may or may not have been saved.")
    for answer in [
      "Your earlier try was saved, so this one wasn't sent.",
      "That overlaps stop 1 on this line, which has no end yet.",
    ] {
      tab.click("Save stop")
      wait(1s)
      expect tab.has_text(css("dialog"), answer) and stop_count(plant) == 1
    }
  })
}

test "if its pallet is corrected before it can be named, the stop is saved with no question" {
  play(() => {
    plant = open_factory()
    _ = plant.log_pallet("A", "03:00", "04:00")
    tab = plant.olga.open_tab("/")
    enter_stop(tab, "2027-03-01T02:00", "")
    tab.set_network(:late_request(5s), only: "stops/pallets_within")
    tab.click("Save stop")
    expect stop_count(plant) == 0
    plant.correct("A", began: "01:00")
    wait(10s)
    expect stop_count(plant) == 1 and tab.count(css("dialog")) == 0
  })
}

// ## Both at once

test "of a stop and a pallet within it that are entered at once, only one is saved unasked" {
  play(() => {
    simulate(only: [], () => {
      plant = after_usual_checks()
      stop = Server.stops.log(1, stop_entry("10:30", "16:00"))
      pallet = Server.pallets.log(1, "P", "Penne", at("12:30"), at("13:30"))
      replies = tasks.map_index(2, i => match i {
        0 => plant.quinn.post_call(stop)
        else => plant.olga.post_call(pallet)
      })

      expect replies.map(it => it.status()).sorted() == [200, 400]
    })
  })
}
