// How stops move a failure's period, and the holds that follow.
import test_tabs { css, role }
import server/scenarios { move_clock }
import /share/period { Period }
import ./account { signed_in }
import ./decisions
import ./factory {
  Factory, after_usual_checks, afternoon_factory, at, between, good, open_factory, stop_entry, wet,
}
import ./incidents
import ./main { play }
import ./page_steps { column, enter_check, line_states }
import ./pallet_record
import ./pallets
import ./stops

with scenarios, test_tabs

test "each end of a period comes once the line has run for the travel time" {
  play(() => {
    plant = after_usual_checks()
    for (began, ended, end) in [
      ("06:00", "07:00", "14:00"),
      ("13:00", "13:30", "14:30"),
      ("14:15", "14:45", "15:00"),
      ("15:00", "16:00", "15:00"),
    ] {
      _ = plant.log_stop(began, ended)
      expect plant.period(2) == between("12:00", end)
    }

    expect plant.log_stop("13:15", "14:00") fails e and e.message.starts_with("That overlaps")
    _ = plant.log_stop("13:30", "13:40")
    expect plant.period(2) == between("12:00", "16:10")
  })
}

test "a stop with no end leaves a period open until the restart, and doesn't delay its start" {
  play(() => {
    plant = after_usual_checks()
    _ = plant.log_stop("10:30", none)
    expect plant.period(2) == between("12:00", none)
    expect plant.log_stop("11:00", none) fails e and e.message.starts_with("That overlaps")
    expect plant.log_pallet("P", "12:00", "12:30", within: 1)
    expect plant.restart(1, "11:00") == 0 and plant.period(2) == between("12:30", "14:30")
    expect plant.statuses(["P"]) == [:on_hold] and plant.holds_outside(["P"]) == [[2]]
  })
}

test "a stop with no end that begins as a period ends leaves it closed" {
  play(() => {
    plant = after_usual_checks()
    _ = plant.log_stop("14:00", none)
    expect plant.period(2) == between("12:00", "14:00")
  })
}

test "a failure's pasta is followed through a stop of ten days" {
  play(() => {
    first = open_factory()
    _ = (first.log_check("02:00", good), first.log_check("03:00", wet))
    first.set_travel(240)
    _ = (first.log_check("04:00", good), first.log_check("04:30", good))
    _ = first.log_stop("05:00", none)
    for _ in 0..10 {
      move_clock(24h)
      expect signed_in("olga").send(Server.incidents.unresolved()).map(it => it.number) == [2]
    }

    (plant, later) = (Factory { olga: signed_in("olga"), quinn: signed_in("quinn") }, 24h * 10)
    _ = plant.olga.send(Server.stops.restart(1, at("05:00") + later))
    expect plant.period(2) == Period { from: at("04:00"), until: at("08:00") + later }
    for (label, began, is_held) in [
      ("A", at("07:00") + later, true),
      ("B", at("08:00") + later, false),
    ] {
      expect plant.olga.send(Server.pallets.log(1, label, "Penne", began, began + 1h)).is_held
        == is_held
    }

    // The pallet's own timeline goes back to the checks on its pasta.
    timeline = plant.olga.send(Server.pallet_record.find("A")).timeline
    expect timeline.readings.map(it => it.number) == [1, 2, 3, 4] and timeline.bands.size == 1
  })
}

// A and B are held, and B is released. C has shipped, and D is clear.
fn with_four_pallets() -> Factory {
  plant = after_usual_checks()
  _ = (plant.log_pallet("A", "12:00", "13:00"), plant.log_pallet("B", "13:00", "14:00"))
  _ = (plant.log_pallet("C", "14:00", "15:00"), plant.log_pallet("D", "15:00", "16:00"))
  expect plant.holds(["A", "B", "C", "D"]) == [[2], [2], [], []]
  plant.release(["B"], [2])
  plant.ship(["C"])
  plant
}

test "a stop places the holds that it calls for, and lifts none" {
  play(() => {
    plant = with_four_pallets()
    old_screen = plant.seen(["D"])
    expect plant.log_stop("10:30", "12:00") == 2
    expect plant.statuses(["A", "B", "C", "D"]) == [:on_hold, :clear, :to_recall, :on_hold]
    expect plant.holds_outside(["A", "C", "D"]) == [[2], [], []]
    expect plant.olga.send(Server.decisions.ship(old_screen, "")) fails e
      and e.message.starts_with("D has changed since you saw it")

    expect plant.void_stop(1, "12:00") == 1
    expect plant.statuses(["A", "B", "C", "D"]) == [:on_hold, :on_hold, :to_recall, :on_hold]
    expect plant.holds_outside(["A", "B", "C", "D"]) == [[], [], [2], [2]]
  })
}

test "if a stop is replaced in the same step, only the final period places holds" {
  play(() => {
    plant = after_usual_checks()
    _ = plant.log_stop("10:30", "12:00")
    expect plant.period(2) == between("13:30", "15:30")
    _ = (plant.log_pallet("A", "12:00", "13:00"), plant.log_pallet("B", "13:00", "13:30"))
    _ = (plant.log_pallet("C", "13:30", "15:30"), plant.log_pallet("D", "15:30", "16:00"))
    expect plant.holds(["A", "B", "C", "D"]) == [[], [], [2], []]

    expect plant.void_stop(1, "12:00", replacement: stop_entry("10:30", ended: "11:30")) == 1
    expect plant.period(2) == between("13:00", "15:00")
    expect plant.holds(["A", "B", "C", "D"]) == [[], [2], [2], []]
    expect plant.olga.send(Server.pallet_record.find("A")).history.map(it => it.change) == [:logged]
  })
}

test "voiding a stop takes back the check that it gave a pallet, even from an old screen" {
  play(() => {
    plant = afternoon_factory()
    _ = (plant.log_check("08:00", good), plant.log_pallet("P", "12:30", "13:30"))
    expect plant.seen(["P"]).value[0].is_unchecked
    _ = plant.log_stop("10:30", "12:00")
    old_screen = plant.seen(["P"])
    expect not old_screen.value[0].is_unchecked
    _ = plant.void_stop(1, "12:00")
    expect plant.seen(["P"]).value[0].is_unchecked
    expect plant.olga.send(Server.decisions.ship(old_screen, "")) fails e
      and e.message.contains("No passing check covers it")
  })
}

test "a stop delays the time up to which pallets count as checked" {
  play(() => {
    plant = afternoon_factory()
    _ = (plant.log_check("08:00", good), plant.log_pallet("P", "12:30", "13:30"))
    _ = plant.log_pallet("Q", "12:31", "13:31")
    _ = plant.log_stop("10:30", none, within: ["P", "Q"])
    expect plant.seen(["P", "Q"]).value.map(it => it.is_unchecked) == [true, true]
    _ = plant.restart(1, "12:00")
    expect plant.seen(["P", "Q"]).value.map(it => it.is_unchecked) == [false, true]
  })
}

test "an old screen can't release a pallet that a stop or a voided pass has brought further inside" {
  play(() => {
    plant = after_usual_checks()
    _ = (plant.log_pallet("Q", "12:00", "13:00"), plant.log_pallet("P", "13:30", "14:30"))
    (q, p) = (plant.seen(["Q"]), plant.seen(["P"]))
    if each(true, false) {
      _ = plant.log_stop("13:00", "13:15")
      expect plant.period(2) == between("12:00", "14:15")
    } else {
      _ = plant.void_check(3)
    }

    expect plant.quinn.send(Server.decisions.release(p, [2], "Fine")) fails e
      and e.message.starts_with("More of P is inside")
    plant.release(["P"], [2])
    _ = plant.quinn.send(Server.decisions.release(q, [2], "Fine"))
    expect plant.statuses(["P", "Q"]) == [:clear, :clear]
  })
}

// Check 5 fails at 09:20, and the three passes before it were sampled in the stop.
fn with_checks_in_a_stop() -> Factory {
  plant = afternoon_factory()
  _ = (plant.log_check("08:00", good), plant.log_stop("09:00", "10:00"))
  for clock in ["09:00", "09:40", "10:00"] { _ = plant.log_check(clock, good) }
  _ = plant.log_check("09:20", wet)
  plant
}

test "a pass that's sampled in a stop is marked, and bounds no period" {
  play(() => {
    plant = with_checks_in_a_stop()
    expect plant.period(5) == between("13:00", none)
    tab = plant.olga.open_tab("/")
    expect line_states(tab) == ["Failing"] and tab.count(css(".dot.in-stop")) == 3
    expect tab.is_visible(role(:img, "Check 3 passed at 12.00%, Mar 1, 9:40 AM, sampled in a stop"))
    expect tab.has_text(
      css(".line > header p"),
      "Last check 12.00%, 7 hours ago, sampled in a stop",
    )

    _ = plant.log_check("10:01", good)
    expect plant.period(5) == between("13:00", "14:01")
    tab.click("Checks")
    marked = "Passed sampled in a stop"
    expect column(tab, 2) == ["Passed", marked, marked, "Failed", marked, "Passed"]

    _ = plant.void_stop(1, "10:00")
    expect plant.period(5) == between("13:00", "13:40")
  })
}

test "a pass that's sampled in a stop makes no pallet checked, and whoever logs it is told" {
  play(() => {
    plant = afternoon_factory()
    _ = (plant.log_check("08:00", good), plant.log_pallet("P", "11:30", "12:30"))
    _ = plant.log_stop("13:00", none)
    tab = plant.olga.open_tab("/")
    enter_check(tab, "12")
    tab.click("Save check")
    expect tab.is_visible(
      "Check 2 passed, but was sampled in a stop. It ends no period, and covers no pallet."
    )

    expect plant.seen(["P"]).value[0].is_unchecked
    _ = plant.restart(1, "16:59")
    expect not plant.seen(["P"]).value[0].is_unchecked
  })
}

test "a stop that takes in the passes around a failure widens its period both ways" {
  play(() => {
    plant = after_usual_checks()
    _ = (plant.log_check("06:00", good), plant.log_check("10:30", good))
    _ = (plant.log_pallet("A", "10:30", "11:00"), plant.log_pallet("B", "14:15", "15:00"))
    expect plant.log_stop("07:59", "08:00") == 1 and plant.log_stop("10:00", "10:01") == 1
    expect plant.period(2) == between("10:02", "14:30")
  })
}

test "a restart places holds if it brings back a pass that had a shorter travel time" {
  play(() => {
    plant = afternoon_factory()
    _ = (plant.log_check("08:00", good), plant.log_stop("08:30", none))
    plant.set_travel(60)
    _ = plant.log_check("09:00", good)
    plant.set_travel(240)
    _ = (plant.log_check("09:30", wet), plant.log_pallet("P", "10:00", "11:00", within: 1))
    expect plant.period(3) == between("12:00", none) and plant.statuses(["P"]) == [:clear]
    expect plant.restart(1, "08:45") == 1 and plant.period(3) == between("10:00", none)
  })
}
