import calls { Edit }
import test_tabs { BrowserTab, css, wait }
import server/scenarios
import ./busy_day { busy_day }
import ./checks
import ./decisions
import ./factory {
  Factory, after_usual_checks, at, factory_with_failure, good, open_factory, short_goods, wet,
}
import ./lines { Setup }
import ./main { play }
import ./page_steps { column, tick }
import ./people { invited }
import ./two_loads { after_late_failure }

with scenarios, test_tabs

fn working(tab: BrowserTab) -> List<Text> { tab.texts(css(".working p")) }

test "the board lists each unresolved incident once, newest first" {
  play(() => {
    tab = busy_day().olga.open_tab("/")
    expect tab.texts(css(".incidents a"))
      == ["Long goods: failed check 24", "Short goods: failed checks 4 and 5"]
    expect tab.texts(css(".incidents small"))
      == ["At risk if packed from Mar 1, 12:10 PM on", "At risk if packed Mar 1, 1:40 AM – 4:40 AM"]

    expect tab.texts(css(".incidents .badge"))
      == ["Open until a check passes", "1 on hold", "1 to recall"]
  })
}

test "an incident's screen shows how its period was worked out, and just its pallets" {
  play(() => {
    tab = busy_day().quinn.open_tab("/failures/{each(4, 5)}")
    expect working(tab) == [
      "12.30% at Feb 28, 11:40 PM",
      "13.10% at Mar 1, 12:40 AM",
      "12.85% at Mar 1, 1:40 AM",
      "12.20% at Mar 1, 2:40 AM",
      "Mar 1, 1:40 AM – 4:40 AM",
    ]

    expect tab.is_visible("Packed 2 h later")
    expect column(tab, 2) == ["SG-0416", "SG-0417", "SG-0418", "SG-0419"]
    expect column(tab, 3) == ["To recall", "Scrapped", "On hold", "Clear"]
  })
}

test "a failure with no pass on either side holds everything, and says so" {
  play(() => {
    plant = open_factory()
    tab = plant.quinn.open_tab("/failures/{plant.log_check("05:00", wet)}")
    expect working(tab) == [
      "None, so all earlier pasta is at risk",
      "13.10% at Mar 1, 5:00 AM",
      "None yet, so the period is open",
      "at any time",
    ]

    expect tab.has_text(css("main"), "No pallet from this period has been logged.")
    tab.visit("/failures/{plant.log_check("06:00", good)}")
    expect tab.is_visible("Check 2 didn't fail, so it holds nothing.")
  })
}

test "releasing from an incident's screen leaves another incident's hold" {
  play(() => {
    plant = factory_with_failure()
    _ = plant.log_pallet("E", "05:30", "06:30")
    _ = (plant.log_check("04:10", wet), plant.log_check("04:20", good))
    tab = plant.quinn.open_tab("/failures/2")
    tick(tab, ["B", "C", "E"])
    tab.click("Release 3")
    tab.type("Reason", "Retested")
    tab.click("Release 3 pallets")
    expect column(tab, 3) == ["Clear", "Clear", "On hold"]
    expect column(tab, 6) == ["Released by quinn", "Released by quinn", "Check 4 Released by quinn"]
    expect tab.texts(css("main > header .badge")) == ["Nothing held now"]
    tab.click("Board")
    expect tab.texts(css(".incidents a")) == ["Short goods: failed check 4"]
    expect tab.texts(css(".incidents .badge")) == ["2 on hold"]
  })
}

test "a failure keeps its travel time and limits when its line's are changed" {
  play(() => {
    plant = factory_with_failure()
    var changed = Setup { ..short_goods(), travel_minutes: 180 }
    changed.limits.highest = 14.00
    _ = plant.quinn.send(Server.lines.update(1, Edit.of(short_goods(), changed)))
    _ = plant.log_check("03:30", 15.00)
    expect plant.quinn.open_tab("/").texts(css(".incidents small")) == [
      "At risk if packed Mar 1, 4:00 AM – 7:00 AM",
      "At risk if packed Mar 1, 4:00 AM – 6:00 AM",
    ]
  })
}

test "a voided failure stays on the board until its holds are released" {
  play(() => {
    plant = factory_with_failure()
    _ = plant.void_check(2)
    tab = plant.quinn.open_tab("/")
    tab.click("Short goods: failed check 2")
    expect tab.has_text(css(".alert"), "quinn voided this check on Mar 1, 9:00 AM: “Wrong sample”")
    expect column(tab, 6) == ["Check 2 outside the period", "Check 2 outside the period"]
    plant.release(["B", "C"], [2])
    tab.click("Board")
    wait(5s)
    expect tab.count(css(".incidents a")) == 0
  })
}

test "an incident stays on the board while its pasta is on the way to the packer" {
  play(() => {
    plant = open_factory()
    _ = (
      plant.log_check("08:00", good),
      plant.log_check("08:30", wet),
      plant.log_check("08:45", good),
    )
    tab = plant.olga.open_tab("/")
    expect tab.texts(css(".incidents .badge")) == ["More still to be packed"]
    tab.close()
    wait(110m)
    expect plant.olga.send(Server.incidents.unresolved()).is_empty()
  })
}

test "quality staff release in one go the pallets that a late pass has left outside" {
  play(() => {
    plant = open_factory()
    _ = (plant.log_pallet("A", "05:00", "06:00"), plant.log_pallet("B", "06:00", "07:00"))
    _ = plant.log_pallet("C", "07:00", "08:00")
    _ = (
      plant.log_check("03:00", good),
      plant.log_check("03:30", wet),
      plant.log_check("04:00", good),
    )
    tab = plant.quinn.open_tab("/failures/2")
    expect tab.has_text(css(".alert"), "has left 2 held pallets outside this period")
    tab.click("Tick them")
    tab.click("Release 2")
    tab.type("Reason", "Packed after the period")
    tab.click("Release 2 pallets")
    expect column(tab, 3) == ["On hold", "Clear not checked yet", "Clear not checked yet"]
  })
}

test "a pallet that's outside another failure's period isn't said to be outside this one" {
  play(() => {
    plant = factory_with_failure()
    other = plant.log_check("03:30", wet)
    plant.release(["B"], [2])
    _ = plant.void_check(other)
    expect plant.quinn.open_tab("/failures/2").texts(css(".alert")) == []
  })
}

test "whether a pallet is outside this period doesn't depend on its other holds" {
  play(() => {
    plant = factory_with_failure()
    _ = plant.log_pallet("E", "05:30", "06:30")
    other = plant.log_check("04:10", wet)
    (here, elsewhere) =
      (each("inside", "outside", "released"), each("inside", "outside", "released"))
    if here == "outside" { _ = plant.log_check("03:15", good) }
    if here == "released" { plant.release(["E"], [2]) }
    if elsewhere == "outside" { _ = plant.void_check(other) }
    if elsewhere == "released" { plant.release(["E"], [other]) }

    tab = plant.quinn.open_tab("/failures/2")
    expect tab.has_text(css("main"), "outside this period") == (here == "outside")
    if here != "outside" { return }
    tab.click("Tick them")
    tab.click("Release")
    tab.type("Reason", "Packed after the period")
    tab.click("Release E")
    expect plant.holds(["E"]) == [if elsewhere == "released" { [] } else { [other] }]
  })
}

test "a failure that's logged in the wrong year doesn't pass for today's" {
  play(() => {
    plant = factory_with_failure()
    last_year = at("04:30") - 24h * 365
    _ = plant.quinn.send(Server.checks.log(1, wet, last_year, "", [last_year]))
    expect working(plant.quinn.open_tab("/failures/4"))[1..3]
      == ["13.10% at Mar 1, 2026, 4:30 AM", "12.00% at Mar 1, 2:00 AM"]
  })
}

test "a long run of failures is summed up" {
  play(() => {
    plant = factory_with_failure()
    for minute in 10..14 { _ = plant.log_check("03:{minute}", wet) }
    tab = plant.quinn.open_tab("/failures/5")
    expect tab.texts(css("h1")) == ["Short goods: 5 failed checks, from check 2"]
    expect column(tab, 6)[0] == "Check 2, Check 4 and 3 more"
  })
}

fn stops_and_outcome(tab: BrowserTab) -> List<Text> { tab.texts(css(".stops p, .outcome > *")) }

test "a failure's screen lists a stop that delayed both ends once, with each end's delay" {
  play(() => {
    plant = after_usual_checks()
    _ = plant.log_stop("10:30", "12:00")
    expect stops_and_outcome(plant.olga.open_tab("/failures/2")) == [
      "Mar 1, 10:30 AM – 12:00 PM",
      "Packed 4 h later, plus stops",
      "Mar 1, 1:30 PM – 3:30 PM",
      "Start: 4 h of travel, delayed by 1 h 30 min.",
      "End: 4 h of travel, delayed by 1 h 30 min.",
    ]
  })
}

test "a failure's screen leaves out the stops that delayed neither end" {
  play(() => {
    plant = open_factory(travel_minutes: 30)
    _ = (plant.log_check("02:00", good), plant.log_check("03:00", wet))
    plant.set_travel(60)
    _ = plant.log_check("05:00", good)
    _ = (plant.log_stop("01:00", "01:30"), plant.log_stop("02:10", "02:20"))
    _ = (plant.log_stop("02:40", "04:00"), plant.log_stop("05:05", "05:25"))
    _ = (plant.log_stop("05:30", "05:40"), plant.void_stop(5, "05:40"))
    _ = plant.log_stop("06:20", none)
    expect stops_and_outcome(plant.olga.open_tab("/failures/2")) == [
      "Mar 1, 2:10 AM – 2:20 AM",
      "Mar 1, 5:05 AM – 5:25 AM",
      "Packed 30 min to 1 h later, plus stops",
      "Mar 1, 2:40 AM – 6:20 AM",
      "Start: 30 min of travel, delayed by 10 min.",
      "End: 1 h of travel, delayed by 20 min.",
    ]
  })
}

test "a period that's waiting for a restart says so" {
  play(() => {
    plant = after_usual_checks()
    _ = plant.log_stop("10:30", none)
    tab = plant.olga.open_tab("/")
    expect tab.texts(css(".incidents .badge")) == ["Open until the line restarts"]
    tab.click("Short goods: failed check 2")
    expect stops_and_outcome(tab) == [
      "from Mar 1, 10:30 AM on",
      "Packed 4 h later, plus stops",
      "from Mar 1, 12:00 PM on",
      "Start: 4 h of travel, not delayed.",
      "End: 4 h of travel, delayed until the restart.",
    ]
  })
}

// ## Who released a pallet

fn held_by(plant: Factory, failure: Int) -> List<Text> {
  column(plant.quinn.open_tab("/failures/{failure}"), 6)
}

test "a released pallet says who released it, until it's scrapped" {
  play(() => {
    (plant, released) = (after_late_failure(), "Released by Quinn")
    plant.release(["B"], [3])
    plant.take_back(["A"])
    expect held_by(plant, 3) == ["Check 3", released, "Check 3", "Check 3"]
    plant.release(["C", "D"], [3])
    expect held_by(plant, 3) == ["Check 3", released, released, released]
    plant.scrap(["D"])
    expect held_by(plant, 3) == ["Check 3", released, released, ""]
  })
}

test "it names whoever last released it from this screen's failures, and not from another" {
  play(() => {
    plant = after_late_failure()
    (rita, _) = invited("Rita", :quality)
    _ = plant.log_check("09:30", wet)
    plant.release(["B"], [3])
    _ = rita.send(Server.decisions.release(plant.seen(["B"]), [4], "Fine"))
    expect held_by(plant, 3)[1] == "Released by Rita"

    // A pass between the two gives each its own screen.
    _ = plant.log_check("09:15", good)
    expect held_by(plant, 3)[1] == "Released by Quinn"
      and held_by(plant, 4)[1] == "Released by Rita"
  })
}

test "a pallet that's held again no longer says that it was released" {
  play(() => {
    plant = after_late_failure()
    pass = plant.log_check("08:45", good)
    plant.release(["A"], [3])
    expect held_by(plant, 3)[0] == "Released by Quinn"
    _ = plant.void_check(pass)
    expect held_by(plant, 3)[0] == "Check 3" and plant.to_recall([3]) == ["B", "A", "C"]
  })
}
