import test_tabs { BrowserTab, css, wait }
import server/scenarios
import ./account { signed_in }
import ./factory { after_usual_checks, at, between, open_factory, stop_entry }
import ./main { play }
import ./page_steps { column }
import ./stops { StopEntry }

with scenarios, test_tabs

fn row(tab: BrowserTab, number: Int) -> List<Text> {
  tab.texts(css("tbody tr:nth-child({number}) > *"))
}

test "everyone can list the stops, newest first and by line, with who logged and ended each" {
  play(() => {
    plant = open_factory()
    plant.add_long_goods()
    tab = signed_in(each("olga", "admin")).open_tab("/stops")
    expect tab.is_visible("No stop has been logged yet. Log one from the board.")

    _ = plant.olga.send(Server.stops.log(1, StopEntry { ..stop_entry("05:00"), note: "Jam" }))
    _ = (plant.log_stop("07:00", none, line: 2), plant.log_stop("02:00", "03:00"))
    wait(10m)
    _ = plant.quinn.send(Server.stops.restart(1, at("06:00")))
    wait(5s)
    expect column(tab, 1) == ["Stop 2 No end yet", "Stop 1", "Stop 3"]
    expect row(tab, 1)[1..]
      == ["Long goods", "from Mar 1, 7:00 AM on", "olga Mar 1, 9:00 AM", "", ""]
    expect row(tab, 2)[2..]
      == ["Mar 1, 5:00 AM – 6:00 AM", "olga Mar 1, 9:00 AM", "quinn Mar 1, 9:10 AM", "Jam"]
    expect tab.count(css("tbody button")) == 0
    tab.visit("/stops?filter=line:1")
    expect column(tab, 1) == ["Stop 1", "Stop 3"]
  })
}

test "the list can be turned round" {
  play(() => {
    plant = open_factory()
    _ = (plant.log_stop("05:00", "06:00"), plant.log_stop("02:00", "03:00"))
    tab = plant.olga.open_tab("/stops")
    expect column(tab, 1) == ["Stop 1", "Stop 2"]
    tab.click("Stopped")
    expect column(tab, 1) == ["Stop 2", "Stop 1"]
  })
}

test "quality staff replace a stop or just void it, and the list says who did and why" {
  play(() => {
    plant = after_usual_checks()
    _ = plant.log_stop("10:30", "12:00")
    _ = (plant.log_pallet("A", "12:00", "13:00"), plant.log_pallet("B", "13:00", "13:30"))
    tab = plant.quinn.open_tab("/stops")
    tab.click("Void stop 1")
    tab.type("Reason", "Ran again sooner")
    tab.click("Replace it with another stop")
    expect [tab.value("Stopped at"), tab.value("Restarted at")]
      == ["2027-03-01T10:30", "2027-03-01T12:00"]
    tab.type("Restarted at", "2027-03-01T11:30")
    tab.click("Void and replace")
    expect tab.is_visible("Stop 1 is replaced. That placed 1 new hold.")
    expect column(tab, 1) == ["Stop 2", "Stop 1 Voided"]
    expect column(tab, 3) == ["Mar 1, 10:30 AM – 11:30 AM", "Mar 1, 10:30 AM – 12:00 PM"]
    expect column(tab, 6) == ["", "Voided by quinn on Mar 1, 5:00 PM: Ran again sooner"]

    tab.click("Void stop 2")
    tab.type("Reason", "Wrong line")
    tab.click("Void stop")
    expect tab.is_visible("Stop 2 is void. That placed 1 new hold.")
    expect plant.period(2) == between("12:00", "14:00") and tab.count(css("tbody button")) == 0
  })
}

test "a voiding is refused if the stop is ended while its reason is being typed" {
  play(() => {
    plant = open_factory()
    _ = plant.log_stop("03:00", none)
    tab = plant.quinn.open_tab("/stops")
    tab.click("Void stop 1")
    _ = plant.restart(1, "04:00")
    wait(5s)
    tab.type("Reason", "Never stopped")
    tab.click("Void stop")
    expect tab.is_visible("Stop 1 has been ended since you saw it. Nothing was saved.")
  })
}
