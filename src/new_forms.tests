// A form that closes as saved has saved what was entered in it, exactly once, whatever became of
// an earlier try.
import test_tabs { css, wait }
import extra/data_table { Query }
import server/scenarios
import ./factory { at, good, open_factory }
import ./main { play }
import ./checks
import ./page_steps { enter_check, line_states, press_unanswered }
import ./stops
import ./stop_list

with scenarios, test_tabs

test "a new sample is saved though it reads the same as one whose replies were lost" {
  play(() => {
    plant = open_factory(travel_minutes: 0)
    _ = plant.log_check("08:00", good)
    tab = plant.olga.open_tab("/")
    enter_check(tab, "13.1")
    press_unanswered(tab, "Save check")
    tab.click(each("Cancel", "Save check"))
    expect tab.count(css("dialog")) == 0 and plant.sample_times() == ["08:00", "09:00"].map(at)

    wait(29m)
    _ = plant.quinn.send(Server.checks.log(1, good, none, ""))
    wait(32m)
    enter_check(tab, "13.1")
    tab.click("Save check")
    expect plant.sample_times() == ["08:00", "09:00", "09:30", "10:02"].map(at)
    expect line_states(tab) == ["Failing"]
    expect plant.log_pallet("P", "09:40", "10:00") and plant.holds(["P"]) == [[4]]
  })
}

test "a new stop with blank times is saved after one whose replies were lost" {
  play(() => {
    plant = open_factory()
    tab = plant.olga.open_tab("/")
    tab.click("Log stop on Short goods")
    press_unanswered(tab, "Save stop")
    tab.click("Cancel")

    wait(29m)
    _ = plant.quinn.send(Server.stops.restart(1, none))
    wait(32m)
    tab.click("Log stop on Short goods")
    tab.click("Save stop")
    expect plant.olga.send(Server.stop_list.list(Query {})).page.rows
        .map(it => (it.began, it.ended))
      == [(at("10:02"), none), (at("09:00"), at("09:30"))]
    expect line_states(tab) == ["Stopped since Mar 1, 10:02 AM"]
  })
}

test "the late answer to a canceled check doesn't close the next one as saved" {
  play(() => {
    plant = open_factory()
    tab = plant.olga.open_tab("/")
    enter_check(tab, "12")
    tab.set_network(:lost_reply(1000), only: "/_calls/")
    tab.click("Save check")
    wait(1m)
    tab.click("Cancel")
    enter_check(tab, "13.1")
    tab.set_network(:ok)
    wait(1m)
    expect tab.count(css("dialog")) == 1 and tab.value("Moisture (%)") == "13.1"

    tab.click("Save check")
    expect plant.sample_times() == ["09:00", "09:02"].map(at)
  })
}

test "a second form whose try is in doubt too saves its own check, once" {
  play(() => {
    plant = open_factory()
    tab = plant.olga.open_tab("/")
    enter_check(tab, "13.1")
    press_unanswered(tab, "Save check")
    tab.click("Cancel")
    enter_check(tab, "13.1")
    press_unanswered(tab, "Save check")
    tab.click("Save check")
    expect tab.count(css("dialog")) == 0 and plant.sample_times() == ["09:00", "09:01"].map(at)
  })
}
