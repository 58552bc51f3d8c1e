import test_tabs { css, role, wait }
import server/scenarios
import ./account { signed_in }
import ./factory { at, factory_with_failure, good, open_factory, wet }
import ./main { play }
import ./page_steps { column }

with scenarios

test "a check passes within its line's limits, which count as within" {
  play(() => {
    olga = open_factory().olga
    readings: [Moisture] = [10.99, 11.00, 12.50, 12.51]
    verdicts = readings.map(moisture => olga.send(Server.checks.log(1, moisture, none, "")).passed)
    expect verdicts == [false, true, true, false]
  })
}

test "a check needs a real line, and a time that has come" {
  play(() => {
    olga = open_factory().olga
    expect olga.send(Server.checks.log(2, good, none, "")) fails e and e.kind is :not_found
    expect olga.send(Server.checks.log(1, good, at("09:30"), "")) fails e
      and e.message == "That time hasn't come yet."
  })
}

test "a time is kept to the minute, so a pass later in a failure's minute doesn't end its period" {
  play(() => {
    plant = open_factory()
    _ = plant.olga.send(Server.checks.log(1, wet, at("03:00") + 10s, ""))
    _ = plant.olga.send(Server.checks.log(1, good, at("03:00") + 50s, ""))
    expect plant.log_pallet("A", "07:00", "08:00")
  })
}

test "only quality staff can log a check that's over 14 days old, and an admin logs none" {
  play(() => {
    plant = open_factory()
    _ = plant.olga.send(Server.checks.log(1, good, at("10:00") - 24h * 14, ""))
    long_ago = at("08:00") - 24h * 14
    old_check = Server.checks.log(1, good, long_ago, "", [long_ago])
    expect plant.olga.send(old_check) fails e and e.message.contains("over 14 days ago")
    _ = plant.quinn.send(old_check)
    expect signed_in("admin").send(Server.checks.log(1, good, none, "")) fails e
      and e.kind is :forbidden
  })
}

test "the log is in the order of sampling, and can be filtered" with test_tabs {
  play(() => {
    plant = factory_with_failure()
    _ = plant.quinn.send(Server.checks.log(1, 10.50, at("02:30"), "Brittle"))
    tab = plant.olga.open_tab("/checks")
    expect column(tab, 1) == ["Check 3", "Check 2", "Check 4", "Check 1"]
    expect column(tab, 2) == ["Passed", "Failed", "Failed", "Passed"]
    expect [3, 4, 5, 6, 7].map(number => column(tab, number)[2])
      == ["10.50%", "Short goods", "Mar 1, 2:30 AM", "quinn 6h 30m later", "Brittle"]
    expect tab.count(css("tbody button")) == 0
    tab.visit("/checks?filter=verdict:failed,line:1")
    expect column(tab, 1) == ["Check 2", "Check 4"]
  })
}

test "the log says who logged a check, and how late from half an hour, and can be turned round"
    with test_tabs {
  play(() => {
    plant = open_factory()
    _ = (plant.log_check("08:31", good), plant.log_check("08:30", good))
    tab = plant.olga.open_tab("/checks")
    expect column(tab, 1) == ["Check 1", "Check 2"] and column(tab, 6) == ["olga", "olga 30m later"]
    tab.click("Sampled")
    expect column(tab, 1) == ["Check 2", "Check 1"]
  })
}

test "the limits that a check was judged by can be reached with the keyboard" with test_tabs {
  play(() => {
    tab = factory_with_failure().olga.open_tab("/checks")
    tab.focus("Check 2")
    tab.press("tab")
    wait(1s)
    expect tab.texts(role(:tooltip)) == ["Passes at 11.00–12.50%"]
  })
}

test "the Void dialog says what voiding that check would do" with test_tabs {
  play(() => {
    plant = open_factory()
    _ = (plant.log_check("02:00", good), plant.log_check("03:00", wet))
    _ = (plant.log_check("05:30", good), plant.log_stop("05:00", "06:00"))
    tab = plant.quinn.open_tab("/checks")
    for (number, effect) in [
      (1, "A period that began or ended at this check will widen, and may hold more pallets."),
      (2, "It will hold no more pallets. Those that it already holds will still need releasing."),
      (3, "It was sampled in a stop, so it bounds no period now."),
    ] {
      tab.click("Void check {number}")
      expect tab.texts(css("dialog .alert")) == ["{effect} This can't be undone."]
      tab.click("Cancel")
    }
  })
}

test "quality staff void a pass, and are told what that held" with test_tabs {
  play(() => {
    plant = factory_with_failure()
    tab = plant.quinn.open_tab("/checks")
    tab.click("Void check 3")
    tab.type("Reason", "Meter was off")
    tab.click("Void check")
    expect tab.is_visible("Check 3 is void. That placed 1 new hold.")
    expect column(tab, 2)[0] == "Voided" and column(tab, 7)[0] == "Voided by quinn: Meter was off"
    expect plant.statuses(["D"]) == [:on_hold]
  })
}
