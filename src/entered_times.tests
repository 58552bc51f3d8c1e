import calls { Edit }
import test_tabs { css, wait }
import server/scenarios
import ./account { signed_in }
import ./checks
import ./corrections { Details }
import ./factory { at, factory_with_failure, open_factory, wet }
import ./main { play }
import ./page_steps { asked, cancel_question, enter_check, question }

with scenarios, test_tabs

test "quality staff are shown an old check's date, and it's saved only if they confirm" {
  play(() => {
    plant = open_factory()
    tab = plant.quinn.open_tab("/")
    enter_check(tab, "13.1", "2026-03-01T10:30")  // later in the day than it is now
    tab.click("Save check")
    expect asked(tab) == ["Mar 1, 2026, 10:30 AM was 365 days ago."]
    expect plant.sample_times() == []
    cancel_question(tab)
    expect plant.sample_times() == [] and tab.value("Sampled at") == "2026-03-01T10:30"

    tab.click("Save check")
    tab.click("Confirm and save")
    expect plant.sample_times() == [at("10:30") - 24h * 365] and tab.count(css("dialog")) == 0
  })
}

test "a check from the last 14 days is saved with no question" {
  play(() => {
    plant = open_factory()
    tab = plant.quinn.open_tab("/")
    enter_check(tab, "13.1", each("2027-02-16T09:00", "2027-02-15T09:01"))
    tab.click("Save check")
    expect plant.sample_times().size == 1 and tab.count(css("dialog")) == 0
  })
}

test "a time that has only just turned 14 days old can still be confirmed" {
  play(() => {
    plant = open_factory()
    tab = plant.quinn.open_tab("/")
    scenarios.move_clock(75s)  // The screen still has the server's time from before 09:01.
    enter_check(tab, "13.1", "2027-02-15T09:01")
    tab.click("Save check")
    expect tab.is_visible("That's over 14 days ago. Check the date, and save again.")
    tab.click("Save check")
    expect asked(tab) == ["Feb 15, 2027, 9:01 AM was 14 days ago."]
    tab.click("Confirm and save")
    expect plant.sample_times().size == 1
  })
}

test "an operator is refused an old time, and isn't asked" {
  play(() => {
    plant = open_factory()
    tab = plant.olga.open_tab("/")
    enter_check(tab, "13.1", "2026-03-01T04:30")
    tab.click("Save check")
    expect tab.has_text(css("dialog"), "ask quality staff to enter it")
    expect tab.count(css(question)) == 0 and plant.sample_times() == []
  })
}

test "quality staff confirm the old times of a correction together" {
  play(() => {
    plant = factory_with_failure()
    (was, tab) = (plant.details("A"), plant.quinn.open_tab("/pallets/A"))
    tab.click("Correct details")
    tab.type("Packing began", "2027-01-31T23:30")
    tab.type("Packing ended", "2027-02-01T00:30")
    tab.click("Save")
    expect asked(tab)
      == ["Jan 31, 2027, 11:30 PM was 29 days ago. Feb 1, 2027, 12:30 AM was 28 days ago."]
    cancel_question(tab)
    expect plant.details("A") == was

    tab.click("Save")
    tab.click("Confirm and save")
    expect plant.details("A").ended == at("00:30") - 24h * 28 and tab.count(css("dialog")) == 0
  })
}

test "a correction that leaves a pallet's old times alone asks nothing" {
  play(() => {
    _ = factory_with_failure()
    wait(24h * 20)
    tab = signed_in(each("olga", "quinn")).open_tab("/pallets/A")
    tab.click("Correct details")
    tab.type("Product", "Fusilli")
    tab.click("Save")
    expect tab.has_text(css("hgroup p"), "Fusilli") and tab.count(css("dialog")) == 0
  })
}

test "the server saves no old time but the very one that was confirmed" {
  play(() => {
    plant = factory_with_failure()
    (began, ended) = (at("03:00") - 24h * 365, at("04:00") - 24h * 365)
    confirmed: List<Moment> = each([], [began], [ended])
    was = plant.details("A")
    change = Edit.of(was, Details { ..was, began, ended })
    expect plant.quinn.send(Server.corrections.correct_pallet("A", change, confirmed)) fails e
      and e.message.starts_with("That's over 14 days ago")
    expect plant.quinn.send(Server.checks.log(1, wet, began + 1m, "", confirmed)) fails e
      and e.message.starts_with("That's over 14 days ago")
    expect plant.details("A") == was and plant.sample_times().size == 3
  })
}
