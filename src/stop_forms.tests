// Logging and ending a stop from the board.
import test_tabs { becomes_true, css, wait }
import server/scenarios
import ./account { signed_in }
import ./factory { after_usual_checks, between, open_factory }
import ./main { play }
import ./page_steps { asked, cancel_question, enter_stop, line_states }

with scenarios, test_tabs

test "whoever logs a stop is told how many holds it placed, even if the reply is lost" {
  play(() => {
    plant = after_usual_checks()
    _ = (plant.log_pallet("C", "14:00", "15:00"), plant.log_pallet("D", "15:00", "16:00"))
    tab = plant.olga.open_tab("/")
    tab.set_network(each(:ok, :lost_reply(1)))
    enter_stop(tab, "2027-03-01T10:30", "2027-03-01T12:00")
    tab.click("Save stop")
    expect becomes_true(45s, () => tab.is_visible("The stop is logged. That placed 2 new holds."))
    expect line_states(tab) == ["Passing"] and plant.period(2) == between("13:30", "15:30")
  })
}

test "the board says that a line is stopped, and a restart asks about the pallets within the stop" {
  play(() => {
    plant = after_usual_checks()
    tab = plant.olga.open_tab("/")
    enter_stop(tab, "2027-03-01T10:30", "")
    tab.click("Save stop")
    expect line_states(tab) == ["Passing", "Stopped since Mar 1, 10:30 AM"]
    admin = signed_in("admin").open_tab("/")
    expect line_states(admin) == line_states(tab) and admin.count(css(".line button")) == 0
    enter_stop(tab, "2027-03-01T11:00", "")
    tab.click("Save stop")
    expect tab.is_visible("That overlaps stop 1 on this line, which has no end yet.")
    tab.click("Cancel")

    _ = plant.log_pallet("P", "12:00", "12:30", within: 1)
    old_screen = plant.quinn.open_tab("/")
    old_screen.click("Log restart on Short goods")
    tab.click("Log restart on Short goods")
    tab.type("Restarted at", "2027-03-01T13:00")
    tab.click("Save restart")
    expect asked(tab)
      == ["P was packed wholly within this stop. That usually means a forgotten restart."]
    cancel_question(tab)
    expect plant.period(2) == between("12:00", none)

    tab.type("Restarted at", "2027-03-01T11:00")
    tab.click("Save restart")
    expect tab.is_visible("The restart is logged. That placed 0 new holds.")
    expect line_states(tab) == ["Passing"] and plant.period(2) == between("12:30", "14:30")

    _ = plant.log_stop("16:00", none)
    wait(5s)
    old_screen.click("Save restart")
    expect old_screen.is_visible("This stop's restart has already been entered. Nothing was saved.")
  })
}

test "a start that's left blank is now, and quality staff confirm a stop's old times" {
  play(() => {
    tab = open_factory().quinn.open_tab("/")
    enter_stop(tab, "", "")
    tab.click("Save stop")
    expect line_states(tab) == ["Stopped since Mar 1, 9:00 AM"]
    enter_stop(tab, "2027-01-31T23:30", "2027-02-01T00:30")
    tab.click("Save stop")
    expect asked(tab)
      == ["Jan 31, 2027, 11:30 PM was 29 days ago. Feb 1, 2027, 12:30 AM was 28 days ago."]
    tab.click("Confirm and save")
    expect tab.count(css("dialog")) == 0
  })
}

test "a release is refused if a stop brings more of the pallet inside while its reason is typed" {
  play(() => {
    plant = after_usual_checks()
    _ = plant.log_pallet("P", "13:30", "14:30")
    tab = plant.quinn.open_tab("/{each("pallets/P", "failures/2")}")
    if tab.address() == "/failures/2" { tab.click("Select P") }
    tab.click("Release")
    _ = plant.log_stop("13:00", "13:15")
    wait(5s)
    tab.type("Reason", "Retested")
    tab.click("Release P")
    expect tab.has_text(
      css("dialog"),
      "More of P is inside a failure's period than when you saw it.",
    )

    tab.click("Cancel")
    tab.click("Release")
    tab.type("Reason", "Retested")
    tab.click("Release P")
    expect plant.statuses(["P"]) == [:clear]
  })
}
