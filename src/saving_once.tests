// A form that closes as saved has saved what was entered in it, exactly once, whatever became of
// an earlier try.
import calls { Edit }
import test_tabs { BrowserTab, css, wait }
import extra/data_table { Query }
import server/scenarios
import ./account { signed_in }
import ./checks
import ./corrections { Details }
import ./factory { Factory, at, factory_with_failure, good, open_factory }
import ./lines { ListedLine, Setup }
import ./main { play }
import ./page_steps { enter_check, enter_invitation, line_states, press_unanswered, tick }
import ./people
import ./stop_list
import ./stops
import ./readings
import ./stock

with scenarios, test_tabs

// ## Each form that changes the records, through each way that a try can be left in doubt

table Form     | by: Str | path: Str    | opener: Str                  | button: Str {
  check        | "olga"  | "/"          | "Log check on Short goods"   | "Save check"
  pallet       | "olga"  | "/"          | "Log pallet on Short goods"  | "Save pallet"
  stop         | "olga"  | "/"          | "Log stop on Short goods"    | "Save stop"
  restart      | "olga"  | "/"          | "Log restart on Short goods" | "Save restart"
  correction   | "olga"  | "/pallets/A" | "Correct details"            | "Save"
  ship         | "olga"  | "/pallets/A" | "Ship"                       | "Ship A"
  release      | "quinn" | "/pallets/B" | "Release"                    | "Release B"
  scrap        | "quinn" | "/pallets/B" | "Scrap"                      | "Scrap B"
  take_back    | "quinn" | "/pallets/D" | "Take back"                  | "Take back D"
  void_check   | "quinn" | "/checks"    | "Void check 1"               | "Void check"
  void_stop    | "quinn" | "/stops"     | "Void stop 1"                | "Void stop"
  replace_stop | "quinn" | "/stops"     | "Void stop 1"                | "Void and replace"
  add_line     | "quinn" | "/lines"     | "Add a line"                 | "Save"
  edit_line    | "quinn" | "/lines"     | "Edit Short goods"           | "Save"
}

// Opens the form and fills it in, the same way each time.
fn enter(tab: BrowserTab, form: Form) {
  tab.click(form.opener)
  match form {
    :check => tab.type("Moisture (%)", "13.1")
    :pallet => {
      tab.type("Label", "P")
      tab.type("Packing began", "2027-03-01T07:00")
    }
    :correction => tab.type("Product", "Fusilli")
    :release | :scrap | :take_back | :void_check | :void_stop => tab.type("Reason", "A slip")
    :replace_stop => {
      tab.type("Reason", "A slip")
      tab.click("Replace it with another stop")
    }
    :add_line => {
      tab.type("Name", "Long goods")
      tab.type("Travel time (minutes)", "270")
      tab.type("Lowest moisture (%)", "11")
      tab.type("Highest moisture (%)", "12.5")
    }
    :edit_line => tab.type("Travel time (minutes)", "300")
    :stop | :restart | :ship => {}
  }
}

fn save(tab: BrowserTab, form: Form) { tab.click(css("dialog button", text: form.button)) }

fn ready_for(form: Form) -> (Factory, BrowserTab) {
  plant = factory_with_failure()
  plant.ship(["D"])
  if form is :restart | :void_stop | :replace_stop { _ = plant.log_stop("08:00", none) }
  (plant, signed_in(form.by).open_tab(form.path))
}

// Everything that these forms can change.
data Records {
  lines: List<ListedLine>,
  checks: List<readings.Reading>,
  stops: List<stop_list.ShownStop>,
  pallets: List<stock.ShownPallet>,
}

fn records(plant: Factory) -> Records {
  Records {
    lines: plant.quinn.send(Server.lines.list()),
    checks: plant.quinn.send(Server.checks.list(Query {})).rows,
    stops: plant.quinn.send(Server.stop_list.list(Query {})).page.rows,
    pallets: plant.quinn.send(Server.stock.list(none, Query {})).rows,
  }
}

// Someone else makes room for the same entry again.
fn undo(plant: Factory, form: Form) {
  match form {
    :stop => _ = plant.quinn.send(Server.stops.restart(1, none))
    :correction => {
      was = plant.details("A")
      change = Edit.of(was, Details { ..was, product: "Penne" })
      _ = plant.quinn.send(Server.corrections.correct_pallet("A", change))
    }
    :ship => plant.take_back(["A"])
    :take_back => plant.ship(["D"])
    :add_line => {
      was = copy plant.quinn.send(Server.lines.list())[1].setup
      _ = plant.quinn.send(Server.lines.update(2, Edit.of(was, Setup { ..was, name: "Old" })))
    }
    :edit_line => plant.set_travel(120)
    else => {}
  }

  wait(5s)
}

test "trying again in a form that was never closed saves nothing more" {
  set_time_limit(3m)
  play(() => {
    form = each(Form.all)
    (plant, tab) = ready_for(form)
    before = records(plant)
    enter(tab, form)
    press_unanswered(tab, form.button)
    saved = records(plant)
    expect saved != before

    // A form that edits first says that the value has changed, and then that its try was saved.
    for _ in 0..(if form is :correction | :edit_line { 3 } else { 1 }) { save(tab, form) }
    expect tab.count(css("dialog")) == 0 and records(plant) == saved
  })
}

// The other forms aren't offered again once they've been saved.
test "what's entered in a new form is saved, or else refused, even if it matches a try in doubt" {
  set_time_limit(3m)
  play(() => {
    form = each(Form.check, :pallet, :stop, :correction, :ship, :take_back, :add_line, :edit_line)
    (plant, tab) = ready_for(form)
    enter(tab, form)
    press_unanswered(tab, form.button)
    tab.click("Cancel")
    undo(plant, form)

    before = records(plant)
    enter(tab, form)
    save(tab, form)
    if form is :pallet {
      expect tab.has_text(css("dialog"), "P has already been logged.") and records(plant) == before
    } else {
      expect tab.count(css("dialog")) == 0 and records(plant) != before
    }
  })
}

test "the late answer to a canceled form leaves the next one open" {
  set_time_limit(3m)
  play(() => {
    form = each(Form.all)
    (plant, tab) = ready_for(form)
    before = records(plant)
    enter(tab, form)
    tab.set_network(:lost_reply(1000), only: "/_calls/")
    save(tab, form)
    wait(1m)
    tab.click("Cancel")

    enter(tab, form)
    tab.set_network(:ok)
    wait(1m)
    expect tab.count(css("dialog")) == 1 and records(plant) != before
  })
}

test "an invitation that matches one in doubt is sent once its screen has been opened again" {
  play(() => {
    admin = signed_in("admin")
    tab = admin.open_tab("/people")
    enter_invitation(tab, "Ann", "ann@example.com")
    press_unanswered(tab, "Invite")
    for person in admin.send(Server.people.list()) {
      if person.is_invited { admin.send(Server.people.withdraw(person.id)) }
    }

    tab.click("Board")
    tab.click("People")
    enter_invitation(tab, "Ann", "ann@example.com")
    tab.click("Invite")
    expect admin.send(Server.people.list()).map(it => it.name) == ["Admin", "Ann"]
  })
}

// ## Just what is saved, for some of them

test "a check is logged once if its reply is lost, and isn't left in the next form" {
  play(() => {
    tab = open_factory().olga.open_tab("/")
    enter_check(tab, "12.1")
    tab.set_network(:lost_reply(1))
    tab.click("Save check")
    wait(45s)
    tab.click("Log check on Short goods")
    expect tab.value("Moisture (%)") == "" and tab.count(css(".dot")) == 1
  })
}

test "a scrapping is saved once, whatever the network does" {
  play(() => {
    plant = factory_with_failure()
    tab = plant.quinn.open_tab("/pallets")
    tick(tab, ["B"])
    tab.click("Scrap")
    tab.type("Reason", "Mould")
    tab.set_network(each(:lost_request(1), :lost_reply(1), :repeat(5s)))
    tab.click("Scrap B")
    wait(45s)
    expect tab.count(css("dialog")) == 0
    expect plant.seen(["B"]).value.map(it => (it.status, it.revision)) == [(:scrapped, 3)]
  })
}

test "a new sample is saved though it reads the same as one whose replies were lost" {
  play(() => {
    plant = open_factory(travel_minutes: 0)
    _ = plant.log_check("08:00", good)
    tab = plant.olga.open_tab("/")
    enter_check(tab, "13.1")
    press_unanswered(tab, "Save check")
    tab.click(each("Cancel", "Save check"))
    expect tab.count(css("dialog")) == 0 and plant.sample_times() == ["08:00", "09:00"].map(at)

    wait(29m)
    _ = plant.quinn.send(Server.checks.log(1, good, none, ""))
    wait(32m)
    enter_check(tab, "13.1")
    tab.click("Save check")
    expect plant.sample_times() == ["08:00", "09:00", "09:30", "10:02"].map(at)
    expect line_states(tab) == ["Failing"]
    expect plant.log_pallet("P", "09:40", "10:00") and plant.holds(["P"]) == [[4]]
  })
}

test "a new stop with blank times is saved after one whose replies were lost" {
  play(() => {
    plant = open_factory()
    tab = plant.olga.open_tab("/")
    tab.click("Log stop on Short goods")
    press_unanswered(tab, "Save stop")
    tab.click("Cancel")

    wait(29m)
    _ = plant.quinn.send(Server.stops.restart(1, none))
    wait(32m)
    tab.click("Log stop on Short goods")
    tab.click("Save stop")
    expect plant.olga.send(Server.stop_list.list(Query {})).page.rows
        .map(it => (it.began, it.ended))
      == [(at("10:02"), none), (at("09:00"), at("09:30"))]
    expect line_states(tab) == ["Stopped since Mar 1, 10:02 AM"]
  })
}

test "the late answer to a canceled check doesn't close the next one as saved" {
  play(() => {
    plant = open_factory()
    tab = plant.olga.open_tab("/")
    enter_check(tab, "12")
    tab.set_network(:lost_reply(1000), only: "/_calls/")
    tab.click("Save check")
    wait(1m)
    tab.click("Cancel")
    enter_check(tab, "13.1")
    tab.set_network(:ok)
    wait(1m)
    expect tab.count(css("dialog")) == 1 and tab.value("Moisture (%)") == "13.1"

    tab.click("Save check")
    expect plant.sample_times() == ["09:00", "09:02"].map(at)
  })
}

test "a second form whose try is in doubt too saves its own check, once" {
  play(() => {
    plant = open_factory()
    tab = plant.olga.open_tab("/")
    enter_check(tab, "13.1")
    press_unanswered(tab, "Save check")
    tab.click("Cancel")
    enter_check(tab, "13.1")
    press_unanswered(tab, "Save check")
    tab.click("Save check")
    expect tab.count(css("dialog")) == 0 and plant.sample_times() == ["09:00", "09:01"].map(at)
  })
}
