import test_tabs { BrowserTab, becomes_true, wait }
import server/scenarios { move_clock }
import /share/pallet_label { TypedLabel }
import ./account { signed_in }
import ./factory { Factory, at, good, open_factory, wet }
import ./main { play }
import ./page_steps { column, open_in_rome }
import ./people
import ./decisions
import ./pallet_record
import ./pallets
import ./checks
import ./two_loads { Loads, after_late_failure, ship_two_loads }

with scenarios, test_tabs

test "only quality staff and admins are sent the addresses" {
  play(() => {
    plant = after_late_failure()
    full = plant.quinn.send(Server.recall.list([3]))
    expect full.map(it => it.email) == ["olga@example.com", "omar@example.com", "omar@example.com"]
    expect signed_in("admin").send(Server.recall.list([3])) == full
    expect plant.olga.send(Server.recall.list([3]))
      == full.map(it => Recalled { ..it, email: none })
  })
}

test "pallets that shipped within one minute go by label" {
  play(() => {
    plant = copy ship_two_loads().plant
    plant.take_back(["A"])
    for label in ["D", "A"] {
      move_clock(10s)
      plant.ship([label])
    }

    expect plant.to_recall([plant.log_check("09:00", wet)]) == ["B", "A", "C", "D"]
  })
}

test "a list leaves out what only another failure holds, and keeps what a voided one does" {
  play(() => {
    plant = after_late_failure()
    later = plant.log_check("10:15", wet)
    expect plant.to_recall([3]) == ["B", "A", "C"] and plant.to_recall([later]) == ["E"]
    _ = plant.void_check(3)
    expect plant.to_recall([3, 3]) == ["B", "A", "C"]
    expect plant.to_recall([]) == [] and plant.to_recall([1, 99]) == []
  })
}

// ## The file

const button = "Download recall list"
const header = "Pallet,Product,Line,Packing began,Packing ended,Shipped,Delivery,Shipped by,Email"

const usual_rows: List<Text> = [
  "B,Penne,Short goods,2027-03-01 12:30,2027-03-01 13:00,2027-03-01 15:00,Truck 7,Olga,olga@example.com",
  `A,Penne,Short goods,2027-03-01 12:00,2027-03-01 12:30,2027-03-01 15:20,"Rossi, ""north"" dock",Omar,omar@example.com`,
  `C,Penne,Short goods,2027-03-01 13:00,2027-03-01 13:30,2027-03-01 15:20,"Rossi, ""north"" dock",Omar,omar@example.com`,
]

// Returns the rows of the file, once it has checked the rest.
fn download(tab: BrowserTab, name: Str = "recall-check-3.csv") -> List<Text> {
  earlier = tab.downloads().size
  tab.click(button)
  file = copy tab.downloads()[earlier]
  expect file.name == name and file.body.starts_with("\u{feff}{header}\r\n")
  file.text().lines()[1..].map(line => Text(line))
}

fn labels(rows: [Text]) -> List<Text> { rows.map(row => Text(row.cut(',').0)) }

test "the file has each pallet to recall, and downloading it changes nothing" {
  play(() => {
    plant = after_late_failure()
    all: List<Text> = ["A", "B", "C", "D", "E"]
    before = all.map(label => plant.quinn.send(Server.pallet_record.find(label)))
    expect download(plant.quinn.open_tab("/failures/3")) == usual_rows
    for was in before {
      now = plant.quinn.send(Server.pallet_record.find(was.pallet.label))
      expect now.pallet == was.pallet and now.history == was.history
    }
  })
}

test "an operator's file has empty Email cells, and they're told why" {
  play(() => {
    plant = after_late_failure()
    (olga, quinn) = (plant.olga.open_tab("/failures/3"), plant.quinn.open_tab("/failures/3"))
    why = "The Email column is empty. Only quality staff and admins can see addresses."
    expect download(olga) == usual_rows.map(row => "{row.cut_last(',').0},")
    expect olga.is_visible(why) and not olga.received_text().contains("@example.com")
    expect download(quinn) == usual_rows and not quinn.is_visible(why)
  })
}

test "the file is up to date even from an old screen, and the button goes with the last pallet" {
  play(() => {
    plant = after_late_failure()
    tab = plant.quinn.open_tab("/failures/3")
    tab.set_network(:offline)
    plant.release(["B"], [3])
    plant.take_back(["A"])
    tab.set_network(:late_reply(10s), only: "incidents/report")
    expect download(tab) == [usual_rows[2]]
    expect column(tab, 3) == ["To recall", "To recall", "To recall", "On hold"]

    plant.release(["C"], [3])
    expect becomes_true(30s, () => not tab.is_visible(button))
  })
}

test "a pallet that shipped twice has its latest shipping" {
  play(() => {
    Loads { plant, omar, omar_id: _ } = ship_two_loads()
    plant.take_back(["B"])
    move_clock(40m)
    omar.send(Server.decisions.ship(plant.seen(["B"]), ""))
    _ = plant.log_check("09:00", wet)
    expect download(plant.quinn.open_tab("/failures/3"))
      == usual_rows[1..] + [
        "B,Penne,Short goods,2027-03-01 12:30,2027-03-01 13:00,2027-03-01 16:00,,Omar,omar@example.com",
      ]
  })
}

test "failures that share a screen share a file, which has a pallet while any of them holds it" {
  play(() => {
    plant = after_late_failure()
    _ = plant.log_check("09:30", wet)
    tab = plant.quinn.open_tab("/failures/{each(3, 4)}")
    expect download(tab) == usual_rows
    plant.release(["B"], [3])
    wait(5s)
    expect download(tab) == usual_rows and column(tab, 6)[1] == "Check 4"
  })
}

test "the file has a pallet that's held outside the period, and someone who has been disabled" {
  play(() => {
    Loads { plant, omar: _, omar_id } = ship_two_loads()
    _ = (plant.log_check("09:00", wet), plant.log_check("08:45", good))
    plant.quinn.send(Server.people.set_disabled(omar_id, true))
    expect plant.holds_outside(["A"]) == [[3]]
    expect download(plant.quinn.open_tab("/failures/3")) == usual_rows
  })
}

test "times are in the device's zone, and a note isn't taken for a formula" {
  play(() => {
    plant = copy ship_two_loads(olgas_note: "=2+2 Caffè").plant
    _ = plant.log_check("09:00", wet)
    expect download(open_in_rome("quinn", "/failures/3"))[0]
      == "B,Penne,Short goods,2027-03-01 13:30,2027-03-01 14:00,2027-03-01 16:00,'=2+2 Caffè,Olga,olga@example.com"
  })
}

test "each time has the date and the offset that it had then, and any cell can get an apostrophe" {
  play(() => {
    _ = open_factory()
    move_clock(24h * 27)  // Rome's clocks go forward at 01:00 UTC on this day.
    plant = Factory { olga: signed_in("olga"), quinn: signed_in("quinn") }
    (began, ended) = (at("23:05") + 24h * 26, at("01:05") + 24h * 27)
    _ = plant.olga.send(Server.pallets.log(1, "-7", "@home", began, ended))
    plant.olga.send(Server.decisions.ship(plant.seen(["-7"]), "+1,\nby \"sea\""))
    _ = plant.olga.send(Server.checks.log(1, wet, began, ""))
    expect download(open_in_rome("quinn", "/failures/1"), "recall-check-1.csv") == [
      `'-7,'@home,Short goods,2027-03-28 00:05,2027-03-28 03:05,2027-03-28 11:00,"'+1,`,
      `by ""sea""",olga,olga@example.com`,
    ]
  })
}

test "the file has all of 1,000 pallets, whatever page and order the table shows" {
  set_time_limit(3m)
  play(() => {
    plant = open_factory()
    all = List.filled_by(1000, i => "P{i.zero_pad(3)}")
    for i, label in all {
      (typed, began) = (TypedLabel.of(label) else never, at("08:00") - 1m * i)
      _ = plant.olga.send(Server.pallets.log(1, typed, "Penne", began, began + 1m))
    }

    plant.ship(all.map(label => label[..]))
    tab = plant.quinn.open_tab("/failures/{plant.log_check("08:30", wet)}")
    tab.click("Next page")
    expect column(tab, 2)[0] == "P974"
    expect labels(download(tab, "recall-check-1.csv")) == all
    tab.click("Pallet")
    expect labels(download(tab, "recall-check-1.csv")) == all
  })
}
