import test_tabs
import server/scenarios { TestClient, move_clock }
import ./account { signed_in }
import ./factory { Factory, at, good, short_goods, wet }
import ./lines { Setup }
import ./main { play }
import ./people { invited }
import ./decisions

with scenarios, test_tabs

data Loads { plant: Factory, omar: TestClient, omar_id: Text }

const rossi = `Rossi, "north" dock`

// Olga ships B and E at 15:00, and Omar ships C and A at 15:20. D stays in stock. A failure at
// 09:00 would be check 3, and would hold all but E.
fn ship_two_loads(olgas_note: Note = "Truck 7") -> Loads {
  plant = Factory { olga: invited("Olga").0, quinn: invited("Quinn", :quality).0 }
  (omar, omar_id) = invited("Omar")
  _ = plant.quinn.send(Server.lines.add(Setup { ..short_goods(), travel_minutes: 240 }))
  move_clock(6h)
  _ = (plant.log_check("08:00", good), plant.log_check("10:00", good))
  _ = (plant.log_pallet("A", "12:00", "12:30"), plant.log_pallet("B", "12:30", "13:00"))
  _ = (plant.log_pallet("C", "13:00", "13:30"), plant.log_pallet("D", "13:30", "14:00"))
  _ = plant.log_pallet("E", "14:00", "14:30")
  plant.olga.send(Server.decisions.ship(plant.seen(["B", "E"]), olgas_note))
  move_clock(20m)
  omar.send(Server.decisions.ship(plant.seen(["C", "A"]), rossi))
  Loads { plant, omar, omar_id }
}

fn after_late_failure() -> Factory {
  plant = copy ship_two_loads().plant
  _ = plant.log_check("09:00", wet)
  plant
}

fn listed(plant: Factory, failures: List<Int>) -> List<Text> {
  plant.quinn.send(Server.recall.list(failures)).map(it => it.label)
}

test "only quality staff and admins are sent the addresses" {
  play(() => {
    plant = after_late_failure()
    full = plant.quinn.send(Server.recall.list([3]))
    expect full.map(it => it.email) == ["olga@example.com", "omar@example.com", "omar@example.com"]
    expect signed_in("admin").send(Server.recall.list([3])) == full
    expect plant.olga.send(Server.recall.list([3]))
      == full.map(it => Recalled { ..it, email: none })
  })
}

test "pallets that shipped within one minute go by label" {
  play(() => {
    plant = copy ship_two_loads().plant
    plant.take_back(["A"])
    for label in ["D", "A"] {
      move_clock(10s)
      plant.ship([label])
    }

    expect listed(plant, [plant.log_check("09:00", wet)]) == ["B", "A", "C", "D"]
  })
}

test "a list leaves out what only another failure holds, and keeps what a voided one does" {
  play(() => {
    plant = after_late_failure()
    later = plant.log_check("10:15", wet)
    expect listed(plant, [3]) == ["B", "A", "C"] and listed(plant, [later]) == ["E"]
    _ = plant.void_check(3)
    expect listed(plant, [3, 3]) == ["B", "A", "C"]
    expect listed(plant, []) == [] and listed(plant, [1, 99]) == []
  })
}
