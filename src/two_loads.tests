// A failure that's found after its pallets have shipped, for the tests of what follows from that.
import server/scenarios { TestClient, move_clock }
import ./decisions
import ./factory { Factory, good, short_goods, wet }
import ./lines { Setup }
import ./people { invited }
import ./rows/stamp { Note }

pub data Loads { plant: Factory, omar: TestClient, omar_id: Text }

const rossi = `Rossi, "north" dock`

// Olga ships B and E at 15:00, and Omar ships C and A at 15:20. D stays in stock. A failure at
// 09:00 would be check 3, and would hold all but E.
pub fn ship_two_loads(olgas_note: Note = "Truck 7") -> Loads {
  plant = Factory { olga: invited("Olga").0, quinn: invited("Quinn", :quality).0 }
  (omar, omar_id) = invited("Omar")
  _ = plant.quinn.send(Server.lines.add(Setup { ..short_goods(), travel_minutes: 240 }))
  move_clock(6h)
  _ = (plant.log_check("08:00", good), plant.log_check("10:00", good))
  _ = (plant.log_pallet("A", "12:00", "12:30"), plant.log_pallet("B", "12:30", "13:00"))
  _ = (plant.log_pallet("C", "13:00", "13:30"), plant.log_pallet("D", "13:30", "14:00"))
  _ = plant.log_pallet("E", "14:00", "14:30")
  plant.olga.send(Server.decisions.ship(plant.seen(["B", "E"]), olgas_note))
  move_clock(20m)
  omar.send(Server.decisions.ship(plant.seen(["C", "A"]), rossi))
  Loads { plant, omar, omar_id }
}

pub fn after_late_failure() -> Factory {
  plant = copy ship_two_loads().plant
  _ = plant.log_check("09:00", wet)
  plant
}
