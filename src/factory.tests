// The factory that the scenes take place in.
import time
import server/scenarios { TestClient }
import /share/moisture { Limits, Moisture }
import /share/pallet_label { TypedLabel }
import ./checks
import ./lines { Setup }
import ./pallets
import ./people { invited }

// Olga is an operator, and Quinn is quality staff.
pub data Factory { olga: TestClient, quinn: TestClient }

pub fn short_goods() -> Setup {
  Setup {
    name: "Short goods",
    travel_minutes: 120,
    limits: Limits { lowest: 11.00, highest: 12.50 },
  }
}

// Sets up line 1, whose pasta takes two hours to reach packing.
pub fn open_factory() -> Factory {
  factory = Factory { olga: invited("olga").0, quinn: invited("quinn", :quality).0 }
  _ = factory.quinn.send(Server.lines.add(short_goods()))
  factory
}

// Scenes start just after 09:00 on this day, so any earlier time can be logged at once.
pub fn at(clock: Str) -> Moment {
  time.parse("2027-03-01T{clock}:00Z") else panic("not a time")
}

pub const good: Moisture = 12.00
pub const wet: Moisture = 13.10

// Returns the check's number.
pub fn Factory.log_check(self, clock: Str, moisture: Moisture, line: Int = 1) -> Int {
  @olga.send(Server.checks.log(line, moisture, at(clock), "")).number
}

// Returns whether it was held at once.
pub fn Factory.log_pallet(self, label: Str, began: Str, ended: Str, line: Int = 1) -> Bool {
  typed = TypedLabel.of(label) else panic("not a label")
  @olga.send(Server.pallets.log(line, typed, "Penne", at(began), at(ended))).is_held
}
