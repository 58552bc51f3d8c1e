// The factory that the scenes take place in.
import server/scenarios { TestClient }
import /share/moisture { Limits }
import ./lines { Setup }
import ./people { invited }

// Olga is an operator, and Quinn is quality staff.
pub data Factory { olga: TestClient, quinn: TestClient }

pub fn short_goods() -> Setup {
  Setup {
    name: "Short goods",
    travel_minutes: 120,
    limits: Limits { lowest: 11.00, highest: 12.50 },
  }
}

// Sets up line 1, whose pasta takes two hours to reach packing.
pub fn open_factory() -> Factory {
  factory = Factory { olga: invited("olga").0, quinn: invited("quinn", :quality).0 }
  _ = factory.quinn.send(Server.lines.add(short_goods()))
  factory
}
