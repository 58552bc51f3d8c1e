import /share/moisture { Limits }
import ./factory { at, good, wet }
import ./rows/stamp { Stamp }

fn check_at(clock: Str, passed: Bool, line: LineId = 1) -> Check {
  Check {
    line,
    sampled_at: at(clock),
    moisture: if passed { good } else { wet },
    note: "",
    limits: Limits { lowest: 11.00, highest: 12.50 },
    travel_minutes: 120,
    logged: Stamp { by: "olga", at: at("09:00") },
  }
}

// Returns the period of a failure at 04:00.
fn period_among(others: [Check]) -> Period {
  var db = State {}
  for i, other in others { db.checks.insert(i + 1, other) }
  packed_period(db, check_at("04:00", false))
}

test "a period runs between the nearest passes, in whatever order they were logged" {
  passes = ["06:00", "03:00", "01:00", "05:00", "02:00"].map(clock => check_at(clock, true))
  expect period_among(passes) == Period { from: at("05:00"), until: at("07:00") }
}

test "a period isn't bounded by a failure, another line, or a pass in the same minute" {
  others = [
    check_at("03:00", false),
    check_at("05:00", false),
    check_at("04:00", true),
    check_at("03:30", true, line: 0),
    check_at("04:30", true, line: 2),
  ]

  expect period_among(others) == Period { from: none, until: none }
}
