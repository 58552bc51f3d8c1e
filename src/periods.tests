import random
import /share/moisture { Limits }
import /share/travel { TravelMinutes }
import ./factory { at, good, wet }
import ./rows/stamp { Stamp }

fn check_at(clock: Str, passed: Bool, line: LineId = 1, travel: TravelMinutes = 120) -> Check {
  Check {
    line,
    sampled_at: at(clock),
    moisture: if passed { good } else { wet },
    note: "",
    limits: Limits { lowest: 11.00, highest: 12.50 },
    travel_minutes: travel,
    logged: Stamp { by: "olga", at: at("09:00") },
  }
}

// Returns the period of a failure at 04:00, whose travel time is two hours.
fn period_among(others: [Check]) -> Period {
  var db = State {}
  for i, other in others { db.checks.insert(i + 1, other) }
  packed_period(db, check_at("04:00", false))
}

test "a period runs between the nearest passes, in whatever order they were logged" {
  passes = ["06:00", "03:00", "01:00", "05:00", "02:00"].map(clock => check_at(clock, true))
  expect period_among(passes) == Period { from: at("05:00"), until: at("07:00") }
}

test "a period isn't bounded by a failure, another line, or a pass in the same minute" {
  others = [
    check_at("03:00", false),
    check_at("05:00", false),
    check_at("04:00", true),
    check_at("03:30", true, line: 0),
    check_at("04:30", true, line: 2),
  ]

  expect period_among(others) == Period { from: none, until: none }
}

test "each end of a period takes the travel time that makes it wider" {
  faster = ["03:00", "05:00"].map(clock => check_at(clock, true, travel: 60))
  slower = ["03:00", "05:00"].map(clock => check_at(clock, true, travel: 180))
  expect period_among(faster) == Period { from: at("04:00"), until: at("07:00") }
  expect period_among(slower) == Period { from: at("05:00"), until: at("08:00") }
}

test "of passes in the same minute the widest counts, and a pass that's further away doesn't" {
  travels: [TravelMinutes] = each([0, 120, 5760], [5760, 0, 120], [120, 5760, 0])
  var passes: List<Check> = [
    check_at("01:00", true, travel: 0),
    check_at("06:00", true, travel: 5760),
  ]
  for travel in travels {
    passes.extend(["03:00", "04:00", "05:00"].map(clock => check_at(clock, true, travel: travel)))
  }

  expect period_among(passes) == Period { from: at("03:00"), until: at("05:00") + 96h }
}

test "failures that are worked out together each get their own period" (seed: u32) {
  var rng = random.new(seed), db = State {}
  for number in 1..=12 {
    travel: TravelMinutes = if rng.below(4) == 0 { 60 } else { 120 }
    row = check_at("0{rng.below(8)}:00", rng.below(3) == 0, line: 1 + rng.below(2), travel: travel)
    db.checks.insert(number, row)
  }

  failures = db.checks.all().values().filter(row => row.verdict() is :failed)
  expect packed_periods(db, failures) == failures.map(failure => packed_period(db, failure))
}
