// An incident is a run of failed checks that have the same period. Each failure has its own holds,
// but people deal with them together. Incidents aren't saved, since a late check can split one.
import calls
import server/backend { Now, User }
import /share/bounds { longest_travel }
import /share/period { Period }
import /share/status { Status }
import ./access
import ./readings { Reading }
import ./risk
import ./rows/check_row { Check, CheckNumber }
import ./rows/pallet_row { Label }
import ./state { State }
import ./stock { ShownPallet }
import ./timeline { Timeline, Window }
import ./searches

pub data Incident {
  key number: CheckNumber,  // that of its first failure
  line: Text,
  failures: List<Reading>,
  packed: Period?,        // A voided failure has no period, and is an incident by itself.
  is_still_coming: Bool,  // Some of the pasta at risk hasn't reached the packer yet.
  on_hold: Int,
  to_recall: Int,
}

// The incidents that still hold a pallet, or whose pasta is still to be packed, newest first.
export query unresolved(_user: User, db: State, now: Now) -> List<Incident> {
  var numbers = Set<CheckNumber>()
  for status in [Status.on_hold, Status.to_recall] {
    for row in db.pallets.all_by(it => it.status).under(Int(status)) {
      numbers.extend(row.value().open_holds())
    }
  }

  for line in db.lines.all().keys() {
    for (number, _) in risk.failures_over(db, line, now, now + longest_travel) {
      numbers.add(number)
    }
  }

  var found = List<Incident>(), covered = Set<CheckNumber>()
  for number in numbers {
    if covered.has(number) { continue }
    run = run_of(db, number)
    covered.extend(run)
    found.push(incident(db, run, now))
  }

  found.sorted_by(it => it.failures[0].sampled_at).reversed()
}

// The travel time that each end of a period used. An end that's missing is given the other's.
pub data Travel { start_minutes: Int, end_minutes: Int }

pub data Report {
  incident: Incident,
  last_pass: Reading?,
  next_pass: Reading?,
  travel: Travel,
  timeline: Timeline,
  pallets: List<ShownPallet>,  // every one that it holds or has held
}

// Takes the number of any of the incident's failures.
export query report(_user: User, db: State, now: Now, number: CheckNumber) -> Report {
  failure = access.check(db, number)
  if failure.limits.allow(failure.moisture) {
    fail calls.not_found("Check {number} didn't fail, so it holds nothing.")
  }

  run = run_of(db, number)
  pallets = affected(db, run).map(label => stock.shown(db, label, db.pallet_of(label)))
  Report {
    incident: incident(db, run, now),
    last_pass: reading(db, searches.last_pass_before(db, failure.line, failure.sampled_at)),
    next_pass: reading(db, searches.first_pass_after(db, failure.line, failure.sampled_at)),
    travel: travel_of(db, failure),
    timeline: timeline.of(db, failure.line, window_for(db, db.check_of(run[0]), pallets, now), now),
    pallets,
  }
}

// This failure and those that share its period, in the order that they were sampled.
fn run_of(db: State, number: CheckNumber) -> List<CheckNumber> {
  failure = db.check_of(number)
  if failure.verdict() is :voided { return [number] }
  (sampled, packed) = (risk.sampled_period(db, failure), risk.packed_period(db, failure))
  risk.failures_sampled_near(db, failure.line, failure.sampled_at, failure.sampled_at)
    .filter(
      ((_, other)) => risk.sampled_period(db, other) == sampled
        and risk.packed_period(db, other) == packed
    )
    .map(((other_number, _)) => other_number)
}

fn affected(db: State, run: [CheckNumber]) -> List<Label> {
  entries = run.flat_map(number => db.history.all_with_key(it => it.held, number).keys())
  Set.of(entries.map(((label, _)) => label)).into_list()
}

fn incident(db: State, run: [CheckNumber], now: Moment) -> Incident {
  first = db.check_of(run[0])
  packed: Period? = if first.verdict() is :failed { risk.packed_period(db, first) } else { none }
  still_held = affected(db, run)
    .map(label => db.pallet_of(label))
    .filter(pallet => pallet.open_holds().any(failure => run.has(failure)))

  Incident {
    number: run[0],
    line: db.line_of(first.line).name,
    failures: run.map(number => readings.of(db, number, db.check_of(number))),
    packed,
    is_still_coming: packed is some(period) and (period.until is not some(until) or now < until),
    on_hold: still_held.count(pallet => pallet.place is :in_stock),
    to_recall: still_held.count(pallet => pallet.place is :shipped),
  }
}

fn travel_of(db: State, failure: Check) -> Travel {
  (sampled, line, own) = (risk.sampled_period(db, failure), failure.line, failure.travel())
  start = sampled.from.map(at => risk.shortest_travel_at(db, line, at, own))
  end = sampled.until.map(at => risk.longest_travel_at(db, line, at, own))
  Travel {
    start_minutes: (start else end else own) / 1m,
    end_minutes: (end else start else own) / 1m,
  }
}

fn reading(db: State, pass: (CheckNumber, Check)?) -> Reading? {
  pass.map(((number, row)) => readings.of(db, number, row))
}

// Takes in the failure, its period in both lanes, and its pallets, with a margin.
fn window_for(db: State, failure: Check, pallets: [ShownPallet], now: Moment) -> Window {
  sampled = risk.sampled_period(db, failure)
  var from = sampled.from else failure.sampled_at
  var until = risk.packed_period(db, failure).until else (now + failure.travel())
  for pallet in pallets {
    (from, until) = (min(from, pallet.began), max(until, pallet.ended))
  }

  margin = max(30m, (until - from) / 10)
  Window { from: from - margin, until: until + margin }
}
