// An incident is a run of failed checks that have the same period. Each failure has its own holds,
// but people deal with them together. Incidents aren't saved, since a late check can split one.
import calls
import server/backend { Now, User }
import /share/bounds { last_moment, longest_travel }
import /share/period { Period }
import /share/status { Status }
import ./access
import ./account
import ./periods
import ./readings { Reading }
import ./risk
import ./rows/check_row { Check, CheckNumber }
import ./rows/line_row { LineId }
import ./rows/pallet_row { Label }
import ./state { State }
import ./stock { ShownPallet }
import ./stop_list { ShownStop }
import ./timeline { Timeline, Window }
import ./searches

pub data Incident {
  key number: CheckNumber,  // that of its first failure
  line: Text,
  failures: List<Reading>,
  packed: Period?,  // A voided failure has no period, and is an incident by itself.
  is_still_coming: Bool,  // Some of the pasta at risk hasn't reached the packer yet.
  is_waiting: Bool,  // A check has passed since, but its pasta is in a stop that has no end yet.
  on_hold: Int,
  to_recall: Int,
}

// The incidents that still hold a pallet, or whose pasta is still to be packed, newest first.
export query unresolved(_user: User, db: State, now: Now) -> List<Incident> {
  var numbers = Set<CheckNumber>()
  for status in [Status.on_hold, Status.to_recall] {
    for row in db.pallets.all_by(it => it.status).under(Int(status)) {
      numbers.extend(row.value().open_holds())
    }
  }

  for line in db.lines.all().keys() {
    for (number, _) in risk.failures_over(db, line, now, now + longest_travel) {
      numbers.add(number)
    }
  }

  var found = List<Incident>(), covered = Set<CheckNumber>()
  for number in numbers {
    if covered.has(number) { continue }
    run = run_of(db, number)
    covered.extend(run.failures)
    found.push(incident(db, run, now))
  }

  found.sorted_by(it => it.failures[0].sampled_at).reversed()
}

// The travel time that each end of a period used. An end that's missing is given the other's.
pub data Travel { start_minutes: Int, end_minutes: Int }

// How long the stops delayed each end of a period, which is none for an end that's missing.
pub data Delays { stops: List<ShownStop>, start_minutes: Int?, end_minutes: Int? }

pub data Report {
  incident: Incident,
  last_pass: Reading?,
  next_pass: Reading?,
  travel: Travel,
  delays: Delays,
  timeline: Timeline,
  pallets: List<ShownPallet>,    // every one that it holds or has held
  released_by: Map<Text, Text>,  // a name, by label
}

// Takes the number of any of the incident's failures.
export query report(_user: User, db: State, now: Now, number: CheckNumber) -> Report {
  failure = access.check(db, number)
  if failure.limits.allow(failure.moisture) {
    fail calls.not_found("Check {number} didn't fail, so it holds nothing.")
  }

  run = run_of(db, number)
  pallets = affected(db, run.failures).map(label => stock.shown(db, label, db.pallet_of(label)))

  // A voided failure's timeline still goes by the periods that it would have.
  own = run.shared else periods_of(db, failure)
  travel = travel_of(db, failure, own.sampled)
  window = window_for(db.check_of(run.failures[0]), own, pallets, now)
  Report {
    incident: incident(db, run, now),
    last_pass: reading(db, searches.last_pass_before(db, failure.line, failure.sampled_at)),
    next_pass: reading(db, searches.first_pass_after(db, failure.line, failure.sampled_at)),
    travel,
    delays: delays_of(db, failure.line, own, travel),
    timeline: timeline.of(db, failure.line, window, now),
    released_by: releasers(db, run.failures, pallets),
    pallets,
  }
}

// A failure's period, both where the pasta is sampled and where it's packed.
data Periods { sampled: Period, packed: Period }

fn periods_of(db: State, failure: Check) -> Periods {
  Periods {
    sampled: periods.sampled_period(db, failure),
    packed: periods.packed_period(db, failure),
  }
}

// An incident's failures, in the order that they were sampled. A voided one shares no periods.
data Run { failures: List<CheckNumber>, shared: Periods? }

fn run_of(db: State, number: CheckNumber) -> Run {
  failure = db.check_of(number)
  if failure.verdict() is :voided { return Run { failures: [number], shared: none } }
  shared = periods_of(db, failure)
  failures = risk.failures_sampled_near(db, failure.line, failure.sampled_at, failure.sampled_at)
    .filter(
      ((_, other)) => periods.sampled_period(db, other) == shared.sampled
        and periods.packed_period(db, other) == shared.packed
    )
    .map(((other_number, _)) => other_number)

  Run { failures, shared }
}

fn affected(db: State, run: [CheckNumber]) -> List<Label> {
  entries = run.flat_map(number => db.history.all_with_key(it => it.held, number).keys())
  Set.of(entries.map(((label, _)) => label)).into_list()
}

// Names someone for each pallet that these failures no longer hold, unless it's scrapped.
fn releasers(db: State, run: [CheckNumber], pallets: [ShownPallet]) -> Map<Text, Text> {
  failures = Set.of(run)
  released = pallets.filter(pallet => {
    pallet.standing.status is not :scrapped and not pallet.holds.any(it => failures.has(it))
  })

  Map.of(released, pallet => (pallet.label, latest_releaser(db, pallet.label, failures)))
}

fn latest_releaser(db: State, label: Label, failures: Set<CheckNumber>) -> Text {
  for entry in db.history.all().under(label).reversed() {
    if entry.value().change is :released(failure, _) and failures.has(failure) {
      return account.name_of(db, entry.value().stamp.by)
    }
  }

  panic("a hold was lifted with no release in the history")
}

fn incident(db: State, run: Run, now: Moment) -> Incident {
  (number, packed) = (run.failures[0], run.shared?.packed)
  still_held = affected(db, run.failures)
    .map(label => db.pallet_of(label))
    .filter(pallet => pallet.open_holds().any(failure => run.failures.has(failure)))

  Incident {
    number,
    line: db.line_of(db.check_of(number).line).name,
    failures: run.failures.map(failure => readings.of(db, failure, db.check_of(failure))),
    packed,
    is_still_coming: packed is some(period) and (period.until is not some(until) or now < until),
    is_waiting: run.shared is some(shared)
      and shared.packed.is_open()
      and not shared.sampled.is_open(),
    on_hold: still_held.count(pallet => pallet.place is :in_stock),
    to_recall: still_held.count(pallet => pallet.place is :shipped),
  }
}

fn travel_of(db: State, failure: Check, sampled: Period) -> Travel {
  (line, own) = (failure.line, failure.travel())
  start = sampled.from.map(at => periods.shortest_travel_at(db, line, at, own))
  end = sampled.until.map(at => periods.longest_travel_at(db, line, at, own))
  Travel {
    start_minutes: (start else end else own) / 1m,
    end_minutes: (end else start else own) / 1m,
  }
}

fn delays_of(db: State, line: LineId, own: Periods, travel: Travel) -> Delays {
  Periods { sampled, packed } = own
  var stops = List<ShownStop>()
  if sampled.from is some(pass) and packed.from is some(start) {
    stops = stop_list.during(db, line, pass, start).filter(stop => stop.ended is not none)
  }

  if sampled.until is some(pass) {
    // A stop that delayed both ends is listed once.
    from = max(pass, stops.last()?.ended else pass)
    stops.append(stop_list.during(db, line, from, packed.until else last_moment))
  }

  Delays {
    stops,
    start_minutes: delay(sampled.from, packed.from, travel.start_minutes),
    end_minutes: delay(sampled.until, packed.until, travel.end_minutes),
  }
}

fn delay(sampled: Moment?, packed: Moment?, travel_minutes: Int) -> Int? {
  (try packed - try sampled) / 1m - travel_minutes
}

fn reading(db: State, pass: (CheckNumber, Check)?) -> Reading? {
  pass.map(((number, row)) => readings.of(db, number, row))
}

// Takes in the failure, its period in both lanes, and its pallets, with a margin.
fn window_for(failure: Check, own: Periods, pallets: [ShownPallet], now: Moment) -> Window {
  var from = own.sampled.from else failure.sampled_at
  var until = own.packed.until else (now + failure.travel())
  for pallet in pallets {
    (from, until) = (min(from, pallet.began), max(until, pallet.ended))
  }

  margin = max(30m, (until - from) / 10)
  Window { from: from - margin, until: until + margin }
}
