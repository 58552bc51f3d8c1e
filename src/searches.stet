// Finds rows by their indexes. The claims say what's found in terms of the rows alone, so no other
// proof has to know about an index.
import /share/bounds { first_moment }
import ./danger { counts_on, is_failure_on, is_pass_on, logs_of }
import ./rows/check_row { Check, CheckNumber }
import ./rows/line_row { LineId }
import ./rows/pallet_row { Label, Pallet }
import ./rows/stop_row { Stop, StopNumber, Stops }
import ./state { State }
import ./stopped { Counting, covers, is_in_stop, is_stop_on, is_stopped, none_ends_between }

// A pass that was sampled in a stop tested pasta that wasn't moving, so this goes past it.
pub fn last_pass_before(db: State, line: LineId, at: Moment) -> (CheckNumber, Check)? {
  claim if result is some((number, pass)) {
    db.checks.row(number) == pass and counts_on(logs_of(db), pass, line) and pass.sampled_at < at
  }

  claim every number: CheckNumber {
    if db.checks.row(number) is some(pass)
        and counts_on(logs_of(db), pass, line)
        and pass.sampled_at < at {
      result is some((_, last)) and pass.sampled_at <= last.sampled_at
    }
  }

  var until = at
  loop {
    invariant until <= at and every number: CheckNumber {
      if db.checks.row(number) is some(pass) and counts_on(logs_of(db), pass, line) {
        not (until <= pass.sampled_at < at)
      }
    }

    found = try any_pass_before(db, line, until)
    sampled = found.1.sampled_at
    stop = stop_at(db.stops, line, sampled) else return found

    // The earlier restart only matters to the proof, which doesn't know that stops never overlap.
    until = max(stop.began, last_restart_before(db.stops, line, sampled) else first_moment)
  }
}

// So does this.
pub fn first_pass_after(db: State, line: LineId, at: Moment) -> (CheckNumber, Check)? {
  claim if result is some((number, pass)) {
    db.checks.row(number) == pass and counts_on(logs_of(db), pass, line) and at < pass.sampled_at
  }

  claim every number: CheckNumber {
    if db.checks.row(number) is some(pass)
        and counts_on(logs_of(db), pass, line)
        and at < pass.sampled_at {
      result is some((_, first)) and first.sampled_at <= pass.sampled_at
    }
  }

  var from = at
  loop {
    invariant at <= from and every number: CheckNumber {
      if db.checks.row(number) is some(pass) and counts_on(logs_of(db), pass, line) {
        not (at < pass.sampled_at <= from)
      }
    }

    found = try any_pass_after(db, line, from)
    stop = stop_at(db.stops, line, found.1.sampled_at) else return found
    from = stop.until()
  }
}

fn any_pass_before(db: State, line: LineId, at: Moment) -> (CheckNumber, Check)? {
  claim if result is some((number, pass)) {
    db.checks.row(number) == pass and is_pass_on(pass, line) and pass.sampled_at < at
  }

  claim every number: CheckNumber {
    if db.checks.row(number) is some(pass) and is_pass_on(pass, line) and pass.sampled_at < at {
      result is some((_, last)) and pass.sampled_at <= last.sampled_at
    }
  }

  if previous_in_index(db, line, at).first() is some(found) and found.1.line == line {
    return found
  }

  none
}

fn any_pass_after(db: State, line: LineId, at: Moment) -> (CheckNumber, Check)? {
  claim if result is some((number, pass)) {
    db.checks.row(number) == pass and is_pass_on(pass, line) and at < pass.sampled_at
  }

  claim every number: CheckNumber {
    if db.checks.row(number) is some(pass) and is_pass_on(pass, line) and at < pass.sampled_at {
      result is some((_, first)) and first.sampled_at <= pass.sampled_at
    }
  }

  if next_in_index(db, line, at).first() is some(found) and found.1.line == line { return found }
  none
}

// The travel times of all the line's passes in one minute.
pub fn travel_times_at(db: State, line: LineId, at: Moment) -> List<Duration> {
  claim every number: CheckNumber {
    if db.checks.row(number) is some(pass) and is_pass_on(pass, line) and pass.sampled_at == at {
      result.has(pass.travel())
    }
  }

  claim every travel in result {
    any number: CheckNumber {
      db.checks.row(number) is some(pass)
        and is_pass_on(pass, line)
        and pass.sampled_at == at
        and pass.travel() == travel
    }
  }

  db.checks.all_with_key(it => it.passes, (line, at)).to_list().map(((_, pass)) => pass.travel())
}

pub fn failures_between(
  db: State,
  line: LineId,
  from: Moment,
  until: Moment,
) -> List<(CheckNumber, Check)> {
  claim every number: CheckNumber {
    if db.checks.row(number) is some(row)
        and is_failure_on(row, line)
        and from <= row.sampled_at <= until {
      result.map(it => it.0).has(number)
    }
  }

  claim every (_, row) in result { row.line <= line }
  claim every (_, row) in result { row.line >= line }
  claim every (number, row) in result { db.checks.row(number) == row and row.verdict() is :failed }

  prove every number: CheckNumber {
    if db.checks.row(number) is some(row) and is_failure_on(row, line) {
      db.checks.rows_with(it => it.failures, (line, row.sampled_at)).has(number)
    }
  }

  db.checks.all_by(it => it.failures).from((line, from)).through((line, until)).to_list()
}

pub fn pallets_ended_between(
  db: State,
  line: LineId,
  from: Moment,
  until: Moment,
) -> List<(Label, Pallet)> {
  claim every label: Label {
    if db.pallets.row(label) is some(row)
        and row.packing.line == line
        and from <= row.packing.ended <= until {
      result.map(it => it.0).has(label)
    }
  }

  claim every (_, row) in result { row.packing.line == line }
  claim every (label, row) in result { identical(db.pallets.row(label), some(row)) }

  db.pallets.all_by(it => it.line).from((line, from)).through((line, until)).to_list()
}

// The stop that has this minute, which may be that of its start or its end.
pub fn stop_at(stops: Stops, line: LineId, at: Moment) -> Stop? {
  claim (result is not none) == is_in_stop(stops, line, at)
  claim if result is some(stop) {
    stop.began <= at <= stop.until() and every other: Moment {
      if stop.began <= other <= stop.until() and none_ends_between(stops, line, other, at) {
        is_in_stop(stops, line, other)
      }
    }
  }

  (_, stop) = try next_stop(stops, line, at - 1us)
  if stop.began <= at { stop } else { none }
}

// The first of the line's stops to end after this moment, whether or not it has begun by then.
pub fn next_stop(stops: Stops, line: LineId, at: Moment) -> (StopNumber, Stop)? {
  claim if result is some((number, stop)) {
    stops.row(number) == stop and is_stop_on(stop, line) and at < stop.until()
  }

  claim every other: StopNumber {
    if stops.row(other) is some(row) and is_stop_on(row, line) and at < row.until() {
      result is some((number, stop)) and (other == number or stop.until() < row.until())
    }
  }

  // Until it ends, it alone decides whether the line is stopped.
  claim every counting: Counting, later: Moment {
    if at <= later and (result is not some((_, stop)) or later < stop.until()) {
      is_stopped(stops, line, counting, later)
        == (result is some((_, next)) and covers(next, line, counting, later))
    }
  }

  found = try first_to_end(stops, line, at)
  if not ends_alone(stops, found.0, found.1) { panic("two stops overlap") }
  found
}

// The same, for stops that may overlap.
pub fn first_to_end(stops: Stops, line: LineId, at: Moment) -> (StopNumber, Stop)? {
  claim if result is some((number, stop)) {
    stops.row(number) == stop and is_stop_on(stop, line) and at < stop.until()
  }

  claim every other: StopNumber {
    if stops.row(other) is some(row) and is_stop_on(row, line) and at < row.until() {
      result is some((_, stop)) and stop.until() <= row.until()
    }
  }

  if next_stop_in_index(stops, line, at).first() is some(found) and found.1.line == line {
    return found
  }

  none
}

pub fn ends_alone(stops: Stops, number: StopNumber, stop: Stop) -> Bool {
  claim every other: StopNumber {
    if result
        and stops.row(other) is some(row)
        and is_stop_on(row, stop.line)
        and row.until() == stop.until() {
      other == number
    }
  }

  stops.all_with_key(it => it.until, (stop.line, stop.until())).keys().all(other => other == number)
}

pub fn last_restart_before(stops: Stops, line: LineId, at: Moment) -> Moment? {
  claim if result is some(restart) {
    restart < at and any number: StopNumber {
      stops.row(number) is some(stop) and is_stop_on(stop, line) and stop.until() == restart
    }
  }

  claim none_ends_between(stops, line, result else first_moment, at)

  if previous_stop_in_index(stops, line, at).first() is some((_, stop)) and stop.line == line {
    return stop.until()
  }

  none
}

// ## One step along the index of passes
// The pass that's found may be another line's. Narrowing the walk with `under` would rule that out,
// but its order then isn't proved. Each fact is a claim of its own, which proves much faster.

fn previous_in_index(db: State, line: LineId, at: Moment) -> List<(CheckNumber, Check)> {
  claim every number: CheckNumber {
    if db.checks.row(number) is some(row) and is_pass_on(row, line) and row.sampled_at < at {
      result.size == 0 or result[0].1.line != line or result[0].1.sampled_at >= row.sampled_at
    }
  }

  claim every number: CheckNumber {
    if db.checks.row(number) is some(row) and is_pass_on(row, line) and row.sampled_at < at {
      result.size == 0 or result[0].1.line >= line
    }
  }

  claim every number: CheckNumber {
    if db.checks.row(number) is some(row) and is_pass_on(row, line) and row.sampled_at < at {
      result.size > 0
    }
  }

  claim every (_, row) in result { row.line <= line }
  claim every (_, row) in result { row.line != line or row.sampled_at < at }
  claim every (number, row) in result { db.checks.row(number) == row and row.verdict() is :passed }

  db.checks.all_by(it => it.passes).before((line, at)).reversed().limit(1).to_list()
}

fn next_in_index(db: State, line: LineId, at: Moment) -> List<(CheckNumber, Check)> {
  claim every number: CheckNumber {
    if db.checks.row(number) is some(row) and is_pass_on(row, line) and at < row.sampled_at {
      result.size == 0 or result[0].1.line != line or result[0].1.sampled_at <= row.sampled_at
    }
  }

  claim every number: CheckNumber {
    if db.checks.row(number) is some(row) and is_pass_on(row, line) and at < row.sampled_at {
      result.size == 0 or result[0].1.line <= line
    }
  }

  claim every number: CheckNumber {
    if db.checks.row(number) is some(row) and is_pass_on(row, line) and at < row.sampled_at {
      result.size > 0
    }
  }

  claim every (_, row) in result { row.line >= line }
  claim every (_, row) in result { row.line != line or at < row.sampled_at }
  claim every (number, row) in result { db.checks.row(number) == row and row.verdict() is :passed }

  db.checks.all_by(it => it.passes).after((line, at)).limit(1).to_list()
}

// ## The same for the index of stops

fn previous_stop_in_index(stops: Stops, line: LineId, at: Moment) -> List<(StopNumber, Stop)> {
  claim every number: StopNumber {
    if stops.row(number) is some(row) and is_stop_on(row, line) and row.until() < at {
      result.size == 0 or result[0].1.line != line or result[0].1.until() >= row.until()
    }
  }

  claim every number: StopNumber {
    if stops.row(number) is some(row) and is_stop_on(row, line) and row.until() < at {
      result.size == 0 or result[0].1.line >= line
    }
  }

  claim every number: StopNumber {
    if stops.row(number) is some(row) and is_stop_on(row, line) and row.until() < at {
      result.size > 0
    }
  }

  claim every (_, row) in result { row.line <= line }
  claim every (_, row) in result { row.line != line or row.until() < at }
  claim every (number, row) in result { stops.row(number) == row and row.voided is none }

  stops.all_by(it => it.until).before((line, at)).reversed().limit(1).to_list()
}

fn next_stop_in_index(stops: Stops, line: LineId, at: Moment) -> List<(StopNumber, Stop)> {
  claim every number: StopNumber {
    if stops.row(number) is some(row) and is_stop_on(row, line) and at < row.until() {
      result.size == 0 or result[0].1.line != line or result[0].1.until() <= row.until()
    }
  }

  claim every number: StopNumber {
    if stops.row(number) is some(row) and is_stop_on(row, line) and at < row.until() {
      result.size == 0 or result[0].1.line <= line
    }
  }

  claim every number: StopNumber {
    if stops.row(number) is some(row) and is_stop_on(row, line) and at < row.until() {
      result.size > 0
    }
  }

  claim every (_, row) in result { row.line >= line }
  claim every (_, row) in result { row.line != line or at < row.until() }
  claim every (number, row) in result { stops.row(number) == row and row.voided is none }

  stops.all_by(it => it.until).after((line, at)).limit(1).to_list()
}
