// Finds rows by their indexes. The claims say what's found in terms of the rows alone, so no other
// proof has to know about an index.
import /share/bounds { last_moment }
import ./danger { is_failure_on, is_pass_on }
import ./rows/check_row { Check, CheckNumber }
import ./rows/line_row { LineId }
import ./rows/pallet_row { Label, Pallet }
import ./rows/stop_row { Stop, StopNumber, Stops }
import ./state { State }

// A pass that was sampled in a stop tested pasta that wasn't moving, so this goes past it.
pub fn last_pass_before(db: State, line: LineId, at: Moment) -> (CheckNumber, Check)? {
  var until = at
  loop {
    found = try any_pass_before(db, line, until)
    sampled = found.1.sampled_at
    stop = stop_around(db.stops, line, sampled) else return found
    until = stop.began
  }
}

// So does this.
pub fn first_pass_after(db: State, line: LineId, at: Moment) -> (CheckNumber, Check)? {
  var from = at
  loop {
    found = try any_pass_after(db, line, from)
    stop = stop_around(db.stops, line, found.1.sampled_at) else return found
    from = stop.until()
  }
}

fn any_pass_before(db: State, line: LineId, at: Moment) -> (CheckNumber, Check)? {
  claim if result is some((number, pass)) {
    db.checks.row(number) == pass and is_pass_on(pass, line) and pass.sampled_at < at
  }

  claim every number: CheckNumber {
    if db.checks.row(number) is some(pass) and is_pass_on(pass, line) and pass.sampled_at < at {
      result is some((_, last)) and pass.sampled_at <= last.sampled_at
    }
  }

  if previous_in_index(db, line, at).first() is some(found) and found.1.line == line {
    return found
  }

  none
}

fn any_pass_after(db: State, line: LineId, at: Moment) -> (CheckNumber, Check)? {
  claim if result is some((number, pass)) {
    db.checks.row(number) == pass and is_pass_on(pass, line) and at < pass.sampled_at
  }

  claim every number: CheckNumber {
    if db.checks.row(number) is some(pass) and is_pass_on(pass, line) and at < pass.sampled_at {
      result is some((_, first)) and first.sampled_at <= pass.sampled_at
    }
  }

  if next_in_index(db, line, at).first() is some(found) and found.1.line == line { return found }
  none
}

// The travel times of all the line's passes in one minute.
pub fn travel_times_at(db: State, line: LineId, at: Moment) -> List<Duration> {
  claim every number: CheckNumber {
    if db.checks.row(number) is some(pass) and is_pass_on(pass, line) and pass.sampled_at == at {
      result.has(pass.travel())
    }
  }

  claim every travel in result {
    any number: CheckNumber {
      db.checks.row(number) is some(pass)
        and is_pass_on(pass, line)
        and pass.sampled_at == at
        and pass.travel() == travel
    }
  }

  db.checks.all_with_key(it => it.passes, (line, at)).to_list().map(((_, pass)) => pass.travel())
}

pub fn failures_between(
  db: State,
  line: LineId,
  from: Moment,
  until: Moment,
) -> List<(CheckNumber, Check)> {
  claim every number: CheckNumber {
    if db.checks.row(number) is some(row)
        and is_failure_on(row, line)
        and from <= row.sampled_at <= until {
      result.map(it => it.0).has(number)
    }
  }

  claim every (_, row) in result { row.line <= line }
  claim every (_, row) in result { row.line >= line }
  claim every (number, row) in result { db.checks.row(number) == row and row.verdict() is :failed }

  prove every number: CheckNumber {
    if db.checks.row(number) is some(row) and is_failure_on(row, line) {
      db.checks.rows_with(it => it.failures, (line, row.sampled_at)).has(number)
    }
  }

  db.checks.all_by(it => it.failures).from((line, from)).through((line, until)).to_list()
}

pub fn pallets_ended_between(
  db: State,
  line: LineId,
  from: Moment,
  until: Moment,
) -> List<(Label, Pallet)> {
  claim every label: Label {
    if db.pallets.row(label) is some(row)
        and row.packing.line == line
        and from <= row.packing.ended <= until {
      result.map(it => it.0).has(label)
    }
  }

  claim every (_, row) in result { row.packing.line == line }
  claim every (label, row) in result { identical(db.pallets.row(label), some(row)) }

  db.pallets.all_by(it => it.line).from((line, from)).through((line, until)).to_list()
}

// The stop that has this minute, which may be that of its start or its end.
pub fn stop_around(stops: Stops, line: LineId, at: Moment) -> Stop? {
  (_, stop) = try next_stop(stops, line, at - 1us)
  if stop.began <= at { stop } else { none }
}

// The first of the line's stops to end after this moment, whether or not it has begun by then.
pub fn next_stop(stops: Stops, line: LineId, at: Moment) -> (StopNumber, Stop)? {
  stops_ending_after(stops, line, at).first()
}

// The first two of them.
pub fn stops_ending_after(stops: Stops, line: LineId, at: Moment) -> List<(StopNumber, Stop)> {
  stops.all_by(it => it.until).after((line, at)).through((line, last_moment)).limit(2).to_list()
}

pub fn last_restart_before(stops: Stops, line: LineId, at: Moment) -> Moment? {
  found = stops.all_by(it => it.until).before((line, at)).reversed().limit(1).to_list()
  if found.first() is some((_, stop)) and stop.line == line { stop.until() } else { none }
}

// ## One step along the index of passes
// The pass that's found may be another line's. Narrowing the walk with `under` would rule that out,
// but its order then isn't proved. Each fact is a claim of its own, which proves much faster.

fn previous_in_index(db: State, line: LineId, at: Moment) -> List<(CheckNumber, Check)> {
  claim every number: CheckNumber {
    if db.checks.row(number) is some(row) and is_pass_on(row, line) and row.sampled_at < at {
      result.size == 0 or result[0].1.line != line or result[0].1.sampled_at >= row.sampled_at
    }
  }

  claim every number: CheckNumber {
    if db.checks.row(number) is some(row) and is_pass_on(row, line) and row.sampled_at < at {
      result.size == 0 or result[0].1.line >= line
    }
  }

  claim every number: CheckNumber {
    if db.checks.row(number) is some(row) and is_pass_on(row, line) and row.sampled_at < at {
      result.size > 0
    }
  }

  claim every (_, row) in result { row.line <= line }
  claim every (_, row) in result { row.line != line or row.sampled_at < at }
  claim every (number, row) in result { db.checks.row(number) == row and row.verdict() is :passed }

  db.checks.all_by(it => it.passes).before((line, at)).reversed().limit(1).to_list()
}

fn next_in_index(db: State, line: LineId, at: Moment) -> List<(CheckNumber, Check)> {
  claim every number: CheckNumber {
    if db.checks.row(number) is some(row) and is_pass_on(row, line) and at < row.sampled_at {
      result.size == 0 or result[0].1.line != line or result[0].1.sampled_at <= row.sampled_at
    }
  }

  claim every number: CheckNumber {
    if db.checks.row(number) is some(row) and is_pass_on(row, line) and at < row.sampled_at {
      result.size == 0 or result[0].1.line <= line
    }
  }

  claim every number: CheckNumber {
    if db.checks.row(number) is some(row) and is_pass_on(row, line) and at < row.sampled_at {
      result.size > 0
    }
  }

  claim every (_, row) in result { row.line >= line }
  claim every (_, row) in result { row.line != line or at < row.sampled_at }
  claim every (number, row) in result { db.checks.row(number) == row and row.verdict() is :passed }

  db.checks.all_by(it => it.passes).after((line, at)).limit(1).to_list()
}
