// Works out which pallets a failed check puts at risk.
import /share/bounds { first_moment, last_moment, longest_packing, longest_travel }
import /share/period { Period }
import ./danger {
  is_pass_on, counts_on, is_across, is_on_line, is_spared, logs_of, endangers, escapes,
  has_more_inside, has_pass_between, is_beside, is_covered, is_due, is_failure_on, is_inside,
  is_threat, outgrows, puts_at_risk,
}
import ./rows/check_row { Check, CheckNumber }
import ./rows/line_row { LineId }
import ./rows/pallet_row { Label, Packing, Pallet }
import ./running
import ./searches {
  failures_between, first_pass_after, last_pass_before, pallets_ended_between, travel_times_at,
}
import ./state { State }
import ./stopped { comes_no_earlier, has_come }

// The time between the passing checks around a failure, in which nobody knows that the pasta was
// good.
pub fn sampled_period(db: State, failure: Check) -> Period {
  claim lies_in(db, failure.line, failure.sampled_at, result)

  Period {
    from: last_pass_before(db, failure.line, failure.sampled_at)?.1.sampled_at,
    until: first_pass_after(db, failure.line, failure.sampled_at)?.1.sampled_at,
  }
}

// Its ends are the nearest passes on either side of this moment.
spec fn lies_in(db: State, line: LineId, at: Moment, sampled: Period) -> Bool {
  opaque
  sampled.has(at)
    and (sampled.from is not some(from) or has_pass_at(db, line, from))
    and (sampled.until is not some(until) or has_pass_at(db, line, until))
    and every number: CheckNumber {
      if db.checks.row(number) is some(pass) and counts_on(logs_of(db), pass, line) {
        pass.sampled_at == at or not sampled.has(pass.sampled_at)
      }
    }
}

spec fn has_pass_at(db: State, line: LineId, at: Moment) -> Bool {
  any number: CheckNumber {
    db.checks.row(number) is some(pass)
      and counts_on(logs_of(db), pass, line)
      and pass.sampled_at == at
  }
}

// The period has just the pasta that no pass spares.
pub spec fn is_period_of(db: State, failure: Check, period: Period) -> Bool {
  opaque
  (every began: Moment, ended: Moment {
    if began < last_moment {
      period.overlaps(began, ended) != is_spared(logs_of(db), failure, began, ended)
    }
  }) and (period.has(last_moment) or is_spared(logs_of(db), failure, last_moment, last_moment))
}

// The time in which that pasta reaches the packer. Nobody knows when a line's speed changed between
// two checks, so each end takes the travel time that makes the period wider.
pub fn packed_period(db: State, failure: Check) -> Period {
  claim every packed: Moment {
    if endangers(logs_of(db), failure, failure.line, packed) { result.has(packed) }
  }

  claim every packing: Packing {
    if is_failure_on(failure, packing.line) {
      result.overlaps(packing.began, packing.ended) == puts_at_risk(logs_of(db), failure, packing)
    }
  }

  claim every packing: Packing, packed: Moment {
    is_inside(logs_of(db), failure, packing, packed)
      == (is_failure_on(failure, packing.line)
        and packing.began <= packed < packing.ended
        and result.has_instant(packed))
  }

  when_packed(db, failure.line, failure.travel(), sampled_period(db, failure))
}

// The same for each of these. A run of failures shares one period, which is worked out just once.
pub fn packed_periods(db: State, failures: [Check]) -> List<Period> {
  claim result.size == failures.size
  claim every i in 0..failures.size { is_period_of(db, failures[i], result[i]) }

  var periods = List<Period>(), run: Run? = none
  for done, failure in failures {
    invariant periods.size == done
      and every i in 0..done { is_period_of(db, failures[i], periods[i]) }
    invariant every other: Check {
      if run is some(known) and known.has(other) { is_period_of(db, other, known.packed) }
    }

    if run is some(known) and known.has(failure) {
      periods.push(known.packed)
      continue
    }

    sampled = sampled_period(db, failure)
    packed = when_packed(db, failure.line, failure.travel(), sampled)
    periods.push(packed)

    // A pass in this failure's minute doesn't bound its period, but would bound another's.
    if travel_times_at(db, failure.line, failure.sampled_at).is_empty() {
      prove every at: Moment {
        if sampled.has(at) { lies_in(db, failure.line, at, sampled) }
      }

      run = Run { line: failure.line, travel: failure.travel(), sampled, packed }
    }
  }

  periods
}

// The failures that have the same travel time, and lie between the same two passes.
data Run { line: LineId, travel: Duration, sampled: Period, packed: Period }

fn Run.has(self, failure: Check) -> Bool {
  failure.line == @line and failure.travel() == @travel and @sampled.has(failure.sampled_at)
}

fn when_packed(db: State, line: LineId, travel: Duration, sampled: Period) -> Period {
  require travel >= 0s
  claim every failure: Check {
    if failure.line == line
        and failure.travel() == travel
        and lies_in(db, line, failure.sampled_at, sampled) {
      is_period_of(db, failure, result)
    }
  }

  from: Moment? = if sampled.from is some(at) {
    earliest_arrival(db, line, at, travel)
  } else {
    none
  }

  until: Moment? = if sampled.until is some(at) {
    latest_arrival(db, line, at, travel)
  } else {
    none
  }

  Period { from, until }
}

// When the pasta that passed at this minute reaches the packer, by this travel time or by that of
// any pass in the minute. A stop with no end yet may be over at any moment, so it adds nothing.
fn earliest_arrival(db: State, line: LineId, at: Moment, travel: Duration) -> Moment {
  require travel >= 0s
  claim every packed: Moment {
    (packed <= result)
      == (comes_no_earlier(db.stops, line, at, travel, packed) and every number: CheckNumber {
        if db.checks.row(number) is some(pass)
            and is_pass_on(pass, line)
            and pass.sampled_at == at {
          comes_no_earlier(db.stops, line, at, pass.travel(), packed)
        }
      })
  }

  running.arrival(db.stops, line, at, shortest_travel_at(db, line, at, travel)).at
}

// That stop may also go on for ever, so this is none if the pasta is waiting in it.
fn latest_arrival(db: State, line: LineId, at: Moment, travel: Duration) -> Moment? {
  require travel >= 0s
  claim every packed: Moment {
    ((result else last_moment) <= packed)
      == (has_come(db.stops, line, at, travel, packed) and every number: CheckNumber {
        if db.checks.row(number) is some(pass)
            and is_pass_on(pass, line)
            and pass.sampled_at == at {
          has_come(db.stops, line, at, pass.travel(), packed)
        }
      })
  }

  arrival = running.arrival(db.stops, line, at, longest_travel_at(db, line, at, travel))
  if arrival.is_waiting { none } else { arrival.at }
}

pub fn shortest_travel_at(db: State, line: LineId, at: Moment, travel: Duration) -> Duration {
  min(travel, travel_times_at(db, line, at).min() else travel)
}

pub fn longest_travel_at(db: State, line: LineId, at: Moment, travel: Duration) -> Duration {
  max(travel, travel_times_at(db, line, at).max() else travel)
}

// Whether the pallet would be outside the period of a failure that's sampled after every pass.
pub fn is_checked(db: State, packing: Packing) -> Bool {
  claim if result { is_covered(db, packing) }

  (_, latest) = last_pass_before(db, packing.line, last_moment) else return false
  line_travel = 1m * db.line_of(packing.line).travel_minutes
  packing.ended <= earliest_arrival(db, packing.line, latest.sampled_at, line_travel)
}

pub fn is_at_risk(db: State, failure: Check, packing: Packing) -> Bool {
  claim result == puts_at_risk(logs_of(db), failure, packing)

  if failure.verdict() is not :failed or failure.line != packing.line { return false }
  packed_period(db, failure).overlaps(packing.began, packing.ended)
}

// Those of these checks that don't put the pallet at risk. It's quick for a run of failures.
pub fn harmless_among(db: State, numbers: [CheckNumber], packing: Packing) -> Set<CheckNumber> {
  claim every number: CheckNumber {
    result.has(number) == (numbers.has(number) and not is_threat(logs_of(db), number, packing))
  }

  rows = numbers.map(number => db.check_of(number))
  var harmless = Set<CheckNumber>()
  for i, period in packed_periods(db, rows) {
    invariant every number: CheckNumber {
      harmless.has(number)
        == (numbers[..i].has(number) and not is_threat(logs_of(db), number, packing))
    }

    if not reaches(rows[i], period, packing) { harmless.add(numbers[i]) }
  }

  harmless
}

// Whether a check puts the pallet at risk, given the period that it would have as a failure.
pub fn reaches(row: Check, period: Period, packing: Packing) -> Bool {
  row.verdict() is :failed
    and row.line == packing.line
    and period.overlaps(packing.began, packing.ended)
}

// The line's pallets that overlap a period, in the order that they were finished.
pub fn pallets_in(db: State, line: LineId, period: Period) -> List<(Label, Pallet)> {
  claim are_pallets_in(db, line, period, result)

  latest_end = if period.until is some(until) { until + longest_packing } else { last_moment }
  pallets_ended_between(db, line, period.from else first_moment, latest_end)
    .filter(((_, pallet)) => period.overlaps(pallet.packing.began, pallet.packing.ended))
}

spec fn are_pallets_in(db: State, line: LineId, period: Period, found: [(Label, Pallet)]) -> Bool {
  (every (label, pallet) in found {
    identical(db.pallets.row(label), some(pallet)) and is_packed_in(pallet.packing, line, period)
  })
    and every label: Label {
      if db.pallets.row(label) is some(pallet) and is_packed_in(pallet.packing, line, period) {
        found.any(row => row.0 == label)
      }
    }
}

spec fn is_packed_in(packing: Packing, line: LineId, period: Period) -> Bool {
  packing.line == line and period.overlaps(packing.began, packing.ended)
}

// Has every failure whose sampled period reaches into these times, and maybe a few more. A failure
// further away than the passes on either side has a period that stops at one of those.
pub fn failures_sampled_near(
  db: State,
  line: LineId,
  from: Moment,
  until: Moment,
) -> List<(CheckNumber, Check)> {
  claim every (number, row) in result { db.checks.row(number) == row and is_failure_on(row, line) }
  claim every number: CheckNumber {
    if db.checks.row(number) is some(failure)
        and is_failure_on(failure, line)
        and not has_pass_between(logs_of(db), line, failure.sampled_at, from)
        and not has_pass_between(logs_of(db), line, until, failure.sampled_at) {
      result.map(row => row.0).has(number)
    }
  }

  earliest = last_pass_before(db, line, from)?.1.sampled_at else first_moment
  latest = first_pass_after(db, line, until)?.1.sampled_at else last_moment
  failures_between(db, line, earliest, latest)
}

// The same for the failures that have any pasta on the line between these times.
pub fn failures_on_line(
  db: State,
  line: LineId,
  from: Moment,
  until: Moment,
) -> List<(CheckNumber, Check)> {
  claim every (number, row) in result { db.checks.row(number) == row and is_failure_on(row, line) }
  claim every number: CheckNumber {
    if db.checks.row(number) is some(failure)
        and is_failure_on(failure, line)
        and is_on_line(logs_of(db), failure, from, until) {
      result.map(row => row.0).has(number)
    }
  }

  proof stopped.never_runs_backward(db.stops, line)
  failures_sampled_near(db, line, running.departure(db.stops, line, from, longest_travel), until)
}

// The failures whose periods overlap this stretch of a line's packing.
pub fn failures_over(
  db: State,
  line: LineId,
  from: Moment,
  until: Moment,
) -> List<(CheckNumber, Check)> {
  claim every number: CheckNumber, packed: Moment {
    if db.checks.row(number) is some(failure)
        and from <= packed <= until
        and endangers(logs_of(db), failure, line, packed) {
      result.any(row => row.0 == number)
    }
  }

  proof danger.only_threatens_on_line(logs_of(db), from, until)
  failures_on_line(db, line, from, until)
    .filter(((_, failure)) => packed_period(db, failure).overlaps(from, until))
}

// The line's failures that no later check has passed.
pub fn open_failures(db: State, line: LineId) -> List<(CheckNumber, Check)> {
  failures_sampled_near(db, line, last_moment, last_moment)
}

// A hold that a failure should have put on a pallet, or put back on it, and hasn't yet.
pub data MissingHold { label: Label, failure: CheckNumber }

// `was` is the pallet's packing before this change, or its present one if it's new.
pub fn missing_holds_on(db: State, label: Str, pallet: Pallet, was: Packing) -> List<MissingHold> {
  claim every hold in result {
    hold.label == label
      and (escapes(logs_of(db), hold.failure, pallet)
        or outgrows(logs_of(db), was, logs_of(db), hold.failure, pallet))
  }

  claim every number: CheckNumber {
    if escapes(logs_of(db), number, pallet)
        or outgrows(logs_of(db), was, logs_of(db), number, pallet) {
      result.any(hold => hold.failure == number)
    }
  }

  // No failure that endangers any of the pallet's pasta is overlooked.
  claim every number: CheckNumber, packed: Moment {
    if db.checks.row(number) is some(failure)
        and pallet.lacks_hold(number)
        and pallet.packing.began <= packed <= pallet.packing.ended
        and endangers(logs_of(db), failure, pallet.packing.line, packed) {
      result.any(hold => hold.failure == number)
    }
  }

  packing = pallet.packing
  failures = failures_on_line(db, packing.line, packing.began, packing.ended)

  // A failure that's further away has a pass between it and the pallet, by any travel time.
  proof danger.only_threatens_on_line(logs_of(db), packing.began, packing.ended)
  proof danger.each_part_is_spared(logs_of(db))
  prove every number: CheckNumber {
    if is_threat(logs_of(db), number, packing) { failures.any(it => it.0 == number) }
  }

  prove every number: CheckNumber {
    if outgrows(logs_of(db), was, logs_of(db), number, pallet) {
      is_threat(logs_of(db), number, packing)
    }
  }

  failures
    .filter(((failure, row)) => {
      (pallet.lacks_hold(failure) and is_at_risk(db, row, packing))
        or (pallet.is_released(failure) and moves_more_inside(db, row, was, packing))
    })
    .map(((failure, _)) => MissingHold { label, failure })
}

// Whether a correction brings any minute of a pallet inside a period of the line that it's now on.
fn moves_more_inside(db: State, failure: Check, was: Packing, now: Packing) -> Bool {
  claim if is_failure_on(failure, now.line) {
    result == has_more_inside(logs_of(db), was, logs_of(db), failure, now)
  }

  if was == now { return false }  // This spares a decision a search for each release.

  // A pallet that was on another line had no time on this one.
  earlier = if was.line == now.line {
    Period { from: was.began, until: was.ended }
  } else {
    Period { from: now.began, until: now.began }
  }

  packed_period(db, failure).overlaps_beyond(earlier, now.began, now.ended)
}

// A check can have a period of its own, or bound those of the failures beside it. `before` has the
// checks as they were before this one was logged or voided.
pub fn missing_holds_near(before: State, db: State, changed: Check) -> List<MissingHold> {
  claim every hold in result { is_due(logs_of(before), db, hold.label, hold.failure) }
  claim every label: Label, number: CheckNumber {
    if is_due(logs_of(before), db, label, number) and is_beside(logs_of(db), number, changed) {
      result.any(hold => hold.label == label and hold.failure == number)
    }
  }

  failures = failures_sampled_near(db, changed.line, changed.sampled_at, changed.sampled_at)
  prove every label: Label, number: CheckNumber {
    if is_due(logs_of(before), db, label, number) and is_beside(logs_of(db), number, changed) {
      failures.any(it => it.0 == number)
    }
  }

  missing_holds_of(before, db, changed.line, failures)
}

// The same after a change to the line's stops between these times. A stop can delay any pasta
// that's on the line.
pub fn missing_holds_across(
  before: State,
  db: State,
  line: LineId,
  from: Moment,
  until: Moment,
) -> List<MissingHold> {
  claim every hold in result { is_due(logs_of(before), db, hold.label, hold.failure) }
  claim every label: Label, number: CheckNumber {
    if is_due(logs_of(before), db, label, number)
        and is_across(logs_of(db), number, line, from, until) {
      result.any(hold => hold.label == label and hold.failure == number)
    }
  }

  failures = failures_on_line(db, line, from, until)
  prove every label: Label, number: CheckNumber {
    if is_due(logs_of(before), db, label, number)
        and is_across(logs_of(db), number, line, from, until) {
      failures.any(it => it.0 == number)
    }
  }

  missing_holds_of(before, db, line, failures)
}

fn missing_holds_of(
  before: State,
  db: State,
  line: LineId,
  failures: [(CheckNumber, Check)],
) -> List<MissingHold> {
  proved require every (number, row) in failures {
    db.checks.row(number) == row and is_failure_on(row, line)
  }

  claim every hold in result { is_due(logs_of(before), db, hold.label, hold.failure) }
  claim every label: Label, number: CheckNumber {
    if is_due(logs_of(before), db, label, number) and failures.any(it => it.0 == number) {
      result.any(hold => hold.label == label and hold.failure == number)
    }
  }

  // A run of failures shares one period. Its pallets are read just once, since each is as large as
  // the run is long.
  var searched: Period? = none, pallets = List<(Label, Pallet)>()
  var missing = List<MissingHold>()
  for done, (failure, row) in failures {
    invariant if searched is some(period) { are_pallets_in(db, line, period, pallets) }
    invariant every hold in missing { is_due(logs_of(before), db, hold.label, hold.failure) }
    invariant every i in 0..done {
      every label: Label {
        if is_due(logs_of(before), db, label, failures[i].0) {
          missing.any(hold => hold.label == label and hold.failure == failures[i].0)
        }
      }
    }

    period = packed_period(db, row)
    if searched != period { (searched, pallets) = (period, pallets_in(db, line, period)) }

    earlier = packed_period(before, row)
    prove every packing: Packing {
      if packing.line == line {
        period.overlaps_beyond(earlier, packing.began, packing.ended)
          == has_more_inside(logs_of(before), packing, logs_of(db), row, packing)
      }
    }

    prove every label: Label {
      if is_due(logs_of(before), db, label, failure) { pallets.any(it => it.0 == label) }
    }

    lacking = lacking_hold(pallets, failure, earlier, period)
    prove every label: Label {
      if is_due(logs_of(before), db, label, failure) {
        lacking.any(hold => hold.label == label and hold.failure == failure)
      }
    }

    missing.append(lacking)
  }

  missing
}

// The pallets overlap the failure's period, which has gone from `was` to `now`.
fn lacking_hold(
  pallets: [(Label, Pallet)],
  failure: CheckNumber,
  was: Period,
  now: Period,
) -> List<MissingHold> {
  pallets
    .filter(((_, pallet)) => {
      pallet.lacks_hold(failure)
        or (now.overlaps_beyond(was, pallet.packing.began, pallet.packing.ended)
          and pallet.is_released(failure))
    })
    .map(((label, _)) => MissingHold { label, failure })
}
