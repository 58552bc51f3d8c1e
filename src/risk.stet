// Finds the failures and the pallets that a period brings together.
import /share/bounds { first_moment, last_moment, longest_packing, longest_travel }
import /share/period { Period }
import ./danger {
  is_on_line, logs_of, endangers, has_pass_between, is_failure_on, is_threat, puts_at_risk,
}
import ./periods
import ./rows/check_row { Check, CheckNumber }
import ./rows/line_row { LineId }
import ./rows/pallet_row { Label, Packing, Pallet }
import ./running
import ./searches { failures_between, first_pass_after, last_pass_before, pallets_ended_between }
import ./state { State }
import ./stopped

// ## Whether a failure puts a pallet at risk

pub fn is_at_risk(db: State, failure: Check, packing: Packing) -> Bool {
  claim result == puts_at_risk(logs_of(db), failure, packing)

  if failure.verdict() is not :failed or failure.line != packing.line { return false }
  periods.packed_period(db, failure).overlaps(packing.began, packing.ended)
}

// Those of these checks that don't put the pallet at risk. It's quick for a run of failures.
pub fn harmless_among(db: State, numbers: [CheckNumber], packing: Packing) -> Set<CheckNumber> {
  claim every number: CheckNumber {
    result.has(number) == (numbers.has(number) and not is_threat(logs_of(db), number, packing))
  }

  rows = numbers.map(number => db.check_of(number))
  var harmless = Set<CheckNumber>()
  for i, period in periods.packed_periods(db, rows) {
    invariant every number: CheckNumber {
      harmless.has(number)
        == (numbers[..i].has(number) and not is_threat(logs_of(db), number, packing))
    }

    if not reaches(rows[i], period, packing) { harmless.add(numbers[i]) }
  }

  harmless
}

// Whether a check puts the pallet at risk, given the period that it would have as a failure.
pub fn reaches(row: Check, period: Period, packing: Packing) -> Bool {
  row.verdict() is :failed
    and row.line == packing.line
    and period.overlaps(packing.began, packing.ended)
}

// ## Finding pallets

// The line's pallets that overlap a period, in the order that they were finished.
pub fn pallets_in(db: State, line: LineId, period: Period) -> List<(Label, Pallet)> {
  claim are_pallets_in(db, line, period, result)

  latest_end = if period.until is some(until) { until + longest_packing } else { last_moment }
  pallets_ended_between(db, line, period.from else first_moment, latest_end)
    .filter(((_, pallet)) => period.overlaps(pallet.packing.began, pallet.packing.ended))
}

pub spec fn are_pallets_in(
  db: State,
  line: LineId,
  period: Period,
  found: [(Label, Pallet)],
) -> Bool {
  (every (label, pallet) in found {
    identical(db.pallets.row(label), some(pallet)) and is_packed_in(pallet.packing, line, period)
  })
    and every label: Label {
      if db.pallets.row(label) is some(pallet) and is_packed_in(pallet.packing, line, period) {
        found.any(row => row.0 == label)
      }
    }
}

spec fn is_packed_in(packing: Packing, line: LineId, period: Period) -> Bool {
  packing.line == line and period.overlaps(packing.began, packing.ended)
}

// ## Finding failures

// Has every failure whose sampled period reaches into these times, and maybe a few more. A failure
// further away than the passes on either side has a period that stops at one of those.
pub fn failures_sampled_near(
  db: State,
  line: LineId,
  from: Moment,
  until: Moment,
) -> List<(CheckNumber, Check)> {
  claim every (number, row) in result { db.checks.row(number) == row and is_failure_on(row, line) }
  claim every number: CheckNumber {
    if db.checks.row(number) is some(failure)
        and is_failure_on(failure, line)
        and not has_pass_between(logs_of(db), line, failure.sampled_at, from)
        and not has_pass_between(logs_of(db), line, until, failure.sampled_at) {
      result.map(row => row.0).has(number)
    }
  }

  earliest = last_pass_before(db, line, from)?.1.sampled_at else first_moment
  latest = first_pass_after(db, line, until)?.1.sampled_at else last_moment
  failures_between(db, line, earliest, latest)
}

// The same for the failures that have any pasta on the line between these times.
pub fn failures_on_line(
  db: State,
  line: LineId,
  from: Moment,
  until: Moment,
) -> List<(CheckNumber, Check)> {
  claim every (number, row) in result { db.checks.row(number) == row and is_failure_on(row, line) }
  claim every number: CheckNumber {
    if db.checks.row(number) is some(failure)
        and is_failure_on(failure, line)
        and is_on_line(logs_of(db), failure, from, until) {
      result.map(row => row.0).has(number)
    }
  }

  proof stopped.never_runs_backward(db.stops, line)
  failures_sampled_near(db, line, running.departure(db.stops, line, from, longest_travel), until)
}

// The failures whose periods overlap this stretch of a line's packing.
pub fn failures_over(
  db: State,
  line: LineId,
  from: Moment,
  until: Moment,
) -> List<(CheckNumber, Check)> {
  claim every number: CheckNumber, packed: Moment {
    if db.checks.row(number) is some(failure)
        and from <= packed <= until
        and endangers(logs_of(db), failure, line, packed) {
      result.any(row => row.0 == number)
    }
  }

  proof danger.only_threatens_on_line(logs_of(db), from, until)
  failures_on_line(db, line, from, until)
    .filter(((_, failure)) => periods.packed_period(db, failure).overlaps(from, until))
}

// The line's failures that no later check has passed.
pub fn open_failures(db: State, line: LineId) -> List<(CheckNumber, Check)> {
  failures_sampled_near(db, line, last_moment, last_moment)
}
