// Works out which pallets a failed check puts at risk.
import /share/bounds { longest_packing, longest_travel }
import /share/period { Period }
import ./danger { endangers, has_pass_between, is_failure_on, is_pass_on }
import ./rows/check_row { Check, CheckNumber }
import ./rows/line_row { LineId }
import ./rows/pallet_row { Label, Packing, Pallet }
import ./searches { failures_between, first_pass_after, last_pass_before, pallets_ended_between }
import ./state { State }

// The two ends of the range of a Moment.
const first_moment = Moment.checked_from_micros(-(1 << 59)) else never
const last_moment = Moment.checked_from_micros(1 << 59) else never

// The time between the passing checks around a failure, in which nobody knows that the pasta was
// good.
pub fn sampled_period(db: State, failure: Check) -> Period {
  Period {
    from: last_pass_before(db, failure.line, failure.sampled_at)?.1.sampled_at,
    until: first_pass_after(db, failure.line, failure.sampled_at)?.1.sampled_at,
  }
}

// The time in which that pasta reaches the packer.
pub fn packed_period(db: State, failure: Check) -> Period {
  claim every packed: Moment {
    if endangers(db, failure, failure.line, packed) { result.has(packed) }
  }

  sampled_period(db, failure).shifted(failure.travel())
}

pub fn is_at_risk(db: State, failure: Check, packing: Packing) -> Bool {
  failure.verdict() is :failed
    and failure.line == packing.line
    and packed_period(db, failure).overlaps(packing.began, packing.ended)
}

// The line's pallets that overlap a period, in the order that they were finished.
pub fn pallets_in(db: State, line: LineId, period: Period) -> List<(Label, Pallet)> {
  claim every (label, pallet) in result {
    identical(db.pallets.row(label), some(pallet)) and is_packed_in(pallet.packing, line, period)
  }

  claim every label: Label {
    if db.pallets.row(label) is some(pallet) and is_packed_in(pallet.packing, line, period) {
      result.any(row => row.0 == label)
    }
  }

  latest_end = if period.until is some(until) { until + longest_packing } else { last_moment }
  pallets_ended_between(db, line, period.from else first_moment, latest_end)
    .filter(((_, pallet)) => period.overlaps(pallet.packing.began, pallet.packing.ended))
}

spec fn is_packed_in(packing: Packing, line: LineId, period: Period) -> Bool {
  packing.line == line and period.overlaps(packing.began, packing.ended)
}

// Has every failure whose sampled period reaches into these times, and maybe a few more. A failure
// further away than the passes on either side has a period that stops at one of those.
pub fn failures_sampled_near(
  db: State,
  line: LineId,
  from: Moment,
  until: Moment,
) -> List<(CheckNumber, Check)> {
  claim every (number, row) in result { db.checks.row(number) == row }
  claim every number: CheckNumber {
    if db.checks.row(number) is some(failure)
        and is_failure_on(failure, line)
        and not has_pass_between(db, line, failure.sampled_at, from)
        and not has_pass_between(db, line, until, failure.sampled_at) {
      result.map(row => row.0).has(number)
    }
  }

  earliest = last_pass_before(db, line, from)?.1.sampled_at else first_moment
  latest = first_pass_after(db, line, until)?.1.sampled_at else last_moment
  failures_between(db, line, earliest, latest)
}

// The failures whose periods overlap this stretch of a line's packing.
pub fn failures_over(
  db: State,
  line: LineId,
  from: Moment,
  until: Moment,
) -> List<(CheckNumber, Check)> {
  claim every number: CheckNumber, packed: Moment {
    if db.checks.row(number) is some(failure)
        and from <= packed <= until
        and endangers(db, failure, line, packed) {
      result.any(row => row.0 == number)
    }
  }

  failures_sampled_near(db, line, from - longest_travel, until)
    .filter(((_, failure)) => packed_period(db, failure).overlaps(from, until))
}

// The line's failures that no later check has passed.
pub fn open_failures(db: State, line: LineId) -> List<(CheckNumber, Check)> {
  failures_sampled_near(db, line, last_moment, last_moment)
}

// A hold that a failure should have put on a pallet, and hasn't yet.
pub data MissingHold { label: Label, failure: CheckNumber }

pub fn missing_holds_on(db: State, label: Str, pallet: Pallet) -> List<MissingHold> {
  // No failure that endangers any of the pallet's pasta is overlooked.
  claim every number: CheckNumber, packed: Moment {
    if db.checks.row(number) is some(failure)
        and pallet.lacks_hold(number)
        and pallet.packing.began <= packed <= pallet.packing.ended
        and endangers(db, failure, pallet.packing.line, packed) {
      result.any(hold => hold.failure == number)
    }
  }

  packing = pallet.packing
  failures_over(db, packing.line, packing.began, packing.ended)
    .filter(((failure, _)) => pallet.lacks_hold(failure))
    .map(((failure, _)) => MissingHold { label, failure })
}

// A check can have a period of its own, or bound those of the failures beside it.
pub fn missing_holds_near(db: State, changed: Check) -> List<MissingHold> {
  var missing = List<MissingHold>()
  for (failure, row) in failures_sampled_near(
    db, changed.line, changed.sampled_at, changed.sampled_at,
  ) {
    for (label, pallet) in pallets_in(db, row.line, packed_period(db, row)) {
      if pallet.lacks_hold(failure) { missing.push(MissingHold { label, failure }) }
    }
  }

  missing
}
