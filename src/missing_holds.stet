// Finds the holds that a change calls for, so that `holds.place` can place them. There's a search
// for each kind of row that can change: a pallet, a check or a stop.
import /share/period { Period }
import ./danger {
  is_across, logs_of, escapes, has_more_inside, is_beside, is_due, is_failure_on, is_threat,
  outgrows,
}
import ./periods
import ./risk { are_pallets_in }
import ./rows/check_row { Check, CheckNumber }
import ./rows/line_row { LineId }
import ./rows/pallet_row { Label, Packing, Pallet }
import ./state { State }

// A hold that a failure should have put on a pallet, or put back on it, and hasn't yet.
pub data MissingHold { label: Label, failure: CheckNumber }

// Looks at one pallet, and each failure that may reach it. `was` is the pallet's packing before
// this change, or its present one if it's new.
pub fn on_pallet(db: State, label: Str, pallet: Pallet, was: Packing) -> List<MissingHold> {
  claim every hold in result {
    hold.label == label
      and (escapes(logs_of(db), hold.failure, pallet)
        or outgrows(logs_of(db), was, logs_of(db), hold.failure, pallet))
  }

  claim every number: CheckNumber {
    if escapes(logs_of(db), number, pallet)
        or outgrows(logs_of(db), was, logs_of(db), number, pallet) {
      result.any(hold => hold.failure == number)
    }
  }

  packing = pallet.packing
  failures = risk.failures_on_line(db, packing.line, packing.began, packing.ended)

  // A failure that's further away has a pass between it and the pallet, by any travel time.
  proof danger.only_threatens_on_line(logs_of(db), packing.began, packing.ended)
  prove every number: CheckNumber {
    if is_threat(logs_of(db), number, packing) { failures.any(it => it.0 == number) }
  }

  prove every number: CheckNumber {
    if outgrows(logs_of(db), was, logs_of(db), number, pallet) {
      is_threat(logs_of(db), number, packing)
    }
  }

  failures
    .filter(((failure, row)) => {
      (pallet.lacks_hold(failure) and risk.is_at_risk(db, row, packing))
        or (pallet.is_released(failure) and moves_more_inside(db, row, was, packing))
    })
    .map(((failure, _)) => MissingHold { label, failure })
}

// Whether a correction brings any minute of a pallet inside a period of the line that it's now on.
fn moves_more_inside(db: State, failure: Check, was: Packing, now: Packing) -> Bool {
  claim if is_failure_on(failure, now.line) {
    result == has_more_inside(logs_of(db), was, logs_of(db), failure, now)
  }

  if was == now { return false }  // This spares a decision a search for each release.

  // A pallet that was on another line had no time on this one.
  earlier = if was.line == now.line {
    Period { from: was.began, until: was.ended }
  } else {
    Period { from: now.began, until: now.began }
  }

  periods.packed_period(db, failure).overlaps_beyond(earlier, now.began, now.ended)
}

// Looks at the failures between the passes on either side of a check, since it can have a period of
// its own, or bound theirs. `before` has the checks as they were before it was logged or voided.
pub fn after_check_change(before: State, db: State, changed: Check) -> List<MissingHold> {
  claim every hold in result { is_due(logs_of(before), db, hold.label, hold.failure) }
  claim every label: Label, number: CheckNumber {
    if is_due(logs_of(before), db, label, number) and is_beside(logs_of(db), number, changed) {
      result.any(hold => hold.label == label and hold.failure == number)
    }
  }

  failures = risk.failures_sampled_near(db, changed.line, changed.sampled_at, changed.sampled_at)
  prove every label: Label, number: CheckNumber {
    if is_due(logs_of(before), db, label, number) and is_beside(logs_of(db), number, changed) {
      failures.any(it => it.0 == number)
    }
  }

  of_failures(before, db, changed.line, failures)
}

// Looks at the failures that have pasta on the line between these times, since a stop can delay any
// of that. `before` has the stops as they were before they changed between those times.
pub fn after_stop_change(
  before: State,
  db: State,
  line: LineId,
  from: Moment,
  until: Moment,
) -> List<MissingHold> {
  claim every hold in result { is_due(logs_of(before), db, hold.label, hold.failure) }
  claim every label: Label, number: CheckNumber {
    if is_due(logs_of(before), db, label, number)
        and is_across(logs_of(db), number, line, from, until) {
      result.any(hold => hold.label == label and hold.failure == number)
    }
  }

  failures = risk.failures_on_line(db, line, from, until)
  prove every label: Label, number: CheckNumber {
    if is_due(logs_of(before), db, label, number)
        and is_across(logs_of(db), number, line, from, until) {
      failures.any(it => it.0 == number)
    }
  }

  of_failures(before, db, line, failures)
}

// Looks at each pallet in the periods of these failures.
fn of_failures(
  before: State,
  db: State,
  line: LineId,
  failures: [(CheckNumber, Check)],
) -> List<MissingHold> {
  proved require every (number, row) in failures {
    db.checks.row(number) == row and is_failure_on(row, line)
  }

  claim every hold in result { is_due(logs_of(before), db, hold.label, hold.failure) }
  claim every label: Label, number: CheckNumber {
    if is_due(logs_of(before), db, label, number) and failures.any(it => it.0 == number) {
      result.any(hold => hold.label == label and hold.failure == number)
    }
  }

  // A run of failures shares one period. Its pallets are read just once, since each is as large as
  // the run is long.
  var searched: Period? = none, pallets = List<(Label, Pallet)>()
  var missing = List<MissingHold>()
  for done, (failure, row) in failures {
    invariant if searched is some(period) { are_pallets_in(db, line, period, pallets) }
    invariant every hold in missing { is_due(logs_of(before), db, hold.label, hold.failure) }
    invariant every i in 0..done {
      every label: Label {
        if is_due(logs_of(before), db, label, failures[i].0) {
          missing.any(hold => hold.label == label and hold.failure == failures[i].0)
        }
      }
    }

    period = periods.packed_period(db, row)
    if searched != period {
      (searched, pallets) = (period, risk.pallets_in(db, line, period))
    }

    earlier = periods.packed_period(before, row)
    prove every packing: Packing {
      if packing.line == line {
        period.overlaps_beyond(earlier, packing.began, packing.ended)
          == has_more_inside(logs_of(before), packing, logs_of(db), row, packing)
      }
    }

    prove every label: Label {
      if is_due(logs_of(before), db, label, failure) { pallets.any(it => it.0 == label) }
    }

    lacking = lacking_hold(pallets, failure, earlier, period)
    prove every label: Label {
      if is_due(logs_of(before), db, label, failure) {
        lacking.any(hold => hold.label == label and hold.failure == failure)
      }
    }

    missing.append(lacking)
  }

  missing
}

// The pallets overlap the failure's period, which has gone from `was` to `now`.
fn lacking_hold(
  pallets: [(Label, Pallet)],
  failure: CheckNumber,
  was: Period,
  now: Period,
) -> List<MissingHold> {
  pallets
    .filter(((_, pallet)) => {
      pallet.lacks_hold(failure)
        or (now.overlaps_beyond(was, pallet.packing.began, pallet.packing.ended)
          and pallet.is_released(failure))
    })
    .map(((label, _)) => MissingHold { label, failure })
}
