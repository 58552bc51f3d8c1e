// What it means for pasta to be in danger, for claims. It's written from the customer's side, with
// no periods and no indexes, so that it shares nothing with the code in risk.stet that it checks.
import server/store
import ./rows/check_row { Check, CheckIndexes, CheckNumber }
import ./rows/line_row { LineId }
import ./rows/pallet_row { Hold, Label, Packing, Pallet }
import ./state { State }

// The claims take this table and not the State, so that editing a pallet plainly leaves them true.
pub type Checks = store.Table<CheckNumber, Check, store.InMemory, CheckIndexes>

pub spec fn is_pass_on(row: Check, line: LineId) -> Bool {
  row.line == line and row.verdict() is :passed
}

pub spec fn is_failure_on(row: Check, line: LineId) -> Bool {
  row.line == line and row.verdict() is :failed
}

// The pasta that the line packed at this moment has no passing check between it and the failure.
pub spec fn endangers(checks: Checks, failure: Check, line: LineId, packed: Moment) -> Bool {
  is_failure_on(failure, line) and not is_spared(checks, failure, packed, packed)
}

// A passing check lies between the failure and all the pasta that was packed between these times.
pub spec fn is_spared(checks: Checks, failure: Check, began: Moment, ended: Moment) -> Bool {
  any number: CheckNumber {
    checks.row(number) is some(pass)
      and is_pass_on(pass, failure.line)
      and (spares_earlier(checks, pass, failure, ended)
        or spares_later(checks, pass, failure, began))
  }
}

// The pass was sampled before the failure, and reached packing no earlier than `ended`, whether by
// its own travel time or the failure's. So did each other pass from its minute up to the failure.
pub spec fn spares_earlier(checks: Checks, pass: Check, failure: Check, ended: Moment) -> Bool {
  pass.sampled_at < failure.sampled_at and every number: CheckNumber {
    if checks.row(number) is some(row)
        and is_pass_on(row, failure.line)
        and pass.sampled_at <= row.sampled_at < failure.sampled_at {
      ended <= row.sampled_at + 1m * row.travel_minutes
        and ended <= row.sampled_at + 1m * failure.travel_minutes
    }
  }
}

// The same for a pass that was sampled after the failure, and reached packing by `began`.
pub spec fn spares_later(checks: Checks, pass: Check, failure: Check, began: Moment) -> Bool {
  failure.sampled_at < pass.sampled_at and every number: CheckNumber {
    if checks.row(number) is some(row)
        and is_pass_on(row, failure.line)
        and failure.sampled_at < row.sampled_at <= pass.sampled_at {
      row.sampled_at + 1m * row.travel_minutes <= began
        and row.sampled_at + 1m * failure.travel_minutes <= began
    }
  }
}

pub spec fn has_pass_between(checks: Checks, line: LineId, from: Moment, until: Moment) -> Bool {
  any number: CheckNumber {
    checks.row(number) is some(pass) and is_pass_on(pass, line) and from < pass.sampled_at < until
  }
}

// ## A whole pallet

// No passing check lies between the failure and the whole of the pallet.
pub spec fn puts_at_risk(checks: Checks, failure: Check, packing: Packing) -> Bool {
  is_failure_on(failure, packing.line)
    and not is_spared(checks, failure, packing.began, packing.ended)
}

// The check that has this number is a failure, and puts the pallet at risk.
pub spec fn is_threat(checks: Checks, number: CheckNumber, packing: Packing) -> Bool {
  opaque
  checks.row(number) is some(failure) and puts_at_risk(checks, failure, packing)
}

// The pallet has the pasta that was packed in the instant that begins at this moment, and the
// failure puts that at risk.
pub spec fn is_inside(checks: Checks, failure: Check, packing: Packing, packed: Moment) -> Bool {
  packing.began <= packed < packing.ended
    and is_failure_on(failure, packing.line)
    and not is_spared(checks, failure, packed, packed + 1us)
}

// The failure puts some of the pallet's pasta at risk that it didn't by the earlier checks, when
// the pallet's packing was `was`.
pub spec fn has_more_inside(
  earlier: Checks,
  was: Packing,
  checks: Checks,
  failure: Check,
  packing: Packing,
) -> Bool {
  opaque
  any packed: Moment {
    is_inside(checks, failure, packing, packed) and not is_inside(earlier, failure, was, packed)
  }
}

// The pallet was released from the failure that has this number, and now has more inside.
pub spec fn outgrows(
  earlier: Checks,
  was: Packing,
  checks: Checks,
  number: CheckNumber,
  pallet: Pallet,
) -> Bool {
  pallet.place is not :scrapped
    and pallet.holds.get(number) == :released
    and checks.row(number) is some(failure)
    and has_more_inside(earlier, was, checks, failure, pallet.packing)
}

// A check has passed on the pallet's last pasta, or on some that came after it, whether by its own
// travel time or the line's. So has each other pass from its minute on.
pub spec fn is_covered(db: State, packing: Packing) -> Bool {
  opaque
  db.lines.row(packing.line) is some(line) and any number: CheckNumber {
    db.checks.row(number) is some(pass)
      and is_pass_on(pass, packing.line)
      and every other: CheckNumber {
        if db.checks.row(other) is some(row)
            and is_pass_on(row, packing.line)
            and pass.sampled_at <= row.sampled_at {
          packing.ended <= row.sampled_at + 1m * row.travel_minutes
            and packing.ended <= row.sampled_at + 1m * line.travel_minutes
        }
      }
  }
}

// The pallet is held for that failure, or quality staff dealt with it.
pub spec fn is_dealt_with(pallet: Pallet, number: CheckNumber) -> Bool {
  pallet.place is :scrapped or pallet.holds.get(number) is some(:open | :released)
}

// That failure should hold the pallet, and doesn't.
pub spec fn escapes(checks: Checks, number: CheckNumber, pallet: Pallet) -> Bool {
  is_threat(checks, number, pallet.packing) and not is_dealt_with(pallet, number)
}

pub spec fn is_missing(db: State, label: Str, number: CheckNumber) -> Bool {
  opaque
  db.pallets.row(label) is some(pallet) and escapes(db.checks, number, pallet)
}

// The hold is missing, or has to be placed again now that the checks have changed.
pub spec fn is_due(earlier: Checks, db: State, label: Str, number: CheckNumber) -> Bool {
  opaque
  db.pallets.row(label) is some(pallet)
    and (escapes(db.checks, number, pallet)
      or outgrows(earlier, pallet.packing, db.checks, number, pallet))
}

// No pass lies between the check that has this number and another on its line.
pub spec fn is_beside(checks: Checks, number: CheckNumber, other: Check) -> Bool {
  checks.row(number) is some(row)
    and row.line == other.line
    and not has_pass_between(checks, row.line, row.sampled_at, other.sampled_at)
    and not has_pass_between(checks, row.line, other.sampled_at, row.sampled_at)
}

// ## The whole factory

// The main rule, of all the rows at once.
pub spec fn holds_are_complete(db: State) -> Bool {
  every label: Label, number: CheckNumber { not is_missing(db, label, number) }
}

// The other half of that rule, which is about a change, since a hold stays if its period shrinks.
pub spec fn holds_only_threatened(before: State, after: State) -> Bool {
  every label: Label, number: CheckNumber {
    if after.pallets.row(label) is some(pallet) and pallet.holds.get(number) == :open {
      before.pallets.row(label)?.holds.get(number) == :open
        or is_threat(after.checks, number, pallet.packing)
    }
  }
}

// A change holds a released pallet again if it brings more of it inside, and otherwise leaves the
// release standing.
pub spec fn releases_last_rightly(before: State, after: State) -> Bool {
  every label: Label, number: CheckNumber {
    if before.pallets.row(label) is some(was)
        and after.pallets.row(label) is some(now)
        and was.holds.get(number) == :released {
      is_held_again = now.place is not :scrapped
        and after.checks.row(number) is some(failure)
        and has_more_inside(before.checks, was.packing, after.checks, failure, now.packing)
      now.holds.get(number) == if is_held_again { Hold.open } else { Hold.released }
    }
  }
}

pub proof fn a_new_factory_misses_no_hold() { claim holds_are_complete(State {}) }

// What the customer relies on. If any pasta on a pallet that can ship was in danger, then quality
// staff released that pallet from that failure while it was at risk.
pub proof fn a_clear_pallet_is_safe(db: State, label: Label, number: CheckNumber, packed: Moment) {
  require holds_are_complete(db)
  claim if db.pallets.row(label) is some(pallet)
      and pallet.status() is :clear
      and pallet.packing.began <= packed <= pallet.packing.ended
      and db.checks.row(number) is some(failure)
      and endangers(db.checks, failure, pallet.packing.line, packed) {
    pallet.holds.get(number) == :released
  }

  prove not is_missing(db, label, number)
}

// And each instant of that pasta was at risk before the last change too, unless that change was the
// release. So, change by change, it was at risk when quality staff released it.
pub proof fn a_release_covers_no_other_pasta(
  before: State,
  after: State,
  label: Label,
  number: CheckNumber,
  packed: Moment,
) {
  require holds_are_complete(after) and releases_last_rightly(before, after)
  claim if before.pallets.row(label) is some(was)
      and after.pallets.row(label) is some(now)
      and now.status() is :clear
      and after.checks.row(number) is some(failure)
      and is_inside(after.checks, failure, now.packing, packed) {
    now.holds.get(number) == :released
      and (was.holds.get(number) != :released
        or is_inside(before.checks, failure, was.packing, packed))
  }

  prove not is_missing(after, label, number)
}

// Pasta is in danger if it may have reached packing after that of the last pass and before that of
// the next, by either one's travel time or by the failure's.
pub proof fn no_speed_hides_bad_pasta(
  checks: Checks,
  failure: Check,
  last: CheckNumber,
  next: CheckNumber,
  packed: Moment,
) {
  claim if checks.row(last) is some(earlier)
      and checks.row(next) is some(later)
      and is_failure_on(failure, failure.line)
      and is_pass_on(earlier, failure.line)
      and is_pass_on(later, failure.line)
      and earlier.sampled_at < failure.sampled_at < later.sampled_at
      and not has_pass_between(checks, failure.line, earlier.sampled_at, later.sampled_at)
      and earlier.sampled_at + min(earlier.travel(), failure.travel()) < packed
      and packed < later.sampled_at + max(later.travel(), failure.travel()) {
    endangers(checks, failure, failure.line, packed)
  }
}

// A pallet that's shown as checked isn't held by the line's next check, if that fails.
pub proof fn a_checked_pallet_is_spared(db: State, packing: Packing, next: Check) {
  require db.lines.row(packing.line)?.travel_minutes == next.travel_minutes
  require every number: CheckNumber {
    if db.checks.row(number) is some(row) and is_pass_on(row, packing.line) {
      row.sampled_at < next.sampled_at
    }
  }

  claim not (is_covered(db, packing) and puts_at_risk(db.checks, next, packing))
}

// Logging or voiding a check can only add to the threats of the failures beside it.
pub proof fn only_threatens_beside(
  before: Checks,
  after: Checks,
  changed: CheckNumber,
  row: Check,
) {
  require after.differs_only_at(before, changed) and after.row(changed) == row
  require before.row(changed) is not some(was)
    or (was.line == row.line and was.sampled_at == row.sampled_at)
  claim every number: CheckNumber, packing: Packing {
    if is_threat(after, number, packing) {
      is_threat(before, number, packing) or is_beside(after, number, row)
    }
  }
}
