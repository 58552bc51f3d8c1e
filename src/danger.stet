// What it means for pasta to be in danger, for claims. It's written from the customer's side, with
// no periods and no indexes, so that it shares nothing with the code that it checks, in
// periods.stet, risk.stet and missing_holds.stet.
import server/store
import ./rows/check_row { Check, CheckIndexes, CheckNumber }
import ./rows/line_row { LineId }
import ./rows/pallet_row { Hold, Label, Packing, Pallet }
import ./rows/stop_row { Stops }
import ./state { State }
import ./stopped { comes_no_earlier, has_come, has_left, is_in_stop, is_stopped, ran }

// The claims take these tables and not the State, so that editing a pallet plainly leaves them
// true.
pub spec data Logs {
  checks: store.Table<CheckNumber, Check, store.InMemory, CheckIndexes>,
  stops: Stops,
}

pub spec fn logs_of(db: State) -> Logs { Logs { checks: db.checks, stops: db.stops } }

pub spec fn is_pass_on(row: Check, line: LineId) -> Bool {
  row.line == line and row.verdict() is :passed
}

// A pass that was sampled in a stop counts for nothing. From here on, "a pass" is one that counts.
pub spec fn counts_on(logs: Logs, row: Check, line: LineId) -> Bool {
  is_pass_on(row, line) and not is_in_stop(logs.stops, line, row.sampled_at)
}

pub spec fn is_failure_on(row: Check, line: LineId) -> Bool {
  row.line == line and row.verdict() is :failed
}

// The pasta that the line packed at this moment has no passing check between it and the failure.
pub spec fn endangers(logs: Logs, failure: Check, line: LineId, packed: Moment) -> Bool {
  is_failure_on(failure, line) and not is_spared(logs, failure, packed, packed)
}

// A passing check lies between the failure and all the pasta that was packed between these times.
pub spec fn is_spared(logs: Logs, failure: Check, began: Moment, ended: Moment) -> Bool {
  any number: CheckNumber {
    logs.checks.row(number) is some(pass)
      and counts_on(logs, pass, failure.line)
      and (spares_earlier(logs, pass, failure, ended) or spares_later(logs, pass, failure, began))
  }
}

// The pass was sampled before the failure, and reached packing no earlier than `ended`, whether by
// its own travel time or the failure's. So did each other pass from its minute up to the failure.
pub spec fn spares_earlier(logs: Logs, pass: Check, failure: Check, ended: Moment) -> Bool {
  pass.sampled_at < failure.sampled_at and every number: CheckNumber {
    if logs.checks.row(number) is some(row)
        and counts_on(logs, row, failure.line)
        and pass.sampled_at <= row.sampled_at < failure.sampled_at {
      comes_no_earlier(logs.stops, failure.line, row.sampled_at, 1m * row.travel_minutes, ended)
        and comes_no_earlier(
          logs.stops,
          failure.line,
          row.sampled_at,
          1m * failure.travel_minutes,
          ended,
        )
    }
  }
}

// The same for a pass that was sampled after the failure, and reached packing by `began`.
pub spec fn spares_later(logs: Logs, pass: Check, failure: Check, began: Moment) -> Bool {
  failure.sampled_at < pass.sampled_at and every number: CheckNumber {
    if logs.checks.row(number) is some(row)
        and counts_on(logs, row, failure.line)
        and failure.sampled_at < row.sampled_at <= pass.sampled_at {
      has_come(logs.stops, failure.line, row.sampled_at, 1m * row.travel_minutes, began)
        and has_come(logs.stops, failure.line, row.sampled_at, 1m * failure.travel_minutes, began)
    }
  }
}

pub spec fn has_pass_between(logs: Logs, line: LineId, from: Moment, until: Moment) -> Bool {
  any number: CheckNumber {
    logs.checks.row(number) is some(pass)
      and counts_on(logs, pass, line)
      and from < pass.sampled_at < until
  }
}

// Some of the failure's pasta may be on its line between these times. Otherwise there's a pass
// after it that has left the line by `from`, or a pass before it that's sampled after `until`.
pub spec fn is_on_line(logs: Logs, failure: Check, from: Moment, until: Moment) -> Bool {
  not has_pass_between(logs, failure.line, until, failure.sampled_at)
    and not any number: CheckNumber {
      logs.checks.row(number) is some(pass)
        and counts_on(logs, pass, failure.line)
        and failure.sampled_at < pass.sampled_at
        and has_left(logs.stops, failure.line, pass.sampled_at, from)
    }
}

// ## A whole pallet

// No passing check lies between the failure and the whole of the pallet.
pub spec fn puts_at_risk(logs: Logs, failure: Check, packing: Packing) -> Bool {
  is_failure_on(failure, packing.line)
    and not is_spared(logs, failure, packing.began, packing.ended)
}

// The check that has this number is a failure, and puts the pallet at risk.
pub spec fn is_threat(logs: Logs, number: CheckNumber, packing: Packing) -> Bool {
  opaque
  logs.checks.row(number) is some(failure) and puts_at_risk(logs, failure, packing)
}

// The pallet has the pasta that was packed in the instant that begins at this moment, and the
// failure puts that at risk.
pub spec fn is_inside(logs: Logs, failure: Check, packing: Packing, packed: Moment) -> Bool {
  packing.began <= packed < packing.ended
    and is_failure_on(failure, packing.line)
    and not is_spared(logs, failure, packed, packed + 1us)
}

// The failure puts some of the pallet's pasta at risk that it didn't by the earlier logs, when
// the pallet's packing was `was`.
pub spec fn has_more_inside(
  earlier: Logs,
  was: Packing,
  logs: Logs,
  failure: Check,
  packing: Packing,
) -> Bool {
  opaque
  any packed: Moment {
    is_inside(logs, failure, packing, packed) and not is_inside(earlier, failure, was, packed)
  }
}

// The pallet was released from the failure that has this number, and now has more inside.
pub spec fn outgrows(
  earlier: Logs,
  was: Packing,
  logs: Logs,
  number: CheckNumber,
  pallet: Pallet,
) -> Bool {
  pallet.place is not :scrapped
    and pallet.holds.get(number) == :released
    and logs.checks.row(number) is some(failure)
    and has_more_inside(earlier, was, logs, failure, pallet.packing)
}

// A check has passed on the pallet's last pasta, or on some that came after it, whether by its own
// travel time or the line's. So has each other pass from its minute on.
pub spec fn is_covered(db: State, packing: Packing) -> Bool {
  opaque
  db.lines.row(packing.line) is some(line) and any number: CheckNumber {
    db.checks.row(number) is some(pass)
      and counts_on(logs_of(db), pass, packing.line)
      and every other: CheckNumber {
        if db.checks.row(other) is some(row)
            and counts_on(logs_of(db), row, packing.line)
            and pass.sampled_at <= row.sampled_at {
          comes_no_earlier(
            db.stops,
            packing.line,
            row.sampled_at,
            1m * row.travel_minutes,
            packing.ended,
          )
            and comes_no_earlier(
              db.stops,
              packing.line,
              row.sampled_at,
              1m * line.travel_minutes,
              packing.ended,
            )
        }
      }
  }
}

// The pallet is held for that failure, or quality staff dealt with it.
pub spec fn is_dealt_with(pallet: Pallet, number: CheckNumber) -> Bool {
  pallet.place is :scrapped or pallet.holds.get(number) is some(:open | :released)
}

// That failure should hold the pallet, and doesn't.
pub spec fn escapes(logs: Logs, number: CheckNumber, pallet: Pallet) -> Bool {
  is_threat(logs, number, pallet.packing) and not is_dealt_with(pallet, number)
}

pub spec fn is_missing(db: State, label: Str, number: CheckNumber) -> Bool {
  opaque
  db.pallets.row(label) is some(pallet) and escapes(logs_of(db), number, pallet)
}

// The hold is missing, or has to be placed again now that the checks or the stops have changed.
pub spec fn is_due(earlier: Logs, db: State, label: Str, number: CheckNumber) -> Bool {
  opaque
  db.pallets.row(label) is some(pallet)
    and (escapes(logs_of(db), number, pallet)
      or outgrows(earlier, pallet.packing, logs_of(db), number, pallet))
}

// No pass lies between the check that has this number and another on its line.
pub spec fn is_beside(logs: Logs, number: CheckNumber, other: Check) -> Bool {
  logs.checks.row(number) is some(row)
    and row.line == other.line
    and not has_pass_between(logs, row.line, row.sampled_at, other.sampled_at)
    and not has_pass_between(logs, row.line, other.sampled_at, row.sampled_at)
}

// The check that has this number is on this line, and may have pasta on it between these times.
pub spec fn is_across(
  logs: Logs,
  number: CheckNumber,
  line: LineId,
  from: Moment,
  until: Moment,
) -> Bool {
  logs.checks.row(number) is some(row) and row.line == line and is_on_line(logs, row, from, until)
}

// ## The whole factory

// The main rule, of all the rows at once.
pub spec fn holds_are_complete(db: State) -> Bool {
  every label: Label, number: CheckNumber { not is_missing(db, label, number) }
}

// The other half of that rule, which is about a change, since a hold stays if its period shrinks.
pub spec fn holds_only_threatened(before: State, after: State) -> Bool {
  every label: Label, number: CheckNumber {
    if after.pallets.row(label) is some(pallet) and pallet.holds.get(number) == :open {
      before.pallets.row(label)?.holds.get(number) == :open
        or is_threat(logs_of(after), number, pallet.packing)
    }
  }
}

// A change holds a released pallet again if it brings more of it inside, and otherwise leaves the
// release standing.
pub spec fn releases_last_rightly(before: State, after: State) -> Bool {
  every label: Label, number: CheckNumber {
    if before.pallets.row(label) is some(was)
        and after.pallets.row(label) is some(now)
        and was.holds.get(number) == :released {
      is_held_again = now.place is not :scrapped
        and after.checks.row(number) is some(failure)
        and has_more_inside(logs_of(before), was.packing, logs_of(after), failure, now.packing)
      now.holds.get(number) == if is_held_again { Hold.open } else { Hold.released }
    }
  }
}

pub proof fn a_new_factory_misses_no_hold() { claim holds_are_complete(State {}) }

// What the customer relies on. If any pasta on a pallet that can ship was in danger, then quality
// staff released that pallet from that failure while it was at risk.
pub proof fn a_clear_pallet_is_safe(db: State, label: Label, number: CheckNumber, packed: Moment) {
  require holds_are_complete(db)
  claim if db.pallets.row(label) is some(pallet)
      and pallet.status() is :clear
      and pallet.packing.began <= packed <= pallet.packing.ended
      and db.checks.row(number) is some(failure)
      and endangers(logs_of(db), failure, pallet.packing.line, packed) {
    pallet.holds.get(number) == :released
  }

  prove not is_missing(db, label, number)

  each_part_is_spared(logs_of(db))
}

// And each instant of that pasta was at risk before the last change too, unless that change was the
// release. So, change by change, it was at risk when quality staff released it.
pub proof fn a_release_covers_no_other_pasta(
  before: State,
  after: State,
  label: Label,
  number: CheckNumber,
  packed: Moment,
) {
  require holds_are_complete(after) and releases_last_rightly(before, after)
  claim if before.pallets.row(label) is some(was)
      and after.pallets.row(label) is some(now)
      and now.status() is :clear
      and after.checks.row(number) is some(failure)
      and is_inside(logs_of(after), failure, now.packing, packed) {
    now.holds.get(number) == :released
      and (was.holds.get(number) != :released
        or is_inside(logs_of(before), failure, was.packing, packed))
  }

  prove not is_missing(after, label, number)

  each_part_is_spared(logs_of(after))
}

// Pasta is in danger if it may have reached packing after that of the last pass and before that of
// the next, by either one's travel time or by the failure's. Only a stop that has ended changes
// that.
pub proof fn no_speed_hides_bad_pasta(
  logs: Logs,
  failure: Check,
  last: CheckNumber,
  next: CheckNumber,
  packed: Moment,
) {
  claim if logs.checks.row(last) is some(earlier)
      and logs.checks.row(next) is some(later)
      and is_failure_on(failure, failure.line)
      and counts_on(logs, earlier, failure.line)
      and counts_on(logs, later, failure.line)
      and earlier.sampled_at < failure.sampled_at < later.sampled_at
      and not has_pass_between(logs, failure.line, earlier.sampled_at, later.sampled_at)
      and (every at: Moment {
        if earlier.sampled_at <= at < packed {
          not is_stopped(logs.stops, failure.line, :ended, at)
        }
      })
      and earlier.sampled_at + min(earlier.travel(), failure.travel()) < packed
      and packed < later.sampled_at + max(later.travel(), failure.travel()) {
    endangers(logs, failure, failure.line, packed)
  }

  if logs.checks.row(last) is some(earlier)
      and earlier.sampled_at < packed
      and (every at: Moment {
        if earlier.sampled_at <= at < packed {
          not is_stopped(logs.stops, failure.line, :ended, at)
        }
      }) {
    stopped.runs_throughout(logs.stops, failure.line, :ended, earlier.sampled_at, packed - 1us)
  }

  if logs.checks.row(next) is some(later) and later.sampled_at <= packed {
    stopped.running_is_bounded(logs.stops, failure.line, later.sampled_at, packed)
  }
}

// The very pasta that failed is inside as it reaches the packer, however many stops it stood in.
pub proof fn no_stop_hides_bad_pasta(logs: Logs, failure: Check, packing: Packing, packed: Moment) {
  require is_failure_on(failure, packing.line) and packing.began <= packed < packing.ended
  require failure.sampled_at <= packed
  require ran(logs.stops, failure.line, :all, failure.sampled_at, packed)
    == failure.travel().micros()
  claim is_inside(logs, failure, packing, packed)

  prove every number: CheckNumber {
    if logs.checks.row(number) is some(pass) and counts_on(logs, pass, failure.line) {
      not spares_earlier(logs, pass, failure, packed + 1us)
        and not spares_later(logs, pass, failure, packed)
    }
  } by {
    if logs.checks.row(number) is some(pass) {
      stopped.runs_around(logs.stops, failure.line, pass.sampled_at, failure.sampled_at)
      if pass.sampled_at <= packed {
        stopped.running_is_bounded(logs.stops, failure.line, pass.sampled_at, packed)
      }
    }
  }
}

// A pallet that's shown as checked isn't held by the line's next check, if that fails.
pub proof fn a_checked_pallet_is_spared(db: State, packing: Packing, next: Check) {
  require db.lines.row(packing.line)?.travel_minutes == next.travel_minutes
  require every number: CheckNumber {
    if db.checks.row(number) is some(row) and counts_on(logs_of(db), row, packing.line) {
      row.sampled_at < next.sampled_at
    }
  }

  claim not (is_covered(db, packing) and puts_at_risk(logs_of(db), next, packing))
}

// Logging or voiding a check can only add to the threats of the failures beside it.
pub proof fn only_threatens_beside(before: Logs, after: Logs, changed: CheckNumber, row: Check) {
  require identical(after.stops, before.stops)
  require after.checks.differs_only_at(before.checks, changed) and after.checks.row(changed) == row
  require before.checks.row(changed) is not some(was)
    or (was.line == row.line and was.sampled_at == row.sampled_at)
  claim every number: CheckNumber, packing: Packing {
    if is_threat(after, number, packing) {
      is_threat(before, number, packing) or is_beside(after, number, row)
    }
  }

  claim every number: CheckNumber, packing: Packing {
    if after.checks.row(number) is some(failure)
        and has_more_inside(before, packing, after, failure, packing) {
      is_beside(after, number, row)
    }
  }
}

// A failure that has no pasta on the line while a pallet is packed is no threat to it.
pub proof fn only_threatens_on_line(logs: Logs, from: Moment, until: Moment) {
  claim every failure: Check, began: Moment, ended: Moment {
    if from <= began and ended <= until and not is_spared(logs, failure, began, ended) {
      is_on_line(logs, failure, from, until)
    }
  } by {
    stopped.never_runs_backward(logs.stops, failure.line)
  }
}

// A pass that spares all of a pallet spares each part of it.
pub proof fn each_part_is_spared(logs: Logs) {
  claim every failure: Check, began: Moment, ended: Moment, from: Moment, until: Moment {
    if is_spared(logs, failure, began, ended) and began <= from and until <= ended {
      is_spared(logs, failure, from, until)
    }
  } by {
    stopped.running_is_bounded(logs.stops, failure.line, began, from)
    stopped.running_is_bounded(logs.stops, failure.line, until - 1us, ended - 1us)
  }
}

pub proof fn more_inside_is_at_risk(
  earlier: Logs,
  was: Packing,
  logs: Logs,
  failure: Check,
  packing: Packing,
) {
  about has_more_inside(earlier, was, logs, failure, packing)
  claim if has_more_inside(earlier, was, logs, failure, packing) {
    puts_at_risk(logs, failure, packing)
  }

  each_part_is_spared(logs)
}
