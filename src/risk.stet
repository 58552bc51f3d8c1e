// Works out which pallets a failed check puts at risk.
import /share/bounds { longest_packing, longest_travel }
import /share/period { Period }
import ./rows/check_row { Check, CheckNumber }
import ./rows/line_row { LineId }
import ./rows/pallet_row { Label, Packing, Pallet }
import ./state { State }

pub fn last_pass_before(db: State, line: LineId, at: Moment) -> (CheckNumber, Check)? {
  earlier = db.checks.all_by(it => it.passes).under(line).before((line, at))
  earlier.reversed().limit(1).to_list().first()
}

pub fn first_pass_after(db: State, line: LineId, at: Moment) -> (CheckNumber, Check)? {
  db.checks.all_by(it => it.passes).under(line).after((line, at)).limit(1).to_list().first()
}

// The time between the passing checks around a failure, in which nobody knows that the pasta was
// good.
pub fn sampled_period(db: State, failure: Check) -> Period {
  Period {
    from: last_pass_before(db, failure.line, failure.sampled_at)?.1.sampled_at,
    until: first_pass_after(db, failure.line, failure.sampled_at)?.1.sampled_at,
  }
}

// The time in which that pasta reaches the packer.
pub fn packed_period(db: State, failure: Check) -> Period {
  sampled_period(db, failure).shifted(failure.travel())
}

pub fn is_at_risk(db: State, failure: Check, packing: Packing) -> Bool {
  failure.verdict() is :failed
    and failure.line == packing.line
    and packed_period(db, failure).overlaps(packing.began, packing.ended)
}

// The line's pallets that overlap a period, in the order that they were finished.
pub fn pallets_in(db: State, line: LineId, period: Period) -> List<(Label, Pallet)> {
  var walk = db.pallets.all_by(it => it.line).under(line)
  if period.from is some(from) { walk = walk.after((line, from)) }
  if period.until is some(until) { walk = walk.before((line, until + longest_packing)) }
  walk.to_list()
    .filter(((_, pallet)) => period.overlaps(pallet.packing.began, pallet.packing.ended))
}

// Has every failure whose sampled period reaches into these times, and maybe a few more. A failure
// further away than the passes on either side has a period that stops at one of those.
pub fn failures_sampled_near(
  db: State,
  line: LineId,
  from: Moment,
  until: Moment,
) -> List<(CheckNumber, Check)> {
  var walk = db.checks.all_by(it => it.failures).under(line)
  if last_pass_before(db, line, from) is some((_, pass)) {
    walk = walk.from((line, pass.sampled_at))
  }

  if first_pass_after(db, line, until) is some((_, pass)) {
    walk = walk.through((line, pass.sampled_at))
  }

  walk.to_list()
}

// The failures whose periods overlap this stretch of a line's packing.
pub fn failures_over(
  db: State,
  line: LineId,
  from: Moment,
  until: Moment,
) -> List<(CheckNumber, Check)> {
  failures_sampled_near(db, line, from - longest_travel, until)
    .filter(((_, failure)) => packed_period(db, failure).overlaps(from, until))
}

// The line's failures that no later check has passed.
pub fn open_failures(db: State, line: LineId) -> List<(CheckNumber, Check)> {
  var walk = db.checks.all_by(it => it.failures).under(line)
  last_pass = db.checks.all_by(it => it.passes).under(line).reversed().limit(1).values().first()
  if last_pass is some(pass) { walk = walk.from((line, pass.sampled_at)) }
  walk.to_list()
}

// A hold that a failure should have put on a pallet, and hasn't yet.
pub data MissingHold { label: Label, failure: CheckNumber }

pub fn missing_holds_on(db: State, label: Str, pallet: Pallet) -> List<MissingHold> {
  packing = pallet.packing
  failures_over(db, packing.line, packing.began, packing.ended)
    .filter(((failure, _)) => pallet.lacks_hold(failure))
    .map(((failure, _)) => MissingHold { label, failure })
}

// A check can have a period of its own, or bound those of the failures beside it.
pub fn missing_holds_near(db: State, changed: Check) -> List<MissingHold> {
  var missing = List<MissingHold>()
  for (failure, row) in failures_sampled_near(
    db, changed.line, changed.sampled_at, changed.sampled_at,
  ) {
    for (label, pallet) in pallets_in(db, row.line, packed_period(db, row)) {
      if pallet.lacks_hold(failure) { missing.push(MissingHold { label, failure }) }
    }
  }

  missing
}
