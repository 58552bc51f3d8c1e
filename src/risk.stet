// Works out which stretch of packing a failed check puts at risk.
import /share/period { Period }
import ./rows/check_row { Check }
import ./rows/line_row { LineId }
import ./state { State }

pub fn last_pass_before(db: State, line: LineId, at: Moment) -> Check? {
  earlier = db.checks.all_by(it => it.passes).under(line).before((line, at))
  earlier.reversed().limit(1).values().first()
}

pub fn first_pass_after(db: State, line: LineId, at: Moment) -> Check? {
  db.checks.all_by(it => it.passes).under(line).after((line, at)).limit(1).values().first()
}

// The time between the passing checks around a failure, in which nobody knows that the pasta was
// good.
pub fn sampled_period(db: State, failure: Check) -> Period {
  Period {
    from: last_pass_before(db, failure.line, failure.sampled_at)?.sampled_at,
    until: first_pass_after(db, failure.line, failure.sampled_at)?.sampled_at,
  }
}

// The time in which that pasta reaches the packer.
pub fn packed_period(db: State, failure: Check) -> Period {
  sampled_period(db, failure).shifted(failure.travel())
}
