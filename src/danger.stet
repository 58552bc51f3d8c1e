// What it means for pasta to be in danger, for claims. It's written from the customer's side, with
// no periods and no indexes, so that it shares nothing with the code in risk.stet that it checks.
import ./rows/check_row { Check, CheckNumber }
import ./rows/line_row { LineId }
import ./state { State }

pub spec fn is_pass_on(row: Check, line: LineId) -> Bool {
  row.line == line and row.verdict() is :passed
}

pub spec fn is_failure_on(row: Check, line: LineId) -> Bool {
  row.line == line and row.verdict() is :failed
}

// The pasta that the line packed at this moment has no passing check between it and the failure.
pub spec fn endangers(db: State, failure: Check, line: LineId, packed: Moment) -> Bool {
  is_failure_on(failure, line) and every number: CheckNumber {
    if db.checks.row(number) is some(pass) and is_pass_on(pass, line) {
      not separates(pass, failure, packed)
    }
  }
}

pub spec fn separates(pass: Check, failure: Check, packed: Moment) -> Bool {
  arrival = pass.sampled_at + 1m * failure.travel_minutes
  (pass.sampled_at < failure.sampled_at and packed <= arrival)
    or (pass.sampled_at > failure.sampled_at and packed >= arrival)
}

pub spec fn has_pass_between(db: State, line: LineId, from: Moment, until: Moment) -> Bool {
  any number: CheckNumber {
    db.checks.row(number) is some(pass)
      and is_pass_on(pass, line)
      and from < pass.sampled_at < until
  }
}
