// Proves that a change to a line's stops only moves the periods whose pasta was on the line then.
import /share/bounds { longest_travel }
import ./danger { Logs, counts_on, is_on_line, is_spared, spares_earlier, spares_later }
import ./rows/check_row { Check, CheckNumber }
import ./rows/line_row { LineId }
import ./rows/stop_row { Stop, StopNumber, Stops }
import ./stopped {
  Counting, are_apart, comes_no_earlier, has_come, has_left, is_in_stop, is_stopped, ran,
}

// Each stop that changed is on this line and between these times, both as it was and as it is.
pub spec fn differ_only_within(
  before: Stops,
  after: Stops,
  line: LineId,
  from: Moment,
  until: Moment,
) -> Bool {
  every number: StopNumber {
    before.row(number) == after.row(number)
      or (is_within(before.row(number), line, from, until)
        and is_within(after.row(number), line, from, until))
  }
}

spec fn is_within(row: Stop?, line: LineId, from: Moment, until: Moment) -> Bool {
  row is not some(stop) or (stop.line == line and from <= stop.began and stop.until() <= until)
}

pub proof fn only_threaten_on_line(
  before: Logs,
  after: Logs,
  line: LineId,
  from: Moment,
  until: Moment,
) {
  require identical(after.checks, before.checks)
  claim every failure: Check, began: Moment, ended: Moment {
    if are_apart(before.stops)
        and are_apart(after.stops)
        and differ_only_within(before.stops, after.stops, line, from, until)
        and is_spared(before, failure, began, ended) {
      is_spared(after, failure, began, ended)
        or (failure.line == line and is_on_line(after, failure, from, until))
    }
  } by {
    prove every sampled: Moment {
      if failure.line != line or until < sampled or has_left(after.stops, line, sampled, from) {
        is_untouched(before.stops, after.stops, failure.line, sampled)
      }
    } by {
      stops_agree_elsewhere(before.stops, after.stops, line, from, until)
      if failure.line != line or until < sampled {
        later_pasta_is_untouched(before.stops, after.stops, failure.line, sampled)
      } else {
        earlier_pasta_is_untouched(before.stops, after.stops, line, sampled, from)
      }
    }

    if failure.line != line {
      spare_alike(before, after, failure, began, ended)
      prove every pass: Check {
        counts_on(after, pass, failure.line) == counts_on(before, pass, failure.line)
      }

      prove is_spared(after, failure, began, ended)
    }

    prove every number: CheckNumber {
      if after.checks.row(number) is some(pass)
          and counts_on(after, pass, failure.line)
          and ((until < pass.sampled_at < failure.sampled_at)
            or (failure.sampled_at < pass.sampled_at
              and has_left(after.stops, line, pass.sampled_at, from))) {
        is_spared(after, failure, began, ended)
      }
    } by {
      stopped.never_runs_backward(after.stops, line)
      stays_spared(before, after, failure, number, began, ended)
    }
  }
}

// The pasta that was sampled then counts and travels as it did.
spec fn is_untouched(before: Stops, after: Stops, line: LineId, sampled: Moment) -> Bool {
  opaque
  is_in_stop(before, line, sampled) == is_in_stop(after, line, sampled)
    and every travel: Duration, packed: Moment {
      if travel <= longest_travel {
        has_come(before, line, sampled, travel, packed)
            == has_come(after, line, sampled, travel, packed)
          and comes_no_earlier(before, line, sampled, travel, packed)
            == comes_no_earlier(after, line, sampled, travel, packed)
      }
    }
}

spec fn agree_at(before: Stops, after: Stops, line: LineId, at: Moment) -> Bool {
  is_stopped(before, line, :all, at) == is_stopped(after, line, :all, at)
    and is_stopped(before, line, :ended, at) == is_stopped(after, line, :ended, at)
}

proof fn stops_agree_elsewhere(
  before: Stops,
  after: Stops,
  changed: LineId,
  from: Moment,
  until: Moment,
) {
  require are_apart(before)
    and are_apart(after)
    and differ_only_within(before, after, changed, from, until)
  claim every line: LineId, counting: Counting, at: Moment {
    if line != changed or at < from or until <= at {
      is_stopped(before, line, counting, at) == is_stopped(after, line, counting, at)
    }
  } by {
    stopped.any_stop_counts(before, line, counting, at)
    stopped.any_stop_counts(after, line, counting, at)
  }
}

proof fn run_alike(before: Stops, after: Stops, line: LineId, from: Moment, until: Moment) {
  require from <= until
  require every at: Moment {
    if from <= at < until { agree_at(before, after, line, at) }
  }

  claim ran(before, line, :all, from, until) == ran(after, line, :all, from, until)
  claim ran(before, line, :ended, from, until) == ran(after, line, :ended, from, until)
  decreases until.micros() - from.micros()

  if from < until { run_alike(before, after, line, from, until - 1us) }
}

proof fn later_pasta_is_untouched(before: Stops, after: Stops, line: LineId, sampled: Moment) {
  require every at: Moment {
    if sampled - 1us <= at { agree_at(before, after, line, at) }
  }

  claim is_untouched(before, after, line, sampled)

  prove every packed: Moment {
    if sampled <= packed {
      ran(before, line, :all, sampled, packed) == ran(after, line, :all, sampled, packed)
        and ran(before, line, :ended, sampled, packed) == ran(after, line, :ended, sampled, packed)
    }
  } by {
    run_alike(before, after, line, sampled, packed)
  }
}

proof fn earlier_pasta_is_untouched(
  before: Stops,
  after: Stops,
  line: LineId,
  sampled: Moment,
  by: Moment,
) {
  require every at: Moment {
    if at < by { agree_at(before, after, line, at) }
  }

  require has_left(after, line, sampled, by)
  claim is_untouched(before, after, line, sampled)

  prove every packed: Moment {
    if sampled <= packed {
      min(ran(before, line, :all, sampled, packed), longest_travel.micros())
          == min(ran(after, line, :all, sampled, packed), longest_travel.micros())
        and min(ran(before, line, :ended, sampled, packed), longest_travel.micros())
          == min(ran(after, line, :ended, sampled, packed), longest_travel.micros())
    }
  } by {
    run_alike(before, after, line, sampled, min(packed, by))
    if by < packed {
      stopped.running_is_bounded(after, line, sampled, by)
      stopped.running_is_bounded(before, line, by, packed)
      stopped.running_is_bounded(after, line, by, packed)
    }
  }
}

// Nothing has changed on the failure's side of this pass.
proof fn stays_spared(
  before: Logs,
  after: Logs,
  failure: Check,
  number: CheckNumber,
  began: Moment,
  ended: Moment,
) {
  require identical(after.checks, before.checks) and is_spared(before, failure, began, ended)
  require after.checks.row(number) is some(pass)
    and counts_on(after, pass, failure.line)
    and pass.sampled_at != failure.sampled_at
    and every sampled: Moment {
      if (if pass.sampled_at < failure.sampled_at {
        pass.sampled_at <= sampled
      } else {
        sampled <= pass.sampled_at
      }) {
        is_untouched(before.stops, after.stops, failure.line, sampled)
      }
    }

  claim is_spared(after, failure, began, ended)

  spare_alike(before, after, failure, began, ended)

  // If what spared the pasta was a pass beyond this one, then this one did too.
  prove every other: CheckNumber {
    if before.checks.row(other) is some(witness)
        and counts_on(before, witness, failure.line)
        and (spares_earlier(before, witness, failure, ended)
          or spares_later(before, witness, failure, began)) {
      is_spared(after, failure, began, ended)
    }
  } by {
    if before.checks.row(other) is some(witness) and after.checks.row(number) is some(pass) {
      if witness.sampled_at < pass.sampled_at < failure.sampled_at {
        prove spares_earlier(before, pass, failure, ended)
        prove spares_earlier(after, pass, failure, ended)
      } else if failure.sampled_at < pass.sampled_at < witness.sampled_at {
        prove spares_later(before, pass, failure, began)
        prove spares_later(after, pass, failure, began)
      } else {
        prove is_untouched(before.stops, after.stops, failure.line, witness.sampled_at)
        prove counts_on(after, witness, failure.line)
        prove spares_earlier(after, witness, failure, ended)
          or spares_later(after, witness, failure, began)
      }
    }
  }
}

// A pass spares what it did, if nothing has changed from it to the failure.
proof fn spare_alike(before: Logs, after: Logs, failure: Check, began: Moment, ended: Moment) {
  require identical(after.checks, before.checks)
  claim every pass: Check {
    if spares_earlier(before, pass, failure, ended) and every sampled: Moment {
      if pass.sampled_at <= sampled < failure.sampled_at {
        is_untouched(before.stops, after.stops, failure.line, sampled)
      }
    } {
      spares_earlier(after, pass, failure, ended)
    }
  }

  claim every pass: Check {
    if spares_later(before, pass, failure, began) and every sampled: Moment {
      if failure.sampled_at < sampled <= pass.sampled_at {
        is_untouched(before.stops, after.stops, failure.line, sampled)
      }
    } {
      spares_later(after, pass, failure, began)
    }
  }
}
