// Works out a failure's period, from the passes around it and the time that pasta takes to reach
// packing.
import /share/bounds { last_moment }
import /share/period { Period }
import ./danger {
  is_pass_on, counts_on, is_spared, logs_of, endangers, is_covered, is_failure_on, is_inside,
  puts_at_risk,
}
import ./rows/check_row { Check, CheckNumber }
import ./rows/line_row { LineId }
import ./rows/pallet_row { Packing }
import ./running
import ./searches { first_pass_after, last_pass_before, travel_times_at }
import ./state { State }
import ./stopped { comes_no_earlier, has_come }

// The time between the passing checks around a failure, in which nobody knows that the pasta was
// good.
pub fn sampled_period(db: State, failure: Check) -> Period {
  claim lies_in(db, failure.line, failure.sampled_at, result)

  Period {
    from: last_pass_before(db, failure.line, failure.sampled_at)?.1.sampled_at,
    until: first_pass_after(db, failure.line, failure.sampled_at)?.1.sampled_at,
  }
}

// Its ends are the nearest passes on either side of this moment.
spec fn lies_in(db: State, line: LineId, at: Moment, sampled: Period) -> Bool {
  opaque
  sampled.has(at)
    and (sampled.from is not some(from) or has_pass_at(db, line, from))
    and (sampled.until is not some(until) or has_pass_at(db, line, until))
    and every number: CheckNumber {
      if db.checks.row(number) is some(pass) and counts_on(logs_of(db), pass, line) {
        pass.sampled_at == at or not sampled.has(pass.sampled_at)
      }
    }
}

spec fn has_pass_at(db: State, line: LineId, at: Moment) -> Bool {
  any number: CheckNumber {
    db.checks.row(number) is some(pass)
      and counts_on(logs_of(db), pass, line)
      and pass.sampled_at == at
  }
}

// The period has just the pasta that no pass spares.
pub spec fn is_period_of(db: State, failure: Check, period: Period) -> Bool {
  opaque
  (every began: Moment, ended: Moment {
    if began < last_moment {
      period.overlaps(began, ended) != is_spared(logs_of(db), failure, began, ended)
    }
  }) and (period.has(last_moment) or is_spared(logs_of(db), failure, last_moment, last_moment))
}

// The time in which that pasta reaches the packer. Nobody knows when a line's speed changed between
// two checks, so each end takes the travel time that makes the period wider.
pub fn packed_period(db: State, failure: Check) -> Period {
  claim every packed: Moment {
    if endangers(logs_of(db), failure, failure.line, packed) { result.has(packed) }
  }

  claim every packing: Packing {
    if is_failure_on(failure, packing.line) {
      result.overlaps(packing.began, packing.ended) == puts_at_risk(logs_of(db), failure, packing)
    }
  }

  claim every packing: Packing, packed: Moment {
    is_inside(logs_of(db), failure, packing, packed)
      == (is_failure_on(failure, packing.line)
        and packing.began <= packed < packing.ended
        and result.has_instant(packed))
  }

  when_packed(db, failure.line, failure.travel(), sampled_period(db, failure))
}

// The same for each of these. A run of failures shares one period, which is worked out just once.
pub fn packed_periods(db: State, failures: [Check]) -> List<Period> {
  claim result.size == failures.size
  claim every i in 0..failures.size { is_period_of(db, failures[i], result[i]) }

  var periods = List<Period>(), run: Run? = none
  for done, failure in failures {
    invariant periods.size == done
      and every i in 0..done { is_period_of(db, failures[i], periods[i]) }
    invariant every other: Check {
      if run is some(known) and known.has(other) { is_period_of(db, other, known.packed) }
    }

    if run is some(known) and known.has(failure) {
      periods.push(known.packed)
      continue
    }

    sampled = sampled_period(db, failure)
    packed = when_packed(db, failure.line, failure.travel(), sampled)
    periods.push(packed)

    // A pass in this failure's minute doesn't bound its period, but would bound another's.
    if travel_times_at(db, failure.line, failure.sampled_at).is_empty() {
      prove every at: Moment {
        if sampled.has(at) { lies_in(db, failure.line, at, sampled) }
      }

      run = Run { line: failure.line, travel: failure.travel(), sampled, packed }
    }
  }

  periods
}

// The failures that have the same travel time, and lie between the same two passes.
data Run { line: LineId, travel: Duration, sampled: Period, packed: Period }

fn Run.has(self, failure: Check) -> Bool {
  failure.line == @line and failure.travel() == @travel and @sampled.has(failure.sampled_at)
}

fn when_packed(db: State, line: LineId, travel: Duration, sampled: Period) -> Period {
  require travel >= 0s
  claim every failure: Check {
    if failure.line == line
        and failure.travel() == travel
        and lies_in(db, line, failure.sampled_at, sampled) {
      is_period_of(db, failure, result)
    }
  }

  from: Moment? = if sampled.from is some(at) {
    earliest_arrival(db, line, at, travel)
  } else {
    none
  }

  until: Moment? = if sampled.until is some(at) {
    latest_arrival(db, line, at, travel)
  } else {
    none
  }

  Period { from, until }
}

// When the pasta that passed at this minute reaches the packer, by this travel time or by that of
// any pass in the minute. A stop with no end yet may be over at any moment, so it adds nothing.
fn earliest_arrival(db: State, line: LineId, at: Moment, travel: Duration) -> Moment {
  require travel >= 0s
  claim every packed: Moment {
    (packed <= result)
      == (comes_no_earlier(db.stops, line, at, travel, packed) and every number: CheckNumber {
        if db.checks.row(number) is some(pass)
            and is_pass_on(pass, line)
            and pass.sampled_at == at {
          comes_no_earlier(db.stops, line, at, pass.travel(), packed)
        }
      })
  }

  running.arrival(db.stops, line, at, shortest_travel_at(db, line, at, travel)).at
}

// That stop may also go on for ever, so this is none if the pasta is waiting in it.
fn latest_arrival(db: State, line: LineId, at: Moment, travel: Duration) -> Moment? {
  require travel >= 0s
  claim every packed: Moment {
    ((result else last_moment) <= packed)
      == (has_come(db.stops, line, at, travel, packed) and every number: CheckNumber {
        if db.checks.row(number) is some(pass)
            and is_pass_on(pass, line)
            and pass.sampled_at == at {
          has_come(db.stops, line, at, pass.travel(), packed)
        }
      })
  }

  arrival = running.arrival(db.stops, line, at, longest_travel_at(db, line, at, travel))
  if arrival.is_waiting { none } else { arrival.at }
}

pub fn shortest_travel_at(db: State, line: LineId, at: Moment, travel: Duration) -> Duration {
  min(travel, travel_times_at(db, line, at).min() else travel)
}

pub fn longest_travel_at(db: State, line: LineId, at: Moment, travel: Duration) -> Duration {
  max(travel, travel_times_at(db, line, at).max() else travel)
}

// Whether the pallet would be outside the period of a failure that's sampled after every pass.
pub fn is_checked(db: State, packing: Packing) -> Bool {
  claim if result { is_covered(db, packing) }

  (_, latest) = last_pass_before(db, packing.line, last_moment) else return false
  line_travel = 1m * db.line_of(packing.line).travel_minutes
  packing.ended <= earliest_arrival(db, packing.line, latest.sampled_at, line_travel)
}
