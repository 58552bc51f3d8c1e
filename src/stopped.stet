// What it means for a line to be stopped, for claims. It goes instant by instant, so that it shares
// nothing with the code in running.stet and pallets_in_stops.stet that it checks.
import server/store
import /share/bounds { first_moment, last_moment, longest_travel }
import ./rows/line_row { LineId }
import ./rows/pallet_row { Label, Packing }
import ./rows/stop_row { Stop, StopNumber, Stops }
import ./state { State }

pub spec fn is_stop_on(stop: Stop, line: LineId) -> Bool {
  stop.line == line and stop.voided is none
}

pub spec fn are_apart(stops: Stops) -> Bool {
  opaque
  every first: StopNumber, second: StopNumber {
    if stops.row(first) is some(a)
        and stops.row(second) is some(b)
        and is_stop_on(a, b.line)
        and is_stop_on(b, a.line) {
      first == second or a.until() <= b.began or b.until() <= a.began
    }
  }
}

pub proof fn a_new_factory_has_no_overlap() { claim are_apart(store.Table()) }

// Which stops to count: all of them, or just those that have an end.
pub type Counting = all | ended

pub spec fn covers(stop: Stop, line: LineId, counting: Counting, at: Moment) -> Bool {
  is_stop_on(stop, line)
    and stop.began <= at < stop.until()
    and (counting is :all or stop.restart is not none)
}

// A stop has the instant that begins at this moment. That it's also the next to end only matters if
// stops overlap, and spares most claims from supposing that they don't.
pub spec fn is_stopped(stops: Stops, line: LineId, counting: Counting, at: Moment) -> Bool {
  opaque
  any number: StopNumber {
    stops.row(number) is some(stop)
      and covers(stop, line, counting, at)
      and none_ends_between(stops, line, at, stop.until())
  }
}

pub spec fn none_ends_between(stops: Stops, line: LineId, from: Moment, until: Moment) -> Bool {
  every number: StopNumber {
    if stops.row(number) is some(stop) and is_stop_on(stop, line) {
      not (from < stop.until() < until)
    }
  }
}

pub proof fn any_stop_counts(stops: Stops, line: LineId, counting: Counting, at: Moment) {
  require are_apart(stops)
  claim is_stopped(stops, line, counting, at) == any number: StopNumber {
    stops.row(number) is some(stop) and covers(stop, line, counting, at)
  }
}

// This includes the moments of a stop's start and end.
pub spec fn is_in_stop(stops: Stops, line: LineId, at: Moment) -> Bool {
  opaque
  is_stopped(stops, line, :all, at) or is_stopped(stops, line, :all, at - 1us)
}

// ## Running time

// The microseconds in which the line has run since the beginning of time.
pub spec fn meter(stops: Stops, line: LineId, counting: Counting, at: Moment) -> Int {
  opaque

  decreases at.micros() + (1 << 59)

  if at == first_moment { return 0 }
  meter(stops, line, counting, at - 1us)
    + if is_stopped(stops, line, counting, at - 1us) { 0 } else { 1 }
}

pub spec fn ran(
  stops: Stops,
  line: LineId,
  counting: Counting,
  from: Moment,
  until: Moment,
) -> Int {
  meter(stops, line, counting, until) - meter(stops, line, counting, from)
}

// The pasta that was sampled then had reached the packer by `packed`, however long a stop with no
// end goes on. Time is clamped at its last moment, so all of it has by that.
pub spec fn has_come(
  stops: Stops,
  line: LineId,
  sampled: Moment,
  travel: Duration,
  packed: Moment,
) -> Bool {
  sampled <= packed
    and (ran(stops, line, :all, sampled, packed) >= travel.micros() or packed == last_moment)
}

// It hadn't reached the packer before `packed`, however soon a stop with no end was over.
pub spec fn comes_no_earlier(
  stops: Stops,
  line: LineId,
  sampled: Moment,
  travel: Duration,
  packed: Moment,
) -> Bool {
  packed <= sampled or ran(stops, line, :ended, sampled, packed - 1us) < travel.micros()
}

// It had left the line by then, whatever its travel time.
pub spec fn has_left(stops: Stops, line: LineId, sampled: Moment, by: Moment) -> Bool {
  sampled < by and ran(stops, line, :all, sampled, by) >= longest_travel.micros()
}

pub proof fn runs_throughout(
  stops: Stops,
  line: LineId,
  counting: Counting,
  from: Moment,
  until: Moment,
) {
  require from <= until
  require every at: Moment {
    if from <= at < until { not is_stopped(stops, line, counting, at) }
  }

  claim ran(stops, line, counting, from, until) == until.micros() - from.micros()
  decreases until.micros() - from.micros()

  if from < until { runs_throughout(stops, line, counting, from, until - 1us) }
}

pub proof fn stands_throughout(
  stops: Stops,
  line: LineId,
  counting: Counting,
  from: Moment,
  until: Moment,
) {
  require from <= until
  require every at: Moment {
    if from <= at < until { is_stopped(stops, line, counting, at) }
  }

  claim ran(stops, line, counting, from, until) == 0
  decreases until.micros() - from.micros()

  if from < until { stands_throughout(stops, line, counting, from, until - 1us) }
}

pub proof fn running_is_bounded(stops: Stops, line: LineId, from: Moment, until: Moment) {
  require from <= until
  claim 0
    <= ran(stops, line, :all, from, until)
    <= ran(stops, line, :ended, from, until)
    <= until.micros() - from.micros()
  decreases until.micros() - from.micros()

  if from < until {
    running_is_bounded(stops, line, from, until - 1us)
    prove if is_stopped(stops, line, :ended, until - 1us) {
      is_stopped(stops, line, :all, until - 1us)
    }
  }
}

pub proof fn never_runs_backward(stops: Stops, line: LineId) {
  claim every from: Moment, until: Moment {
    if from <= until {
      meter(stops, line, :all, from) <= meter(stops, line, :all, until)
    }
  } by {
    running_is_bounded(stops, line, from, until)
  }
}

// What the meters read at any time up to `until`, if the line runs from `from` to `began` and then
// stands.
pub proof fn meters_up_to(
  stops: Stops,
  line: LineId,
  from: Moment,
  began: Moment,
  until: Moment,
  has_end: Bool,
) {
  require from <= began <= until
  require every counting: Counting, at: Moment {
    if from <= at < until {
      is_stopped(stops, line, counting, at) == (began <= at and (has_end or counting is :all))
    }
  }

  claim every at: Moment {
    if at <= from {
      ran(stops, line, :all, at, from) >= 0 and ran(stops, line, :ended, at, from) >= 0
    }
  } by {
    running_is_bounded(stops, line, at, from)
  }

  claim every at: Moment {
    if from <= at <= until {
      ran(stops, line, :all, from, at) == min(at, began).micros() - from.micros()
    }
  } by {
    runs_throughout(stops, line, :all, from, min(at, began))
    if began < at { stands_throughout(stops, line, :all, began, at) }
  }

  claim every at: Moment {
    if from <= at <= until {
      ran(stops, line, :ended, from, at)
        == (if has_end { min(at, began) } else { at }).micros() - from.micros()
    }
  } by {
    runs_throughout(stops, line, :ended, from, if has_end { min(at, began) } else { at })
    if has_end and began < at { stands_throughout(stops, line, :ended, began, at) }
  }

  claim every at: Moment {
    if until <= at {
      ran(stops, line, :all, until, at) >= 0 and ran(stops, line, :ended, until, at) >= 0
    }
  } by {
    running_is_bounded(stops, line, until, at)
  }
}

// The line runs on both sides of a moment that's in no stop.
pub proof fn runs_around(stops: Stops, line: LineId, at: Moment, other: Moment) {
  require not is_in_stop(stops, line, at)
  claim if at < other { ran(stops, line, :all, at, other) > 0 }
  claim if other < at { ran(stops, line, :all, other, at) > 0 }

  if at < other {
    runs_throughout(stops, line, :all, at, at + 1us)
    running_is_bounded(stops, line, at + 1us, other)
  }

  if other < at {
    runs_throughout(stops, line, :all, at - 1us, at)
    running_is_bounded(stops, line, other, at - 1us)
  }
}

// A line with no stops keeps the periods that it had before there were any.
pub proof fn goes_by_the_clock_with_no_stops(
  stops: Stops,
  line: LineId,
  sampled: Moment,
  travel: Duration,
  packed: Moment,
) {
  require travel >= 0s
  require every number: StopNumber {
    stops.row(number) is not some(stop) or not is_stop_on(stop, line)
  }

  claim not is_in_stop(stops, line, sampled)
  claim has_come(stops, line, sampled, travel, packed) == (sampled + travel <= packed)
  claim comes_no_earlier(stops, line, sampled, travel, packed) == (packed <= sampled + travel)

  if sampled <= packed { runs_throughout(stops, line, :all, sampled, packed) }
  if sampled < packed { runs_throughout(stops, line, :ended, sampled, packed - 1us) }
}

// ## Pallets that were packed while the line stood

// Some of one line's time.
pub spec data Stretch { line: LineId, from: Moment, until: Moment }

pub spec fn time_packing(packing: Packing) -> Stretch {
  Stretch { line: packing.line, from: packing.began, until: packing.ended }
}

pub spec fn time_stopped(stop: Stop) -> Stretch {
  Stretch { line: stop.line, from: stop.began, until: stop.until() }
}

pub spec fn lies_within(inner: Stretch, outer: Stretch) -> Bool {
  inner.line == outer.line and outer.from <= inner.from and inner.until <= outer.until
}

// Each pallet that lies within the stop was confirmed.
pub spec fn are_confirmed(db: State, stop: Stop, confirmed: [Text]) -> Bool {
  every label: Label {
    if db.pallets.row(label) is some(pallet)
        and lies_within(time_packing(pallet.packing), time_stopped(stop)) {
      confirmed.has(label)
    }
  }
}

// Either the pallet keeps its line and times, or no stop has all of it but the one that was
// confirmed. `was` is none if the pallet is new.
pub spec fn is_placed_knowingly(
  stops: Stops,
  was: Packing?,
  now: Packing,
  confirmed: StopNumber?,
) -> Bool {
  (was?.line == now.line and was?.began == now.began and was?.ended == now.ended)
    or every number: StopNumber {
      if stops.row(number) is some(stop)
          and stop.voided is none
          and lies_within(time_packing(now), time_stopped(stop)) {
        confirmed == number
      }
    }
}
