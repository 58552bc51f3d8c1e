// No pallet comes to lie wholly within a stop unless someone confirms it, whichever is entered
// first. A line packs nothing while it stands, so the stop may be wrong, and would hide the pallet
// from a failure's period.
//
// Each half has a check, whose refusal makes the page ask, and the search that tells the page what
// to name. The page then sends back what it named, as site/src/stop_question.stet does.
import calls
import ./rows/line_row { LineId }
import ./rows/pallet_row { Label, Packing }
import ./rows/stop_row { Stop, StopNumber, Stops }
import ./searches
import ./state { State }
import ./stopped { Stretch, are_apart, are_confirmed, lies_within, time_packing, time_stopped }

// ## The stop is entered second

pub fn check_stop(db: State, stop: Stop, confirmed_pallets: [Text]) {
  claim if succeeds { are_confirmed(db, stop, confirmed_pallets) }

  named = Set.of(confirmed_pallets)
  for label in pallets_within(db, stop.line, stop.began, stop.until()) {
    if named.has(label) { continue }
    why = "{label} was packed wholly within this stop. Check the times, and save again."
    fail calls.invalid(why).with_code("pallets_within")
  }
}

// The pallets that would lie within a stop with these times.
pub fn pallets_within(db: State, line: LineId, from: Moment, until: Moment) -> List<Label> {
  claim every label: Label {
    if db.pallets.row(label) is some(pallet)
        and lies_within(time_packing(pallet.packing), Stretch { line, from, until }) {
      result.has(label)
    }
  }

  searches.pallets_ended_between(db, line, from, until)
    .filter(((_, pallet)) => from <= pallet.packing.began)
    .map(((label, _)) => label)
}

// ## The pallet is entered second

pub fn check_pallet(db: State, label: Str, packing: Packing, confirmed_stop: StopNumber?) {
  number = stop_around(db.stops, packing.line, packing.began, packing.ended) else return
  if confirmed_stop == number { return }
  why = "{label} was packed wholly within stop {number}. Check the times, and save again."
  fail calls.invalid(why).with_code("within_stop")
}

// The unvoided stop that a pallet with these times would lie within.
pub fn stop_around(stops: Stops, line: LineId, from: Moment, until: Moment) -> StopNumber? {
  claim every number: StopNumber {
    if are_apart(stops) and from < until {
      (result == number)
        == (stops.row(number) is some(stop)
          and stop.voided is none
          and lies_within(Stretch { line, from, until }, time_stopped(stop)))
    }
  }

  (number, stop) = try searches.next_stop(stops, line, from)
  if stop.began <= from and until <= stop.until() { number } else { none }
}
