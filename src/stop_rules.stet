// What `State.rules` and `State.invariants` ask about stops. Each compares the State before and
// after one change.
import ./roles { Role }
import ./rows/stamp { Stamp }
import ./rows/stop_row { Stop, StopNumber, Stops }
import ./searches
import ./state { State }
import ./stopped { are_apart, is_stop_on }

pub fn stops_stay(before: State, after: State) -> Bool {
  after.stops.all_changes(before.stops, (_, was, now) => {
    stop = now else return false
    earlier = was else return stop.voided is none
    earlier.voided is none
      and (earlier == Stop { ..stop, restart: none } or earlier == Stop { ..stop, voided: none })
  })
}

pub fn stops_suit_role(before: State, after: State, role: Role) -> Bool {
  after.stops.all_changes(before.stops, (_, _, now) => {
    role is :quality or (role is :operator and now?.voided is none)
  })
}

pub fn stops_are_stamped(before: State, after: State, stamp: Stamp) -> Bool {
  after.stops.all_changes(before.stops, (_, was, now) => {
    stop = now else return true
    (was is not none or stop.logged == stamp)
      and (stop.restart == was?.restart or stop.restart?.stamp == stamp)
      and (stop.voided == was?.voided or stop.voided?.stamp == stamp)
  })
}

pub fn no_stop_changes(before: State, after: State) -> Bool {
  after.stops.all_changes(before.stops, (_, _, _) => false)
}

pub fn none_overlaps(before: State, after: State) -> Bool {
  after.stops.all_changes(before.stops, (number, _, now) => {
    now is not some(stop) or stop.voided is not none or has_room(after.stops, number, stop)
  })
}

// This reads every stop, so it's only for a start.
pub fn all_are_apart(db: State) -> Bool {
  claim if result { are_apart(db.stops) }

  db.stops.all()
    .keys()
    .all(
      number => db.stop_of(number).voided is not none
        or has_room(db.stops, number, db.stop_of(number))
    )
}

// It's the first on its line to end after it began, and the next one begins after it.
fn has_room(stops: Stops, number: StopNumber, stop: Stop) -> Bool {
  claim every other: StopNumber {
    if result
        and stops.row(number) == stop
        and stops.row(other) is some(row)
        and is_stop_on(row, stop.line) {
      other == number or row.until() <= stop.began or stop.until() < row.until()
    }
  }

  searches.first_to_end(stops, stop.line, stop.began)?.0 == number
    and searches.ends_alone(stops, number, stop)
    and (searches.first_to_end(stops, stop.line, stop.until()) is not some((_, next))
      or stop.until() <= next.began)
}
