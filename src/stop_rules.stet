// What `State.rules` and `State.invariants` ask about stops. Each compares the State before and
// after one change.
import ./roles { Role }
import ./rows/stamp { Stamp }
import ./rows/stop_row { Stop }
import ./searches
import ./state { State }

pub fn stops_stay(before: State, after: State) -> Bool {
  after.stops.all_changes(before.stops, (_, was, now) => {
    stop = now else return false
    earlier = was else return stop.voided is none
    earlier.voided is none
      and (earlier == Stop { ..stop, restart: none } or earlier == Stop { ..stop, voided: none })
  })
}

pub fn stops_suit_role(before: State, after: State, role: Role) -> Bool {
  after.stops.all_changes(before.stops, (_, _, now) => {
    role is :quality or (role is :operator and now?.voided is none)
  })
}

pub fn stops_are_stamped(before: State, after: State, stamp: Stamp) -> Bool {
  after.stops.all_changes(before.stops, (_, was, now) => {
    stop = now else return true
    (was is not none or stop.logged == stamp)
      and (stop.restart == was?.restart or stop.restart?.stamp == stamp)
      and (stop.voided == was?.voided or stop.voided?.stamp == stamp)
  })
}

pub fn no_stop_changes(before: State, after: State) -> Bool {
  after.stops.all_changes(before.stops, (_, _, _) => false)
}

// A stop that changed is the first on its line to end after it began, and the next begins after it.
pub fn none_overlaps(before: State, after: State) -> Bool {
  after.stops.all_changes(before.stops, (number, _, now) => {
    stop = now else return true
    if stop.voided is not none { return true }
    match searches.stops_ending_after(after.stops, stop.line, stop.began) {
      [(first, _)] => first == number
      [(first, _), (_, next), ..] => first == number and stop.until() <= next.began
      else => false
    }
  })
}
