// Stops, as the page shows them.
import fields
import extra/data_table { Query, ServerPage }
import server/backend { Now, User }
import /share/bounds { last_moment }
import ./account
import ./pallets_in_stops
import ./rows/line_row { LineId }
import ./rows/stamp { Stamp }
import ./rows/stop_row { Stop, StopNumber }
import ./searches
import ./state { State }

// Who did something, by name, and when.
pub data Signature { by: Text, at: Moment }

pub data ShownStop {
  key number: StopNumber,
  line_id: LineId,
  line: Text,
  began: Moment,
  ended: Moment?,
  note: Text,
  logged: Signature,
  restarted: Signature?,
  voided: Signature?,
  reason: Text?,
}

pub ShownStop is fields.Fields

pub fn shown(db: State, number: StopNumber, stop: Stop) -> ShownStop {
  ShownStop {
    number,
    line_id: stop.line,
    line: db.line_of(stop.line).name,
    began: stop.began,
    ended: stop.restart?.at,
    note: stop.note,
    logged: signature(db, stop.logged),
    restarted: stop.restart.map(it => signature(db, it.stamp)),
    voided: stop.voided.map(it => signature(db, it.stamp)),
    reason: stop.voided.map(it => Text(it.reason)),
  }
}

fn signature(db: State, stamp: Stamp) -> Signature {
  Signature { by: account.name_of(db, stamp.by), at: stamp.at }
}

// The line's unvoided stops that take up any of the time between these moments, in order.
pub fn during(db: State, line: LineId, from: Moment, until: Moment) -> List<ShownStop> {
  var found = List<ShownStop>()
  for row in db.stops.all_by(it => it.until).after((line, from)).through((line, last_moment)) {
    stop = row.value()
    if stop.began >= until { break }
    found.push(shown(db, row.key(), stop))
  }

  found
}

// The line's stop that has no end yet.
pub fn current(db: State, line: LineId) -> ShownStop? {
  searches.next_stop(db.stops, line, last_moment - 1us)
    .map(((number, stop)) => shown(db, number, stop))
}

// The stop that a pallet with these times was packed wholly within. With no end, it ended just now.
export query around(
  _user: User,
  db: State,
  now: Now,
  line_id: LineId,
  began: Moment,
  ended: Moment?,
) -> ShownStop? {
  (from, until) = (began.round_down(1m), (ended else now).round_down(1m))
  pallets_in_stops.stop_around(db.stops, line_id, from, until)
    .map(number => shown(db, number, db.stop_of(number)))
}

// `now` is for the question about a replacement's old times.
pub data StopList { page: ServerPage<ShownStop>, now: Moment }

// Gives the stops that began last first, unless the query turns that round.
export query list(_user: User, db: State, now: Now, query: Query) -> StopList {
  var numbers = db.stops.all_by(it => it.began).keys()
  line_ids = query.filter_values("line")
  if not line_ids.is_empty() {
    numbers.retain(number => line_ids.has("{db.stop_of(number).line}"))
  }

  if query.order("-began").is_descending { numbers.reverse() }
  page = query.page_of(numbers)
  rows = page.rows.map(number => shown(db, number, db.stop_of(number)))
  StopList { page: ServerPage { rows, total: page.total, query }, now }
}
