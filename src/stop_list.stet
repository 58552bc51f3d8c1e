// Stops, as the page shows them.
import fields
import /share/bounds { last_moment }
import ./account
import ./rows/line_row { LineId }
import ./rows/stamp { Stamp }
import ./rows/stop_row { Stop, StopNumber }
import ./searches
import ./state { State }

// Who did something, by name, and when.
pub data Signature { by: Text, at: Moment }

pub data ShownStop {
  key number: StopNumber,
  line_id: LineId,
  line: Text,
  began: Moment,
  ended: Moment?,
  note: Text,
  logged: Signature,
  restarted: Signature?,
  voided: Signature?,
  reason: Text?,
}

pub ShownStop is fields.Fields

pub fn shown(db: State, number: StopNumber, stop: Stop) -> ShownStop {
  ShownStop {
    number,
    line_id: stop.line,
    line: db.line_of(stop.line).name,
    began: stop.began,
    ended: stop.restart?.at,
    note: stop.note,
    logged: signature(db, stop.logged),
    restarted: stop.restart.map(it => signature(db, it.stamp)),
    voided: stop.voided.map(it => signature(db, it.stamp)),
    reason: stop.voided.map(it => Text(it.reason)),
  }
}

fn signature(db: State, stamp: Stamp) -> Signature {
  Signature { by: account.name_of(db, stamp.by), at: stamp.at }
}

// The line's stop that has no end yet.
pub fn current(db: State, line: LineId) -> ShownStop? {
  searches.next_stop(db.stops, line, last_moment - 1us)
    .map(((number, stop)) => shown(db, number, stop))
}
