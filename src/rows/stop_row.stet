// A time in which a line stood still, and its pasta with it.
import server/store
import /share/bounds { last_moment }
import ./check_row { Voiding }
import ./line_row { LineId }
import ./stamp { Note, Stamp }

pub type StopNumber = Int

// The end of a stop, and who entered it.
pub data Restart { at: Moment, stamp: Stamp }

pub data Stop {
  line: LineId,
  began: Moment,
  note: Note,
  logged: Stamp,
  restart: Restart? = none,
  voided: Voiding? = none,
} where (restart?.at else last_moment) - began >= 1m

// A stop with no end goes on for ever.
pub fn Stop.until(self) -> Moment { @restart?.at else last_moment }

pub data StopIndexes { began: store.Index<Moment>, until: store.Index<(LineId, Moment)> }

pub StopIndexes is store.Indexes<StopNumber, Stop> {
  fn add_keys(edit self, _number: StopNumber, stop: Stop) {
    @began.add(stop.began)
    if stop.voided is none { @until.add((stop.line, stop.until())) }
  }
}

pub type Stops = store.Table<StopNumber, Stop, store.InMemory, StopIndexes>
