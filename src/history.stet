// A pallet is only ever saved together with an entry in its history.
import server/backend { Tx }
import ./rows/event_row { Change, Event }
import ./rows/pallet_row { Pallet }
import ./rows/stamp { Stamp }
import ./rows/stop_row { StopNumber }
import ./standing { Unchanged }
import ./state { State }
import ./stopped { are_apart, is_placed_knowingly }

// A confirmation isn't saved, so `State.rules` can't ask for one. This does in its place.
pub fn save(
  edit db: State,
  tx: Tx,
  label: Str,
  take pallet: Pallet,
  take change: Change,
  confirmed_stop: StopNumber? = none,
) {
  proved require change is :logged | :corrected(_) | :held(_)
  proved require if are_apart(db.stops) {
    is_placed_knowingly(db.stops, db.pallets.row(label)?.packing, pallet.packing, confirmed_stop)
  }

  write(edit db, tx, label, pallet, change)
}

// Any other change is a decision, which needs a pallet that's as the person saw it.
pub fn save_decision(
  edit db: State,
  tx: Tx,
  unchanged: Unchanged,
  take pallet: Pallet,
  take change: Change,
) {
  write(edit db, tx, unchanged.label, pallet, change)
}

fn write(edit db: State, tx: Tx, label: Str, take pallet: Pallet, take change: Change) {
  pallet.revision = (db.pallets.get(label)?.revision else 0) + 1
  event = Event { change, stamp: Stamp { by: tx.user_id, at: tx.now } }
  db.history.insert((label, pallet.revision), event)
  db.pallets.put(label, pallet)
}
