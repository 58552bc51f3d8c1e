// A pallet is only ever saved together with an entry in its history.
import server/backend { Tx }
import ./rows/event_row { Change, Event }
import ./rows/pallet_row { Pallet }
import ./rows/stamp { Stamp }
import ./state { State }

pub fn save(edit db: State, tx: Tx, label: Str, take pallet: Pallet, take change: Change) {
  db.pallets.put(label, pallet)
  db.history.insert((label, revision(db, label) + 1), Event {
    change,
    stamp: Stamp { by: tx.user_id, at: tx.now },
  })
}

// Goes up with each change to the pallet.
pub fn revision(db: State, label: Str) -> Int { db.history.count_under(label) }
