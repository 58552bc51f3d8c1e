// Placing holds. Nothing here lifts one, even if its period no longer reaches the pallet.
import server/backend { Tx }
import ./history
import ./risk { MissingHold }
import ./state { State }

pub fn place(edit db: State, tx: Tx, missing: [MissingHold]) {
  for hold in missing {
    invariant every label: Text {
      db.pallets.row(label)?.place == (old db).pallets.row(label)?.place
    }

    var pallet = db.pallet_of(hold.label)
    pallet.holds[hold.failure] = :open
    history.save(edit db, tx, hold.label, pallet, :held(hold.failure))
  }
}
