// Placing holds. Nothing here lifts one, even if its period no longer reaches the pallet.
import server/backend { Tx }
import ./history
import ./missing_holds { MissingHold }
import ./record_rules { is_on_record }
import ./rows/check_row { CheckNumber }
import ./rows/pallet_row { Hold, Label }
import ./state { State }

pub fn place(edit db: State, tx: Tx, missing: [MissingHold]) {
  proved require every hold in missing {
    db.pallets.row(hold.label)?.holds.get(hold.failure) != :open
  }

  claim identical(db, State { ..old db, pallets: db.pallets, history: db.history })
  claim opens_just(old db, db, missing)
  claim is_on_record(old db, db, tx)

  for done, hold in missing {
    invariant opens_just(old db, db, missing[..done])
    invariant is_on_record(old db, db, tx)

    var pallet = db.pallet_of(hold.label)
    pallet.holds[hold.failure] = :open
    history.save(edit db, tx, hold.label, pallet, :held(hold.failure))
  }
}

// These holds are open, and nothing else about any pallet has changed.
spec fn opens_just(before: State, after: State, placed: [MissingHold]) -> Bool {
  every label: Label {
    match (before.pallets.row(label), after.pallets.row(label)) {
      (none, none) => true
      (some(was), some(now)) => now.packing == was.packing
        and now.place == was.place
        and every failure: CheckNumber {
          now.holds.get(failure)
            == if placed.any(it => it.label == label and it.failure == failure) {
              some(Hold.open)
            } else {
              was.holds.get(failure)
            }
        }
      else => false
    }
  }
}
