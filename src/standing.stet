// What a decision about a pallet rests on. The page sends it back with the decision, which is
// refused if any of it has changed.
import calls { Seen }
import /share/moisture { Moisture }
import /share/status { Status }
import ./access
import ./risk
import ./rows/check_row { CheckNumber }
import ./rows/pallet_row { Pallet }
import ./state { State }
import ./danger

// `is_outside` says that the failure's period no longer reaches the pallet.
pub data OpenHold {
  key failure: CheckNumber,
  moisture: Moisture,
  sampled_at: Moment,
  is_outside: Bool,
}

pub data Standing { key label: Text, revision: Int, status: Status, holds: List<OpenHold> }

pub fn of(db: State, label: Str, pallet: Pallet) -> Standing {
  Standing {
    label,
    revision: pallet.revision,
    status: pallet.status(),
    holds: pallet.open_holds().map(failure => open_hold(db, failure, pallet)),
  }
}

fn open_hold(db: State, failure: CheckNumber, pallet: Pallet) -> OpenHold {
  row = db.check_of(failure)
  OpenHold {
    failure,
    moisture: row.moisture,
    sampled_at: row.sampled_at,
    is_outside: is_outside(db, failure, pallet),
  }
}

pub fn is_outside(db: State, failure: CheckNumber, pallet: Pallet) -> Bool {
  claim result != danger.is_threat(db.checks, failure, pallet.packing)

  not risk.is_at_risk(db, db.check_of(failure), pallet.packing)
}

// Returns the pallets' labels, if all of them are still as the person saw them.
pub fn unchanged_labels(db: State, seen: Seen<List<Standing>>) -> List<Text> {
  current = seen.value.map(it => of(db, it.label, access.pallet(db, it.label)))
  why = current.first_where(it => not seen.value.has(it)).map(it => {
    "{it.label} has changed since you saw it. It {it.status.phrase}, and nothing was saved."
  })

  seen.check_unchanged(current, message: why)
  current.map(it => it.label)
}
