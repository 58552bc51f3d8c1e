// The shipped pallets that some failures hold, and where each of them went.
import server/backend { Request, User }
import /share/status { Status }
import ./access
import ./account
import ./rows/check_row { CheckNumber }
import ./rows/pallet_row { Label, Pallet }
import ./rows/stamp { Note, Stamp }
import ./state { database, State }

pub data Recalled {
  label: Text,
  product: Text,
  line: Text,
  began: Moment,
  ended: Moment,
  shipped_at: Moment,  // to the minute
  delivery: Text,
  shipped_by: Text,
  email: Text? = none,  // It's none for someone who may not see addresses.
}

// Takes the failures that a screen shows, which a late check may have split up since.
export query list(user: User, request: Request, failures: List<CheckNumber>) -> List<Recalled> {
  database
    .read(request, db => to_recall(db, failures))
    .map(((row, shipper_id)) => Recalled { ..row, email: access.email(user, shipper_id) })
}

// Addresses aren't in the State, so each row comes with the id of whoever shipped its pallet.
pub fn to_recall(db: State, failures: [CheckNumber]) -> List<(Recalled, Text)> {
  wanted = Set.of(failures)
  db.pallets
    .all_by(it => it.status)
    .under(Int(Status.to_recall))
    .to_list()
    .filter(
      ((_, pallet)) => pallet.holds.any((failure, hold) => hold is :open and wanted.has(failure))
    )
    .map(((label, pallet)) => row_for(db, label, pallet))
    .sorted_by(((row, _)) => (row.shipped_at, row.label[..]))
}

fn row_for(db: State, label: Label, pallet: Pallet) -> (Recalled, Text) {
  (stamp, note) = latest_shipping(db, label)
  row = Recalled {
    label,
    product: pallet.packing.product,
    line: db.line_of(pallet.packing.line).name,
    began: pallet.packing.began,
    ended: pallet.packing.ended,
    shipped_at: stamp.at.round_down(1m),
    delivery: note,
    shipped_by: account.name_of(db, stamp.by),
  }

  (row, stamp.by)
}

fn latest_shipping(db: State, label: Label) -> (Stamp, Note) {
  for entry in db.history.all().under(label).reversed() {
    if entry.value().change is :shipped(note) { return (entry.value().stamp, note) }
  }

  panic("a shipped pallet's history has no shipping")
}
