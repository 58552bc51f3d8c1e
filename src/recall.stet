// The shipped pallets that some failures hold, and where each of them went.
import server/backend { Request, User }
import /share/status { Status }
import ./access
import ./account
import ./rows/check_row { CheckNumber }
import ./rows/pallet_row { Label }
import ./rows/stamp { Note, Stamp }
import ./state { database, State }

pub data Recalled {
  label: Text,
  product: Text,
  line: Text,
  began: Moment,
  ended: Moment,
  shipped_at: Moment,  // to the minute
  delivery: Text,
  shipped_by: Text,
  email: Text? = none,  // It's none for someone who may not see addresses.
}

// Takes the failures that a screen shows, which a late check may have split up since.
export query list(user: User, request: Request, failures: List<CheckNumber>) -> List<Recalled> {
  database
    .read(request, db => to_recall(db, failures))
    .map(((row, shipper_id)) => Recalled { ..row, email: access.email(user, shipper_id) })
}

// Addresses aren't in the State, so each row comes with the id of whoever shipped its pallet.
pub fn to_recall(db: State, failures: [CheckNumber]) -> List<(Recalled, Text)> {
  claim every label: Label {
    result.any(it => it.0.label == label) == is_due(db, label, failures)
  }

  claim result.all_distinct(it => it.0.label)

  due_labels(db, failures)
    .keys()
    .map(label => row_for(db, label))
    .sorted_by(((row, _)) => (row.shipped_at, row.label[..]))
}

fn due_labels(db: State, failures: [CheckNumber]) -> Set<Label> {
  claim every label: Label { result.has(label) == is_due(db, label, failures) }

  wanted = Set.of(failures)
  candidates = held_and_shipped(db)
  var due = Set<Label>()
  for done, label in candidates {
    invariant every it: Label {
      due.has(it) == (candidates[..done].has(it) and is_due(db, it, failures))
    }

    if db.pallet_of(label).holds.any((failure, hold) => hold is :open and wanted.has(failure)) {
      due.add(label)
    }
  }

  due
}

fn held_and_shipped(db: State) -> List<Label> {
  claim every label: Label {
    result.has(label) == (db.pallets.row(label)?.status() == :to_recall)
  }

  db.pallets.all_by(it => it.status).under(Int(Status.to_recall)).keys()
}

spec fn is_due(db: State, label: Label, failures: [CheckNumber]) -> Bool {
  db.pallets.row(label) is some(pallet)
    and pallet.place is :shipped
    and any failure in failures { pallet.holds.get(failure) == :open }
}

fn row_for(db: State, label: Label) -> (Recalled, Text) {
  claim result.0.label == label

  pallet = db.pallet_of(label)
  (stamp, note) = latest_shipping(db, label)
  row = Recalled {
    label,
    product: pallet.packing.product,
    line: db.line_of(pallet.packing.line).name,
    began: pallet.packing.began,
    ended: pallet.packing.ended,
    shipped_at: stamp.at.round_down(1m),
    delivery: note,
    shipped_by: account.name_of(db, stamp.by),
  }

  (row, stamp.by)
}

fn latest_shipping(db: State, label: Label) -> (Stamp, Note) {
  for entry in db.history.all().under(label).reversed() {
    if entry.value().change is :shipped(note) { return (entry.value().stamp, note) }
  }

  panic("a shipped pallet's history has no shipping")
}
