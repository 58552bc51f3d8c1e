// Shipping, releasing, scrapping and taking back. Each decides about all of its pallets or none,
// since a mutation that fails saves nothing.
import calls { Seen }
import server/backend { Tx }
import ./access
import ./history
import ./rows/check_row { CheckNumber }
import ./rows/pallet_row { Pallet, Place }
import ./rows/stamp { Note, Reason }
import ./standing { Standing }
import ./state { State }

export mutation ship(edit db: State, edit tx: Tx, seen: Seen<List<Standing>>, note: Note) {
  access.permit(tx, :ship)
  for label in standing.unchanged_labels(db, seen) {
    invariant is_untouched_or_at(old db, db, :shipped)

    var pallet = access.pallet(db, label)
    if not pallet.ship() { refuse(label, pallet, "shipped") }
    history.save(edit db, tx, label, pallet, :shipped(note))
  }
}

// Lifts the holds of these failures, and leaves any others. Returns how many pallets are still
// held.
export mutation release(
  edit db: State,
  edit tx: Tx,
  seen: Seen<List<Standing>>,
  failures: List<CheckNumber>,
  reason: Reason,
) -> Int {
  access.permit(tx, :release)
  if failures.is_empty() {
    fail calls.invalid("Tick a hold to lift.", field: "failures")
  }

  var still_held = 0
  for label in standing.unchanged_labels(db, seen) {
    var pallet = access.pallet(db, label)
    if pallet.place is :scrapped or not pallet.is_held() { refuse(label, pallet, "released") }
    for failure in failures {
      if pallet.holds.get(failure) != :open { continue }
      pallet.release(failure, is_outside: standing.is_outside(db, failure, pallet))
      history.save(edit db, tx, label, pallet, :released(failure, reason))
    }

    if pallet.is_held() { still_held += 1 }
  }

  still_held
}

export mutation scrap(edit db: State, edit tx: Tx, seen: Seen<List<Standing>>, reason: Reason) {
  access.permit(tx, :scrap)
  for label in standing.unchanged_labels(db, seen) {
    invariant is_untouched_or_at(old db, db, :scrapped)

    var pallet = access.pallet(db, label)
    if pallet.place is not :in_stock { refuse(label, pallet, "scrapped") }
    pallet.place = :scrapped
    history.save(edit db, tx, label, pallet, :scrapped(reason))
  }
}

// For a pallet that was recalled, or marked as shipped by mistake. Its holds stay on it.
export mutation take_back(edit db: State, edit tx: Tx, seen: Seen<List<Standing>>, reason: Reason) {
  access.permit(tx, :take_back)
  for label in standing.unchanged_labels(db, seen) {
    var pallet = access.pallet(db, label)
    if pallet.place is not :shipped { refuse(label, pallet, "taken back") }
    pallet.place = :in_stock
    history.save(edit db, tx, label, pallet, :taken_back(reason))
  }
}

// This tells the proof that a pallet which is listed twice can't be moved twice.
spec fn is_untouched_or_at(before: State, after: State, place: Place) -> Bool {
  every label: Text {
    identical(after.pallets.row(label), before.pallets.row(label))
      or after.pallets.row(label)?.place == place
  }
}

fn refuse(label: Str, pallet: Pallet, done: Str) -> never {
  fail calls.invalid("{label} {pallet.status().phrase}, so it can't be {done}. Nothing was saved.")
}
