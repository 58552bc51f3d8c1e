// Shipping, releasing, scrapping and taking back. Each decides about all of its pallets or none,
// since a mutation that fails saves nothing.
import calls { Seen }
import server/backend { Tx }
import ./access
import ./danger { holds_are_complete, is_threat }
import ./history
import ./history_rules { tells_the_truth }
import ./rows/check_row { CheckNumber }
import ./rows/pallet_row { Hold, Label, Pallet, Place }
import ./rows/stamp { Note, Reason }
import ./standing { Standing }
import ./state { State }

export mutation ship(edit db: State, edit tx: Tx, seen: Seen<List<Standing>>, note: Note) {
  claim if succeeds and holds_are_complete(old db) { holds_are_complete(db) }
  claim if succeeds { tells_the_truth(old db, db) }

  access.permit(tx, :ship)
  for label in standing.unchanged_labels(db, seen) {
    invariant only_moves(old db, db, :in_stock, :shipped)
    invariant tells_the_truth(old db, db)

    var pallet = access.pallet(db, label)
    if not pallet.ship() { refuse(label, pallet, "shipped") }
    history.save(edit db, tx, label, pallet, :shipped(note))
  }
}

// Lifts the holds of these failures, and leaves any others. Returns how many pallets are still
// held.
export mutation release(
  edit db: State,
  edit tx: Tx,
  seen: Seen<List<Standing>>,
  failures: List<CheckNumber>,
  reason: Reason,
) -> Int {
  claim if succeeds and holds_are_complete(old db) { holds_are_complete(db) }
  claim if succeeds { tells_the_truth(old db, db) }

  access.permit(tx, :release)
  if failures.is_empty() {
    fail calls.invalid("Tick a hold to lift.", field: "failures")
  }

  var still_held = 0
  for label in standing.unchanged_labels(db, seen) {
    invariant only_releases(old db, db)
    invariant tells_the_truth(old db, db)

    var pallet = access.pallet(db, label)
    if pallet.place is :scrapped or not pallet.is_held() { refuse(label, pallet, "released") }
    for failure in failures {
      invariant only_releases(old db, db)
      invariant tells_the_truth(old db, db)
      invariant db.pallets.row(label) is some(saved)
        and identical(saved, Pallet { ..pallet, revision: saved.revision })

      if pallet.holds.get(failure) != :open { continue }
      pallet.release(failure, is_outside: standing.is_outside(db, failure, pallet))
      history.save(edit db, tx, label, pallet, :released(failure, reason))
    }

    if pallet.is_held() { still_held += 1 }
  }

  still_held
}

export mutation scrap(edit db: State, edit tx: Tx, seen: Seen<List<Standing>>, reason: Reason) {
  claim if succeeds and holds_are_complete(old db) { holds_are_complete(db) }
  claim if succeeds { tells_the_truth(old db, db) }

  access.permit(tx, :scrap)
  for label in standing.unchanged_labels(db, seen) {
    invariant only_moves(old db, db, :in_stock, :scrapped)
    invariant tells_the_truth(old db, db)

    var pallet = access.pallet(db, label)
    if pallet.place is not :in_stock { refuse(label, pallet, "scrapped") }
    pallet.place = :scrapped
    history.save(edit db, tx, label, pallet, :scrapped(reason))
  }
}

// For a pallet that was recalled, or marked as shipped by mistake. Its holds stay on it.
export mutation take_back(edit db: State, edit tx: Tx, seen: Seen<List<Standing>>, reason: Reason) {
  claim if succeeds and holds_are_complete(old db) { holds_are_complete(db) }
  claim if succeeds { tells_the_truth(old db, db) }

  access.permit(tx, :take_back)
  for label in standing.unchanged_labels(db, seen) {
    invariant only_moves(old db, db, :shipped, :in_stock)
    invariant tells_the_truth(old db, db)

    var pallet = access.pallet(db, label)
    if pallet.place is not :shipped { refuse(label, pallet, "taken back") }
    pallet.place = :in_stock
    history.save(edit db, tx, label, pallet, :taken_back(reason))
  }
}

// ## What the loops above have done so far

// A pallet is moved at most once, even if it's listed twice.
spec fn only_moves(before: State, after: State, from: Place, to: Place) -> Bool {
  every label: Label {
    identical(after.pallets.row(label), before.pallets.row(label))
      or (before.pallets.row(label) is some(was)
        and was.place == from
        and identical(
          after.pallets.row(label),
          some(Pallet { ..was, place: to, revision: was.revision + 1 }),
        ))
  }
}

spec fn only_releases(before: State, after: State) -> Bool {
  every label: Label {
    match (before.pallets.row(label), after.pallets.row(label)) {
      (none, none) => true
      (some(was), some(now)) => now.packing == was.packing
        and now.place == was.place
        and every failure: CheckNumber {
          now.holds.get(failure) == was.holds.get(failure)
            or (was.holds.get(failure) == :open
              and now.holds.get(failure) == some(
                if is_threat(before.checks, failure, was.packing) {
                  Hold.released
                } else {
                  Hold.released_outside
                }
              ))
        }
      else => false
    }
  }
}

fn refuse(label: Str, pallet: Pallet, done: Str) -> never {
  fail calls.invalid("{label} {pallet.status().phrase}, so it can't be {done}. Nothing was saved.")
}
