// Shipping, releasing, scrapping and taking back. Each decides about all of its pallets or none,
// since a mutation that fails saves nothing.
import calls { Seen }
import server/backend { Tx }
import /share/form_id { FormId }
import ./access
import ./danger
import ./decided { are_current, are_lifted, changes_only, moves_just, only_lifts }
import ./history
import ./record_rules { is_on_record }
import ./risk
import ./rows/check_row { CheckNumber }
import ./rows/pallet_row { Label, Pallet }
import ./rows/stamp { Note, Reason }
import ./sound { is_sound_change }
import ./standing { Standing }
import ./state { State }

export mutation ship(
  edit db: State,
  edit tx: Tx,
  seen: Seen<List<Standing>>,
  note: Note,
  _form_id: FormId = "",
) {
  claim if succeeds { is_sound_change(old db, db, tx) }
  claim if succeeds { are_current(old db, seen.value) }
  claim if succeeds { moves_just(old db, db, seen.value, :in_stock, :shipped) }

  access.permit(tx, :ship)
  for done, unchanged in standing.unchanged(db, seen) {
    invariant moves_just(old db, db, seen.value[..done], :in_stock, :shipped)
    invariant is_on_record(old db, db, tx)

    var pallet = access.pallet(db, unchanged.label)
    if not pallet.ship() { refuse(unchanged.label, pallet, "shipped") }
    history.save_decision(edit db, tx, unchanged, pallet, :shipped(note))
  }
}

// Lifts the holds of these failures, and leaves any others. Returns how many pallets are still
// held.
export mutation release(
  edit db: State,
  edit tx: Tx,
  seen: Seen<List<Standing>>,
  failures: List<CheckNumber>,
  reason: Reason,
  _form_id: FormId = "",
) -> Int {
  claim if succeeds { is_sound_change(old db, db, tx) }
  claim if succeeds {
    are_current(old db, seen.value) and changes_only(old db, db, seen.value)
  }

  claim if succeeds {
    every shown in seen.value { standing.shows_all_inside(old db, shown) }
  }

  claim if succeeds {
    only_lifts(old db, db, failures) and are_lifted(db, seen.value, failures)
  }

  access.permit(tx, :release)
  if failures.is_empty() {
    fail calls.invalid("Tick a hold to lift.", field: "failures")
  }

  all_unchanged = standing.unchanged(db, seen)
  standing.check_no_more_inside(db, seen.value)

  var still_held = Set<Label>()
  for done, unchanged in all_unchanged {
    invariant changes_only(old db, db, seen.value[..done])
    invariant only_lifts(old db, db, failures) and are_lifted(db, seen.value[..done], failures)
    invariant is_on_record(old db, db, tx)

    var pallet = access.pallet(db, unchanged.label)
    if pallet.place is :scrapped or not pallet.is_held() {
      refuse(unchanged.label, pallet, "released")
    }

    outside = risk.harmless_among(db, pallet.open_holds(), pallet.packing)
    for lifted, failure in failures {
      invariant only_lifts(old db, db, failures) and are_lifted(db, seen.value[..done], failures)
      invariant every it in failures[..lifted] { pallet.holds.get(it) != :open }
      invariant changes_only(old db, db, seen.value[..done + 1])
      invariant is_on_record(old db, db, tx)
      invariant db.pallets.row(unchanged.label) is some(saved)
        and identical(saved, Pallet { ..pallet, revision: saved.revision })

      if pallet.holds.get(failure) != :open { continue }
      pallet.release(failure, is_outside: outside.has(failure))
      history.save_decision(edit db, tx, unchanged, pallet, :released(failure, reason))
    }

    if pallet.is_held() { still_held.add(unchanged.label) }
  }

  still_held.size
}

export mutation scrap(
  edit db: State,
  edit tx: Tx,
  seen: Seen<List<Standing>>,
  reason: Reason,
  _form_id: FormId = "",
) {
  claim if succeeds { is_sound_change(old db, db, tx) }
  claim if succeeds { are_current(old db, seen.value) }
  claim if succeeds { moves_just(old db, db, seen.value, :in_stock, :scrapped) }

  access.permit(tx, :scrap)
  for done, unchanged in standing.unchanged(db, seen) {
    invariant moves_just(old db, db, seen.value[..done], :in_stock, :scrapped)
    invariant is_on_record(old db, db, tx)

    var pallet = access.pallet(db, unchanged.label)
    if pallet.place is not :in_stock { refuse(unchanged.label, pallet, "scrapped") }
    pallet.place = :scrapped
    history.save_decision(edit db, tx, unchanged, pallet, :scrapped(reason))
  }
}

// For a pallet that was recalled, or marked as shipped by mistake. Its holds stay on it.
export mutation take_back(
  edit db: State,
  edit tx: Tx,
  seen: Seen<List<Standing>>,
  reason: Reason,
  _form_id: FormId = "",
) {
  claim if succeeds { is_sound_change(old db, db, tx) }
  claim if succeeds { are_current(old db, seen.value) }
  claim if succeeds { moves_just(old db, db, seen.value, :shipped, :in_stock) }

  access.permit(tx, :take_back)
  for done, unchanged in standing.unchanged(db, seen) {
    invariant moves_just(old db, db, seen.value[..done], :shipped, :in_stock)
    invariant is_on_record(old db, db, tx)

    var pallet = access.pallet(db, unchanged.label)
    if pallet.place is not :shipped { refuse(unchanged.label, pallet, "taken back") }
    pallet.place = :in_stock
    history.save_decision(edit db, tx, unchanged, pallet, :taken_back(reason))
  }
}

fn refuse(label: Str, pallet: Pallet, done: Str) -> never {
  fail calls.invalid("{label} {pallet.status().phrase}, so it can't be {done}. Nothing was saved.")
}
