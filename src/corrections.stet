// Putting mistakes right. A correction places any holds that it calls for, and lifts none.
import calls { Edit }
import server/backend { Tx }
import /share/form_id { FormId }
import ./access
import ./danger { logs_of }
import ./entered_times { is_minute_of, is_recent_or_confirmed }
import ./history
import ./holds
import ./missing_holds
import ./pallets
import ./pallets_in_stops
import ./record_rules
import ./rows/check_row { CheckNumber, Voiding }
import ./rows/line_row { LineId }
import ./rows/pallet_row { Packing, Product }
import ./rows/stamp { Reason, Stamp }
import ./rows/stop_row { StopNumber }
import ./sound { is_sound_change }
import ./state { State }
import ./stopped { are_apart, is_placed_knowingly }

// What can be corrected about a pallet, as a form has it.
pub data Details { line_id: LineId, product: Product, began: Moment, ended: Moment }

pub fn details_of(packing: Packing) -> Details {
  Details {
    line_id: packing.line,
    product: packing.product,
    began: packing.began,
    ended: packing.ended,
  }
}

export mutation correct_pallet(
  edit db: State,
  edit tx: Tx,
  label: Text,
  change: Edit<Details>,
  confirmed: List<Moment> = [],
  confirmed_stop: StopNumber? = none,
  _form_id: FormId = "",
) -> Details {
  claim if succeeds { is_sound_change(old db, db, tx) }

  // What's saved is what was entered.
  claim every shown: Details, entered: Details {
    if succeeds and identical(change, Edit.of(shown, entered)) {
      db.pallets.row(label) is some(saved)
        and saved.packing.line == entered.line_id
        and saved.packing.product == entered.product
        and is_minute_of(saved.packing.began, entered.began)
        and is_minute_of(saved.packing.ended, entered.ended)
    }
  }

  // An old time that's left as it was needs no confirming.
  claim if succeeds {
    (old db).pallets.row(label)?.packing is some(earlier)
      and db.pallets.row(label)?.packing is some(saved)
      and (saved.began == earlier.began or is_recent_or_confirmed(old tx, saved.began, confirmed))
      and (saved.ended == earlier.ended or is_recent_or_confirmed(old tx, saved.ended, confirmed))
  }

  claim if succeeds and are_apart(db.stops) {
    db.pallets.row(label)?.packing is some(saved)
      and is_placed_knowingly(db.stops, (old db).pallets.row(label)?.packing, saved, confirmed_stop)
  }

  access.permit(tx, :correct_pallets)
  var pallet = access.pallet(db, label)
  was = copy pallet.packing
  typed = change.over(details_of(was))
  _ = access.line(db, typed.line_id)
  pallet.packing = pallets.packing_of(
    typed.line_id,
    typed.product,
    if typed.began == was.began {
      was.began
    } else {
      entered_times.accept(tx, typed.began, "began", confirmed)
    },
    if typed.ended == was.ended {
      was.ended
    } else {
      entered_times.accept(tx, typed.ended, "ended", confirmed)
    },
  )

  if pallet.packing != Packing { ..was, product: typed.product } {
    pallets_in_stops.check_pallet(db, label, pallet.packing, confirmed_stop)
  }

  if pallet.packing != was {
    history.save(edit db, tx, label, pallet, :corrected(was), confirmed_stop)
    holds.place(edit db, tx, missing_holds.on_pallet(db, label, pallet, was))
    prove sound.misses_no_hold(old db, db)
    prove sound.is_warranted(old db, db, tx)
  }

  details_of(pallet.packing)
}

// A voided check no longer counts, so voiding a pass widens the periods that it bounded. Returns
// how many holds that placed.
export mutation void_check(
  edit db: State,
  edit tx: Tx,
  number: CheckNumber,
  reason: Reason,
  _form_id: FormId = "",
) -> Int {
  claim if succeeds { is_sound_change(old db, db, tx) }

  // It voids the check that was named, and no other.
  claim if succeeds {
    db.checks.differs_only_at((old db).checks, number)
      and db.checks.row(number)?.voided?.reason == reason
  }

  access.permit(tx, :void_checks)
  var row = access.check(db, number)
  if row.voided is not none {
    fail calls.invalid("Check {number} has already been voided.")
  }

  row.voided = Voiding { reason, stamp: Stamp { by: tx.user_id, at: tx.now } }
  before = copy db
  db.checks.put(number, row)
  proof danger.only_threatens_beside(logs_of(before), logs_of(db), number, row)
  missing = missing_holds.after_check_change(before, db, row)
  holds.place(edit db, tx, missing)
  prove sound.misses_no_hold(old db, db)
  missing.size
}
