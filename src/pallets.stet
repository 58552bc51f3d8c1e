// Logging pallets.
import calls
import server/backend { Tx }
import /share/bounds { longest_packing }
import /share/form_id { FormId }
import /share/pallet_label { TypedLabel }
import ./access
import ./danger
import ./entered_times { is_minute_of }
import ./history
import ./holds
import ./missing_holds
import ./pallets_in_stops
import ./record_rules
import ./rows/line_row { LineId }
import ./rows/pallet_row { Packing, Pallet, Product }
import ./rows/stop_row { StopNumber }
import ./sound { is_sound_change }
import ./state { State }
import ./stopped { are_apart, is_placed_knowingly }

pub data LoggedPallet { label: Text, is_held: Bool }

export mutation log(
  edit db: State,
  edit tx: Tx,
  line_id: LineId,
  label: TypedLabel,
  product: Product,
  began: Moment,
  ended: Moment?,
  confirmed_stop: StopNumber? = none,
  _form_id: FormId = "",
) -> LoggedPallet {
  claim if succeeds { is_sound_change(old db, db, tx) }

  // What's saved is what was entered.
  claim if succeeds {
    db.pallets.row(result.label) is some(saved)
      and saved.packing.line == line_id
      and is_minute_of(saved.packing.began, began)
      and is_minute_of(saved.packing.ended, ended else (old tx).now)
  }

  claim if succeeds and are_apart(db.stops) {
    db.pallets.row(result.label)?.packing is some(saved)
      and is_placed_knowingly(db.stops, none, saved, confirmed_stop)
  }

  access.permit(tx, :log_pallets)
  _ = access.line(db, line_id)
  saved_label = pallet_label.normalized(label)
  if db.pallets.has(saved_label) {
    fail calls.invalid("{saved_label} has already been logged.", field: "label")
  }

  pallet = Pallet {
    packing: packing_of(
      line_id,
      product,
      entered_times.accept(tx, began, "began"),
      entered_times.accept(tx, ended, "ended"),
    ),
  }

  pallets_in_stops.check_pallet(db, saved_label, pallet.packing, confirmed_stop)
  history.save(edit db, tx, saved_label, pallet, :logged, confirmed_stop)
  missing = missing_holds.on_pallet(db, saved_label, pallet, pallet.packing)
  holds.place(edit db, tx, missing)
  LoggedPallet { label: saved_label, is_held: not missing.is_empty() }
}

pub fn packing_of(line: LineId, product: Product, began: Moment, ended: Moment) -> Packing {
  if ended <= began {
    fail calls.invalid("Packing has to end after it began.", field: "ended")
  }

  if ended - began > longest_packing {
    fail calls.invalid("That's over 7 days of packing. Check the dates.", field: "began")
  }

  Packing { line, product, began, ended }
}
