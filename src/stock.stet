// Looking up pallets.
import server/backend { User }
import /share/pallet_label
import ./access
import ./risk
import ./rows/line_row { LineId }
import ./rows/pallet_row { Pallet }
import ./standing { Standing }
import ./state { State }

pub data ShownPallet {
  key label: Text,
  line_id: LineId,
  line: Text,
  product: Text,
  began: Moment,
  ended: Moment,
  standing: Standing,
  // It's clear, but no check has passed since its pasta was sampled, so a failure may yet hold it.
  is_unchecked: Bool,
}

pub fn shown(db: State, label: Str, pallet: Pallet) -> ShownPallet {
  packing = pallet.packing
  line = db.lines.get(packing.line) else panic("lines are never removed")
  last_sampled = packing.ended - 1m * line.travel_minutes
  ShownPallet {
    label,
    line_id: packing.line,
    line: line.name,
    product: packing.product,
    began: packing.began,
    ended: packing.ended,
    standing: standing.of(db, label, pallet),
    is_unchecked: pallet.status() is :clear
      and risk.first_pass_after(db, packing.line, last_sampled - 1m) is none,
  }
}

export query one(_user: User, db: State, label: Text) -> ShownPallet {
  saved_label = pallet_label.normalized(label)
  shown(db, saved_label, access.pallet(db, saved_label))
}
