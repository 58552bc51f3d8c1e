// The first screen, which has the state of every line.
import server/backend { Now, User }
import /share/pallet_label
import ./lines { Setup }
import ./readings { Reading }
import ./risk
import ./rows/line_row { LineId }
import ./state { State }
import ./stock

// What the form for a line's next pallet starts with.
pub data NextPallet { label: Text = "", product: Text = "", began: Moment? = none }

pub data LineState {
  key id: LineId,
  setup: Setup,
  latest: Reading?,
  is_failing: Bool,  // A failure's period is still open.
  next_pallet: NextPallet,
}

pub data Board { on_hold: Int, to_recall: Int, clear: Int, lines: List<LineState> }

export query overview(_user: User, db: State, now: Now) -> Board {
  Board {
    on_hold: stock.count(db, :on_hold),
    to_recall: stock.count(db, :to_recall),
    clear: stock.count(db, :clear),
    lines: lines.listed(db).map(line => LineState {
      id: line.id,
      setup: line.setup,
      latest: latest_reading(db, line.id),
      is_failing: not risk.open_failures(db, line.id).is_empty(),
      next_pallet: next_pallet(db, line.id, now),
    }),
  }
}

fn latest_reading(db: State, line: LineId) -> Reading? {
  for row in db.checks.all_by(it => it.line).under(line).reversed() {
    if row.value().voided is none { return readings.of(db, row.key(), row.value()) }
  }

  none
}

// After a longer gap than this, the line has been idle, and the next pallet began at another time.
const longest_gap = 8h

fn next_pallet(db: State, line: LineId, now: Moment) -> NextPallet {
  newest = db.pallets.all_by(it => it.line).under(line).reversed().limit(1).to_list()
  (label, last) = newest.first() else return NextPallet {}
  NextPallet {
    label: pallet_label.following(label) else "",
    product: last.packing.product,
    began: if now - last.packing.ended <= longest_gap { last.packing.ended } else { none },
  }
}
