// The first screen, which has the state of every line.
import server/backend { Now, User }
import /share/pallet_label
import /share/span { Span }
import ./lines { Setup }
import ./readings { Reading }
import ./risk
import ./rows/line_row { LineId }
import ./state { State }
import ./stock
import ./stop_list { ShownStop }
import ./timeline { Timeline, Window }

// What the form for a line's next pallet starts with.
pub data NextPallet { label: Text = "", product: Text = "", began: Moment? = none }

pub data LineState {
  key id: LineId,
  setup: Setup,
  latest: Reading?,
  is_failing: Bool,  // No pass that counts has followed a failure.
  stop: ShownStop?,  // It has no end yet.
  next_pallet: NextPallet,
  timeline: Timeline,
}

// About a hundred years, which keeps a window within the range of a Moment.
pub type HoursBack = Int where 0 <= it <= 1_000_000

pub data Board { on_hold: Int, to_recall: Int, clear: Int, window: Window, lines: List<LineState> }

export query overview(
  _user: User,
  db: State,
  now: Now,
  span: Span,
  hours_back: HoursBack,
) -> Board {
  window = window_around(db, now.round_down(1m) - 1h * hours_back, 1h * span.hours)
  Board {
    on_hold: stock.count(db, :on_hold),
    to_recall: stock.count(db, :to_recall),
    clear: stock.count(db, :clear),
    window,
    lines: lines.listed(db).map(line => LineState {
      id: line.id,
      setup: line.setup,
      latest: latest_reading(db, line.id),
      is_failing: not risk.open_failures(db, line.id).is_empty(),
      stop: stop_list.current(db, line.id),
      next_pallet: next_pallet(db, line.id, now),
      timeline: timeline.of(db, line.id, window, now),
    }),
  }
}

// Reaches ahead by the longest travel time, to show when the pasta in the dryers will be packed.
// The past still gets most of the room.
fn window_around(db: State, anchor: Moment, past: Duration) -> Window {
  travel = 1m * (db.lines.all().values().map(line => Int(line.travel_minutes)).max() else 0)
  Window { from: anchor - past, until: anchor + travel.clamp(past / 12, past / 2) }
}

fn latest_reading(db: State, line: LineId) -> Reading? {
  for row in db.checks.all_by(it => it.line).under(line).reversed() {
    if row.value().voided is none { return readings.of(db, row.key(), row.value()) }
  }

  none
}

// After a longer gap than this, the line has been idle, and the next pallet began at another time.
const longest_gap = 8h

fn next_pallet(db: State, line: LineId, now: Moment) -> NextPallet {
  newest = db.pallets.all_by(it => it.line).under(line).reversed().limit(1).to_list()
  (label, last) = newest.first() else return NextPallet {}
  NextPallet {
    label: pallet_label.following(label) else "",
    product: last.packing.product,
    began: if now - last.packing.ended <= longest_gap { last.packing.ended } else { none },
  }
}
