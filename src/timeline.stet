// What's drawn on a line's timeline.
import /share/moisture { Limits }
import /share/period { Period }
import /share/status { Status }
import ./periods
import ./readings { Reading }
import ./risk
import ./rows/check_row { CheckNumber }
import ./rows/line_row { LineId }
import ./standing
import ./state { State }
import ./stop_list { ShownStop }

pub data Window { from: Moment, until: Moment }

// A failure's period, both where the pasta is sampled and where it's packed.
pub data Band { key failure: CheckNumber, sampled: Period, packed: Period }

pub data Block {
  key label: Text,
  product: Text,
  began: Moment,
  ended: Moment,
  status: Status,
  is_held_outside: Bool,
}

pub data Timeline {
  window: Window,
  now: Moment,
  limits: Limits,
  readings: List<Reading>,
  bands: List<Band>,
  stops: List<ShownStop>,
  blocks: List<Block>,
}

pub fn of(db: State, line: LineId, window: Window, now: Moment) -> Timeline {
  checks = db.checks.all_by(it => it.line).from((line, window.from)).through((line, window.until))
  pallets = risk.pallets_in(db, line, Period { from: window.from, until: window.until })
  Timeline {
    window,
    now,
    limits: db.line_of(line).limits,
    readings: checks.to_list().map(((number, row)) => readings.of(db, number, row)),
    bands: bands(db, line, window),
    stops: stop_list.during(db, line, window.from, window.until),
    blocks: pallets.map(((label, pallet)) => Block {
      label,
      product: pallet.packing.product,
      began: pallet.packing.began,
      ended: pallet.packing.ended,
      status: pallet.status(),
      is_held_outside: standing.is_held_outside(db, pallet),
    }),
  }
}

// Failures that have the same period get one band between them.
fn bands(db: State, line: LineId, window: Window) -> List<Band> {
  var found = List<Band>()
  for (failure, row) in risk.failures_on_line(db, line, window.from, window.until) {
    band = Band {
      failure,
      sampled: periods.sampled_period(db, row),
      packed: periods.packed_period(db, row),
    }

    is_in_view = Period { from: band.sampled.from, until: band.packed.until }.overlaps(
      window.from, window.until,
    )
    if is_in_view and not found.any(other => other.packed == band.packed) { found.push(band) }
  }

  found
}
