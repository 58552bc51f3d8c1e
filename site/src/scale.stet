// Where things go on a timeline. Positions are percentages of its width or a lane's height.
import /share/moisture { Limits, Moisture }
import /share/period { Period }
import ../../src/timeline { Window }

// A time outside the window is below 0 or above 100.
pub fn x(window: Window, at: Moment) -> F64 {
  100.0 * (at - window.from).float_seconds() / (window.until - window.from).float_seconds()
}

pub data Extent { left: F64, right: F64 }

pub fn Extent.width(self) -> F64 { @right - @left }

pub fn Extent.clipped(self) -> Extent {
  Extent { left: @left.clamp(0.0, 100.0), right: @right.clamp(0.0, 100.0) }
}

// An end that's missing is put far outside the window.
pub fn extent(window: Window, period: Period) -> Extent {
  Extent {
    left: period.from.map(from => x(window, from)) else -10_000.0,
    right: period.until.map(until => x(window, until)) else 10_000.0,
  }
}

// The limits are always at these heights, from the top.
pub const highest_y = 40.0
pub const lowest_y = 76.0

// A reading that's far outside the limits is drawn at the lane's edge, so it can't squash the rest.
pub fn y(limits: Limits, moisture: Moisture) -> F64 {
  range = max(10, limits.highest.units - limits.lowest.units)
  above = F64(moisture.units - limits.highest.units) / F64(range)
  (highest_y - above * (lowest_y - highest_y)).clamp(12.0, 92.0)
}

// Gives each pallet a row, so that two which were packed at the same time don't hide each other.
// The pallets are in the order that they were finished.
pub fn rows(packing_times: [(Moment, Moment)]) -> List<Int> {
  var busy_until = List<Moment>(), chosen = List<Int>()
  for (began, ended) in packing_times {
    row = busy_until.find_where(until => until <= began) else busy_until.size
    if row == busy_until.size { busy_until.push(ended) } else { busy_until[row] = ended }

    chosen.push(row)
  }

  chosen
}

const most_ticks = 10

// Returns round times on a clock that's `offset_at` ahead of UTC. A time that the clock repeats is
// marked again only if every hour is.
pub fn ticks(window: Window, offset_at: fn(Moment) -> Duration) -> List<Moment> {
  least_step = (window.until - window.from) / most_ticks
  step = [1h, 2h, 3h, 6h, 12h].first_where(it => it >= least_step) else least_step.round_up(24h)
  (first, last) = (offset_at(window.from), offset_at(window.until))
  var found = Set<Moment>(), shown = (window.from + min(first, last)).round_down(step)
  while shown < window.until + max(first, last) {
    for i, at in moments_showing(shown, offset_at) {
      if (i == 0 or step == 1h) and window.from <= at < window.until { found.add(at) }
    }

    shown = shown + step
  }

  found.keys().sorted()
}

// When the clock shows what one in UTC does at `shown`. That's twice if it goes back, and never if
// it skips that time, except that a skipped midnight still begins a day.
fn moments_showing(shown: Moment, offset_at: fn(Moment) -> Duration) -> List<Moment> {
  (before, after) = (offset_at(shown - 24h), offset_at(shown + 24h))
  if before == after { return [shown - before] }
  found = [shown - before, shown - after].filter(at => at + offset_at(at) == shown)
  if found.is_empty() and shown == shown.round_down(24h) { [shown - before] } else { found }
}
