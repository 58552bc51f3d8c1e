// Asks quality staff whether they meant a time that's over 14 days old.
import locale
import widgets/dialog
import /share/old_times { is_old }
import ../../src/access { Action }
import ./times

// Returns the old times that they confirmed, or none if they canceled. `now` is the server's, since
// a device with the wrong date would hide the slip. An operator isn't asked, and is then refused.
pub fn ask(typed: [Moment?], now: Moment, may: [Action]) -> List<Moment>? {
  old_ones = typed.filter_map(at => at?.round_down(1m)).filter(at => is_old(at, now))
  if old_ones.is_empty() or not may.has(:log_old_times) { return some([]) }

  is_confirmed = await dialog.confirm(
    if old_ones.size == 1 { "Is this date right?" } else { "Are these dates right?" },
    detail: old_ones.map(at => how_long_ago(at, now)).join(" "),
    accept: "Confirm and save",
  )

  if is_confirmed { old_ones } else { none }
}

fn how_long_ago(at: Moment, now: Moment) -> Text {
  days = calendar_day(now) - calendar_day(at)
  "{locale.moment_date(at)}, {times.clock(at)} was {days.with_noun("day", "days")} ago."
}

fn calendar_day(at: Moment) -> Int {
  (at + (locale.utc_offset(at) else 0s)).ms().floor_div((24h).ms())
}
