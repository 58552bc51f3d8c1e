// The times that people type. A wrong date would move a period or hide a pallet from it, so the
// likely slips are refused.
import calls
import server/backend { Tx }
import /share/old_times { is_old }
import ./access
import ./roles

// Returns the time to the minute. One that's left blank is now, by the server's clock. `confirmed`
// has the old times that the person was shown in full, and said were right.
pub fn accept(tx: Tx, entered: Moment?, field: Str, confirmed: [Moment] = []) -> Moment {
  claim if succeeds {
    result <= tx.now and is_minute_of(result, entered else tx.now)
  }

  claim if succeeds { is_recent_or_confirmed(tx, result, confirmed) }

  at = (entered else tx.now).round_down(1m)
  if at > tx.now {
    fail calls.invalid("That time hasn't come yet.", field: field)
  }

  if not is_old(at, tx.now) { return at }
  access.permit(tx, :log_old_times)
  if not confirmed.has(at) {
    fail calls.invalid("That's over 14 days ago. Check the date, and save again.", field: field)
  }

  at
}

pub spec fn is_recent_or_confirmed(tx: Tx, saved: Moment, confirmed: [Moment]) -> Bool {
  tx.now - saved <= 24h * 14 or (roles.with_rank(tx.role) is :quality and confirmed.has(saved))
}

pub spec fn is_minute_of(saved: Moment, meant: Moment) -> Bool {
  saved <= meant and meant - saved < 1m
}
