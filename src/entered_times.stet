// The times that people type. A wrong date would move a period or hide a pallet from it, so the
// likely slips are refused.
import calls
import server/backend { Tx }
import ./access
import ./roles

const oldest_for_operators = 24h * 14

// Returns the time to the minute. One that's left blank is now, by the server's clock.
pub fn accept(tx: Tx, entered: Moment?, field: Str) -> Moment {
  claim if succeeds {
    result <= tx.now and is_minute_of(result, entered else tx.now)
  }

  claim if succeeds and roles.with_rank(tx.role) is not :quality { tx.now - result <= 24h * 14 }

  at = (entered else tx.now).round_down(1m)
  if at > tx.now {
    fail calls.invalid("That time hasn't come yet.", field: field)
  }

  if tx.now - at > oldest_for_operators { access.permit(tx, :log_old_times) }
  at
}

pub spec fn is_minute_of(saved: Moment, meant: Moment) -> Bool {
  saved <= meant and meant - saved < 1m
}
