// What every change to a check, a pallet or a stop has to keep. Each such mutation begins by
// claiming one of these, which keeps the proofs of `State.rules` short.
import server/backend { Tx }
import ./danger { holds_are_complete, holds_only_threatened, releases_last_rightly }
import ./record_rules { is_on_record }
import ./state { State }
import ./stopped { are_apart }

pub spec fn is_sound_change(before: State, after: State, tx: Tx) -> Bool {
  misses_no_hold(before, after) and is_warranted(before, after, tx)
}

// Where a change to the stops can move a period is only known if they don't overlap.
pub spec fn is_sound_stop_change(before: State, after: State, tx: Tx) -> Bool {
  (not are_apart(before.stops) or (are_apart(after.stops) and misses_no_hold(before, after)))
    and is_warranted(before, after, tx)
}

// Each pallet at risk is still held or released, and a released one is held again just if more of
// it has come inside.
pub spec fn misses_no_hold(before: State, after: State) -> Bool {
  (not holds_are_complete(before) or holds_are_complete(after))
    and releases_last_rightly(before, after)
}

// Each new hold is on a pallet that's at risk, and the history says just what happened.
pub spec fn is_warranted(before: State, after: State, tx: Tx) -> Bool {
  holds_only_threatened(before, after) and is_on_record(before, after, tx)
}
