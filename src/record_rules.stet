// What `State.rules` asks so that the factory's records can be trusted. Each compares the State
// before and after one change.
import server/saved_state { Tx }
import ./history_rules
import ./roles { Role }
import ./rows/check_row { Check }
import ./rows/pallet_row { Label }
import ./rows/stamp { Stamp }
import ./state { State }

pub fn checks_stay(before: State, after: State, role: Role) -> Bool {
  after.checks.all_changes(before.checks, (_, was, now) => {
    row = now else return false
    earlier = was else return row.voided is none
    role is :quality and earlier == Check { ..row, voided: none }
  })
}

// Wider limits would turn a failure into a pass, and another travel time would move its period.
pub fn new_checks_match_their_lines(before: State, after: State) -> Bool {
  after.checks.all_changes(before.checks, (_, was, now) => {
    row = now else return true
    if was is not none { return true }
    after.lines.get(row.line) is some(line)
      and row.limits == line.limits
      and row.travel_minutes == line.travel_minutes
  })
}

pub fn checks_are_stamped(before: State, after: State, stamp: Stamp) -> Bool {
  after.checks.all_changes(before.checks, (_, was, now) => {
    row = now else return true
    (was is not none or row.logged == stamp)
      and (row.voided is not some(voiding) or was?.voided is not none or voiding.stamp == stamp)
  })
}

pub fn logging_suits_role(before: State, after: State, role: Role) -> Bool {
  if role is :admin {
    return after.checks.all_changes(before.checks, (_, _, _) => false)
      and after.pallets.all_changes(before.pallets, (_, _, _) => false)
  }

  role is :operator or after.pallets.all_changes(before.pallets, (_, was, _) => was is not none)
}

// A passing check with a future time would close a period that should still be open.
pub fn none_is_later_than(before: State, after: State, now: Moment) -> Bool {
  after.checks.all_new_values(before.checks, it => it.sampled_at, at => at <= now)
    and after.pallets.all_new_values(before.pallets, it => it.packing.ended, at => at <= now)
    and after.stops.all_new_values(before.stops, it => it.began, at => at <= now)
    and after.stops.all_new_values(before.stops, it => it.restart?.at, at => (at else now) <= now)
}

pub fn history_is_complete(before: State, after: State) -> Bool {
  claim if raises_revisions(before, after) { result }

  after.pallets.all_changes(before.pallets, (label, was, now) => {
    now is some(pallet)
      and pallet.revision > (was?.revision else 0)
      and after.history.has((label, pallet.revision))
  })
}

pub fn history_only_grows(before: State, after: State, stamp: Stamp) -> Bool {
  claim if signs_entries(before, after, stamp) { result }

  after.history.all_old_rows(before.history, _ => false)
    and after.history.all_new_values(before.history, it => it.stamp, it => it == stamp)
}

pub fn lines_stay(before: State, after: State, role: Role) -> Bool {
  after.lines.all_changes(before.lines, (_, _, line) => line is not none and role is not :operator)
}

// ## For the claims of code that saves pallets

// All four rules about the history, of any two States.
pub spec fn is_on_record(before: State, after: State, tx: Tx) -> Bool {
  history_rules.tells_the_truth(before, after)
    and raises_revisions(before, after)
    and signs_entries(before, after, Stamp { by: tx.user_id, at: tx.now })
}

spec fn raises_revisions(before: State, after: State) -> Bool {
  every label: Label {
    identical(after.pallets.row(label), before.pallets.row(label))
      or (after.pallets.row(label) is some(pallet)
        and pallet.revision > (before.pallets.row(label)?.revision else 0)
        and after.history.row((label, pallet.revision)) is not none)
  }
}

spec fn signs_entries(before: State, after: State, stamp: Stamp) -> Bool {
  every label: Label, revision: Int {
    identical(after.history.row((label, revision)), before.history.row((label, revision)))
      or (before.history.row((label, revision)) is none
        and after.history.row((label, revision)) is some(event)
        and event.stamp == stamp)
  }
}
