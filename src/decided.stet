// What a decision does, for the claims in decisions.stet. Each compares the State before the
// decision with a later one.
import ./danger { logs_of, is_threat }
import ./rows/check_row { CheckNumber }
import ./rows/pallet_row { Hold, Label, Pallet, Place }
import ./standing { Standing }
import ./state { State }

pub spec fn are_current(db: State, seen: [Standing]) -> Bool {
  every shown in seen { standing.is_current(db, shown) }
}

pub spec fn changes_only(before: State, after: State, seen: [Standing]) -> Bool {
  every label: Label {
    identical(after.pallets.row(label), before.pallets.row(label))
      or seen.any(shown => shown.label == label)
  }
}

// All of these pallets have moved, and no other has. Nothing else about a pallet has changed, and
// one that's listed twice hasn't moved twice.
pub spec fn moves_just(
  before: State,
  after: State,
  seen: [Standing],
  from: Place,
  to: Place,
) -> Bool {
  changes_only(before, after, seen)
    and (every shown in seen { after.pallets.row(shown.label)?.place == to })
    and every label: Label {
      stays_or_moves(before.pallets.row(label), after.pallets.row(label), from, to)
    }
}

spec fn stays_or_moves(was: Pallet?, now: Pallet?, from: Place, to: Place) -> Bool {
  identical(now, was)
    or (was is some(pallet)
      and pallet.place == from
      and identical(now, some(Pallet { ..pallet, place: to, revision: pallet.revision + 1 })))
}

pub spec fn are_lifted(db: State, seen: [Standing], failures: [CheckNumber]) -> Bool {
  every shown in seen {
    every failure in failures { db.pallets.row(shown.label)?.holds.get(failure) != :open }
  }
}

// Nothing about a pallet has changed, except that open holds of these failures have been released.
pub spec fn only_lifts(before: State, after: State, failures: [CheckNumber]) -> Bool {
  every label: Label {
    match (before.pallets.row(label), after.pallets.row(label)) {
      (none, none) => true
      (some(was), some(now)) => is_released_from(before, was, now, failures)
      else => false
    }
  }
}

spec fn is_released_from(db: State, was: Pallet, now: Pallet, failures: [CheckNumber]) -> Bool {
  now.packing == was.packing and now.place == was.place and every failure: CheckNumber {
    now.holds.get(failure) == was.holds.get(failure)
      or (failures.has(failure)
        and was.holds.get(failure) == :open
        and now.holds.get(failure) == release_of(db, failure, was))
  }
}

spec fn release_of(db: State, failure: CheckNumber, pallet: Pallet) -> Hold {
  if is_threat(logs_of(db), failure, pallet.packing) { :released } else { :released_outside }
}
