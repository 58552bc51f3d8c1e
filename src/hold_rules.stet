// What `State.rules` asks about holds and shipping. Each compares the State before and after one
// change. A pallet's row is none before it's logged.
import ./missing_holds
import ./risk
import ./roles { Role }
import ./rows/check_row { CheckNumber }
import ./rows/pallet_row { Pallet }
import ./state { State }
import ./danger

// ## Deciding
// These share no code with the mutations, so that one slip can't change both.

pub fn ships_only_when_clear(before: State, after: State) -> Bool {
  after.pallets.all_changes(before.pallets, (_, was, now) => {
    pallet = now else return true
    if pallet.place is not :shipped or was?.place == :shipped { return true }
    was is some(earlier)
      and earlier.place is :in_stock
      and has_no_hold(earlier)
      and has_no_hold(pallet)
  })
}

fn has_no_hold(pallet: Pallet) -> Bool { pallet.holds.all((_, hold) => hold is not :open) }

// Each hold is left as it was, or is opened.
pub fn lifts_no_hold(before: State, after: State) -> Bool {
  after.pallets.all_changes(before.pallets, (_, was, now) => {
    pallet = now else return true
    earlier = was else return pallet.holds.all((_, hold) => hold is :open)
    earlier.holds.all((failure, _) => pallet.holds.has(failure))
      and pallet.holds.all((failure, hold) => hold is :open or earlier.holds.get(failure) == hold)
  })
}

pub fn moves_suit_role(before: State, after: State, role: Role) -> Bool {
  after.pallets.all_changes(before.pallets, (_, was, now) => {
    pallet = now else return true
    match (was?.place else :in_stock, pallet.place) {
      (:in_stock, :shipped) => role is :operator
      (:in_stock, :scrapped) | (:shipped, :in_stock) => role is :quality
      (from, to) => from == to
    }
  })
}

// ## Placing holds
// These use the same searches as the mutations, whose answers are proved to be those of
// danger.stet.

// Shipping changes a pallet too, so its holds are worked out afresh from the checks as it leaves.
pub fn no_hold_is_missing(before: State, after: State) -> Bool {
  pallets_are_held = after.pallets.all_changes(before.pallets, (label, was, now) => {
    pallet = now else return true
    missing_holds.on_pallet(after, label, pallet, was?.packing else pallet.packing).is_empty()
  })

  checks_hold = after.checks.all_changes(before.checks, (_, _, now) => {
    now is not some(row) or missing_holds.after_check_change(before, after, row).is_empty()
  })

  // A restart also changes the time after it, in which the line had been stopped.
  pallets_are_held and checks_hold and after.stops.all_changes(before.stops, (_, was, now) => {
    stop = was else now else return true
    missing_holds.after_stop_change(before, after, stop.line, stop.began, stop.until()).is_empty()
  })
}

// This reads every pallet, so it's only for a start.
pub fn all_pallets_are_held(db: State) -> Bool {
  claim if result { danger.holds_are_complete(db) }

  db.pallets.all().keys().all(label => is_fully_held(db, label))
}

fn is_fully_held(db: State, label: Str) -> Bool {
  claim every number: CheckNumber { not (result and danger.is_missing(db, label, number)) }

  pallet = db.pallet_of(label)
  missing_holds.on_pallet(db, label, pallet, pallet.packing).is_empty()
}

pub fn no_new_hold_is_needless(before: State, after: State) -> Bool {
  claim if danger.holds_only_threatened(before, after) { result }

  after.pallets.all_changes(before.pallets, (_, was, now) => {
    pallet = now else return true
    placed = pallet.open_holds().filter(failure => was?.holds.get(failure) != :open)
    harmless = risk.harmless_among(after, placed, pallet.packing)
    placed.all(failure => not harmless.has(failure))
  })
}

// A hold is never dropped, and only an open one is released. If a release outside the period were
// saved as an ordinary one, the pallet wouldn't be held when it came back inside.
pub fn releases_say_if_outside(before: State, after: State) -> Bool {
  after.pallets.all_changes(before.pallets, (_, was, now) => {
    pallet = now else return true
    earlier = was else return pallet.holds.all((_, hold) => hold is :open)
    lifted = earlier.open_holds().filter(failure => pallet.holds.get(failure) != :open)
    harmless = risk.harmless_among(after, lifted, pallet.packing)
    earlier.holds.all((failure, _) => pallet.holds.has(failure))
      and pallet.holds.all((failure, hold) => {
        if hold is :open or earlier.holds.get(failure) == hold { return true }
        earlier.holds.get(failure) == :open and (hold is :released) != harmless.has(failure)
      })
  })
}
