// The rules about how a pallet may change, for `State.rules`. They're written apart from the
// mutations, and share no code with them, so that one slip can't change both.
import ./roles { Role }
import ./rows/pallet_row { Pallet }

// `before` is none for a pallet that's being logged, which has to start in stock.
pub fn ships_only_when_clear(before: Pallet?, after: Pallet) -> Bool {
  if after.place is not :shipped or before?.place == :shipped { return true }
  earlier = before else return false
  earlier.place is :in_stock
    and earlier.holds.all((_, hold) => hold is not :open)
    and after.holds.all((_, hold) => hold is not :open)
}

// Anyone else can only leave a hold as it is, or open one.
pub fn only_quality_lifts_holds(before: Pallet?, after: Pallet, role: Role) -> Bool {
  if role is :quality { return true }
  earlier = before else return after.holds.all((_, hold) => hold is :open)
  earlier.holds.all((failure, _) => after.holds.has(failure))
    and after.holds.all((failure, hold) => hold is :open or earlier.holds.get(failure) == hold)
}

pub fn is_moved_by_right_role(before: Pallet?, after: Pallet, role: Role) -> Bool {
  match (before?.place else :in_stock, after.place) {
    (:in_stock, :shipped) => role is :operator
    (:in_stock, :scrapped) | (:shipped, :in_stock) => role is :quality
    (from, to) => from == to
  }
}
