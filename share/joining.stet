// Whether people can create their own accounts. Every account can ship or decide on pallets, so
// each person has to be invited.
pub const anyone_may_join = false
