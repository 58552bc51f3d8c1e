// These bound how far risk.stet has to look for a pallet's failures, or a failure's pallets.

pub const longest_travel_minutes = 4 * 24 * 60
pub const longest_travel = 1m * longest_travel_minutes
pub const longest_packing = 24h * 7

// The two ends of the range of a Moment.
pub const first_moment = Moment.checked_from_micros(-(1 << 59)) else never
pub const last_moment = Moment.checked_from_micros(1 << 59) else never
