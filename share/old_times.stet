// A time that's typed this long ago is usually a mistyped date.

pub fn is_old(at: Moment, now: Moment) -> Bool { now - at > 24h * 14 }
