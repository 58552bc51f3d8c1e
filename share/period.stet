// Stretches of time, and the one question that decides a hold: does a pallet overlap one?

// The time strictly between two moments. An end that's none goes on for ever.
pub data Period { from: Moment?, until: Moment? }

pub fn Period.is_open(self) -> Bool { @until is none }

pub fn Period.has(self, moment: Moment) -> Bool {
  (@from is not some(from) or from < moment) and (@until is not some(until) or moment < until)
}

// A pallet that only touches the period doesn't overlap it.
pub fn Period.overlaps(self, began: Moment, ended: Moment) -> Bool {
  // No pallet escapes if it was being packed at any moment of the period.
  claim every moment: Moment {
    if began <= moment <= ended and @has(moment) { result }
  }

  // A pallet that was finished before the period, or begun after it, is left alone.
  claim result
    == not (@from is some(from) and ended <= from or @until is some(until) and until <= began)

  (@from is not some(from) or from < ended) and (@until is not some(until) or began < until)
}

// Whether some of a pallet's packing is inside this period, and isn't inside the other.
pub fn Period.overlaps_beyond(self, other: Period, began: Moment, ended: Moment) -> Bool {
  (first, last) = (max(began, @from else began), min(ended, @until else ended))
  first < last and (first < (other.from else first) or (other.until else last) < last)
}
