// Stretches of time, and the one question that decides a hold: does a pallet overlap one?

// The time strictly between two moments. An end that's none goes on for ever.
pub data Period { from: Moment?, until: Moment? }

pub fn Period.is_open(self) -> Bool { @until is none }

pub fn Period.has(self, moment: Moment) -> Bool {
  (@from is not some(from) or from < moment) and (@until is not some(until) or moment < until)
}

// A pallet that only touches the period doesn't overlap it.
pub fn Period.overlaps(self, began: Moment, ended: Moment) -> Bool {
  // Just a pallet that was finished before the period, or begun after it, is left alone.
  claim result
    == not (@from is some(from) and ended <= from or @until is some(until) and until <= began)

  (@from is not some(from) or from < ended) and (@until is not some(until) or began < until)
}

// Whether all of a pallet's packing is inside.
pub fn Period.takes_in(self, began: Moment, ended: Moment) -> Bool {
  (@from is not some(from) or from <= began) and (@until is not some(until) or ended <= until)
}

// Whether some of a pallet's packing is inside this period, and isn't inside the other.
pub fn Period.overlaps_beyond(self, other: Period, began: Moment, ended: Moment) -> Bool {
  claim result == any moment: Moment {
    began <= moment < ended and @has_instant(moment) and not other.has_instant(moment)
  }

  (first, last) = (max(began, @from else began), min(ended, @until else ended))
  starts_earlier = first < (other.from else first)
  ends_later = (other.until else last) < last

  // If there's such an instant, it's the first or the last one.
  prove if first < last {
    @has_instant(first)
      and @has_instant(last - 1us)
      and (not starts_earlier or not other.has_instant(first))
      and (not ends_later or not other.has_instant(last - 1us))
  }

  first < last and (starts_earlier or ends_later)
}

// Whether it has the instant that begins at this moment.
pub spec fn Period.has_instant(self, moment: Moment) -> Bool {
  (@from is not some(from) or from <= moment) and (@until is not some(until) or moment < until)
}
