fn hour(number: Int) -> Moment { Moment.epoch() + 1h * number }

test "a pallet overlaps a period if it's inside, across either end, or all around it" {
  period = Period { from: hour(10), until: hour(13) }
  (began, ended) = each((11, 12), (9, 11), (12, 14), (9, 14), (10, 13))
  expect period.overlaps(hour(began), hour(ended))
}

test "a pallet that's outside a period, or only touches it, doesn't overlap it" {
  period = Period { from: hour(10), until: hour(13) }
  (began, ended) = each((8, 9), (9, 10), (13, 14), (14, 15))
  expect not period.overlaps(hour(began), hour(ended))
}

test "a missing end goes on for ever" {
  expect Period { from: hour(10), until: none }.overlaps(hour(90_000), hour(90_001))
  expect Period { from: none, until: hour(10) }.overlaps(hour(-90_001), hour(-90_000))
}

test "a pallet overlaps a period beyond another just if it has an hour in the one alone" {
  ends: [Int?] = [none, 1, 2, 3]
  (from, until, other_from, other_until) =
    (ends[each(0..4)], ends[each(0..4)], ends[each(0..4)], ends[each(0..4)])
  period = Period { from: from.map(hour), until: until.map(hour) }
  other = Period { from: other_from.map(hour), until: other_until.map(hour) }
  for began in 0..4 {
    for ended in began + 1..=4 {
      middles = List.filled_by(ended - began, i => hour(began + i) + 30m)
      expect period.overlaps_beyond(other, hour(began), hour(ended))
        == middles.any(middle => period.has(middle) and not other.has(middle))
    }
  }
}
