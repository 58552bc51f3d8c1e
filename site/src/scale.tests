import time
import tzdata
import zone { Zone }

fn hour(number: Int) -> Moment { Moment.epoch() + 1h * number }

test "pallets share a row unless they were packed at the same time" {
  hours = [(1, 2), (2, 4), (3, 5), (1, 6), (5, 7)]
  expect rows(hours.map(((began, ended)) => (hour(began), hour(ended)))) == [0, 0, 1, 2, 0]
}

test "ticks fall on the reader's own round hours, however wide the window is" {
  window = Window { from: hour(1), until: hour(4) }
  expect ticks(window, _ => 330m) == [hour(1) + 30m, hour(2) + 30m, hour(3) + 30m]
  expect ticks(Window { from: hour(0), until: hour(each(7, 50, 130, 90_000)) }, _ => 0s).size <= 10
}

// Reads the clock every quarter of an hour. A time that repeats is only marked again if every hour
// is, and a day whose midnight is skipped is marked as it begins.
fn marks_by_the_clock(clocks: Zone, window: Window, hours_apart: Int) -> List<Moment> {
  var marks = List<Moment>(), at = window.from.round_up(15m)
  while at < window.until {
    shown = clocks.to_local(at)
    is_round = shown.time.minute == 0 and Int(shown.time.hour) % hours_apart == 0
    is_repeat = clocks.to_moment(shown) is :ambiguous(_, second) and second == at
    if at == clocks.start_of_day(shown.date) or (is_round and (hours_apart == 1 or not is_repeat)) {
      marks.push(at)
    }

    at = at + 15m
  }

  marks
}

// Santiago and Havana change at midnight, Nuuk just before it, Lord Howe by half an hour, and Troll
// by two.
const zones: [Str] = [
  "Europe/Rome", "Europe/London", "Europe/Athens", "America/New_York", "America/Santiago",
  "America/Havana", "America/Nuuk", "America/St_Johns", "Australia/Lord_Howe", "Antarctica/Troll",
  "Pacific/Chatham",
]

// Each of 2027's changes comes at every place in the window, and just outside it.
fn windows_around_changes(clocks: Zone, width: Duration) -> List<Window> {
  first = clocks.next_change(time.parse("2027-01-01T00:00:00Z") else never) else never
  [first, clocks.next_change(first) else never].flat_map(change => {
    List
      .filled_by(45, i => change - width * (i - 2) / 40)
      .map(from => Window { from, until: from + width })
  })
}

test "ticks are at round times and at the start of each day, on both sides of a clock change" {
  clocks = tzdata.load(each(zones)) else never
  (width, hours_apart) = each((8h, 1), (14h, 2), (26h, 3), (50h, 6), (74h, 12), (200h, 24))
  for window in windows_around_changes(clocks, width) {
    expect ticks(window, at => 1s * clocks.offset_at(at).seconds)
      == marks_by_the_clock(clocks, window, hours_apart)
  }
}

test "ticks that are days apart are each at the start of a day" {
  clocks = tzdata.load(each(zones)) else never
  for window in windows_around_changes(clocks, 24h * each(11, 90, 2000)) {
    found = ticks(window, at => 1s * clocks.offset_at(at).seconds)
    expect 5 <= found.size <= 11
    expect found.all(at => at == clocks.start_of_day(clocks.to_local(at).date))
  }
}

test "a reading is drawn between the limits if it's within them, and never off the lane" {
  limits = Limits { lowest: 11.00, highest: 12.50 }
  readings: [Moisture] = [99.00, 12.50, 11.75, 11.00, 0.00]
  expect readings.map(moisture => y(limits, moisture)) == [12.0, 40.0, 58.0, 76.0, 92.0]
}
