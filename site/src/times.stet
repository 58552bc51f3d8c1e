// Times, as the reader's device writes them.
import locale
import time
import /share/period { Period }

pub fn clock(at: Moment) -> Text { locale.moment_time(at) }

var this_year = year_of(Clock.now())

// A board is often left open, even over New Year.
task follow_the_year {
  loop {
    await sleep(1m)
    @this_year = year_of(Clock.now())
  }
}

fn year_of(at: Moment) -> Int? { locale.local_date(at).map(date => Int(date.year)) }

// Gives the year unless it's this one.
pub fn day(at: Moment) -> Text {
  locale.moment_date(at, if year_of(at) == @this_year { :month_and_day } else { :medium })
}

pub fn day_and_clock(at: Moment) -> Text { "{day(at)}, {clock(at)}" }

// As in 2027-03-01 15:00, whatever the device's language.
pub fn for_spreadsheet(at: Moment) -> Text {
  local = at + (locale.utc_offset(at) else panic("the device has no time zone"))
  of_day = time.time_of_day(local)
  "{time.date(local)} {of_day.hour.zero_pad(2)}:{of_day.minute.zero_pad(2)}"
}

// Names the day just once if both times are on it.
pub fn range(from: Moment, until: Moment) -> Text {
  is_one_day = locale.local_date(from) == locale.local_date(until)
  "{day_and_clock(from)} – {if is_one_day { clock(until) } else { day_and_clock(until) }}"
}

pub fn period(stretch: Period) -> Text {
  match (stretch.from, stretch.until) {
    (some(from), some(until)) => range(from, until)
    (some(from), none) => "from {day_and_clock(from)} on"
    (none, some(until)) => "up to {day_and_clock(until)}"
    (none, none) => "at any time"
  }
}
