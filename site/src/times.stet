// Times, as the reader's device writes them.
import locale
import /share/period { Period }

pub fn clock(at: Moment) -> Text { locale.moment_time(at) }

var this_year = year_of(Clock.now())

// A board is often left open, even over New Year.
task follow_the_year {
  loop {
    await sleep(1m)
    @this_year = year_of(Clock.now())
  }
}

fn year_of(at: Moment) -> Int? { locale.local_date(at).map(date => Int(date.year)) }

// Gives the year unless it's this one.
pub fn day(at: Moment) -> Text {
  locale.moment_date(at, if year_of(at) == @this_year { :month_and_day } else { :medium })
}

pub fn day_and_clock(at: Moment) -> Text { "{day(at)}, {clock(at)}" }

// Names the day just once if both times are on it.
pub fn range(from: Moment, until: Moment) -> Text {
  is_one_day = locale.local_date(from) == locale.local_date(until)
  "{day_and_clock(from)} – {if is_one_day { clock(until) } else { day_and_clock(until) }}"
}

pub fn period(stretch: Period) -> Text {
  match (stretch.from, stretch.until) {
    (some(from), some(until)) => range(from, until)
    (some(from), none) => "from {day_and_clock(from)} on"
    (none, some(until)) => "up to {day_and_clock(until)}"
    (none, none) => "at any time"
  }
}
