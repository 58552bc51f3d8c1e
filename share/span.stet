// How much of the past the board's timelines show.

pub table Span | hours: Int | label: Str {
  six_hours    | 6          | "6 h"
  half_day     | 12         | "12 h"
  day          | 24         | "24 h"
  three_days   | 72         | "3 days"
}
