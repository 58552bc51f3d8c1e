// The time that pasta takes from the place where it's sampled to packing.
import ./bounds { longest_travel_minutes }

pub type TravelMinutes = Int
  where 0 <= it <= longest_travel_minutes, "Enter up to 5,760 minutes, which is 4 days."

// Writes a number of minutes as people say it, as in "4 h 30 min".
pub fn in_words(minutes: Int) -> Text {
  match (minutes / 60, minutes % 60) {
    (0, rest) => "{rest} min"
    (hours, 0) => "{hours} h"
    (hours, rest) => "{hours} h {rest} min"
  }
}

expect [0, 45, 60, 270].map(in_words) == ["0 min", "45 min", "1 h", "4 h 30 min"]
