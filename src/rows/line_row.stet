// A production line, which is a dryer and the packer that it feeds.
import /share/moisture { Limits }
import /share/travel { TravelMinutes }

pub type LineId = Int

pub type LineName = Text
  where not it.is_blank() and it.char_count() <= 40, "Enter a name of up to 40 characters."

pub data Line { name: LineName, travel_minutes: TravelMinutes, limits: Limits }
