// One entry in a pallet's history.
import ./check_row { CheckNumber }
import ./pallet_row { Packing }
import ./stamp { Note, Reason, Stamp }

pub type Change =
  | logged
  | corrected(was: Packing)
  | held(CheckNumber)
  | released(CheckNumber, Reason)
  | shipped(Note)
  | scrapped(Reason)
  | taken_back(Reason)

pub data Event { change: Change, stamp: Stamp }
