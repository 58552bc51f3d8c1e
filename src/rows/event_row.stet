// One entry in a pallet's history.
import server/store
import ./check_row { CheckNumber }
import ./pallet_row { Label, Packing }
import ./stamp { Note, Reason, Stamp }

pub type Change =
  | logged
  | corrected(was: Packing)
  | held(CheckNumber)
  | released(CheckNumber, Reason)
  | shipped(Note)
  | scrapped(Reason)
  | taken_back(Reason)

pub data Event { change: Change, stamp: Stamp }

// Finds the pallets that a failure holds, or has held.
pub data EventIndexes { held: store.Index<CheckNumber> }

pub EventIndexes is store.Indexes<(Label, Int), Event> {
  fn add_keys(edit self, _key: (Label, Int), event: Event) {
    if event.change is :held(failure) { @held.add(failure) }
  }
}
