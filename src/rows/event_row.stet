// One entry in a pallet's history.
import ./check_row { CheckNumber }
import ./stamp { Stamp }

pub type Change = logged | held(CheckNumber)

pub data Event { change: Change, stamp: Stamp }
