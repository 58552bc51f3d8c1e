// A pallet, and the holds on it.
import server/store
import /share/bounds { longest_packing }
import /share/status { Status }
import ./check_row { CheckNumber }
import ./line_row { LineId }

pub type Label = Text

pub type Product = Text
  where not it.is_blank() and it.char_count() <= 80, "Enter a product of up to 80 characters."

pub data Packing { line: LineId, product: Product, began: Moment, ended: Moment }
  where began < ended and ended - began <= longest_packing

pub type Place = in_stock | shipped | scrapped

// `released` covers the pasta that was inside the failure's period, and lasts until any more comes
// inside. `released_outside` is a release that was made while the pallet was outside that period.
// It says nothing about the pasta, so it doesn't count if the pallet comes back inside.
pub type Hold = open | released | released_outside

pub data Pallet {
  packing: Packing,
  place: Place = :in_stock,
  holds: Map<CheckNumber, Hold> = Map(),  // by the check that failed
  revision: Int = 0,                      // the newest entry in its history
}

pub fn Pallet.is_held(self) -> Bool {
  claim result == (any _, hold in @holds { hold is :open })

  @holds.any((_, hold) => hold is :open)
}

// The failures whose holds haven't been lifted.
pub fn Pallet.open_holds(self) -> List<CheckNumber> {
  claim every failure: CheckNumber { result.has(failure) == (@holds.get(failure) == :open) }

  @holds.keys().filter(failure => @holds.get(failure) == :open).sorted()
}

// Whether this failure would have to put a hold on the pallet, if its period overlapped it.
pub fn Pallet.lacks_hold(self, failure: CheckNumber) -> Bool {
  // A pallet is let off just if it's scrapped, is held already, or was released while at risk.
  claim result != (@place is :scrapped or @holds.get(failure) is some(:open | :released))

  @place is not :scrapped and @holds.get(failure) is none | some(:released_outside)
}

// Whether this failure would have to hold the pallet again, if more of it came inside its period.
pub fn Pallet.is_released(self, failure: CheckNumber) -> Bool {
  @place is not :scrapped and @holds.get(failure) == :released
}

// Returns whether it could ship.
pub fn Pallet.ship(edit self) -> Bool {
  claim result == (old @place is :in_stock and every _, hold in @holds { hold is not :open })
  claim identical(self, if result { Pallet { ..old self, place: :shipped } } else { old self })

  if @status() is not :clear { return false }
  @place = :shipped
  true
}

pub fn Pallet.release(edit self, failure: CheckNumber, is_outside: Bool) {
  claim @holds.get(failure) != :open

  // Releasing one failure's hold never lifts another's.
  claim every other, hold in old @holds { other == failure or @holds.get(other) == hold }

  @holds[failure] = if is_outside { :released_outside } else { :released }
}

pub fn Pallet.status(self) -> Status {
  claim (result is :clear) == (@place is :in_stock and not @is_held())

  status_of(@place, @is_held())
}

table status_of(place: Place, is_held: Bool) -> Status {
  :in_stock | true  => :on_hold
  :in_stock | false => :clear
  :shipped  | true  => :to_recall
  :shipped  | false => :shipped
  :scrapped | _     => :scrapped
}

// The Moment in each key is when the pallet's packing ended.
pub data PalletIndexes {
  ended: store.Index<Moment>,
  line: store.Index<(LineId, Moment)>,
  status: store.Index<(Int, Moment)>,
}

pub PalletIndexes is store.Indexes<Label, Pallet> {
  fn add_keys(edit self, _label: Label, pallet: Pallet) {
    ended = pallet.packing.ended
    @ended.add(ended)
    @line.add((pallet.packing.line, ended))
    @status.add((Int(pallet.status()), ended))
  }
}
