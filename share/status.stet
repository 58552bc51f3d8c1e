// Where a pallet stands. `to_recall` is one that had shipped before a failure put a hold on it.

pub table Status | label: Str  | phrase: Str {
  on_hold        | "On hold"   | "is on hold"
  to_recall      | "To recall" | "has shipped, and has a hold"
  clear          | "Clear"     | "is clear"
  shipped        | "Shipped"   | "has shipped"
  scrapped       | "Scrapped"  | "has been scrapped"
}
