// How a pallet is shown in a table.
import extra/data_table { Column, FilterOption }
import /share/status { Status }
import ../../src/stock { ShownPallet }
import ./times

pub fn columns(lines: [FilterOption]? = none) -> List<Column> {
  [
    data_table.column("label", "Pallet"),
    data_table.column("standing.status", "Status", sortable: false, cell_class: "card-top"),
    data_table.column("product", "Product", sortable: false, cell_class: "wrap"),
    data_table.column("line", "Line", sortable: false, options: lines),
    data_table.column("ended", "Packed"),
    data_table.column("holds", "Held by", has_data: false),
  ]
}

pub view PalletCell(pallet: ShownPallet, field: Text) {
  match field {
    "label" => <a class="pallet-label" href="/pallets/{pallet.label}">{pallet.label}</a>
    "standing.status" => {
      <StatusBadge status={pallet.standing.status}/>
      if pallet.standing.is_unchecked { <small class="muted">" not checked yet"</small> }
    }
    "product" => "{pallet.product}"
    "line" => "{pallet.line}"
    "ended" => "{times.range(pallet.began, pallet.ended)}"
    else => <HoldLinks pallet={pallet}/>
  }
}

const most_links = 2

view HoldLinks(pallet: ShownPallet) {
  if pallet.standing.status is :scrapped { return }
  for i, failure in pallet.holds if i < most_links key failure {
    if i > 0 { ", " }
    <a href="/failures/{failure}">"Check {failure}"</a>
  }
  if pallet.holds.size > most_links { " and {pallet.holds.size - most_links} more" }
  if pallet.is_held_outside { <small class="muted">" outside the period"</small> }
}

pub view StatusBadge(status: Status) {
  <span class="badge pallet-status" data-status={status.name}>{status.label}</span>
}
