// How a pallet is shown in a table.
import extra/data_table { Column, FilterOption }
import /share/status { Status }
import ../../src/standing { Standing }
import ../../src/stock { ShownPallet }
import ./times

pub fn columns(lines: [FilterOption]? = none) -> List<Column> {
  [
    data_table.column("label", "Pallet"),
    data_table.column("standing.status", "Status", sortable: false, cell_class: "card-top"),
    data_table.column("product", "Product", sortable: false, cell_class: "wrap"),
    data_table.column("line", "Line", sortable: false, options: lines),
    data_table.column("ended", "Packed"),
    data_table.column("holds", "Held by", has_data: false),
  ]
}

pub view PalletCell(pallet: ShownPallet, field: Text) {
  match field {
    "label" => <a class="pallet-label" href="/pallets/{pallet.label}">{pallet.label}</a>
    "standing.status" => {
      <StatusBadge status={pallet.standing.status}/>
      if pallet.is_unchecked { <small class="muted">" not checked yet"</small> }
    }
    "product" => "{pallet.product}"
    "line" => "{pallet.line}"
    "ended" => "{times.range(pallet.began, pallet.ended)}"
    else => <HoldLinks standing={pallet.standing}/>
  }
}

const most_links = 2

view HoldLinks(standing: Standing) {
  if standing.status is :scrapped { return }
  for i, hold in standing.holds if i < most_links key hold.failure {
    if i > 0 { ", " }
    <a href="/failures/{hold.failure}">"Check {hold.failure}"</a>
  }
  if standing.holds.size > most_links { " and {standing.holds.size - most_links} more" }
  if is_held_outside(standing) { <small class="muted">" outside the period"</small> }
}

// Whether the pallet is only held by failures whose periods no longer reach it.
pub fn is_held_outside(standing: Standing) -> Bool {
  standing.status is :on_hold | :to_recall and standing.holds.all(hold => hold.is_outside)
}

pub view StatusBadge(status: Status) {
  <span class="badge pallet-status" data-status={status.name}>{status.label}</span>
}
