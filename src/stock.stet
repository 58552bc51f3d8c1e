// Looking up pallets.
import fields
import text_search
import extra/data_table { Query, ServerPage }
import server/backend { User }
import /share/status { Status }
import ./rows/check_row { CheckNumber }
import ./rows/pallet_row { Pallet }
import ./standing { Standing }
import ./state { State }

pub data ShownPallet {
  key label: Text,
  line: Text,
  product: Text,
  began: Moment,
  ended: Moment,
  standing: Standing,
  holds: List<CheckNumber>,
  is_held_outside: Bool,
}

pub ShownPallet is fields.Fields

pub fn shown(db: State, label: Str, pallet: Pallet) -> ShownPallet {
  packing = pallet.packing
  ShownPallet {
    label,
    line: db.line_of(packing.line).name,
    product: packing.product,
    began: packing.began,
    ended: packing.ended,
    standing: standing.of(db, label, pallet),
    holds: pallet.open_holds(),
    is_held_outside: standing.is_held_outside(db, pallet),
  }
}

pub data Count { key status: Status, pallets: Int }

pub fn count(db: State, status: Status) -> Int {
  db.pallets.all_by(it => it.status).under(Int(status)).count()
}

export query counts(_user: User, db: State) -> List<Count> {
  Status.all.map(status => Count { status, pallets: count(db, status) })
}

// Gives the newest pallets first, unless the query sorts them another way.
export query list(
  _user: User,
  db: State,
  status: Status?,
  query: Query,
) -> ServerPage<ShownPallet> {
  var labels = match status {
    some(wanted) => db.pallets.all_by(it => it.status).under(Int(wanted)).keys()
    none => db.pallets.all_by(it => it.ended).keys()
  }

  (words, line_ids) = (query.search_words(), query.filter_values("line"))
  if query.is_filtered() {
    labels.retain(label => matches(label, db.pallet_of(label), words, line_ids))
  }

  order = query.order("-ended")
  if order.field == "label" { labels.sort() }
  if order.is_descending { labels.reverse() }
  page = query.page_of(labels)
  ServerPage {
    rows: page.rows.map(label => shown(db, label, db.pallet_of(label))),
    total: page.total,
    query,
  }
}

fn matches(label: Str, pallet: Pallet, words: [Text], line_ids: [Text]) -> Bool {
  (line_ids.is_empty() or line_ids.has("{pallet.packing.line}"))
    and words.all(word => text_search.contains("{label} {pallet.packing.product}", word))
}
