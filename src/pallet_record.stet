// Everything that's known about one pallet.
import server/backend { Now, User }
import /share/pallet_label
import ./access
import ./account
import ./corrections { Details }
import ./rows/event_row { Change }
import ./running
import ./state { State }
import ./stock { ShownPallet }
import ./timeline { Timeline, Window }

pub data Entry { key revision: Int, at: Moment, by: Text, change: Change }

pub data Record { pallet: ShownPallet, details: Details, timeline: Timeline, history: List<Entry> }

export query find(_user: User, db: State, now: Now, typed_label: Text) -> Record {
  label = pallet_label.normalized(typed_label)
  pallet = access.pallet(db, label)
  packing = pallet.packing

  // This goes back far enough to show the checks that were made on the pallet's pasta.
  travel = 1m * db.line_of(packing.line).travel_minutes
  sampled = running.departure(db.stops, packing.line, packing.began, travel)
  window = Window { from: sampled - 2h, until: packing.ended + 2h }
  Record {
    pallet: stock.shown(db, label, pallet),
    details: corrections.details_of(packing),
    timeline: timeline.of(db, packing.line, window, now),
    history: db.history.all()
      .under(label)
      .reversed()
      .to_list()
      .map((((_, revision), event)) => Entry {
        revision,
        at: event.stamp.at,
        by: account.name_of(db, event.stamp.by),
        change: event.change,
      }),
  }
}
