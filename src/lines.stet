// Setting up the production lines.
import calls { Edit }
import unicode
import server/backend { Tx, User }
import /share/form_id { FormId }
import /share/moisture { Limits }
import /share/travel { TravelMinutes }
import ./access
import ./rows/line_row { Line, LineId, LineName }
import ./state { State }

// A line as the page sees and sets it.
pub data Setup { name: LineName, travel_minutes: TravelMinutes, limits: Limits }

pub data ListedLine { key id: LineId, setup: Setup }

fn setup_of(line: Line) -> Setup {
  Setup { name: line.name, travel_minutes: line.travel_minutes, limits: line.limits }
}

pub fn listed(db: State) -> List<ListedLine> {
  db.lines.all().map(row => ListedLine { id: row.key(), setup: setup_of(row.value()) })
}

export query list(_user: User, db: State) -> List<ListedLine> { listed(db) }

export mutation add(edit db: State, edit tx: Tx, setup: Setup, _form_id: FormId = "") -> LineId {
  access.permit(tx, :set_up_lines)
  id = db.lines.size() + 1  // Lines are never removed, so this is free.
  save(edit db, id, setup)
  id
}

export mutation update(
  edit db: State,
  edit tx: Tx,
  id: LineId,
  change: Edit<Setup>,
  _form_id: FormId = "",
) -> Setup {
  access.permit(tx, :set_up_lines)
  setup = change.over(setup_of(access.line(db, id)))
  save(edit db, id, setup)
  setup
}

fn save(edit db: State, id: LineId, setup: Setup) {
  for row in db.lines.all() {
    if row.key() != id and unicode.name_key(row.value().name) == unicode.name_key(setup.name) {
      fail calls.invalid("Another line has that name.", field: "name")
    }
  }

  db.lines.put(id, Line {
    name: setup.name,
    travel_minutes: setup.travel_minutes,
    limits: setup.limits,
  })
}
