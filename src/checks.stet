// Logging moisture checks, and reading the log.
import extra/data_table { Query, ServerPage }
import server/backend { Tx, User }
import /share/form_id { FormId }
import /share/moisture { Moisture }
import ./access
import ./danger { logs_of }
import ./entered_times { is_minute_of, is_recent_or_confirmed }
import ./holds
import ./missing_holds
import ./readings { Reading }
import ./record_rules
import ./rows/check_row { Check, CheckNumber }
import ./rows/line_row { LineId }
import ./rows/stamp { Note, Stamp }
import ./sound { is_sound_change }
import ./state { State }

pub data LoggedCheck { number: CheckNumber, passed: Bool, is_in_stop: Bool = false, new_holds: Int }

export mutation log(
  edit db: State,
  edit tx: Tx,
  line_id: LineId,
  moisture: Moisture,
  sampled_at: Moment?,
  note: Note,
  confirmed: List<Moment> = [],
  _form_id: FormId = "",
) -> LoggedCheck {
  claim if succeeds { is_sound_change(old db, db, tx) }

  // What's saved is what was entered.
  claim if succeeds {
    db.checks.row(result.number) is some(saved)
      and saved.line == line_id
      and saved.moisture == moisture
      and saved.voided is none
      and is_minute_of(saved.sampled_at, sampled_at else (old tx).now)
      and is_recent_or_confirmed(old tx, saved.sampled_at, confirmed)
  }

  access.permit(tx, :log_checks)
  line = access.line(db, line_id)
  row = Check {
    line: line_id,
    sampled_at: entered_times.accept(tx, sampled_at, "sampled_at", confirmed),
    moisture,
    note,
    limits: line.limits,
    travel_minutes: line.travel_minutes,
    logged: Stamp { by: tx.user_id, at: tx.now },
  }

  number = db.checks.size() + 1  // Checks are never removed, so this is free.
  before = copy db
  db.checks.insert(number, row)
  proof danger.only_threatens_beside(logs_of(before), logs_of(db), number, row)
  missing = missing_holds.after_check_change(before, db, row)
  holds.place(edit db, tx, missing)
  LoggedCheck {
    number,
    passed: row.verdict() is :passed,
    is_in_stop: readings.is_in_stop(db, row),
    new_holds: missing.size,
  }
}

// Gives the newest samples first, unless the query turns that round.
export query list(_user: User, db: State, query: Query) -> ServerPage<Reading> {
  var numbers = db.checks.all_by(it => it.sampled).keys()
  (line_ids, verdicts) = (query.filter_values("line"), query.filter_values("verdict"))
  if query.is_filtered() {
    numbers.retain(number => matches(db.check_of(number), line_ids, verdicts))
  }

  if query.order("-sampled_at").is_descending { numbers.reverse() }
  page = query.page_of(numbers)
  rows = page.rows.map(number => readings.of(db, number, db.check_of(number)))
  ServerPage { rows, total: page.total, query }
}

// Gives each of these checks once, in the order of their numbers.
export query find(_user: User, db: State, numbers: List<CheckNumber>) -> List<Reading> {
  Set.of(numbers).keys().sorted().map(number => readings.of(db, number, access.check(db, number)))
}

fn matches(row: Check, line_ids: [Text], verdicts: [Text]) -> Bool {
  (line_ids.is_empty() or line_ids.has("{row.line}"))
    and (verdicts.is_empty() or verdicts.has(row.verdict().name))
}
