// Logging moisture checks.
import server/backend { Tx }
import /share/moisture { Moisture }
import ./access
import ./entered_times
import ./holds
import ./risk
import ./rows/check_row { Check, CheckNumber }
import ./rows/line_row { LineId }
import ./rows/stamp { Note, Stamp }
import ./state { State }

pub data LoggedCheck { number: CheckNumber, passed: Bool, new_holds: Int }

export mutation log(
  edit db: State,
  edit tx: Tx,
  line_id: LineId,
  moisture: Moisture,
  sampled_at: Moment?,
  note: Note,
) -> LoggedCheck {
  access.permit(tx, :log_checks)
  line = access.line(db, line_id)
  row = Check {
    line: line_id,
    sampled_at: entered_times.accept(tx, sampled_at, "sampled_at"),
    moisture,
    note,
    limits: line.limits,
    travel_minutes: line.travel_minutes,
    logged: Stamp { by: tx.user_id, at: tx.now },
  }

  number = db.checks.size() + 1  // Checks are never removed, so this is free.
  db.checks.insert(number, row)
  missing = risk.missing_holds_near(db, row)
  holds.place(edit db, tx, missing)
  LoggedCheck { number, passed: row.verdict() is :passed, new_holds: missing.size }
}
