// Logging a line's stops, and ending or voiding them. Each returns how many holds it placed, and
// lifts none.
import calls { Seen }
import server/backend { Tx, User }
import /share/bounds { last_moment }
import /share/form_id { FormId }
import ./access
import ./danger { logs_of }
import ./entered_times { is_minute_of, is_recent_or_confirmed }
import ./holds
import ./missing_holds
import ./pallets_in_stops
import ./record_rules
import ./rows/check_row { Voiding }
import ./rows/line_row { LineId }
import ./rows/pallet_row { Label }
import ./rows/stamp { Note, Reason, Stamp }
import ./rows/stop_row { Restart, Stop, StopNumber }
import ./searches
import ./sound { is_sound_stop_change, is_warranted, misses_no_hold }
import ./state { State }
import ./stop_changes { differ_only_within }
import ./stopped { are_apart, are_confirmed }

// A stop as a form has it. With no start it began just now, and with no end the line is still
// stopped.
pub data StopEntry { began: Moment?, ended: Moment?, note: Note }

export mutation log(
  edit db: State,
  edit tx: Tx,
  line_id: LineId,
  entry: StopEntry,
  confirmed: List<Moment> = [],
  confirmed_pallets: List<Text> = [],
  _form_id: FormId = "",
) -> Int {
  claim if succeeds { is_sound_stop_change(old db, db, tx) }
  claim if succeeds {
    is_entered(old db, db, old tx, line_id, entry, confirmed, confirmed_pallets)
  }

  access.permit(tx, :log_stops)
  _ = access.line(db, line_id)
  before = copy db
  stop = add(edit db, tx, line_id, entry, confirmed)
  pallets_in_stops.check_stop(db, stop, confirmed_pallets)
  place_holds(before, edit db, tx, line_id, stop.began, stop.until())
}

export mutation restart(
  edit db: State,
  edit tx: Tx,
  number: StopNumber,
  ended: Moment?,
  confirmed: List<Moment> = [],
  confirmed_pallets: List<Text> = [],
  _form_id: FormId = "",
) -> Int {
  claim if succeeds { is_sound_stop_change(old db, db, tx) }

  // It ends the stop that was named, when it was told to.
  claim if succeeds {
    db.stops.differs_only_at((old db).stops, number)
      and db.stops.row(number) is some(saved)
      and saved.restart is some(end)
      and is_accepted(old tx, end.at, ended, confirmed)
      and are_confirmed(old db, saved, confirmed_pallets)
  }

  access.permit(tx, :log_stops)
  was = unvoided(db, number)
  if was.restart is not none {
    fail calls.invalid("This stop's restart has already been entered. Nothing was saved.")
  }

  stop = ended_at(was, tx, ended, confirmed)
  pallets_in_stops.check_stop(db, stop, confirmed_pallets)
  before = copy db
  db.stops.put(number, stop)
  place_holds(before, edit db, tx, was.line, was.began, was.until())
}

// What a voiding rests on. Otherwise a replacement could undo a restart that its author never saw.
pub data StopStanding { key number: StopNumber, ended: Moment? }

// Holds are placed once the replacement is in, so that only the final periods place any.
export mutation void(
  edit db: State,
  edit tx: Tx,
  seen: Seen<StopStanding>,
  reason: Reason,
  replacement: StopEntry?,
  confirmed: List<Moment> = [],
  confirmed_pallets: List<Text> = [],
  _form_id: FormId = "",
) -> Int {
  claim if succeeds { is_sound_stop_change(old db, db, tx) }

  // It voids the stop that was seen, and saves any replacement as it was entered.
  claim if succeeds {
    db.stops.row(seen.value.number) is some(voided)
      and voided.voided?.reason == reason
      and voided.restart?.at == seen.value.ended
      and (replacement is not some(entry)
        or is_entered(old db, db, old tx, voided.line, entry, confirmed, confirmed_pallets))
  }

  claim every other: StopNumber {
    if (old db).stops.row(other) is some(stop) and other != seen.value.number {
      db.stops.row(other) == stop
    }
  }

  access.permit(tx, :void_stops)
  number = seen.value.number
  was = unvoided(db, number)
  seen.check_unchanged(
    StopStanding { number, ended: was.restart?.at },
    message: "Stop {number} has been ended since you saw it. Nothing was saved.",
  )

  before = copy db
  db.stops.put(number, Stop {
    ..was,
    voided: Voiding { reason, stamp: Stamp { by: tx.user_id, at: tx.now } },
  })

  var from = was.began, until = was.until()
  if replacement is some(entry) {
    stop = add(edit db, tx, was.line, entry, confirmed)
    pallets_in_stops.check_stop(db, stop, confirmed_pallets)
    (from, until) = (min(from, stop.began), max(until, stop.until()))
  }

  place_holds(before, edit db, tx, was.line, from, until)
}

// The pallets that have to be confirmed before a stop with these times is saved.
export query pallets_within(
  _user: User,
  db: State,
  line_id: LineId,
  began: Moment,
  ended: Moment?,
) -> List<Label> {
  pallets_in_stops.pallets_within(db, line_id, began.round_down(1m), ended else last_moment)
}

// The line's stops have changed between these times.
fn place_holds(
  before: State,
  edit db: State,
  tx: Tx,
  line: LineId,
  from: Moment,
  until: Moment,
) -> Int {
  proved require identical(db, State { ..before, stops: db.stops })
  proved require differ_only_within(before.stops, db.stops, line, from, until)
  claim identical(db, State { ..old db, pallets: db.pallets, history: db.history })
  claim if are_apart(before.stops) and are_apart(db.stops) { misses_no_hold(before, db) }
  claim is_warranted(before, db, tx)

  proof stop_changes.only_threaten_on_line(logs_of(before), logs_of(db), line, from, until)
  missing = missing_holds.after_stop_change(before, db, line, from, until)
  holds.place(edit db, tx, missing)
  missing.size
}

fn unvoided(db: State, number: StopNumber) -> Stop {
  stop = access.stop(db, number)
  if stop.voided is not none { fail calls.invalid("Stop {number} has already been voided.") }
  stop
}

fn add(edit db: State, tx: Tx, line: LineId, entry: StopEntry, confirmed: [Moment]) -> Stop {
  var stop = Stop {
    line,
    began: entered_times.accept(tx, entry.began, "began", confirmed),
    note: entry.note,
    logged: Stamp { by: tx.user_id, at: tx.now },
  }

  if entry.ended is not none { stop = ended_at(stop, tx, entry.ended, confirmed) }
  if searches.next_stop(db.stops, line, stop.began) is some((number, other))
      and other.began < stop.until() {
    remark = if other.restart is none { ", which has no end yet" } else { "" }
    fail calls.invalid("That overlaps stop {number} on this line{remark}.")
  }

  db.stops.insert(db.stops.size() + 1, stop)  // Stops are never removed, so this number is free.
  stop
}

fn ended_at(stop: Stop, tx: Tx, ended: Moment?, confirmed: [Moment]) -> Stop {
  at = entered_times.accept(tx, ended, "ended", confirmed)
  if at - stop.began < 1m {
    fail calls.invalid("A stop has to end at least a minute after it began.", field: "ended")
  }

  Stop { ..stop, restart: Restart { at, stamp: Stamp { by: tx.user_id, at: tx.now } } }
}

// ## For the claims

// There's a new stop on this line, with the times that were entered.
spec fn is_entered(
  before: State,
  after: State,
  tx: Tx,
  line: LineId,
  entry: StopEntry,
  confirmed: [Moment],
  confirmed_pallets: [Text],
) -> Bool {
  any number: StopNumber {
    before.stops.row(number) is none
      and after.stops.row(number) is some(saved)
      and saved.line == line
      and saved.voided is none
      and is_accepted(tx, saved.began, entry.began, confirmed)
      and (saved.restart is none) == (entry.ended is none)
      and (saved.restart is not some(end) or is_accepted(tx, end.at, entry.ended, confirmed))
      and are_confirmed(before, saved, confirmed_pallets)
  }
}

spec fn is_accepted(tx: Tx, saved: Moment, entered: Moment?, confirmed: [Moment]) -> Bool {
  is_minute_of(saved, entered else tx.now) and is_recent_or_confirmed(tx, saved, confirmed)
}
