// A check, as the page shows it.
import fields
import /share/moisture { Limits, Moisture }
import ./account
import ./rows/check_row { Check, CheckNumber, Verdict }
import ./searches
import ./state { State }

pub data Voided { by: Text, at: Moment, reason: Text }

pub data Reading {
  key number: CheckNumber,
  line: Text,
  sampled_at: Moment,
  moisture: Moisture,
  limits: Limits,
  verdict: Verdict,
  is_in_stop: Bool,
  note: Text,
  logged_by: Text,
  logged_at: Moment,
  voided: Voided?,
}

pub Reading is fields.Fields

pub fn of(db: State, number: CheckNumber, row: Check) -> Reading {
  Reading {
    number,
    line: db.line_of(row.line).name,
    sampled_at: row.sampled_at,
    moisture: row.moisture,
    limits: row.limits,
    verdict: row.verdict(),
    is_in_stop: is_in_stop(db, row),
    note: row.note,
    logged_by: account.name_of(db, row.logged.by),
    logged_at: row.logged.at,
    voided: row.voided.map(it => Voided {
      by: account.name_of(db, it.stamp.by),
      at: it.stamp.at,
      reason: it.reason,
    }),
  }
}

// It passed, but counts for nothing. A failure counts whenever it was sampled.
pub fn is_in_stop(db: State, row: Check) -> Bool {
  row.verdict() is :passed and searches.stop_at(db.stops, row.line, row.sampled_at) is not none
}
