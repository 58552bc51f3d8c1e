// A moisture check.
import server/store
import /share/moisture { Limits, Moisture }
import /share/travel { TravelMinutes }
import ./line_row { LineId }
import ./stamp { Note, Reason, Stamp }

pub type CheckNumber = Int

// A check keeps its line's limits and travel time, so that changing those later can't turn a
// failure into a pass, or move its period.
pub data Check {
  line: LineId,
  sampled_at: Moment,
  moisture: Moisture,
  note: Note,
  limits: Limits,
  travel_minutes: TravelMinutes,
  logged: Stamp,
  voided: Voiding? = none,
}

// A check or a stop that was entered by mistake stays on record, and counts for nothing.
pub data Voiding { reason: Reason, stamp: Stamp }

pub type Verdict = passed | failed | voided

pub fn Check.verdict(self) -> Verdict {
  claim (result is :voided) == (@voided is not none)
  claim (result is :passed) == (@voided is none and @limits.lowest <= @moisture <= @limits.highest)

  if @voided is not none { return :voided }
  if @limits.allow(@moisture) { :passed } else { :failed }
}

pub fn Check.travel(self) -> Duration { 1m * @travel_minutes }

// The Moment in each key is when the check was sampled.
pub data CheckIndexes {
  sampled: store.Index<Moment>,
  line: store.Index<(LineId, Moment)>,
  passes: store.Index<(LineId, Moment)>,
  failures: store.Index<(LineId, Moment)>,
}

pub CheckIndexes is store.Indexes<CheckNumber, Check> {
  fn add_keys(edit self, _number: CheckNumber, row: Check) {
    @sampled.add(row.sampled_at)
    @line.add((row.line, row.sampled_at))
    match row.verdict() {
      :passed => @passes.add((row.line, row.sampled_at))
      :failed => @failures.add((row.line, row.sampled_at))
      :voided => {}
    }
  }
}
