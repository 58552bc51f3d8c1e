// A moisture check.
import server/store
import /share/moisture { Limits, Moisture }
import /share/travel { TravelMinutes }
import ./line_row { LineId }
import ./stamp { Note, Stamp }

pub type CheckNumber = Int

// A check keeps its line's limits and travel time, so that changing those later can't turn a
// failure into a pass, or move its period.
pub data Check {
  line: LineId,
  sampled_at: Moment,
  moisture: Moisture,
  note: Note,
  limits: Limits,
  travel_minutes: TravelMinutes,
  logged: Stamp,
}

pub fn Check.passed(self) -> Bool {
  claim result == (@limits.lowest <= @moisture <= @limits.highest)

  @limits.allow(@moisture)
}

pub fn Check.travel(self) -> Duration { 1m * @travel_minutes }

// Each of these has a line's checks in the order that they were sampled.
pub data CheckIndexes {
  passes: store.Index<(LineId, Moment)>,
  failures: store.Index<(LineId, Moment)>,
}

pub CheckIndexes is store.Indexes<CheckNumber, Check> {
  fn add_keys(edit self, _number: CheckNumber, row: Check) {
    if row.passed() {
      @passes.add((row.line, row.sampled_at))
    } else {
      @failures.add((row.line, row.sampled_at))
    }
  }
}
