// Asks about the stop that a pallet was packed wholly within.
import calls { CallError }
import widgets/dialog
import /share/period { Period }
import ../../src/stop_list
import ./times

// If a pallet was refused for that, names the stop, and returns its number unless the person
// cancels. Any other refusal is passed on.
pub fn ask(refusal: CallError, label: Str, line: Int, began: Moment, ended: Moment?) -> Int? {
  if refusal.code != "within_stop" { fail refusal }
  stop = await Server.stop_list.around(line, began, ended) else fail refusal
  stopped = times.period(Period { from: stop.began, until: stop.ended })
  is_confirmed = await dialog.confirm(
    "Was the line really stopped?",
    detail: "{label} was packed wholly within stop {stop.number} on {stop.line}, {stopped}. That stop may be wrong, or its restart may have been forgotten.",
    accept: "Confirm and save",
  )

  if is_confirmed { stop.number } else { none }
}
