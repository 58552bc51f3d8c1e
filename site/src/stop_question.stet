// Asks "Was the line really stopped?" if a save would leave a pallet wholly within a stop. The
// form's call is sent, refused, asked about, and sent again with what was confirmed. Any other
// refusal is passed on. src/pallets_in_stops.stet has the rule.
//
// The two halves differ if someone else changes the rows meanwhile, as their comments say.
import calls { CallError }
import locale
import widgets/dialog
import /share/period { Period }
import ../../src/stop_list
import ../../src/stops
import ./times

// Saves a stop, a restart or a replacement. `send` is given the labels that were confirmed. Returns
// how many holds it placed, or none if the person cancels.
//
// This asks only once, since a line that's still packing could add a pallet during each question.
// The refusal that names that pallet is then shown.
pub fn save_stop(
  line: Int,
  began: Moment,
  ended: Moment?,
  send: fn(List<Text>) -> Int fails CallError,
) -> Int? {
  await send([]) catch refusal {
    if refusal.code != "pallets_within" { fail refusal }
    labels = await Server.stops.pallets_within(line, began, ended)

    // If they've all been corrected since, there's nothing left to confirm.
    if not labels.is_empty() and not await confirm(about_pallets(labels)) { return none }
    await send(labels)
  }
}

// Saves a new pallet or a correction. `send` is given the number of the stop that was confirmed,
// which at first is `already_confirmed`. Returns its answer, or none if the person cancels.
//
// This asks again if the stop has been replaced, since only the question shows the new one's times.
// If the stop has gone before it can be named, the refusal is shown.
pub fn save_pallet<T>(
  label: Str,
  line: Int,
  began: Moment,
  ended: Moment?,
  already_confirmed: Int?,
  send: fn(Int?) -> T fails CallError,
) -> T? {
  var confirmed = already_confirmed
  loop {
    return await send(confirmed) catch refusal {
      if refusal.code != "within_stop" { fail refusal }
      stop = await Server.stop_list.around(line, began, ended) else fail refusal
      if not await confirm(about_stop(label, stop)) { return none }
      confirmed = stop.number
      continue
    }
  }
}

fn about_pallets(labels: [Text]) -> Text {
  verb = if labels.size == 1 { "was" } else { "were" }
  "{locale.list(labels)} {verb} packed wholly within this stop. That usually means a forgotten restart."
}

fn about_stop(label: Str, stop: stop_list.ShownStop) -> Text {
  stopped = times.period(Period { from: stop.began, until: stop.ended })
  "{label} was packed wholly within stop {stop.number} on {stop.line}, {stopped}. That stop may be wrong, or its restart may have been forgotten."
}

fn confirm(detail: Str) -> Bool {
  await dialog.confirm("Was the line really stopped?", detail: detail, accept: "Confirm and save")
}
