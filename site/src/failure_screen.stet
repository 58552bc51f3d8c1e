// One incident: how its period was worked out, and the pallets that it affects.
import extra/data_table
import /share/period { Period }
import /share/travel
import ../../src/access { Action }
import ../../src/account
import ../../src/incidents { Report }
import ../../src/readings { Reading }
import ../../src/stop_list { ShownStop }
import ./decision_buttons { SelectionBar }
import ./incident_parts { IncidentBadges }
import ./layout { Shell }
import ./pallet_table { PalletCell }
import ./recall_list { RecallListButton }
import ./timeline_chart { Legend, TimelineChart }
import ./times

view FailureScreen(number: Int) at "/failures/{number}" in Shell {
  live me = await Server.account.me()
  live report = await Server.incidents.report(number)
  live incident = @report.incident

  <title>{incident_parts.title(@incident)}</title>
  <header>
    <h1>{incident_parts.title(@incident)}</h1>
    <div class="row">
      <IncidentBadges incident={@incident}/>
      if @incident.to_recall > 0 { <RecallListButton incident={@incident}/> }
    </div>
  </header>
  if @incident.packed is some(period) { <Working report={@report} packed={period}/> }
  if @incident.failures[0].voided is some(voided) {
    <p class="alert">
      "{voided.by} voided this check on {times.day_and_clock(voided.at)}: “{voided.reason}”. Its holds stay until quality staff release them."
    </p>
  }
  <div class="card stack">
    <TimelineChart timeline={@report.timeline} label="Timeline of this failure"/>
    <Legend/>
  </div>
  <AffectedPallets report={@report} may={@me.may}/>
}

// The steps from the checks to the period, for someone who wants to check it by hand.
view Working(report: Report, packed: Period) {
  <ol class="working">
    <li class.missing={report.last_pass is none}>
      <h2>"Last pass before"</h2>
      if report.last_pass is some(pass) {
        <ReadingLine reading={pass}/>
      } else {
        <p>"None, so all earlier pasta is at risk"</p>
      }
    </li>
    <li class="failed">
      <h2>"Failed"</h2>
      for failure in report.incident.failures { <ReadingLine reading={failure}/> }
    </li>
    <li class.missing={report.next_pass is none}>
      <h2>"First pass after"</h2>
      if report.next_pass is some(pass) {
        <ReadingLine reading={pass}/>
      } else {
        <p>"None yet, so the period is open"</p>
      }
    </li>
    if not report.delays.stops.is_empty() {
      <li class="stops">
        <h2>"Stops that delayed it"</h2>
        for stop in report.delays.stops { <StopLine stop={stop}/> }
      </li>
    }
    <li class="outcome">
      start = travel.in_words(report.travel.start_minutes)
      end = travel.in_words(report.travel.end_minutes)
      is_delayed = not report.delays.stops.is_empty()
      remark = if is_delayed { ", plus stops" } else { "" }
      <h2>"Packed {start}{if start == end { "" } else { " to {end}" }} later{remark}"</h2>
      <p><strong>{times.period(packed)}</strong></p>
      if is_delayed {
        if report.last_pass is not none {
          <small class="muted">
            "Start: {start} of travel, {delay_in_words(report.delays.start_minutes)}."
          </small>
        }
        if report.next_pass is not none {
          <small class="muted">
            "End: {end} of travel, {delay_in_words(report.delays.end_minutes)}."
          </small>
        }
      } else if start != end {
        <small class="muted">"The start used a travel time of {start}, and the end {end}."</small>
      }
    </li>
  </ol>
}

fn delay_in_words(minutes: Int?) -> Text {
  match minutes {
    none => "delayed until the restart"
    some(0) => "not delayed"
    some(delay) => "delayed by {travel.in_words(delay)}"
  }
}

view StopLine(stop: ShownStop) {
  <p>{times.period(Period { from: stop.began, until: stop.ended })}</p>
  if not stop.note.is_blank() { <small class="muted">"{stop.logged.by}: {stop.note}"</small> }
}

view ReadingLine(reading: Reading) {
  <p><strong>"{reading.moisture}%"</strong>" at {times.day_and_clock(reading.sampled_at)}"</p>
  if not reading.note.is_blank() {
    <small class="muted">"{reading.logged_by}: {reading.note}"</small>
  }
}

view AffectedPallets(report: Report, may: List<Action>) {
  live columns = pallet_table.columns().filter(column => column.field != "line")
  live table = data_table.table(
    report.pallets,
    pallet => pallet.label,
    @columns,
    default_sort: "ended",
    selectable: decision_buttons.can_decide(may),
  )
  live empty = if report.incident.packed is none {
    "It held no pallets."
  } else {
    "No pallet from this period has been logged. Any that is will be held at once."
  }

  // The incident's failures share a period, so a pallet is outside for all of them or for none.
  live failures = report.incident.failures.map(failure => failure.number)

  // These are positions in the table's rows.
  live outside = List
    .filled_by(report.pallets.size, position => Size(position))
    .filter(position => {
      standing = report.pallets[position].standing
      standing.status is not :scrapped and standing.outside.any(it => @failures.has(it))
    })

  // The table ticks only rows that it takes to be shown, so for a moment those are these.
  fn tick_outside() {
    @table.clear_selection()
    @table.set_shown(@outside)
    @table.select_page(true)
    @table.set_shown(none)
  }

  if not @outside.is_empty() and report.incident.packed is not none {
    <div class="alert row">
      "A late check, a stop or a correction has left {@outside.size.with_noun("held pallet", "held pallets")} outside this period. Only quality staff can lift a hold."
      if may.has(:release) {
        <button class="small end" on.click={tick_outside()}>"Tick them"</button>
      }
    </div>
  }
  <div class="row table-heading">
    <h2>"Affected pallets"</h2>
    if not report.pallets.is_empty() {
      <SelectionBar table={@table} may={may} focus={@failures}/>
    }
  </div>
  <data_table.Table table={@table} label="Affected pallets" empty={@empty}>
    view cell(pallet, field) {
      <PalletCell pallet={pallet} field={field}/>
      if field == "holds" and report.released_by.get(pallet.label) is some(name) {
        <div class="muted">"Released by {name}"</div>
      }
    }
  </data_table.Table>
  if @table.page_count > 1 { <data_table.Footer table={@table}/> }
}
