// The quality board: what's on hold, and how each line is doing.
must only panic explicitly

import icons { Icon }
import widgets/relative_time { RelativeTime }
import /share/span { Span }
import /share/status { Status }
import /share/travel
import ../../src/access { Action }
import ../../src/account
import ../../src/board { Board, HoursBack, LineState }
import ../../src/incidents
import ../../src/stop_list { ShownStop }
import ../../src/timeline { Window }
import ./incident_parts { IncidentList }
import ./layout { Shell }
import ./log_dialogs { CheckDialog, PalletDialog }
import ./stop_dialogs { RestartDialog, StopDialog }
import ./timeline_chart { Legend, TimelineChart }
import ./times

view BoardScreen(edit span: Span = :half_day, edit back: HoursBack = 0) at "/" in Shell {
  live me = await Server.account.me()
  live overview = await Server.board.overview(@span, @back)
  live unresolved = await Server.incidents.unresolved()

  <title>"Quality board"</title>
  <h1 class="sr-only">"Quality board"</h1>
  if @overview.lines.is_empty() {
    <FirstSteps may_set_up={@me.may.has(:set_up_lines)}/>
    return
  }
  <Totals overview={@overview}/>
  if not @unresolved.is_empty() { <IncidentList all={@unresolved}/> }
  <WindowControls window={@overview.window} span={edit @span} hours_back={edit @back}/>
  for line in @overview.lines {
    <article class="card stack line" aria-label={line.setup.name}>
      <LineHeader line={line} may={@me.may}/>
      <TimelineChart timeline={line.timeline} label="Timeline of {line.setup.name}"/>
    </article>
  }
  <Legend/>
}

view FirstSteps(may_set_up: Bool) {
  <div class="empty">
    <Icon name={icons.factory}/>
    <h2>"No line has been set up yet"</h2>
    if may_set_up {
      <p>
        "Add each line, with its moisture limits and its travel time to packing. Then invite the operators and quality staff."
      </p>
      <div class="row">
        <a class="button primary" href="/lines">"Set up the lines"</a>
        <a class="button" href="/people">"Invite people"</a>
      </div>
    } else {
      <p>"Ask quality staff to add one. Then you can log checks and pallets here."</p>
    }
  </div>
}

view Totals(overview: Board) {
  live failing = overview.lines.count(line => line.is_failing)

  <div class="totals">
    <Total label="On hold" status={:on_hold} pallets={overview.on_hold}/>
    <Total label="To recall" status={:to_recall} pallets={overview.to_recall}/>
    <Total label="Clear to ship" status={:clear} pallets={overview.clear}/>
    <div class="total" data-status="on_hold" class.zero={@failing == 0}>
      <strong>"{@failing} of {overview.lines.size}"</strong>
      <span>"Lines failing"</span>
    </div>
  </div>
}

view Total(label: Str, status: Status, pallets: Int) {
  <a
    class="total"
    href="/pallets?status={status.name}"
    data-status={status.name}
    class.zero={pallets == 0}
  >
    <strong>{pallets.with_commas()}</strong>
    <span>{label}</span>
  </a>
}

// A restart keeps the stop that it was opened for, so that it can't end a later one.
type Logging = check | pallet | stop | restart(ShownStop)

view LineHeader(line: LineState, may: List<Action>) {
  live name = line.setup.name
  var logging: Logging? = none

  <header class="row">
    <div>
      <div class="row">
        <h2>{@name}</h2>
        if line.is_failing {
          <span class="status danger">"Failing"</span>
        } else if line.latest is not none {
          <span class="status success">"Passing"</span>
        }
        if line.stop is some(stop) {
          <span class="status warning">"Stopped since {times.day_and_clock(stop.began)}"</span>
        }
      </div>
      <p class="muted">
        if line.latest is some(latest) {
          "Last check {latest.moisture}%, " <RelativeTime at={latest.sampled_at} is_past={true}/>
          if latest.is_in_stop { ", sampled in a stop" }
        } else {
          "No checks yet"
        }
        " · {travel.in_words(line.setup.travel_minutes)} to packing"
      </p>
    </div>
    <div class="row end">
      if may.has(:log_stops) {
        if line.stop is some(stop) {
          <button
            class="primary"
            aria-label="Log restart on {@name}"
            on.click={@logging = :restart(stop)}
          >
            <Icon name={icons.play}/>"Log restart"
          </button>
        }
        <button aria-label="Log stop on {@name}" on.click={@logging = :stop}>
          <Icon name={icons.pause}/>"Log stop"
        </button>
      }
      if may.has(:log_checks) {
        <button aria-label="Log check on {@name}" on.click={@logging = :check}>
          <Icon name={icons.droplets}/>"Log check"
        </button>
      }
      if may.has(:log_pallets) {
        <button aria-label="Log pallet on {@name}" on.click={@logging = :pallet}>
          <Icon name={icons.package_plus}/>"Log pallet"
        </button>
      }
    </div>
  </header>
  match @logging {
    some(:check) => <CheckDialog line={line} may={may} on.close={@logging = none}/>
    some(:pallet) => <PalletDialog line={line} on.close={@logging = none}/>
    some(:stop) => <StopDialog line={line} may={may} on.close={@logging = none}/>
    some(:restart(stop)) => <RestartDialog
      stop={stop}
      now={line.timeline.now}
      may={may}
      on.close={@logging = none}
    />
    none => {}
  }
}

view WindowControls(window: Window, edit span: Span, edit hours_back: HoursBack) {
  live earlier = HoursBack.of(@hours_back + @span.hours)

  <div class="row window-controls">
    <div>
      <h2>"Timelines"</h2>
      <p class="muted">{times.range(window.from, window.until)}</p>
    </div>
    <div class="segmented end" role="group" aria-label="Time shown">
      for choice in Span.all {
        <button aria-pressed={choice == @span} on.click={@span = choice}>{choice.label}</button>
      }
    </div>
    <div class="segmented">
      <button
        aria-label="Earlier"
        disabled={@earlier is none}
        on.click={@hours_back = @earlier else return}
      >
        <Icon name={icons.chevron_left}/>
      </button>
      <button disabled={@hours_back == 0} on.click={@hours_back = 0}>"Now"</button>
      <button
        aria-label="Later"
        disabled={@hours_back == 0}
        on.click={@hours_back = max(0, @hours_back - @span.hours)}
      >
        <Icon name={icons.chevron_right}/>
      </button>
    </div>
  </div>
}
