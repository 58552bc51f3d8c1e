// The quality board: what's on hold, and how each line is doing.
import icons { Icon }
import widgets/relative_time { RelativeTime }
import /share/status { Status }
import /share/travel
import ../../src/access { Action }
import ../../src/account
import ../../src/board { Board, LineState }
import ./layout { Shell }
import ./log_dialogs { CheckDialog, PalletDialog }

view BoardScreen() at "/" in Shell {
  live me = await Server.account.me()
  live overview = await Server.board.overview()

  <title>"Quality board"</title>
  <h1 class="sr-only">"Quality board"</h1>
  if @overview.lines.is_empty() {
    <FirstSteps may_set_up={@me.may.has(:set_up_lines)}/>
    return
  }
  <Totals overview={@overview}/>
  for line in @overview.lines {
    <article class="card stack line" aria-label={line.setup.name}>
      <LineHeader line={line} may={@me.may}/>
    </article>
  }
}

view FirstSteps(may_set_up: Bool) {
  <div class="empty">
    <Icon name={icons.factory}/>
    <h2>"No line has been set up yet"</h2>
    if may_set_up {
      <p>
        "Add each line, with its moisture limits and its travel time to packing. Then invite the operators and quality staff."
      </p>
      <div class="row">
        <a class="button primary" href="/lines">"Set up the lines"</a>
        <a class="button" href="/people">"Invite people"</a>
      </div>
    } else {
      <p>"Ask quality staff to add one. Then you can log checks and pallets here."</p>
    }
  </div>
}

view Totals(overview: Board) {
  live failing = overview.lines.count(line => line.is_failing)

  <div class="totals">
    <Total label="On hold" status={:on_hold} pallets={overview.on_hold}/>
    <Total label="To recall" status={:to_recall} pallets={overview.to_recall}/>
    <Total label="Clear to ship" status={:clear} pallets={overview.clear}/>
    <div class="total" data-status="on_hold" class.zero={@failing == 0}>
      <strong>"{@failing} of {overview.lines.size}"</strong>
      <span>"Lines failing"</span>
    </div>
  </div>
}

view Total(label: Str, status: Status, pallets: Int) {
  <a
    class="total"
    href="/pallets?status={status.name}"
    data-status={status.name}
    class.zero={pallets == 0}
  >
    <strong>{pallets.with_commas()}</strong>
    <span>{label}</span>
  </a>
}

type Logging = check | pallet

view LineHeader(line: LineState, may: List<Action>) {
  live name = line.setup.name
  var logging: Logging? = none

  <header class="row">
    <div>
      <div class="row">
        <h2>{@name}</h2>
        if line.is_failing {
          <span class="status danger">"Failing"</span>
        } else if line.latest is not none {
          <span class="status success">"Passing"</span>
        }
      </div>
      <p class="muted">
        if line.latest is some(latest) {
          "Last check {latest.moisture}%, " <RelativeTime at={latest.sampled_at} is_past={true}/>
        } else {
          "No checks yet"
        }
        " · {travel.in_words(line.setup.travel_minutes)} to packing"
      </p>
    </div>
    <div class="row end">
      if may.has(:log_checks) {
        <button aria-label="Log check on {@name}" on.click={@logging = :check}>
          <Icon name={icons.droplets}/>"Log check"
        </button>
      }
      if may.has(:log_pallets) {
        <button aria-label="Log pallet on {@name}" on.click={@logging = :pallet}>
          <Icon name={icons.package_plus}/>"Log pallet"
        </button>
      }
    </div>
  </header>
  match @logging {
    some(:check) => <CheckDialog line={line} on.close={@logging = none}/>
    some(:pallet) => <PalletDialog line={line} on.close={@logging = none}/>
    none => {}
  }
}
