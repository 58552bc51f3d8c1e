// One pallet: where it stands, what was checked, and everything that has happened to it.
import calls { Edit }
import editing { Draft }
import form_state
import page
import widgets/dialog
import ../../src/access { Action }
import ../../src/account
import ../../src/corrections { Details }
import ../../src/lines { ListedLine }
import ../../src/pallet_record { Entry }
import ../../src/stock { ShownPallet }
import ./decision_buttons { DecisionButtons }
import ./layout { Field, Shell }
import ./old_time_question
import ./pallet_table { StatusBadge }
import ./stop_question
import ./timeline_chart { Legend, TimelineChart }
import ./times

view PalletScreen(label: Text) at "/pallets/{label}" in Shell {
  live me = await Server.account.me()
  live all_lines = await Server.lines.list()
  live record = await Server.pallet_record.find(label)
  live pallet = @record.pallet
  var is_correcting = false

  <title>{@pallet.label}</title>
  <header>
    <hgroup>
      <h1 class="row">{@pallet.label} <StatusBadge status={@pallet.standing.status}/></h1>
      <p>
        "{@pallet.product} · {@pallet.line} · packed {times.range(@pallet.began, @pallet.ended)}"
      </p>
    </hgroup>
    <div class="row">
      if @me.may.has(:correct_pallets) {
        <button class="ghost" on.click={@is_correcting = true}>"Correct details"</button>
      }
      <DecisionButtons chosen={[@pallet]} may={@me.may} on.done={}/>
    </div>
  </header>
  <Holds pallet={@pallet}/>
  if @pallet.standing.is_unchecked {
    <p class="alert warning">"No passing check covers this pallet yet."</p>
  }
  <div class="card stack">
    <TimelineChart
      timeline={@record.timeline}
      label="Timeline around this pallet"
      marked={@pallet.label}
    />
    <Legend/>
  </div>
  <div class="table-heading"><h2>"History"</h2></div>
  <ol class="list history">
    for entry in @record.history { <HistoryItem entry={entry} all_lines={@all_lines}/> }
  </ol>
  if @is_correcting {
    <CorrectionDialog
      label={@pallet.label}
      details={@record.details}
      all_lines={@all_lines}
      now={@record.timeline.now}
      may={@me.may}
      on.close={@is_correcting = false}
    />
  }
}

view Holds(pallet: ShownPallet) {
  standing = pallet.standing

  if standing.status is not :on_hold | :to_recall { return }
  <div class="alert danger holds">
    <div>
      for failure in pallet.holds {
        <p>
          "Held by " <a href="/failures/{failure}">"failed check {failure}"</a>
          if standing.outside.has(failure) { ", though it's now outside that period" }
          "."
        </p>
      }
      if standing.status is :to_recall { <p>"It had already shipped when it was held."</p> }
    </div>
  </div>
}

view HistoryItem(entry: Entry, all_lines: List<ListedLine>) {
  <li>
    <div>
      <p>
        match entry.change {
          :logged => "Logged by {entry.by}"
          :corrected(was) => {
            line = all_lines.first_where(it => it.id == was.line)?.setup.name else ""
            "Corrected by {entry.by}. It was {was.product}, {line}, {times.range(was.began, was.ended)}"
          }
          :held(failure) => {
            "Held by " <a href="/failures/{failure}">"failed check {failure}"</a>
          }
          :released(failure, reason) => "Released from check {failure} by {entry.by}: {reason}"
          :shipped(note) => "Shipped by {entry.by}{if note.is_blank() { "" } else { ": {note}" }}"
          :scrapped(reason) => "Scrapped by {entry.by}: {reason}"
          :taken_back(reason) => "Taken back into stock by {entry.by}: {reason}"
        }
      </p>
    </div>
    <span class="muted">{times.day_and_clock(entry.at)}</span>
  </li>
}

view CorrectionDialog(
  label: Text,
  details: Details,
  all_lines: List<ListedLine>,
  now: Moment,
  may: List<Action>,
  on.close,
) {
  var form_id = page.uuid()
  var draft = Draft.of(details)

  fn save(change: Edit<Details>) {
    typed = form_state.typed(change)
    changed = [(details.began, typed.began), (details.ended, typed.ended)]
      .filter(((was, at)) => at != was)
      .map(((_, at)) => some(at))

    confirmed = await old_time_question.ask(changed, now, may) else return
    await stop_question.save_pallet(label, typed.line_id, typed.began, typed.ended, none, stop => {
      await Server.corrections.correct_pallet(label, change, confirmed, stop, @form_id)
    }) else return

    on.close()
  }

  <dialog.Dialog aria-label="Correct {label}" on.close={on.close()}>
    <form edits={edit @draft} key={label} on.submit={await save(form)}>
      <hgroup>
        <h2>"Correct {label}"</h2>
        <p>"A correction can put a hold on this pallet, but never lifts one."</p>
      </hgroup>
      <div class="pair">
        <Field label="Product" value={edit @draft.product} required/>
        <label>
          "Line"
          <select value={edit @draft.line_id}>
            for line in all_lines { <option value={line.id}>{line.setup.name}</option> }
          </select>
        </label>
      </div>
      <Field label="Packing began" type="datetime-local" value={edit @draft.began} required/>
      <Field label="Packing ended" type="datetime-local" value={edit @draft.ended} required/>
      <footer>
        <button type="button" on.click={on.close()}>"Cancel"</button>
        <button class="primary">"Save"</button>
      </footer>
    </form>
  </dialog.Dialog>
}
