// The forms that log a stop, end one and void one.
import calls { CallError, Seen }
import locale
import page
import widgets/dialog
import widgets/toasts
import /share/period { Period }
import ../../src/access { Action }
import ../../src/board { LineState }
import ../../src/rows/stamp { Note, Reason }
import ../../src/stop_list { ShownStop }
import ../../src/stops { StopEntry, StopStanding }
import ./layout { Field }
import ./old_time_question
import ./times

pub view StopDialog(line: LineState, may: List<Action>, on.close) {
  var form_id = page.uuid()

  fn save(began: Moment?, ended: Moment?, note: Note) {
    (entry, now) = (StopEntry { began, ended, note }, line.timeline.now)
    confirmed =
      await old_time_question.ask([began, ended].filter_map(at => at), now, may) else return
    placed = await Server.stops.log(line.id, entry, confirmed, [], @form_id) catch e {
      pallets = await ask_about_pallets(e, line.id, began else now, ended) else return
      await Server.stops.log(line.id, entry, confirmed, pallets, @form_id)
    }

    announce("The stop is logged.", placed)
    on.close()
  }

  <dialog.Dialog aria-label="Log a stop" on.close={on.close()}>
    <form key={line.id} on.submit={await save(form)}>
      <h2>"Stop on {line.setup.name}"</h2>
      <Field
        label="Stopped at"
        hint="Leave this blank if it was just now."
        name="began"
        type="datetime-local"
        autofocus
      />
      <Field
        label="Restarted at"
        hint="Leave this blank if the line is still stopped."
        name="ended"
        type="datetime-local"
      />
      <Field label="Note (optional)" name="note" autocomplete="off"/>
      <footer>
        <button type="button" on.click={on.close()}>"Cancel"</button>
        <button class="primary">"Save stop"</button>
      </footer>
    </form>
  </dialog.Dialog>
}

pub view RestartDialog(stop: ShownStop, now: Moment, may: List<Action>, on.close) {
  var form_id = page.uuid()

  fn save(ended: Moment?) {
    confirmed = await old_time_question.ask([ended].filter_map(at => at), now, may) else return
    placed = await Server.stops.restart(stop.number, ended, confirmed, [], @form_id) catch e {
      pallets = await ask_about_pallets(e, stop.line_id, stop.began, ended) else return
      await Server.stops.restart(stop.number, ended, confirmed, pallets, @form_id)
    }

    announce("The restart is logged.", placed)
    on.close()
  }

  <dialog.Dialog aria-label="Log a restart" on.close={on.close()}>
    <form key={stop.number} on.submit={await save(form)}>
      <hgroup>
        <h2>"Restart of {stop.line}"</h2>
        <p>"It stopped on {times.day_and_clock(stop.began)}."</p>
      </hgroup>
      <Field
        label="Restarted at"
        hint="Leave this blank if it was just now."
        name="ended"
        type="datetime-local"
        autofocus
      />
      <footer>
        <button type="button" on.click={on.close()}>"Cancel"</button>
        <button class="primary">"Save restart"</button>
      </footer>
    </form>
  </dialog.Dialog>
}

// `stop` is as it was when the dialog opened, so the server refuses if it has been ended since.
pub view VoidStopDialog(stop: ShownStop, now: Moment, may: List<Action>, on.close) {
  var form_id = page.uuid()
  var is_replaced = false

  // allow(unchecked-edit): The stop is a copy of what the dialog shows, and no refresh changes it.
  live seen = Seen.of(StopStanding { number: stop.number, ended: stop.ended })

  fn void(reason: Reason) {
    placed = await Server.stops.void(@seen, reason, none, [], [], @form_id)
    announce("Stop {stop.number} is void.", placed)
    on.close()
  }

  fn replace(reason: Reason, began: Moment, ended: Moment?, note: Note) {
    entry = StopEntry { began, ended, note }
    confirmed =
      await old_time_question.ask([some(began), ended].filter_map(at => at), now, may) else return
    placed = await Server.stops.void(@seen, reason, entry, confirmed, [], @form_id) catch e {
      pallets = await ask_about_pallets(e, stop.line_id, began, ended) else return
      await Server.stops.void(@seen, reason, entry, confirmed, pallets, @form_id)
    }

    announce("Stop {stop.number} is replaced.", placed)
    on.close()
  }

  <dialog.Dialog aria-label="Void a stop" on.close={on.close()}>
    // allow(unchecked-edit): This adds another stop, and the server checks the one that it replaces.
    <form
      key={stop.number}
      on.submit={if @is_replaced { await replace(form) } else { await void(form) }}
    >
      <hgroup>
        <h2>"Void stop {stop.number}?"</h2>
        <p>"{stop.line}, {times.period(Period { from: stop.began, until: stop.ended })}"</p>
      </hgroup>
      <p class="alert warning">
        "The periods that it moved will move back, and may hold more pallets. No hold will be lifted. This can't be undone."
      </p>
      <label>"Reason" <textarea name="reason" rows="2" required autofocus></textarea></label>
      <label>
        <input type="checkbox" checked={edit @is_replaced}/>"Replace it with another stop"
      </label>
      if @is_replaced {
        <Field label="Stopped at" name="began" type="datetime-local" value={stop.began} required/>
        <Field
          label="Restarted at"
          hint="Leave this blank if the line is still stopped."
          name="ended"
          type="datetime-local"
          value={stop.ended}
        />
        <Field label="Note (optional)" name="note" value={stop.note} autocomplete="off"/>
      }
      <footer>
        <button type="button" on.click={on.close()}>"Cancel"</button>
        <button class="danger">
          {if @is_replaced { "Void and replace" } else { "Void stop" }}
        </button>
      </footer>
    </form>
  </dialog.Dialog>
}

// If a stop was refused for the pallets within it, names them, and returns them unless the person
// cancels. Any other refusal is passed on.
fn ask_about_pallets(refusal: CallError, line: Int, began: Moment, ended: Moment?) -> List<Text>? {
  if refusal.code != "pallets_within" { fail refusal }
  labels = await Server.stops.pallets_within(line, began, ended)
  if labels.is_empty() { return labels }  // They've been corrected since.

  verb = if labels.size == 1 { "was" } else { "were" }
  is_confirmed = await dialog.confirm(
    "Was the line really stopped?",
    detail: "{locale.list(labels)} {verb} packed wholly within this stop. That usually means a forgotten restart.",
    accept: "Confirm and save",
  )

  if is_confirmed { labels } else { none }
}

fn announce(done: Str, placed: Int) {
  words = "{done} That placed {placed.with_noun("new hold", "new holds")}."
  if placed == 0 { return toasts.show(words, kind: :success) }
  toasts.show(words, kind: :error, duration: 20s)
}
