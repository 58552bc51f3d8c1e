// The forms that log a stop, end one and void one.
import calls { Seen }
import page
import widgets/dialog
import widgets/toasts
import /share/period { Period }
import ../../src/access { Action }
import ../../src/board { LineState }
import ../../src/rows/stamp { Note, Reason }
import ../../src/stop_list { ShownStop }
import ../../src/stops { StopEntry, StopStanding }
import ./layout { Field }
import ./new_holds
import ./old_time_question
import ./stop_question
import ./times

pub view StopDialog(line: LineState, may: List<Action>, on.close) {
  var form_id = page.uuid()

  fn save(began: Moment?, ended: Moment?, note: Note) {
    (entry, now) = (StopEntry { began, ended, note }, line.timeline.now)
    confirmed = await old_time_question.ask([began, ended], now, may) else return
    placed = await stop_question.save_stop(line.id, began else now, ended, pallets => {
      await Server.stops.log(line.id, entry, confirmed, pallets, @form_id)
    }) else return

    announce("The stop is logged.", placed)
    on.close()
  }

  <dialog.Dialog aria-label="Log a stop" on.close={on.close()}>
    <form key={line.id} on.submit={await save(form)}>
      <h2>"Stop on {line.setup.name}"</h2>
      <Field
        label="Stopped at"
        hint="Leave this blank if it was just now."
        name="began"
        type="datetime-local"
        autofocus
      />
      <Field
        label="Restarted at"
        hint="Leave this blank if the line is still stopped."
        name="ended"
        type="datetime-local"
      />
      <Field label="Note (optional)" name="note" autocomplete="off"/>
      <footer>
        <button type="button" on.click={on.close()}>"Cancel"</button>
        <button class="primary">"Save stop"</button>
      </footer>
    </form>
  </dialog.Dialog>
}

pub view RestartDialog(stop: ShownStop, now: Moment, may: List<Action>, on.close) {
  var form_id = page.uuid()

  fn save(ended: Moment?) {
    confirmed = await old_time_question.ask([ended], now, may) else return
    placed = await stop_question.save_stop(stop.line_id, stop.began, ended, pallets => {
      await Server.stops.restart(stop.number, ended, confirmed, pallets, @form_id)
    }) else return

    announce("The restart is logged.", placed)
    on.close()
  }

  <dialog.Dialog aria-label="Log a restart" on.close={on.close()}>
    <form key={stop.number} on.submit={await save(form)}>
      <hgroup>
        <h2>"Restart of {stop.line}"</h2>
        <p>"It stopped on {times.day_and_clock(stop.began)}."</p>
      </hgroup>
      <Field
        label="Restarted at"
        hint="Leave this blank if it was just now."
        name="ended"
        type="datetime-local"
        autofocus
      />
      <footer>
        <button type="button" on.click={on.close()}>"Cancel"</button>
        <button class="primary">"Save restart"</button>
      </footer>
    </form>
  </dialog.Dialog>
}

// `stop` is as it was when the dialog opened, so the server refuses if it has been ended since.
pub view VoidStopDialog(stop: ShownStop, now: Moment, may: List<Action>, on.close) {
  var form_id = page.uuid()
  var is_replaced = false

  // allow(unchecked-edit): The stop is a copy of what the dialog shows, and no refresh changes it.
  live seen = Seen.of(StopStanding { number: stop.number, ended: stop.ended })

  fn void(reason: Reason) {
    placed = await Server.stops.void(@seen, reason, none, [], [], @form_id)
    announce("Stop {stop.number} is void.", placed)
    on.close()
  }

  fn replace(reason: Reason, began: Moment, ended: Moment?, note: Note) {
    entry = StopEntry { began, ended, note }
    confirmed = await old_time_question.ask([some(began), ended], now, may) else return
    placed = await stop_question.save_stop(stop.line_id, began, ended, pallets => {
      await Server.stops.void(@seen, reason, entry, confirmed, pallets, @form_id)
    }) else return

    announce("Stop {stop.number} is replaced.", placed)
    on.close()
  }

  <dialog.Dialog aria-label="Void a stop" on.close={on.close()}>
    // allow(unchecked-edit): This adds another stop, and the server checks the one that it replaces.
    <form
      key={stop.number}
      on.submit={if @is_replaced { await replace(form) } else { await void(form) }}
    >
      <hgroup>
        <h2>"Void stop {stop.number}?"</h2>
        <p>"{stop.line}, {times.period(Period { from: stop.began, until: stop.ended })}"</p>
      </hgroup>
      <p class="alert warning">
        "The periods that it moved will move back, and may hold more pallets. No hold will be lifted. This can't be undone."
      </p>
      <label>"Reason" <textarea name="reason" rows="2" required autofocus></textarea></label>
      <label>
        <input type="checkbox" checked={edit @is_replaced}/>"Replace it with another stop"
      </label>
      if @is_replaced {
        <Field label="Stopped at" name="began" type="datetime-local" value={stop.began} required/>
        <Field
          label="Restarted at"
          hint="Leave this blank if the line is still stopped."
          name="ended"
          type="datetime-local"
          value={stop.ended}
        />
        <Field label="Note (optional)" name="note" value={stop.note} autocomplete="off"/>
      }
      <footer>
        <button type="button" on.click={on.close()}>"Cancel"</button>
        <button class="danger">
          {if @is_replaced { "Void and replace" } else { "Void stop" }}
        </button>
      </footer>
    </form>
  </dialog.Dialog>
}

fn announce(done: Str, placed: Int) {
  words = "{done} {new_holds.in_words(placed)}"
  if placed == 0 { return toasts.show(words, kind: :success) }
  toasts.show(words, kind: :error, duration: 20s)
}
