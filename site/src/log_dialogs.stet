// The two forms that an operator fills in all day.
import browser
import page
import widgets/dialog
import widgets/toasts
import /share/moisture { Moisture }
import /share/pallet_label { TypedLabel }
import ../../src/access { Action }
import ../../src/board { LineState }
import ../../src/checks { LoggedCheck }
import ../../src/pallets { LoggedPallet }
import ../../src/rows/pallet_row { Product }
import ../../src/rows/stamp { Note }
import ./layout { Field }
import ./new_holds
import ./old_time_question
import ./stop_question

pub view CheckDialog(line: LineState, may: List<Action>, on.close) {
  var form_id = page.uuid()
  var reading: Moisture? = none
  live limits = line.setup.limits
  live will_fail = @reading is some(moisture) and not @limits.allow(moisture)

  fn save(moisture: Moisture, sampled_at: Moment?, note: Note) {
    confirmed = await old_time_question.ask([sampled_at], line.timeline.now, may) else return
    announce_check(
      await Server.checks.log(line.id, moisture, sampled_at, note, confirmed, @form_id)
    )
    on.close()
  }

  <dialog.Dialog aria-label="Log a check" on.close={on.close()}>
    <form key={line.id} on.submit={await save(form)}>
      <h2>"Moisture check on {line.setup.name}"</h2>
      <Field
        label="Moisture (%)"
        hint="Passes at {@limits.describe()}."
        name="moisture"
        class="reading-field"
        inputmode="decimal"
        autocomplete="off"
        required
        autofocus
        value={edit @reading}
      />
      if @will_fail {
        <p class="alert danger" role="status">
          "This reading fails, and will hold the pallets at risk."
        </p>
      }
      <Field
        label="Sampled at"
        hint="Leave this blank if it was just now."
        name="sampled_at"
        type="datetime-local"
      />
      <Field label="Note (optional)" name="note" autocomplete="off"/>
      <footer>
        <button type="button" on.click={on.close()}>"Cancel"</button>
        <button class="primary">"Save check"</button>
      </footer>
    </form>
  </dialog.Dialog>
}

fn announce_check(logged: LoggedCheck) {
  if logged.passed and logged.new_holds > 0 {
    placed = new_holds.in_words(logged.new_holds)
    return toasts.show(
      "Check {logged.number} passed, but its travel time widened a failure's period. {placed}",
      kind: :error,
      duration: 20s,
    )
  }

  if logged.is_in_stop {
    return toasts.show(
      "Check {logged.number} passed, but was sampled in a stop. It ends no period, and covers no pallet.",
      kind: :warning,
      duration: 20s,
    )
  }

  if logged.passed {
    return toasts.show("Check {logged.number} passed.", kind: :success)
  }

  holds = match logged.new_holds {
    0 => "No pallet at risk has been logged yet"
    else => "It holds {logged.new_holds.with_noun("pallet", "pallets")} so far"
  }

  toasts.show("Check {logged.number} failed. {holds}.", kind: :error, duration: 20s)
}

pub view PalletDialog(line: LineState, on.close) {
  var form_id = page.uuid()

  // This is kept as it was. If someone else logs the same pallet meanwhile, the label is then
  // refused, and doesn't move on to the next one unnoticed.
  var next = line.next_pallet

  // This lasts until the entry is changed, so that trying again after a lost reply is the same
  // call, and says whether the pallet is held. The other forms ask afresh each time that they're
  // saved.
  var confirmed_stop: Int? = none

  fn save(label: TypedLabel, product: Product, began: Moment, ended: Moment?) {
    named = pallet_label.normalized(label)
    logged = await stop_question.save_pallet(
      named,
      line.id,
      began,
      ended,
      @confirmed_stop,
      stop => {
        @confirmed_stop = stop
        await Server.pallets.log(line.id, label, product, began, ended, stop, @form_id)
      },
    ) else return

    announce_pallet(logged)
    on.close()
  }

  <dialog.Dialog aria-label="Log a pallet" on.close={on.close()}>
    // allow(unchecked-edit): This only adds a pallet, and its defaults are suggestions.
    <form key={line.id} on.input={@confirmed_stop = none} on.submit={await save(form)}>
      <h2>"Pallet from {line.setup.name}"</h2>
      <div class="pair">
        // The suggestion starts out selected, so that a scanned label replaces it.
        <Field
          label="Label"
          name="label"
          value={@next.label}
          autocomplete="off"
          required
          autofocus
          on.mount={
            await next_draw()  // The field is empty until then.
            element.select()
          }
        />
        <Field label="Product" name="product" value={@next.product} required/>
      </div>
      <Field label="Packing began" name="began" type="datetime-local" value={@next.began} required/>
      <Field
        label="Packing ended"
        hint="Leave this blank if it was just now."
        name="ended"
        type="datetime-local"
      />
      <footer>
        <button type="button" on.click={on.close()}>"Cancel"</button>
        <button class="primary">"Save pallet"</button>
      </footer>
    </form>
  </dialog.Dialog>
}

// A hold stays on the screen until it's dismissed, since someone has to move the pallet.
fn announce_pallet(logged: LoggedPallet) {
  if logged.is_held {
    toasts.show("{logged.label} is on hold. Set it aside.", kind: :error, duration: 0s)
  } else {
    toasts.show("{logged.label} is logged, and is clear.", kind: :success)
  }
}
