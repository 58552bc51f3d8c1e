// The production lines, with each one's travel time and moisture limits.
import editing { Draft }
import icons { Icon }
import page
import widgets/dialog
import /share/travel
import ../../src/account
import ../../src/lines { ListedLine, Setup }
import ./layout { Field, Shell }

view LinesScreen() at "/lines" in Shell {
  live me = await Server.account.me()
  live all_lines = await Server.lines.list()
  live may_set_up = @me.may.has(:set_up_lines)
  var is_adding = false

  <title>"Lines"</title>
  <header>
    <hgroup>
      <h1>"Lines"</h1>
      <p>
        "A line's limits decide which checks fail, and its travel time decides which pallets they hold."
      </p>
    </hgroup>
    if @may_set_up {
      <button class="primary" on.click={@is_adding = true}>
        <Icon name={icons.plus}/>"Add a line"
      </button>
    }
  </header>
  if @all_lines.is_empty() { <p class="empty">"No line has been set up yet."</p> }
  <ul class="list">
    for listed in @all_lines { <LineItem listed={listed} may_edit={@may_set_up}/> }
  </ul>
  if @is_adding { <NewLineDialog on.close={@is_adding = false}/> }
}

view LineItem(listed: ListedLine, may_edit: Bool) {
  live line = listed.setup
  var is_editing = false

  <li>
    <div>
      <strong>{@line.name}</strong>
      <small>
        "Passes at {@line.limits.describe()} · {travel.in_words(@line.travel_minutes)} to packing"
      </small>
    </div>
    if may_edit {
      <button aria-label="Edit {@line.name}" on.click={@is_editing = true}>"Edit"</button>
    }
    if @is_editing {
      <EditLineDialog listed={listed} on.close={@is_editing = false}/>
    }
  </li>
}

view NewLineDialog(on.close) {
  var form_id = page.uuid()
  var draft = Draft<Setup>.blank()

  <dialog.Dialog aria-label="Add a line" on.close={on.close()}>
    <form
      edits={edit @draft}
      key={0}
      on.submit={
        _ = await Server.lines.add(form, _form_id: @form_id)
        on.close()
      }
    >
      <h2>"Add a line"</h2>
      <LineFields line={edit @draft}/>
      <footer>
        <button type="button" on.click={on.close()}>"Cancel"</button>
        <button class="primary">"Save"</button>
      </footer>
    </form>
  </dialog.Dialog>
}

view EditLineDialog(listed: ListedLine, on.close) {
  var form_id = page.uuid()
  var draft = Draft.of(listed.setup)

  <dialog.Dialog aria-label="Edit a line" on.close={on.close()}>
    <form
      edits={edit @draft}
      key={listed.id}
      on.submit={
        await Server.lines.update(listed.id, form, _form_id: @form_id)
        on.close()
      }
    >
      <h2>"Edit {listed.setup.name}"</h2>
      <LineFields line={edit @draft}/>
      <p class="muted">"Checks that are already logged keep the old limits and travel time."</p>
      <footer>
        <button type="button" on.click={on.close()}>"Cancel"</button>
        <button class="primary">"Save"</button>
      </footer>
    </form>
  </dialog.Dialog>
}

view LineFields(edit line: Draft<Setup>) {
  live travel_hint = match @line.travel_minutes.value() {
    some(minutes) => "Pasta is packed {travel.in_words(minutes)} after it's sampled."
    none => "From the place where pasta is sampled to the packer."
  }

  <Field label="Name" value={edit @line.name} required autofocus/>
  <Field
    label="Travel time (minutes)"
    hint={@travel_hint}
    inputmode="numeric"
    value={edit @line.travel_minutes}
    required
  />
  <div class="pair">
    <Field
      label="Lowest moisture (%)"
      inputmode="decimal"
      value={edit @line.limits.lowest}
      required
    />
    <Field
      label="Highest moisture (%)"
      inputmode="decimal"
      value={edit @line.limits.highest}
      required
    />
  </div>
}
