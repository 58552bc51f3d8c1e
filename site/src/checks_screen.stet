// The log of moisture checks, where quality staff can void one that was entered by mistake.
import locale
import page
import extra/data_table { Column }
import widgets/dialog
import widgets/toasts
import ../../src/account
import ../../src/checks
import ../../src/corrections
import ../../src/lines { ListedLine }
import ../../src/readings { Reading }
import ./layout { Shell }
import ./new_holds
import ./paged_table
import ./times

fn columns_for(all_lines: [ListedLine], may_void: Bool) -> List<Column> {
  line_options = paged_table.line_options(all_lines)
  var columns: List<Column> = [
    data_table.column("number", "Check", sortable: false, has_data: false),
    data_table.column("verdict", "Result", sortable: false, filter: true, cell_class: "card-top"),
    data_table.column("moisture", "Moisture", sortable: false),
    data_table.column("line", "Line", sortable: false, options: line_options),
    data_table.column("sampled_at", "Sampled"),
    data_table.column("logged_by", "Logged by", sortable: false),
    data_table.column("note", "Note", sortable: false, cell_class: "wrap"),
  ]

  if may_void { columns.push(data_table.actions_column("Void", width: 72)) }
  columns
}

view ChecksScreen(
  edit filter: Text = "",
  edit sort: Text = "",
  edit page: Int = 1,
  edit page_size: Int = 25,
) at "/checks" in Shell {
  live me = await Server.account.me()
  live all_lines = await Server.lines.list()
  live found = await Server.checks.list(paged_table.query(@filter, @sort, @page, @page_size))
  live query = paged_table.query(@filter, @sort, @page, @page_size)
  live table = data_table.table(
    @found.rows,
    reading => "{reading.number}",
    columns_for(@all_lines, @me.may.has(:void_checks)),
    @query,
    default_sort: "-sampled_at",
    server_total: @found.total,
    is_loading: @found.query != @query,
    on.query: (_, @filter, @sort, @page, @page_size) = value.parts(),
  )
  var voiding: Reading? = none

  <title>"Checks"</title>
  <header>
    <h1>"Checks"</h1>
    <div class="row">
      <data_table.Filter table={@table} field="line"/>
      <data_table.Filter table={@table} field="verdict"/>
    </div>
  </header>
  <data_table.Table
    table={@table}
    label="Checks"
    empty="No check has been logged yet. Log one from the board."
  >
    view cell(reading, field) {
      <CheckCell reading={reading} field={field} on.void={@voiding = reading}/>
    }
  </data_table.Table>
  <data_table.Footer table={@table}/>
  if @voiding is some(reading) {
    <VoidDialog reading={reading} on.close={@voiding = none}/>
  }
}

view CheckCell(reading: Reading, field: Text, on.void) {
  match field {
    "number" => if reading.limits.allow(reading.moisture) {
      "Check {reading.number}"
    } else {
      <a href="/failures/{reading.number}">"Check {reading.number}"</a>
    }
    "verdict" => match reading.verdict {
      :passed if reading.is_in_stop => {
        <span class="badge">"Passed"</span><small class="muted">" sampled in a stop"</small>
      }
      :passed => <span class="badge success">"Passed"</span>
      :failed => <span class="badge pallet-status" data-status="on_hold">"Failed"</span>
      :voided => <span class="badge">"Voided"</span>
    }
    "moisture" => <span tabindex="0" data-tip="Passes at {reading.limits.describe()}">
      "{reading.moisture}%"
    </span>
    "line" => "{reading.line}"
    "sampled_at" => "{times.day_and_clock(reading.sampled_at)}"
    "logged_by" => {
      "{reading.logged_by}"
      late = reading.logged_at - reading.sampled_at
      if late >= 30m {
        <small class="muted">" {locale.duration(late.round_down(1m))} later"</small>
      }
    }
    "note" => {
      "{reading.note}"
      if reading.voided is some(voided) {
        <div class="muted">"Voided by {voided.by}: {voided.reason}"</div>
      }
    }
    else => if reading.voided is none {
      <button class="ghost small" aria-label="Void check {reading.number}" on.click={on.void()}>
        "Void"
      </button>
    }
  }
}

view VoidDialog(reading: Reading, on.close) {
  var form_id = page.uuid()

  <dialog.Dialog aria-label="Void a check" on.close={on.close()}>
    <form
      key={reading.number}
      on.submit={
        placed = await Server.corrections.void_check(reading.number, form, _form_id: @form_id)
        toasts.show("Check {reading.number} is void. {new_holds.in_words(placed)}")
        on.close()
      }
    >
      <hgroup>
        <h2>"Void check {reading.number}?"</h2>
        <p>"{reading.moisture}% on {reading.line}, {times.day_and_clock(reading.sampled_at)}"</p>
      </hgroup>
      <p class="alert warning">
        if reading.is_in_stop {
          "It was sampled in a stop, so it bounds no period now."
        } else if reading.verdict is :passed {
          "A period that began or ended at this check will widen, and may hold more pallets."
        } else {
          "It will hold no more pallets. Those that it already holds will still need releasing."
        }
        " This can't be undone."
      </p>
      <label>"Reason" <textarea name="reason" rows="2" required autofocus></textarea></label>
      <footer>
        <button type="button" on.click={on.close()}>"Cancel"</button>
        <button class="danger">"Void check"</button>
      </footer>
    </form>
  </dialog.Dialog>
}
