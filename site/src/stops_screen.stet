// The log of line stops, where quality staff can void one that was entered by mistake.
import extra/data_table { Column }
import /share/period { Period }
import ../../src/account
import ../../src/lines { ListedLine }
import ../../src/stop_list { ShownStop, Signature }
import ./layout { Shell }
import ./paged_table
import ./stop_dialogs { VoidStopDialog }
import ./times

fn columns_for(all_lines: [ListedLine], may_void: Bool) -> List<Column> {
  line_options = paged_table.line_options(all_lines)
  var columns: List<Column> = [
    data_table.column("number", "Stop", sortable: false, has_data: false),
    data_table.column("line", "Line", sortable: false, options: line_options),
    data_table.column("began", "Stopped"),
    data_table.column("logged", "Logged by", sortable: false, has_data: false),
    data_table.column("restarted", "Ended by", sortable: false, has_data: false),
    data_table.column("note", "Note", sortable: false, cell_class: "wrap"),
  ]

  if may_void { columns.push(data_table.actions_column("Void", width: 72)) }
  columns
}

view StopsScreen(
  edit filter: Text = "",
  edit sort: Text = "",
  edit page: Int = 1,
  edit page_size: Int = 25,
) at "/stops" in Shell {
  live me = await Server.account.me()
  live all_lines = await Server.lines.list()
  live found = await Server.stop_list.list(paged_table.query(@filter, @sort, @page, @page_size))
  live query = paged_table.query(@filter, @sort, @page, @page_size)
  live table = data_table.table(
    @found.page.rows,
    stop => "{stop.number}",
    columns_for(@all_lines, @me.may.has(:void_stops)),
    @query,
    default_sort: "-began",
    server_total: @found.page.total,
    is_loading: @found.page.query != @query,
    on.query: (_, @filter, @sort, @page, @page_size) = value.parts(),
  )
  var voiding: ShownStop? = none

  <title>"Stops"</title>
  <header>
    <h1>"Stops"</h1>
    <div class="row"><data_table.Filter table={@table} field="line"/></div>
  </header>
  <data_table.Table
    table={@table}
    label="Stops"
    empty="No stop has been logged yet. Log one from the board."
  >
    view cell(stop, field) {
      <StopCell stop={stop} field={field} on.void={@voiding = stop}/>
    }
  </data_table.Table>
  <data_table.Footer table={@table}/>
  if @voiding is some(stop) {
    <VoidStopDialog stop={stop} now={@found.now} may={@me.may} on.close={@voiding = none}/>
  }
}

view StopCell(stop: ShownStop, field: Text, on.void) {
  match field {
    "number" => {
      <span>"Stop {stop.number} "</span>
      if stop.voided is not none {
        <span class="badge">"Voided"</span>
      } else if stop.ended is none {
        <span class="badge warning">"No end yet"</span>
      }
    }
    "line" => "{stop.line}"
    "began" => "{times.period(Period { from: stop.began, until: stop.ended })}"
    "logged" => <Signed signature={stop.logged}/>
    "restarted" => if stop.restarted is some(signature) { <Signed signature={signature}/> }
    "note" => {
      "{stop.note}"
      if stop.voided is some(voided) and stop.reason is some(reason) {
        <div class="muted">
          "Voided by {voided.by} on {times.day_and_clock(voided.at)}: {reason}"
        </div>
      }
    }
    else => if stop.voided is none {
      <button class="ghost small" aria-label="Void stop {stop.number}" on.click={on.void()}>
        "Void"
      </button>
    }
  }
}

view Signed(signature: Signature) {
  "{signature.by}" <small class="muted">" {times.day_and_clock(signature.at)}"</small>
}
