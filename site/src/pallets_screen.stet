// Every pallet, by its status.
import extra/data_table
import widgets/tabs
import /share/status { Status }
import ../../src/account
import ../../src/lines
import ../../src/stock { Count }
import ./decision_buttons { SelectionBar }
import ./layout { Shell }
import ./paged_table
import ./pallet_table { PalletCell }

view PalletsScreen(
  edit status: Status? = none,
  edit search: Text = "",
  edit filter: Text = "",
  edit sort: Text = "",
  edit page: Int = 1,
  edit page_size: Int = 25,
) at "/pallets" in Shell {
  live me = await Server.account.me()
  live all_lines = await Server.lines.list()
  live counts = await Server.stock.counts()
  live found =
    await Server.stock.list(@status, paged_table.query(@filter, @sort, @page, @page_size, @search))

  live query = paged_table.query(@filter, @sort, @page, @page_size, @search)
  live columns = pallet_table.columns(paged_table.line_options(@all_lines))
  live table = data_table.table(
    @found.rows,
    pallet => pallet.label,
    @columns,
    @query,
    default_sort: "-ended",
    selectable: decision_buttons.can_decide(@me.may),
    server_total: @found.total,
    is_loading: @found.query != @query,
    on.query: (@search, @filter, @sort, @page, @page_size) = value.parts(),
  )

  <title>"Pallets"</title>
  <h1>"Pallets"</h1>
  <StatusTabs
    counts={@counts}
    selected={@status}
    on.select={
      @status = value
      @page = 1
    }
  />
  <tabs.Panel id="statuses" class="stack">
    <div class="row">
      <data_table.Search table={@table} label="Label or product"/>
      <data_table.Filter table={@table} field="line"/>
      <SelectionBar table={@table} may={@me.may}/>
    </div>
    <data_table.Table
      table={@table}
      label="Pallets"
      empty="There are no pallets here."
      cell={PalletCell}
    />
    <data_table.Footer table={@table}/>
  </tabs.Panel>
}

view StatusTabs(counts: List<Count>, selected: Status?, on.select: Status?) {
  live choices: List<Status?> = [none] + counts.map(it => some(it.status))

  <tabs.Tabs
    id="statuses"
    aria-label="Status"
    items={@choices}
    selected={selected}
    on.select={on.select(value)}
  >
    view label(choice) {
      total = counts.filter(it => choice is none or choice == it.status).sum(it => it.pallets)
      "{choice?.label else "All"} "
      <span class="muted">{total.with_commas()}</span>
    }
  </tabs.Tabs>
}
