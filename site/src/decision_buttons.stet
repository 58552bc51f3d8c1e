// A button for each decision that this person may make about the chosen pallets.
import extra/data_table
import ../../src/access { Action }
import ../../src/stock { ShownPallet }
import ./decision_dialog { Decision, DecisionDialog, LostTick, Proposal }

pub fn can_decide(may: [Action]) -> Bool { Decision.all.any(decision => may.has(decision.needs)) }

pub view DecisionButtons(
  chosen: List<ShownPallet>,
  may: List<Action>,
  focus: List<Int>? = none,
  dropped: List<LostTick> = [],
  on.done,
) {
  var proposal: Proposal? = none

  for decision in Decision.all if may.has(decision.needs) {
    pallets = chosen.filter(pallet => decision.suits(pallet.standing.status))
    if pallets.is_empty() { continue }
    left_out = chosen.filter(pallet => not decision.suits(pallet.standing.status))
    <button
      class.primary={decision is :ship | :release}
      on.click={@proposal = Proposal { decision, pallets, left_out, dropped, focus }}
    >
      {decision.verb}
      if chosen.size > 1 { " {pallets.size}" }
    </button>
  }
  if @proposal is some(proposal) {
    <DecisionDialog
      proposal={proposal}
      on.close={@proposal = none}
      on.done={
        on.done()
        @proposal = none
      }
    />
  }
}

// The same buttons, for the pallets that are ticked in a table.
pub view SelectionBar(
  table: data_table.table<ShownPallet>,
  may: List<Action>,
  focus: List<Int>? = none,
) {
  live chosen = table.selected_rows()
  live listed = Set.of(table.records.map(pallet => pallet.label))
  live narrowing = (table.shown_query.search, table.shown_query.filter)

  // The table forgets a tick when its row leaves the list, and all of them when the search or the
  // filter changes. The next decision names those pallets, unless they've been ticked again.
  var ticked: List<Text> = []
  var ticked_under = @narrowing
  var dropped: List<Text> = []

  task notice_dropped_ticks {
    restart on table.selected

    forgotten = @ticked.filter(label => @narrowing != @ticked_under or not @listed.has(label))
    (@ticked, @ticked_under) = (table.selected.keys(), @narrowing)
    @dropped = (@dropped + forgotten).filter(label => not table.selected.has(label))
  }

  fn start_afresh() {
    (@ticked, @dropped) = ([], [])
    table.clear_selection()
  }

  if not can_decide(may) { return }
  <div class="row end selection" class.floating={not @chosen.is_empty()}>
    <span class="muted">
      if not @chosen.is_empty()
          and may.has(:ship)
          and not @chosen.any(it => it.standing.status is :clear) {
        "Only clear pallets can ship."
      } else if not @chosen.is_empty() {
        "{@chosen.size} ticked"
      } else if may.has(:ship) {
        "Tick clear pallets to ship them."
      } else {
        "Tick pallets to release or scrap them."
      }
    </span>
    <DecisionButtons
      chosen={@chosen}
      may={may}
      focus={focus}
      dropped={@dropped.map(label => LostTick { label, is_listed: @listed.has(label) })}
      on.done={start_afresh()}
    />
  </div>
}
