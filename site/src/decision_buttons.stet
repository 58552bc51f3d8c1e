// A button for each decision that this person may make about the chosen pallets.
import ../../src/access { Action }
import ../../src/stock { ShownPallet }
import ./decision_dialog { Decision, DecisionDialog, Proposal }

pub fn can_decide(may: [Action]) -> Bool { Decision.all.any(decision => may.has(decision.needs)) }

pub view DecisionButtons(
  chosen: List<ShownPallet>,
  may: List<Action>,
  focus: List<Int>? = none,
  dropped: List<Text> = [],
  on.done,
) {
  var proposal: Proposal? = none

  for decision in Decision.all if may.has(decision.needs) {
    pallets = chosen.filter(pallet => decision.suits(pallet.standing.status))
    if pallets.is_empty() { continue }
    left_out = chosen.filter(pallet => not decision.suits(pallet.standing.status))
    <button
      class.primary={decision is :ship | :release}
      on.click={@proposal = Proposal { decision, pallets, left_out, dropped, focus }}
    >
      {decision.verb}
      if chosen.size > 1 { " {pallets.size}" }
    </button>
  }
  if @proposal is some(proposal) {
    <DecisionDialog
      proposal={proposal}
      on.close={@proposal = none}
      on.done={
        on.done()
        @proposal = none
      }
    />
  }
}

// The same buttons, for the pallets that are ticked in a table.
pub view SelectionBar(
  chosen: List<ShownPallet>,
  may: List<Action>,
  focus: List<Int>? = none,
  dropped: List<Text> = [],
  on.done,
) {
  if not can_decide(may) { return }
  <div class="row end selection" class.floating={not chosen.is_empty()}>
    <span class="muted">
      if not chosen.is_empty()
          and may.has(:ship)
          and not chosen.any(it => it.standing.status is :clear) {
        "Only clear pallets can ship."
      } else if not chosen.is_empty() {
        "{chosen.size} ticked"
      } else if may.has(:ship) {
        "Tick clear pallets to ship them."
      } else {
        "Tick pallets to release or scrap them."
      }
    </span>
    <DecisionButtons chosen={chosen} may={may} focus={focus} dropped={dropped} on.done={on.done()}/>
  </div>
}
