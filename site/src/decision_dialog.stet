// Asks for a decision's reason, and sends it. The dialog keeps the pallets as they were when it
// opened, so the server refuses if one changes while the person is typing.
import calls { Seen }
import locale
import page
import widgets/dialog
import widgets/toasts
import /share/status { Status }
import ../../src/access { Action }
import ../../src/checks
import ../../src/decisions
import ../../src/stock { ShownPallet }
import ./pallet_table { StatusBadge }
import ./times

pub table Decision | verb: Str   | done: Str    | needs: Action | consequence: Str {
  ship             | "Ship"      | "shipped"    | :ship         | "Only quality staff can undo this."
  release          | "Release"   | "released"   | :release      | "A pallet can ship once none of its holds is left."
  scrap            | "Scrap"     | "scrapped"   | :scrap        | "This can't be undone."
  take_back        | "Take back" | "taken back" | :take_back    | "A pallet goes back into stock with any holds that it has."
}

pub table Decision.suits(self, status: Status) -> Bool {
  :ship      | :clear                 => true
  :release   | :on_hold or :to_recall => true
  :scrap     | :on_hold or :clear     => true
  :take_back | :shipped or :to_recall => true
  _          | _                      => false
}

// A pallet that lost its tick, though the person didn't untick it.
pub data LostTick { label: Text, is_listed: Bool }

fn LostTick.describe(self) -> Text {
  if @is_listed {
    "{@label} lost its tick when this list changed"
  } else {
    "{@label} has left this list since it was ticked"
  }
}

// `left_out` are the chosen pallets that the decision doesn't suit. A release starts with the holds
// of the failures in `focus` ticked, or with all of them if that's none.
pub data Proposal {
  decision: Decision,
  pallets: List<ShownPallet>,
  left_out: List<ShownPallet>,
  dropped: List<LostTick>,
  focus: List<Int>?,
}

pub view DecisionDialog(proposal: Proposal, on.done, on.close) {
  var form_id = page.uuid()
  live decision = proposal.decision
  live subject = match proposal.pallets {
    [only] => only.label
    else => "{proposal.pallets.size} pallets"
  }

  // allow(unchecked-edit): A proposal is a copy of what the dialog shows, and no refresh changes it.
  live seen = Seen.of(proposal.pallets.map(pallet => pallet.standing))

  <dialog.Dialog aria-label="{@decision.verb} {@subject}" on.close={on.close()}>
    <form
      key={@decision.name + " " + proposal.pallets.map(pallet => pallet.label).join(" ")}
      on.submit={
        var still_held = 0
        match @decision {
          :ship => await Server.decisions.ship(@seen, form, _form_id: @form_id)
          :release => still_held = await Server.decisions.release(@seen, form, _form_id: @form_id)
          :scrap => await Server.decisions.scrap(@seen, form, _form_id: @form_id)
          :take_back => await Server.decisions.take_back(@seen, form, _form_id: @form_id)
        }

        announce("{@subject} {@decision.done}", still_held)
        on.done()
      }
    >
      <hgroup>
        <h2>"{@decision.verb} {@subject}?"</h2>
        <p>{@decision.consequence}</p>
      </hgroup>
      <ChosenPallets pallets={proposal.pallets}/>
      <Cautions proposal={proposal}/>
      if @decision is :release { <HoldChoices proposal={proposal}/> }
      if @decision is :ship {
        <label>
          "Delivery or note (optional)" <input name="note" autocomplete="off" autofocus/>
        </label>
      } else {
        <label>"Reason" <textarea name="reason" rows="2" required autofocus></textarea></label>
      }
      <footer>
        <button type="button" on.click={on.close()}>"Cancel"</button>
        <button class={if @decision is :scrap { "danger" } else { "primary" }}>
          "{@decision.verb} {@subject}"
        </button>
      </footer>
    </form>
  </dialog.Dialog>
}

fn announce(done: Str, still_held: Int) {
  match still_held {
    0 => toasts.show("{done}.", kind: :success)
    1 => toasts.show("{done}, but 1 still has a hold.", kind: :warning)
    else => toasts.show("{done}, but {still_held} still have a hold.", kind: :warning)
  }
}

view ChosenPallets(pallets: List<ShownPallet>) {
  <ul class="list chosen">
    for pallet in pallets {
      <li>
        <div><strong>{pallet.label}</strong>" "<span class="muted">{pallet.product}</span></div>
        if pallet.is_held_outside {
          <small class="muted">"outside the period"</small>
        }
        <StatusBadge status={pallet.standing.status}/>
      </li>
    }
  </ul>
}

view Cautions(proposal: Proposal) {
  live reasons = proposal.left_out.map(pallet => "{pallet.label} {pallet.standing.status.phrase}")
    + proposal.dropped.map(it => it.describe())
  live unchecked = proposal.pallets.filter(it => it.standing.is_unchecked).map(it => it.label)
  live clear = proposal.pallets.filter(it => it.standing.status is :clear).map(it => it.label)

  if not @reasons.is_empty() { <p class="alert">"Left out: {@reasons.join("; ")}."</p> }
  if proposal.decision is :ship and not @unchecked.is_empty() {
    <p class="alert warning">
      "No passing check covers {locale.list(@unchecked)} yet. If the next one fails, that may mean a recall."
    </p>
  }
  if proposal.decision is :scrap and not @clear.is_empty() {
    <p class="alert warning">"There's no hold on {locale.list(@clear)}."</p>
  }
}

view HoldChoices(proposal: Proposal) {
  live failures = Set.of(proposal.pallets.flat_map(pallet => pallet.holds)).keys().sorted()
  live readings = Server.checks.find(@failures)

  <fieldset name="failures">
    <legend>"Holds to lift"</legend>
    for i, failure in @failures key failure {
      <label>
        <input
          type="checkbox"
          name="failures"
          value="{failure}"
          checked={proposal.focus?.has(failure) else true}
        />
        "Check {failure}"
        if @readings?.get(i) is some(reading) {
          ": {reading.moisture}% at {times.day_and_clock(reading.sampled_at)}"
        }
      </label>
    }
  </fieldset>
}
