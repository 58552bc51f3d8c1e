// What the server saves, and the rules that it follows. Rows are held in memory, and each change is
// synced to a log on disk before the reply is sent.
import server/members
import server/saved_state
import server/store
import ./pallet_rules
import ./risk
import ./roles { Role }
import ./rows/check_row { Check, CheckIndexes, CheckNumber }
import ./rows/event_row { Event }
import ./rows/line_row { Line, LineId }
import ./rows/pallet_row { Label, Pallet, PalletIndexes }

// A form shows the message that follows each `where`.
pub type UserName = Text
  where not it.is_blank() and it.char_count() <= 100, "Enter a name of up to 100 characters."

// Everyone who is signed in may see all of these rows.
pub type State {
  // By user id. Show these to others, and not email addresses.
  pub names: store.Table<Text, UserName> = store.Table(),
  pub lines: store.Table<LineId, Line> = store.Table(),
  pub checks: store.Table<CheckNumber, Check, store.InMemory, CheckIndexes> = store.Table(),
  pub pallets: store.Table<Label, Pallet, store.InMemory, PalletIndexes> = store.Table(),
  pub history: store.Table<(Label, Int), Event> = store.Table(),  // by pallet and revision
}

pub State is store.Tables

pub const database = saved_state.Database<State>.new()

// Users sign in with an email address that they've shown is theirs. Their session is in a cookie.
pub const store_options: saved_state.Options = saved_state.Options {
  members: members.Options {
    token_transport: :cookie,
    names: :confirmed_emails,
    // So that an admin who leaves can be removed by another.
    top_role: Role.admin.rank(),
  },
}

pub State is saved_state.Stored {
  keeps_members = true
  keeps_jobs = true
  staff_role = Role.quality.rank()  // The lowest rank for an export that takes `Staff`.

  // This runs after every change, whichever mutation made it. If a rule is broken, nothing is
  // saved. state.tests breaks each one on purpose.
  fn rules(before: State, after: State, edit tx: saved_state.Tx) {
    // A new table won't compile until it's listed here.
    State { names, lines, checks, pallets, history } = after
    role = roles.with_rank(tx.role)

    only_own_name = names.all_changes(before.names, (member_id, _, _) => member_id == tx.user_id)
    tx.guard_rule("an operator can't set someone else's name", only_own_name or role != :operator)

    lines_are_kept =
      lines.all_changes(before.lines, (_, _, line) => { line is not none and role != :operator })

    kept_lines =
      tx.keeps_rule("an operator can't set up a line, and nobody removes one", lines_are_kept)
    proved require kept_lines

    checks_are_kept = checks.all_changes(before.checks, (_, old_row, new_row) => {
      row = new_row else return false
      earlier = old_row else return row.voided is none
      role is :quality and earlier == Check { ..row, voided: none }
    })

    kept_checks =
      tx.keeps_rule("a check never changes, except that quality staff may void it", checks_are_kept)
    proved require kept_checks

    // A passing check with a future time would close a period that should still be open.
    none_is_early = checks.all_new_values(before.checks, it => it.sampled_at, at => at <= tx.now)
      and pallets.all_new_values(before.pallets, it => it.packing.ended, at => at <= tx.now)
    kept_times = tx.keeps_rule("nothing is logged for a time that hasn't come yet", none_is_early)
    proved require kept_times

    is_recorded = pallets.all_changes(before.pallets, (label, old_pallet, new_pallet) => {
      new_pallet is some(pallet)
        and pallet.revision > (old_pallet?.revision else 0)
        and history.has((label, pallet.revision))
    })

    kept_record =
      tx.keeps_rule("a pallet is never removed, and its history has every change", is_recorded)
    proved require kept_record

    history_is_true = history.all_old_rows(before.history, _ => false)
      and history.all_new_values(before.history, it => it.stamp.by, id => id == tx.user_id)
    kept_history =
      tx.keeps_rule("history is never rewritten, or put in someone else's name", history_is_true)
    proved require kept_history

    ships_clear = pallets.all_changes(before.pallets, (_, old_pallet, new_pallet) => {
      new_pallet is not some(pallet) or pallet_rules.ships_only_when_clear(old_pallet, pallet)
    })

    kept_shipping = tx.keeps_rule("a pallet never ships while any hold remains", ships_clear)
    proved require kept_shipping

    holds_stay = pallets.all_changes(before.pallets, (_, old_pallet, new_pallet) => {
      new_pallet is not some(pallet)
        or pallet_rules.only_quality_lifts_holds(old_pallet, pallet, role)
    })

    kept_holds = tx.keeps_rule("only quality staff can lift a hold", holds_stay)
    proved require kept_holds

    moves_rightly = pallets.all_changes(before.pallets, (_, old_pallet, new_pallet) => {
      new_pallet is not some(pallet)
        or pallet_rules.is_moved_by_right_role(old_pallet, pallet, role)
    })

    kept_moves =
      tx.keeps_rule("operators ship, quality staff scrap, and scrapping is final", moves_rightly)
    proved require kept_moves

    none_is_missing = pallets.all_changes(before.pallets, (label, _, pallet) => {
      pallet is not some(saved) or risk.missing_holds_on(after, label, saved).is_empty()
    })
      and checks.all_changes(before.checks, (_, _, row) => {
        row is not some(saved) or risk.missing_holds_near(after, saved).is_empty()
      })

    tx.guard_rule("a failure holds every pallet that overlaps its period", none_is_missing)

    none_is_needless = pallets.all_changes(before.pallets, (_, old_pallet, new_pallet) => {
      pallet = new_pallet else return true
      pallet.holds.all((failure, hold) => {
        hold is not :open
          or old_pallet?.holds.get(failure) == :open
          or (checks.get(failure) is some(row) and risk.is_at_risk(after, row, pallet.packing))
      })
    })

    tx.guard_rule("a failure puts no hold on any other pallet", none_is_needless)
  }
}

// ## Following a reference
// A line, a check or a pallet is never removed, so one that another row names is always there.

pub fn State.line_of(self, id: LineId) -> Line { @lines.get(id) else panic("a line is missing") }

pub fn State.check_of(self, number: CheckNumber) -> Check {
  @checks.get(number) else panic("a check is missing")
}

pub fn State.pallet_of(self, label: Str) -> Pallet {
  @pallets.get(label) else panic("a pallet is missing")
}
