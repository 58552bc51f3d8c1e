// What the server saves, and the rules that it follows. Rows are held in memory, and each change is
// synced to a log on disk before the reply is sent.
import server/members
import server/saved_state
import server/store
import ./danger { holds_are_complete, releases_last_rightly }
import ./hold_rules
import ./history_rules
import ./record_rules
import ./roles { Role }
import ./rows/check_row { Check, CheckIndexes, CheckNumber }
import ./rows/event_row { Event, EventIndexes }
import ./rows/line_row { Line, LineId }
import ./rows/pallet_row { Label, Pallet, PalletIndexes }
import ./rows/stamp { Stamp }
import ./rows/stop_row { Stop, StopNumber, Stops }
import ./stop_rules
import ./stopped { are_apart }

// A form shows the message that follows each `where`.
pub type UserName = Text
  where not it.is_blank() and it.char_count() <= 100, "Enter a name of up to 100 characters."

// Everyone who is signed in may see all of these rows.
pub type State {
  // By user id. Show these to others, and not email addresses.
  pub names: store.Table<Text, UserName> = store.Table(),
  pub lines: store.Table<LineId, Line> = store.Table(),
  pub checks: store.Table<CheckNumber, Check, store.InMemory, CheckIndexes> = store.Table(),
  pub pallets: store.Table<Label, Pallet, store.InMemory, PalletIndexes> = store.Table(),
  // By pallet and revision.
  pub history: store.Table<(Label, Int), Event, store.InMemory, EventIndexes> = store.Table(),
  pub stops: Stops = store.Table(),
}

pub State is store.Tables

pub const database = saved_state.Database<State>.new()

// Users sign in with an email address that they've shown is theirs. Their session is in a cookie.
pub const store_options: saved_state.Options = saved_state.Options {
  members: members.Options {
    token_transport: :cookie,
    names: :confirmed_emails,
    // So that an admin who leaves can be removed by another.
    top_role: Role.admin.rank(),
  },
}

pub State is saved_state.Stored {
  keeps_members = true
  keeps_jobs = true
  staff_role = Role.quality.rank()  // The lowest rank for an export that takes `Staff`.

  // This runs after every change, whichever mutation made it. If a rule is broken, nothing is
  // saved. Those with `keeps_rule` are also proved. state.tests breaks each one on purpose.
  fn rules(before: State, after: State, edit tx: saved_state.Tx) {
    // A new table won't compile until it's listed here.
    State { names: _, lines: _, checks: _, pallets: _, history: _, stops: _ } = after
    role = roles.with_rank(tx.role)
    stamp = Stamp { by: tx.user_id, at: tx.now }

    ships_clear = tx.keeps_rule(
      "a pallet never ships while any hold remains",
      hold_rules.ships_only_when_clear(before, after),
    )
    proved require ships_clear

    holds_stay = tx.keeps_rule(
      "only quality staff can lift a hold",
      role is :quality or hold_rules.lifts_no_hold(before, after),
    )
    proved require holds_stay

    moves_rightly = tx.keeps_rule(
      "operators ship, quality staff scrap, and scrapping is final",
      hold_rules.moves_suit_role(before, after, role),
    )
    proved require moves_rightly

    // `invariants` checks that no two stops overlap, and that a failure holds every pallet that
    // overlaps its period, and holds a released one again if more of it comes inside, but only near
    // what changed. This proves those rules of all the rows, without that check.
    if not tx.skips_proof {
      proved require if are_apart(before.stops) { are_apart(after.stops) }
      proved require if are_apart(before.stops) and holds_are_complete(before) {
        holds_are_complete(after)
      }

      proved require if are_apart(before.stops) { releases_last_rightly(before, after) }
    }

    holds_no_other = tx.keeps_rule(
      "a failure puts no hold on any other pallet",
      hold_rules.no_new_hold_is_needless(before, after),
    )
    proved require holds_no_other

    releases_rightly = tx.keeps_rule(
      "a release is saved as made outside the period just if it was",
      hold_rules.releases_say_if_outside(before, after),
    )
    proved require releases_rightly

    logs_rightly = tx.keeps_rule(
      "only operators log pallets, and an admin changes no check or pallet",
      record_rules.logging_suits_role(before, after, role),
    )
    proved require logs_rightly

    checks_match = tx.keeps_rule(
      "a new check has its line's limits and travel time",
      record_rules.new_checks_match_their_lines(before, after),
    )
    proved require checks_match

    checks_are_stamped = tx.keeps_rule(
      "a check says who logged or voided it, and when",
      record_rules.checks_are_stamped(before, after, stamp),
    )
    proved require checks_are_stamped

    checks_stay = tx.keeps_rule(
      "a check never changes, except that quality staff may void it",
      record_rules.checks_stay(before, after, role),
    )
    proved require checks_stay

    stops_stay = tx.keeps_rule(
      "a stop is never deleted, and is only ended once or voided once",
      stop_rules.stops_stay(before, after),
    )
    proved require stops_stay

    stops_suit_role = tx.keeps_rule(
      "only quality staff void a stop, and an admin changes none",
      stop_rules.stops_suit_role(before, after, role),
    )
    proved require stops_suit_role

    stops_are_stamped = tx.keeps_rule(
      "a stop says who logged, ended or voided it, and when",
      stop_rules.stops_are_stamped(before, after, stamp),
    )
    proved require stops_are_stamped

    stops_lift_nothing = tx.keeps_rule(
      "nothing that's done to a stop lifts a hold",
      stop_rules.no_stop_changes(before, after) or hold_rules.lifts_no_hold(before, after),
    )
    proved require stops_lift_nothing

    none_is_early = tx.keeps_rule(
      "nothing is logged for a time that hasn't come yet",
      record_rules.none_is_later_than(before, after, tx.now),
    )
    proved require none_is_early

    is_recorded = tx.keeps_rule(
      "a pallet is never removed, and its history has every change",
      record_rules.history_is_complete(before, after),
    )
    proved require is_recorded

    is_true = tx.keeps_rule(
      "history is never rewritten, or put in someone else's name",
      record_rules.history_only_grows(before, after, stamp),
    )
    proved require is_true

    none_is_made_up = tx.keeps_rule(
      "each new entry in a pallet's history describes what happened to it",
      history_rules.entries_are_true(before, after),
    )
    proved require none_is_made_up

    none_is_left_out = tx.keeps_rule(
      "each thing that happens to a pallet has an entry of its own",
      history_rules.each_change_has_an_entry(before, after),
    )
    proved require none_is_left_out

    lines_stay = tx.keeps_rule(
      "an operator can't set up a line, and nobody removes one",
      record_rules.lines_stay(before, after, role),
    )
    proved require lines_stay

    tx.guard_rule(
      "an operator can't set someone else's name",
      role is not :operator
        or after.names.all_changes(before.names, (id, _, _) => id == tx.user_id),
    )
  }

  // This runs after every change too. A start runs it with an empty `before`, unless the release
  // that saved the rows had these same invariants. So the proof above never begins from rows in
  // which a hold is missing, or two stops overlap.
  fn invariants(before: State, after: State, edit checks: saved_state.Checks) {
    none_overlaps = if before.stops.size() == 0 {
      stop_rules.all_are_apart(after)
    } else {
      stop_rules.none_overlaps(before, after)
    }

    checks.guard_rule("no two stops on a line overlap", none_overlaps)
    proved require if are_apart(before.stops) and none_overlaps and checks.have_passed() {
      are_apart(after.stops)
    }

    if not none_overlaps { return }  // The periods would mean nothing.

    are_held = if before.pallets.size() == 0 {
      hold_rules.all_pallets_are_held(after)
    } else {
      hold_rules.no_hold_is_missing(before, after)
    }

    checks.guard_rule("a failure holds every pallet that overlaps its period", are_held)
    proved require if are_apart(before.stops)
        and holds_are_complete(before)
        and are_held
        and checks.have_passed() {
      holds_are_complete(after)
    }
  }
}

// ## Following a reference
// A line, a check, a stop or a pallet is never removed, so one that another row names is always
// there.

pub fn State.line_of(self, id: LineId) -> Line { @lines.get(id) else panic("a line is missing") }

pub fn State.check_of(self, number: CheckNumber) -> Check {
  @checks.get(number) else panic("a check is missing")
}

pub fn State.stop_of(self, number: StopNumber) -> Stop {
  @stops.get(number) else panic("a stop is missing")
}

pub fn State.pallet_of(self, label: Str) -> Pallet {
  @pallets.get(label) else panic("a pallet is missing")
}
