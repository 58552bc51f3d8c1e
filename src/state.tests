// These tests break each rule in `State.rules` on purpose. The mutations never do, so nothing else
// would notice if a rule were weakened or removed.
import /share/moisture { Limits }
import ./rows/stamp { Stamp }

const noon = Moment.epoch() + 12h
const limits = Limits { lowest: 11.00, highest: 12.50 }

fn sample_state() -> State {
  var sample = State {}
  sample.lines.insert(1, Line { name: "Penne", travel_minutes: 120, limits })
  sample.checks.insert(1, failed_check())
  sample
}

fn failed_check() -> Check {
  Check {
    line: 1,
    sampled_at: noon - 3h,
    moisture: 13.00,
    note: "",
    limits,
    travel_minutes: 120,
    logged: Stamp { by: "olga", at: noon - 3h },
  }
}

// Returns the name of the rule that Ann would break by this edit, or none if it's allowed.
fn broken_rule(role: Role, make_edit: fn(edit State)) -> Text? {
  before = sample_state()
  var after = copy before, tx = saved_state.fake_tx("ann", noon, role.rank())
  make_edit(edit after)
  saved_state.run_rules(before, after, edit tx)
  tx.broken_rule.map(rule => Text(rule.text()))
}

fn is_allowed(role: Role, make_edit: fn(edit State)) -> Bool {
  broken_rule(role, make_edit) is none
}

test "an operator can't set someone else's name" {
  expect is_allowed(:operator, db => db.names.put("ann", "Ann"))
  expect not is_allowed(:operator, db => db.names.put("bo", "Bo"))
  expect is_allowed(:quality, db => db.names.put("bo", "Bo"))
}

test "an operator can't set up a line, and nobody removes one" {
  faster = Line { name: "Penne", travel_minutes: 10, limits }
  expect is_allowed(each(Role.quality, Role.admin), db => db.lines.put(1, faster))
  expect not is_allowed(:operator, db => db.lines.put(each(1, 2), faster))
  expect not is_allowed(:admin, db => db.lines.remove(1))
}

test "a check is never changed or removed" {
  expect not is_allowed(:quality, db => db.checks.put(1, Check {
    ..failed_check(),
    moisture: 12.00,
  }))

  expect not is_allowed(:quality, db => db.checks.remove(1))
}

test "a check isn't logged for a time that hasn't come yet" {
  passed = Check { ..failed_check(), moisture: 12.00, sampled_at: noon }
  expect is_allowed(:operator, db => db.checks.put(2, passed))
  expect not is_allowed(:operator, db => db.checks.put(2, Check {
    ..passed,
    sampled_at: noon + 1m,
  }))
}
