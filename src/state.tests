// These tests break each rule in `State.rules` on purpose. The mutations never do, so nothing else
// would notice if a rule were weakened or removed.
import /share/moisture { Limits }
import ./rows/check_row { Voiding }
import ./rows/event_row { Change }
import ./rows/pallet_row { Hold, Packing }
import ./rows/stamp { Stamp }
import ./rows/stop_row { Restart, Stop }

const noon = Moment.epoch() + 12h
const limits = Limits { lowest: 11.00, highest: 12.50 }

// Line 1 has one check, which failed and holds the pallet HELD. Line 2 has packed CLEAR and SCRAP,
// and has the stops.
fn sample_state() -> State {
  var sample = State {}
  sample.lines.insert(1, Line { name: "Penne", travel_minutes: 120, limits })
  sample.lines.insert(2, Line { name: "Fusilli", travel_minutes: 120, limits })
  sample.checks.insert(1, failed_check())
  sample.pallets.insert("HELD", held_pallet())
  sample.pallets.insert("CLEAR", clear_pallet())
  sample.pallets.insert("SCRAP", Pallet { ..clear_pallet(), place: :scrapped })
  sample.history.insert(("HELD", 0), logged_by("olga"))
  for i, stop in sample_stops() { sample.stops.insert(i + 1, stop) }
  sample
}

fn clear_pallet() -> Pallet {
  Pallet { packing: Packing { line: 2, product: "Penne", began: noon - 1h, ended: noon } }
}

fn held_pallet(hold: Hold = :open) -> Pallet {
  var pallet = clear_pallet()
  pallet.packing.line = 1
  pallet.holds[1] = hold
  pallet
}

fn logged_by(id: Str) -> Event { Event { change: :logged, stamp: Stamp { by: id, at: noon } } }

// Saves a pallet with these entries in its history, and with none of a mutation's checks.
fn force(edit db: State, label: Str, pallet: Pallet, changes: [Change] = [:logged]) {
  db.pallets.put(label, Pallet { ..pallet, revision: changes.size })
  for i, change in changes {
    db.history.insert((label, i + 1), Event { ..logged_by("ann"), change })
  }
}

fn failed_check() -> Check {
  Check {
    line: 1,
    sampled_at: noon - 3h,
    moisture: 13.00,
    note: "",
    limits,
    travel_minutes: 120,
    logged: Stamp { by: "olga", at: noon - 3h },
  }
}

// A check that Ann logs now, and that holds nothing.
fn new_pass() -> Check {
  Check {
    ..failed_check(),
    moisture: 12.00,
    sampled_at: noon,
    logged: Stamp { by: "ann", at: noon },
  }
}

// Returns the name of the rule that Ann would break by this edit, or none if it's allowed.
fn broken_rule(role: Role, make_edit: fn(edit State)) -> Text? {
  before = sample_state()
  var after = copy before, tx = saved_state.fake_tx("ann", noon, role.rank())
  make_edit(edit after)
  saved_state.run_rules(before, after, edit tx)
  tx.broken_rule.map(rule => Text(rule.text()))
}

fn is_allowed(role: Role, make_edit: fn(edit State)) -> Bool {
  broken_rule(role, make_edit) is none
}

// Several rules may refuse one edit, so this says which has to be the first.
fn breaks(words: Str, role: Role, make_edit: fn(edit State)) -> Bool {
  broken_rule(role, make_edit) is some(rule) and rule.contains(words)
}

test "an operator can't set someone else's name" {
  expect is_allowed(:operator, db => db.names.put("ann", "Ann"))
  expect breaks("someone else's name", :operator, db => db.names.put("bo", "Bo"))
  expect is_allowed(:quality, db => db.names.put("bo", "Bo"))
}

test "an operator can't set up a line, and nobody removes one" {
  faster = Line { name: "Penne", travel_minutes: 10, limits }
  expect is_allowed(each(Role.quality, Role.admin), db => db.lines.put(1, faster))
  expect breaks("set up a line", :operator, db => db.lines.put(each(1, 3), faster))
  expect breaks("set up a line", :admin, db => db.lines.remove(1))
}

test "a check never changes, except that quality staff may void it" {
  voided = Check {
    ..failed_check(),
    voided: Voiding { reason: "Typo", stamp: Stamp { by: "ann", at: noon } },
  }

  expect is_allowed(:quality, db => db.checks.put(1, voided))
  expect breaks("never changes", :operator, db => db.checks.put(1, voided))
  expect breaks("an admin changes no check", :admin, db => db.checks.put(1, voided))
  expect breaks("never changes", :quality, db => db.checks.put(1, Check {
    ..failed_check(),
    moisture: 12.00,
  }))

  expect breaks("never changes", :quality, db => db.checks.remove(1))
}

test "a check isn't logged for a time that hasn't come yet" {
  passed = new_pass()
  expect is_allowed(:operator, db => db.checks.put(2, passed))
  expect breaks("hasn't come yet", :operator, db => db.checks.put(2, Check {
    ..passed,
    sampled_at: noon + 1m,
  }))
}

test "a pallet isn't logged for a time that hasn't come yet" {
  var pallet = clear_pallet()
  expect is_allowed(:operator, db => force(edit db, "NEW", pallet))
  pallet.packing.ended = noon + 1m
  expect breaks("hasn't come yet", :operator, db => force(edit db, "NEW", pallet))
}

test "a pallet is never removed, and its history has every change" {
  expect breaks("never removed", :operator, db => db.pallets.put("NEW", Pallet {
    ..clear_pallet(),
    revision: 1,
  }))

  expect breaks("never removed", :quality, db => db.pallets.put("HELD", held_pallet(:released)))
  expect breaks("never removed", :quality, db => {
    db.history.insert(("CLEAR", 1), logged_by("ann"))
    db.pallets.remove("CLEAR")
  })
}

test "history is never rewritten, or put in someone else's name" {
  expect breaks("never rewritten", :quality, db => db.history.put(("HELD", 0), logged_by("ann")))
  expect breaks("never rewritten", :quality, db => db.history.remove(("HELD", 0)))
  expect breaks("never rewritten", :quality, db => db.history.put(("HELD", 1), logged_by("olga")))
  expect breaks("never rewritten", :operator, db => {
    force(edit db, "NEW", clear_pallet())
    stamp = each(Stamp { by: "olga", at: noon }, Stamp { by: "ann", at: noon - 1m })
    _ = db.history.update(("NEW", 1), event => { event.stamp = copy stamp })
  })
}

test "a failure holds every pallet that overlaps its period, whichever is logged first" {
  expect is_allowed(:operator, db => force(edit db, "NEW", held_pallet(), [:logged, :held(1)]))
  expect breaks("holds every pallet", :operator, db => force(edit db, "NEW", Pallet {
    ..held_pallet(),
    holds: Map(),
  }))

  failure = Check { ..failed_check(), line: 2, logged: new_pass().logged }
  expect breaks("holds every pallet", :operator, db => db.checks.put(2, failure))
}

test "a release doesn't last through a change that brings more of its pallet inside" {
  var before = sample_state()
  before.pallets.put("HELD", held_pallet(:released))
  before.checks.put(2, Check { ..new_pass(), sampled_at: noon - 150m })

  var voided = copy before
  _ = voided.checks.update(2, row => {
    row.voided = Voiding { reason: "Typo", stamp: Stamp { by: "ann", at: noon } }
  })

  var corrected = copy before, pallet = held_pallet(:released)
  pallet.packing.began = noon - 61m
  force(edit corrected, "HELD", pallet, [:corrected(held_pallet().packing)])
  for after in [voided, corrected] {
    var tx = saved_state.fake_tx("ann", noon, Role.quality.rank())
    saved_state.run_rules(before, after, edit tx)
    expect tx.broken_rule is some(rule) and rule.text().contains("holds every pallet")
  }
}

test "a start refuses rows in which a hold is missing" {
  var rows = sample_state()
  expect hold_rules.all_pallets_are_held(rows)
  rows.pallets.put("HELD", each(held_pallet(:released_outside), Pallet {
    ..held_pallet(),
    holds: Map(),
  }))

  expect not hold_rules.all_pallets_are_held(rows)
}

test "a failure puts no hold on any other pallet" {
  needless = Pallet { ..clear_pallet(), holds: held_pallet().holds }
  expect breaks("no hold on any other", :quality, db => force(edit db, "CLEAR", needless))
}

test "a pallet never ships while any hold remains" {
  left = Pallet { ..clear_pallet(), place: :shipped }
  expect is_allowed(:operator, db => force(edit db, "CLEAR", left, [:shipped("")]))

  shipped = Pallet { ..held_pallet(each(Hold.open, Hold.released)), place: :shipped }
  expect broken_rule(:operator, db => force(edit db, each("HELD", "NEW"), shipped)) is some(rule)
    and rule.contains("never ships")
}

test "only quality staff can lift a hold" {
  released = held_pallet(:released)
  expect is_allowed(:quality, db => force(edit db, "HELD", released, [:released(1, "Fine")]))
  role = each(Role.operator, Role.admin)
  expect breaks(
    "lift a hold",
    role,
    db => force(edit db, each("HELD", "NEW"), held_pallet(:released)),
  )

  // This moves it to the other line, and drops the hold.
  expect breaks("lift a hold", role, db => force(edit db, "HELD", clear_pallet()))
}

test "operators ship, quality staff scrap, and scrapping is final" {
  scrapped = Pallet { ..held_pallet(), place: :scrapped }
  expect is_allowed(:quality, db => force(edit db, "HELD", scrapped, [:scrapped("Wet")]))
  expect breaks(
    "operators ship",
    each(Role.operator, Role.admin),
    db => force(edit db, "HELD", scrapped),
  )
  expect breaks("operators ship", :quality, db => force(edit db, "CLEAR", Pallet {
    ..clear_pallet(),
    place: :shipped,
  }))

  expect breaks("operators ship", :quality, db => force(edit db, "SCRAP", clear_pallet()))
}

test "a release is saved as made outside the period just if it was" {
  rule = "outside the period"
  expect breaks(rule, :quality, db => force(edit db, "HELD", moved_away(:released)))
  changes: List<Change> = [:corrected(held_pallet().packing), :released(1, "Outside")]
  expect is_allowed(:quality, db => force(edit db, "HELD", moved_away(:released_outside), changes))
  var inside = sample_state()
  force(edit inside, "HELD", held_pallet(:released_outside))
  expect breaks(rule, :quality, db => { db = copy inside })
  expect not hold_rules.no_hold_is_missing(sample_state(), inside)

  // The first drops a hold, and the others release one that was never placed.
  expect breaks(rule, :quality, db => force(edit db, "HELD", clear_pallet()))
  expect breaks(rule, :quality, db => force(edit db, each("CLEAR", "NEW"), held_pallet(:released)))
}

// The pallet HELD, on the line that had no failure.
fn moved_away(hold: Hold) -> Pallet { Pallet { ..clear_pallet(), holds: held_pallet(hold).holds } }

test "a new check has its line's limits and travel time" {
  row = each(
    Check { ..new_pass(), limits: Limits { ..limits, lowest: 10.99 } },
    Check { ..new_pass(), limits: Limits { ..limits, highest: 12.51 } },
    Check { ..new_pass(), travel_minutes: 119 },
    Check { ..new_pass(), line: 3 },
  )

  expect breaks("limits and travel time", :operator, db => db.checks.put(2, row))
}

test "a check says who logged or voided it, and when" {
  stamp = each(Stamp { by: "olga", at: noon }, Stamp { by: "ann", at: noon - 1m })
  logged = Check { ..new_pass(), logged: stamp }
  voided = Check { ..failed_check(), voided: Voiding { reason: "Typo", stamp } }
  expect breaks("who logged or voided", :quality, db => db.checks.put(2, logged))
  expect breaks("who logged or voided", :quality, db => db.checks.put(1, voided))
}

test "only operators log pallets, and an admin changes no check or pallet" {
  rule = "only operators log"
  expect breaks(rule, each(Role.quality, Role.admin), db => force(edit db, "NEW", clear_pallet()))
  expect breaks(rule, :admin, db => db.checks.put(2, new_pass()))
  expect is_allowed(:quality, db => db.checks.put(2, new_pass()))

  var renamed = clear_pallet()
  renamed.packing.product = "Fusilli"
  expect breaks(rule, :admin, db => force(edit db, "CLEAR", renamed))
  expect is_allowed(each(Role.operator, Role.quality), db => {
    force(edit db, "CLEAR", renamed, [:corrected(clear_pallet().packing)])
  })
}

test "each new entry in a pallet's history describes what happened to it" {
  rule = "describes what happened"
  untrue = each(
    Change.logged,
    :corrected(held_pallet().packing),
    :corrected(clear_pallet().packing),
    :held(1),
    :held(2),
    :released(1, "Fine"),
    :released(2, "Fine"),
    :shipped(""),
    :taken_back("Recalled"),
  )

  scrapped = Pallet { ..held_pallet(), place: :scrapped }
  expect breaks(rule, :quality, db => force(edit db, "HELD", scrapped, [:scrapped("Wet"), untrue]))
}

test "an entry isn't added for a pallet that didn't change, or under a later revision" {
  rule = "describes what happened"
  expect breaks(rule, :quality, db => force(edit db, "HELD", held_pallet(), [:scrapped("Wet")]))
  expect breaks(rule, :quality, db => db.history.insert((each("HELD", "NEW"), 1), logged_by("ann")))
  expect breaks(rule, :operator, db => {
    force(edit db, "NEW", clear_pallet())
    db.history.insert(("NEW", each(0, 2)), logged_by("ann"))
  })
}

test "each thing that happens to a pallet has an entry of its own" {
  rule = "an entry of its own"
  expect breaks(rule, :operator, db => force(edit db, "NEW", held_pallet(), [
    each(Change.logged, :held(1)),
  ]))

  pallet = Pallet { ..moved_away(:released_outside), place: :scrapped }
  var changes: List<Change> = [
    :corrected(held_pallet().packing),
    :released(1, "Outside"),
    :scrapped("Wet"),
  ]
  expect is_allowed(:quality, db => force(edit db, "HELD", pallet, changes))
  changes.remove(each(0..3))
  expect breaks(rule, :quality, db => force(edit db, "HELD", pallet, changes))
}

// ## Stops

fn by_ann() -> Stamp { Stamp { by: "ann", at: noon } }

fn stop_between(began: Moment, ended: Moment?, stamp: Stamp = by_ann()) -> Stop {
  Stop { line: 2, began, note: "", logged: stamp, restart: ended.map(at => Restart { at, stamp }) }
}

fn voided_stop(stop: Stop, stamp: Stamp = by_ann()) -> Stop {
  Stop { ..stop, voided: Voiding { reason: "Typo", stamp } }
}

// Stop 1 has ended, stop 2 hasn't, and stop 3 was voided.
fn sample_stops() -> List<Stop> {
  [
    stop_between(noon - 6h, noon - 5h),
    stop_between(noon - 2h, none),
    voided_stop(stop_between(noon - 8h, none)),
  ]
}

test "a stop is never deleted, and is only ended once or voided once" {
  [ended, open, void] = sample_stops() else never
  expect is_allowed(:operator, db => db.stops.put(2, stop_between(open.began, noon)))
  expect is_allowed(:quality, db => db.stops.put(1, voided_stop(ended)))
  expect breaks("never deleted", :quality, db => db.stops.remove(each(1..=3)))

  (number, changed) = each(
    (1, stop_between(ended.began, noon - 4h)),
    (1, Stop { ..ended, restart: none }),
    (1, Stop { ..ended, note: "Jam" }),
    (2, stop_between(noon - 1h, noon)),
    (2, voided_stop(Stop { ..open, line: 1 })),
    (3, voided_stop(stop_between(void.began, noon))),
    (3, Stop { ..void, voided: none }),
    (3, Stop { ..void, voided: Voiding { reason: "Other", stamp: by_ann() } }),
    (4, void),
  )

  expect breaks("never deleted", :quality, db => db.stops.put(number, changed))
}

test "only quality staff void a stop, and an admin changes none" {
  rule = "only quality staff void a stop"
  void = voided_stop(sample_stops()[0])
  expect breaks(rule, each(Role.operator, Role.admin), db => db.stops.put(1, void))
  expect breaks(rule, :admin, db => db.stops.put(2, stop_between(noon - 2h, noon)))
  expect breaks(rule, :admin, db => db.stops.put(4, stop_between(noon - 4h, noon - 3h)))
}

test "a stop says who logged, ended or voided it, and when" {
  stamp = each(Stamp { by: "olga", at: noon }, Stamp { by: "ann", at: noon - 1m })
  (number, stop) = each(
    (4, Stop { ..stop_between(noon - 4h, noon - 3h), logged: stamp }),
    (2, Stop { ..sample_stops()[1], restart: Restart { at: noon, stamp } }),
    (1, voided_stop(sample_stops()[0], stamp: stamp)),
  )

  expect breaks("who logged, ended or voided", :quality, db => db.stops.put(number, stop))
}

test "a stop doesn't begin or end at a time that hasn't come yet" {
  (number, stop) = each((4, stop_between(noon + 1m, none)), (2, stop_between(noon - 2h, noon + 1m)))
  expect breaks("hasn't come yet", :operator, db => db.stops.put(number, stop))
}

test "nothing that's done to a stop lifts a hold" {
  expect breaks("done to a stop", :quality, db => {
    db.stops.put(1, voided_stop(sample_stops()[0]))
    force(edit db, "HELD", held_pallet(:released), [:released(1, "Fine")])
  })
}

test "no two stops on a line overlap" {
  expect is_allowed(:operator, db => db.stops.put(4, stop_between(noon - 5h, noon - 2h)))
  (began, ended) =
    each((7h, 359m), (7h, 5h), (7h, 4h), (350m, 310m), (301m, 4h), (3h, 1h), (1h, 0s))
  stop = each(stop_between(noon - began, noon - ended), stop_between(noon - began, none))
  expect breaks("no two stops", :operator, db => db.stops.put(4, stop))
}

test "a start refuses rows in which two stops overlap" {
  var rows = sample_state()
  expect stop_rules.all_are_apart(rows)
  rows.stops.put(4, stop_between(noon - 7h, noon - each(330m, 5h, 4h)))
  expect not stop_rules.all_are_apart(rows)
}

test "a stop isn't saved without the holds that it calls for" {
  var before = sample_state()

  // The period ends at 11:10.
  before.checks.put(2, Check { ..new_pass(), sampled_at: noon - 170m })
  before.pallets.put("LATE", Pallet {
    packing: Packing { line: 1, product: "Penne", began: noon - 50m, ended: noon },
  })

  var after = copy before, tx = saved_state.fake_tx("ann", noon, Role.operator.rank())
  after.stops.put(4, Stop { ..stop_between(noon - 2h, noon - 119m), line: 1 })
  saved_state.run_rules(before, after, edit tx)
  expect tx.broken_rule is some(rule) and rule.text().contains("holds every pallet")
}
