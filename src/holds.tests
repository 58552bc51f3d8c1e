// Plays random steps on the real mutations and on a plain model, and compares every pallet after
// each. The model shares no code with risk.stet, and has no periods. It asks of each bit of pasta
// whether a passing check lies between it and the failure.
import calls { Edit, Seen }
import random
import server/saved_state
import /share/moisture { Limits, Moisture }
import /share/pallet_label { TypedLabel }
import /share/status { Status }
import ./checks
import ./corrections
import ./decisions
import ./factory { good, wet }
import ./lines { Setup }
import ./pallets
import ./recall
import ./roles { Role }
import ./rows/event_row { Change }
import ./rows/pallet_row { Packing, Place }
import ./standing { Standing }
import ./stock
import ./stops { StopEntry, StopStanding }

// Time is in slots of 12 hours, so that ties are common, and so are the longest travel and packing.
const slots = 26

fn moment(slot: Int) -> Moment { Moment.epoch() + 12h * slot }

data ModelLine { travel: Int = 1, lowest: Moisture = 11.00, highest: Moisture = 12.50 }
data ModelCheck { line: Int, slot: Int, travel: Int, is_good: Bool, is_voided: Bool = false }
data ModelStop { line: Int, began: Int, ended: Int?, is_voided: Bool = false }
data Span { line: Int, began: Int, ended: Int }

data ModelPallet {
  span: Span,
  place: Place = :in_stock,
  held_by: Set<Int> = Set(),
  released: Map<Int, List<Int>> = Map(),  // by failure, the slots that a release still covers
  history: List<Change> = [:logged],
}

// Some pallets as they were shown, and what the model knew of each at the time.
data Screen {
  pallets: List<Int>,
  seen: Seen<List<Standing>>,
  sights: List<Sight>,
  at_risk: List<List<(Int, Int)>>,
}

data Sight { entries: Int, holds_inside: List<Int>, is_unchecked: Bool }

type Decision = ship | scrap | take_back | release(failures: List<Int>)

type World {
  has_stops: Bool,
  db: State = State {},
  lines: List<ModelLine> = [],
  checks: List<ModelCheck> = [],
  stops: List<ModelStop> = [],
  pallets: List<ModelPallet> = [],
  screens: List<Screen> = [],
  reached: Set<Text> = Set(),  // the kinds of decision that have come up
}

// ## The model

// The slots of a pallet's packing whose pasta the failure puts at risk.
fn World.slots_at_risk(self, span: Span, failure: ModelCheck) -> List<Int> {
  if failure.is_good or failure.is_voided or failure.line != span.line { return [] }
  standing = @stops.filter(it => it.line == span.line and not it.is_voided)
  over = standing.filter(it => it.ended is not none)
  passes = @checks
    .filter(it => it.is_good and not it.is_voided and it.line == span.line)
    .filter(pass => not standing.any(it => it.began <= pass.slot <= (it.ended else slots)))
  last = passes.map(it => it.slot).filter(slot => slot < failure.slot).max()
  first = passes.map(it => it.slot).filter(slot => slot > failure.slot).min()
  List.filled_by(span.ended - span.began, i => span.began + i).filter(packed => {
    // This pasta is only safe if every travel time that might apply puts it on the far side of the
    // nearest pass.
    is_before = last is some(slot)
      and travel_times(passes, slot, failure)
        .all(travel => not has_come(over, slot, travel, packed))
    is_after = first is some(slot)
      and travel_times(passes, slot, failure)
        .all(travel => has_come(standing, slot, travel, packed))
    not is_before and not is_after
  })
}

// Moves the pasta of a pass along the line, by one step in each slot that the line runs.
fn has_come(standing: [ModelStop], sampled: Int, travel: Int, by: Int) -> Bool {
  var steps = 0
  for slot in sampled..by {
    if not standing.any(it => it.has(slot)) { steps += 1 }
  }

  sampled <= by and steps >= travel
}

fn ModelStop.has(self, slot: Int) -> Bool { @began <= slot and slot < (@ended else slots + 1) }

fn World.has_room_for(self, stop: ModelStop) -> Bool {
  others = @stops.filter(it => it.line == stop.line and not it.is_voided)
  List
    .filled_by(slots + 1, i => i)
    .all(slot => not (stop.has(slot) and others.any(it => it.has(slot))))
}

fn ModelStop.has_all(self, span: Span) -> Bool {
  span.line == @line and @has(span.began) and @has(span.ended - 1)
}

fn World.labels_within(self, stop: ModelStop) -> List<Text> {
  var labels = List<Text>()
  for index, pallet in @pallets {
    if stop.has_all(pallet.span) { labels.push("P{index}") }
  }

  labels
}

// The number of the stop that has to be confirmed, if any.
fn World.stop_around(self, span: Span) -> Int? {
  @stops.find_where(it => not it.is_voided and it.has_all(span)).map(index => index + 1)
}

fn travel_times(passes: [ModelCheck], slot: Int, failure: ModelCheck) -> List<Int> {
  passes.filter(it => it.slot == slot).map(it => it.travel) + [failure.travel]
}

fn World.is_at_risk(self, span: Span, failure: ModelCheck) -> Bool {
  not @slots_at_risk(span, failure).is_empty()
}

fn World.place_model_holds(edit self) {
  for i in 0..@pallets.size {
    for number in 1..=@checks.size {
      if @pallets[i].place is :scrapped or @pallets[i].held_by.has(number) { continue }
      at_risk = @slots_at_risk(@pallets[i].span, @checks[number - 1])
      covered = @pallets[i].released.swap_remove(number) else []
      if at_risk.all(slot => covered.has(slot)) {
        if not at_risk.is_empty() { @pallets[i].released[number] = at_risk }
        continue
      }

      if not covered.is_empty() { @reached.add("hold again") }
      @pallets[i].held_by.add(number)
      @pallets[i].history.push(:held(number))
    }
  }
}

fn ModelPallet.status(self) -> Status {
  match @place {
    :in_stock => if @held_by.size > 0 { :on_hold } else { :clear }
    :shipped => if @held_by.size > 0 { :to_recall } else { :shipped }
    :scrapped => :scrapped
  }
}

fn World.holds_inside(self, pallet: ModelPallet) -> List<Int> {
  pallet.held_by.keys().filter(it => @is_at_risk(pallet.span, @checks[it - 1])).sorted()
}

// A clear pallet is unchecked if a failure that's sampled after every pass could still hold it.
fn World.is_unchecked(self, pallet: ModelPallet) -> Bool {
  line = pallet.span.line
  next = ModelCheck { line, slot: slots + 1, travel: @lines[line - 1].travel, is_good: false }
  pallet.status() is :clear and @is_at_risk(pallet.span, next)
}

fn World.sight(self, index: Int) -> Sight {
  pallet = @pallets[index]
  Sight {
    entries: pallet.history.size,
    holds_inside: @holds_inside(pallet),
    is_unchecked: @is_unchecked(pallet),
  }
}

// A warning that no longer applies is the only change that needn't stop a decision.
fn World.is_current(self, screen: Screen) -> Bool {
  for i, seen in screen.sights {
    now = @sight(screen.pallets[i])
    if now != seen and now != Sight { ..seen, is_unchecked: false } { return false }
  }

  true
}

// Each failure that holds the pallet, with each slot that it puts at risk.
fn World.held_slots(self, index: Int) -> List<(Int, Int)> {
  pallet = @pallets[index]
  pallet.held_by.keys().flat_map(failure => {
    @slots_at_risk(pallet.span, @checks[failure - 1]).map(slot => (failure, slot))
  })
}

fn World.has_unseen_risk(self, screen: Screen) -> Bool {
  for i, seen in screen.at_risk {
    if @held_slots(screen.pallets[i]).any(it => not seen.has(it)) { return true }
  }

  false
}

fn ModelPallet.allows(self, decision: Decision) -> Bool {
  match decision {
    :ship => @status() is :clear
    :scrap => @place is :in_stock
    :take_back => @place is :shipped
    :release(failures) => failures.size > 0 and @status() is :on_hold | :to_recall
  }
}

// Returns all the pallets as they'd be afterward, or none if any of these doesn't allow it.
fn World.decided(self, decision: Decision, indexes: [Int]) -> List<ModelPallet>? {
  var after = copy @pallets
  for index in indexes {
    edit pallet = after[index]
    if not pallet.allows(decision) { return none }
    match decision {
      :ship => pallet.move(:shipped, :shipped("By road"))
      :scrap => pallet.move(:scrapped, :scrapped("Wet"))
      :take_back => pallet.move(:in_stock, :taken_back("Recalled"))
      :release(failures) => for failure in failures {
        if not pallet.held_by.has(failure) { continue }
        _ = pallet.held_by.swap_remove(failure)
        pallet.history.push(:released(failure, "Fine"))
        pallet.released[failure] = @slots_at_risk(pallet.span, @checks[failure - 1])
      }
    }
  }

  after
}

fn ModelPallet.move(edit self, place: Place, change: Change) {
  @place = place
  @history.push(change)
}

// ## Steps, each taken in both

// Runs a mutation as the server does. One that fails saves nothing, and one that succeeds has to
// get past `State.rules`. Returns whether it was saved.
fn mutate<E>(edit db: State, role: Role, mutation: fn(edit State, edit Tx) fails E) -> Bool {
  var after = copy db, tx = saved_state.fake_tx("ann", moment(slots), role.rank())
  mutation(edit after, edit tx) catch _ { return false }
  saved_state.run_rules(db, after, edit tx)
  expect tx.broken_rule is none
  db = after
  true
}

fn setup(id: Int, line: ModelLine) -> Setup {
  Setup {
    name: "Line {id}",
    travel_minutes: line.travel * 720,
    limits: Limits { lowest: line.lowest, highest: line.highest },
  }
}

fn World.add_line(edit self) {
  @lines.push(ModelLine {})
  added = setup(@lines.size, ModelLine {})
  expect mutate(edit @db, :admin, (db, tx) => { _ = lines.add(edit db, edit tx, added) })
}

fn World.change_line(edit self, id: Int, line: ModelLine) {
  change = Edit.of(setup(id, @lines[id - 1]), setup(id, line))
  expect mutate(edit @db, :quality, (db, tx) => { _ = lines.update(edit db, edit tx, id, change) })
  @lines[id - 1] = line
}

fn World.log_check(edit self, line: Int, slot: Int, moisture: Moisture) {
  ModelLine { travel, lowest, highest } = @lines[line - 1]
  is_good = lowest <= moisture and moisture <= highest
  expect mutate(edit @db, :operator, (db, tx) => {
    expect checks.log(edit db, edit tx, line, moisture, moment(slot), "").passed == is_good
  })

  @checks.push(ModelCheck { line, slot, travel, is_good })
}

fn World.void_check(edit self, index: Int) {
  is_saved = mutate(edit @db, :quality, (db, tx) => {
    _ = corrections.void_check(edit db, edit tx, index + 1, "Typo")
  })

  expect is_saved != @checks[index].is_voided
  @checks[index].is_voided = true
}

fn entry_of(stop: ModelStop) -> StopEntry {
  StopEntry { began: moment(stop.began), ended: stop.ended.map(moment), note: "" }
}

// Compares how many holds a change to the stops said that it placed.
fn World.expect_placed(edit self, name: Str, placed: Int) {
  earlier = @pallets.sum(it => it.held_by.size)
  @place_model_holds()
  expect placed == @pallets.sum(it => it.held_by.size) - earlier
  if placed > 0 { @reached.add("hold by {name}") }
}

fn World.log_stop(edit self, stop: ModelStop, confirms: Bool) {
  within = @labels_within(stop)
  named: List<Text> = if confirms { within } else { [] }
  var placed = 0
  is_saved = mutate(edit @db, :operator, (db, tx) => {
    placed = stops.log(edit db, edit tx, stop.line, entry_of(stop), [], named)
  })

  expect is_saved == (@has_room_for(stop) and named == within)
  if is_saved { @stops.push(stop) }
  @expect_placed("logging", placed)
}

fn World.restart(edit self, index: Int, ended: Int) {
  was = copy @stops[index]
  within = @labels_within(ModelStop { ..was, ended })
  var placed = 0
  is_saved = mutate(edit @db, :operator, (db, tx) => {
    placed = stops.restart(edit db, edit tx, index + 1, moment(ended), [], within)
  })

  expect is_saved == (not was.is_voided and was.ended is none and was.began < ended)
  if is_saved { @stops[index].ended = ended }
  @expect_placed("ending", placed)
}

fn World.void_stop(edit self, index: Int, replacement: ModelStop?) {
  was = copy @stops[index]
  seen = Seen.of(StopStanding { number: index + 1, ended: was.ended.map(moment) })
  within: List<Text> = if replacement is some(stop) { @labels_within(stop) } else { [] }
  var placed = 0
  is_saved = mutate(edit @db, :quality, (db, tx) => {
    placed = stops.void(edit db, edit tx, seen, "Typo", replacement.map(entry_of), [], within)
  })

  @stops[index].is_voided = true
  expect is_saved == (not was.is_voided and (replacement is not some(stop) or @has_room_for(stop)))
  if not is_saved { @stops[index] = was }
  if is_saved and replacement is some(stop) { @stops.push(stop) }
  @expect_placed(if replacement is none { "voiding" } else { "replacing" }, placed)
}

// A pallet that's within a stop is refused with no confirmation, and with one of another stop.
fn World.save_pallet<E>(edit self, stop: Int?, mutation: fn(edit State, edit Tx, Int?) fails E) {
  if stop is some(number) {
    @reached.add("confirm a stop")
    for other in [none, some(number - 1), some(number + 1)] {
      expect not mutate(edit @db, :operator, (db, tx) => mutation(edit db, edit tx, other))
    }
  }

  expect mutate(edit @db, :operator, (db, tx) => mutation(edit db, edit tx, stop))
}

fn World.log_pallet(edit self, span: Span) {
  label = TypedLabel.of("P{@pallets.size}") else never
  (began, ended) = (moment(span.began), moment(span.ended))
  @save_pallet(@stop_around(span), (db, tx, stop) => {
    _ = pallets.log(edit db, edit tx, span.line, label, "Penne", began, ended, stop)
  })

  @pallets.push(ModelPallet { span })
}

fn packing(span: Span) -> Packing {
  Packing {
    line: span.line,
    product: "Penne",
    began: moment(span.began),
    ended: moment(span.ended),
  }
}

fn World.correct(edit self, index: Int, span: Span) {
  was = packing(@pallets[index].span)
  change = Edit.of(corrections.details_of(was), corrections.details_of(packing(span)))
  is_moved = span != @pallets[index].span
  @save_pallet(if is_moved { @stop_around(span) } else { none }, (db, tx, stop) => {
    _ = corrections.correct_pallet(edit db, edit tx, "P{index}", change, [], stop)
  })

  if is_moved { @pallets[index].history.push(:corrected(was)) }
  @pallets[index].span = span
}

fn World.shown(self, index: Int) -> Standing {
  standing.of(@db, "P{index}", @db.pallet_of("P{index}"))
}

fn World.screen(self, indexes: List<Int>) -> Screen {
  Screen {
    pallets: indexes,
    seen: Seen.of(indexes.map(index => @shown(index))),
    sights: indexes.map(index => @sight(index)),
    at_risk: indexes.map(index => @held_slots(index)),
  }
}

fn World.decide(edit self, decision: Decision, screen: Screen) {
  is_outgrown = decision is :release(_) and @has_unseen_risk(screen)
  if is_outgrown and @is_current(screen) { @reached.add("release with more inside") }
  is_current = @is_current(screen) and not is_outgrown
  expected = @decided(decision, screen.pallets)
  var still_held = 0
  is_saved = mutate(edit @db, if decision is :ship { :operator } else { :quality }, (db, tx) => {
    match decision {
      :ship => decisions.ship(edit db, edit tx, screen.seen, "By road")
      :scrap => decisions.scrap(edit db, edit tx, screen.seen, "Wet")
      :take_back => decisions.take_back(edit db, edit tx, screen.seen, "Recalled")
      :release(failures) =>
        still_held = decisions.release(edit db, edit tx, screen.seen, failures, "Fine")
    }
  })

  expect is_saved == (is_current and expected is not none)
  after = expected else return
  @note_reached(decision, screen, is_current, after)
  if not is_current { return }
  @pallets = after
  if decision is :release(_) {
    expect still_held
      == Set.of(screen.pallets).keys().count(index => @pallets[index].held_by.size > 0)
  }
}

fn World.note_reached(
  edit self,
  decision: Decision,
  screen: Screen,
  is_current: Bool,
  after: [ModelPallet],
) {
  name = match decision {
    :ship => "ship"
    :scrap => "scrap"
    :take_back => "take back"
    :release(_) => "release"
  }

  amount = if screen.pallets.size > 1 { "several" } else { "one" }
  @reached.add(if is_current { "{name} {amount}" } else { "{name} from an old screen" })
  if is_current and screen.pallets.any(i => @pallets[i].held_by.size - after[i].held_by.size > 1) {
    @reached.add("lift several holds")
  }

  if screen.pallets is [only] and screen.sights is [seen] and decision is :ship {
    if not seen.is_unchecked and @sight(only) == Sight { ..seen, is_unchecked: true } {
      @reached.add("ship without the warning")
    }
  }
}

// ## Choosing the steps

const readings: [Moisture] = [10.50, 11.00, 12.00, 12.00, 12.50, 13.10]

fn World.random_decision(self, edit rng: random.Rng) -> Decision {
  match rng.below(8) {
    0 | 1 => :ship
    2 => :scrap
    3 => :take_back
    else => {
      var failures = List<Int>()
      for number in 1..=@checks.size {
        if rng.below(2) == 0 { failures.push(number) }
      }

      :release(failures)
    }
  }
}

// Has up to three pallets, which mostly allow the decision. One may come twice.
fn World.random_screen(self, decision: Decision, edit rng: random.Rng) -> Screen {
  var fitting = List<Int>(), chosen = List<Int>()
  for index, pallet in @pallets {
    if pallet.allows(decision) { fitting.push(index) }
  }

  rng.shuffle(edit fitting)
  for _ in 0..[1, 1, 2, 3][rng.below(4)] {
    chosen.push(
      if rng.below(6) > 0 and fitting.pop() is some(index) {
        index
      } else {
        rng.below(@pallets.size)
      }
    )
  }

  @screen(chosen)
}

// Prefers one whose pallets allow the decision now, so that only its age can refuse it.
fn World.earlier_screen(self, decision: Decision, edit rng: random.Rng) -> Screen {
  var screens = @screens
  rng.shuffle(edit screens)
  screens.first_where(screen => @decided(decision, screen.pallets) is not none) else screens[0]
}

fn World.void_last_pass(edit self, line: Int) {
  passes = @checks.filter(it => it.line == line and it.is_good and not it.is_voided)
  last = copy (passes.max_by(it => it.slot) else return)
  @void_check(@checks.find(last) else never)
}

// Moves each end of a pallet by a slot at most, so that it mostly stays in the same periods.
fn World.nudge(edit self, index: Int, edit rng: random.Rng) {
  var span = copy @pallets[index].span
  span.began = (span.began + rng.below(3) - 1).clamp(0, slots - 1)
  span.ended = (span.ended + rng.below(3) - 1).clamp(span.began + 1, min(slots, span.began + 14))
  @correct(index, span)
}

// One in four has no end, and some last longer than any travel time.
fn random_stop(line: Int, edit rng: random.Rng) -> ModelStop {
  began = rng.below(slots)
  ended = min(slots, began + [1, 1, 1, 2, 3, 10][rng.below(6)])
  ModelStop { line, began, ended: if rng.below(4) == 0 { none } else { ended } }
}

fn World.change_stops(edit self, line: Int, edit rng: random.Rng) {
  kind = rng.below(7)
  if @stops.is_empty() or kind < 3 {
    return @log_stop(random_stop(line, edit rng), rng.below(4) > 0)
  }

  // This is mostly one that hasn't been voided.
  first = rng.below(@stops.size)
  index = first + (@stops[first..].find_where(it => not it.is_voided) else 0)
  match kind {
    3 => @void_stop(index, none)
    4 => @void_stop(index, random_stop(@stops[index].line, edit rng))
    else => {
      open = @stops.find_where(it => it.ended is none and not it.is_voided) else index
      @restart(open, min(slots, @stops[open].began + rng.below(4)))
    }
  }
}

fn World.take_random_step(edit self, edit rng: random.Rng) {
  (line, began) = (1 + rng.below(2), rng.below(slots))
  span = Span { line, began, ended: min(slots, began + [1, 1, 2, 14][rng.below(4)]) }
  decision = @random_decision(edit rng)
  match rng.below(if @has_stops { 34 } else { 28 }) {
    0..=4 => @log_check(line, began, readings[rng.below(readings.size)])
    5 => @void_check(rng.below(@checks.size))
    6..=8 => @log_pallet(span)
    9 => @correct(rng.below(@pallets.size), span)
    10..=12 => @change_line(line, ModelLine {
      travel: [0, 1, 3, 8][rng.below(4)],
      lowest: readings[rng.below(3)],
      highest: readings[3 + rng.below(3)],
    })
    13 | 14 => @screens.push(@random_screen(decision, edit rng))
    15 | 16 if @screens.size > 0 => @decide(decision, @earlier_screen(decision, edit rng))
    17 | 18 => {  // Something else happens while the person is deciding.
      screen = @random_screen(decision, edit rng)
      if rng.below(2) == 0 { @void_last_pass(line) } else { @take_random_step(edit rng) }
      @place_model_holds()
      @decide(decision, screen)
    }
    19 => @nudge(rng.below(@pallets.size), edit rng)
    20 => {  // A pallet's line loses its last pass just as the pallet ships.
      screen = @random_screen(:ship, edit rng)
      @void_last_pass(@pallets[screen.pallets[0]].span.line)
      @place_model_holds()
      @decide(:ship, screen)
    }
    21 | 22 if decision is :release(_) => {  // The same, as the pallet is released.
      screen = @random_screen(decision, edit rng)
      @void_last_pass(@pallets[screen.pallets[0]].span.line)
      @place_model_holds()
      @decide(decision, screen)
    }
    28..=32 => @change_stops(line, edit rng)
    33 => {  // A pallet's line has its stops changed while the person is deciding.
      screen = @random_screen(decision, edit rng)
      @change_stops(@pallets[screen.pallets[0]].span.line, edit rng)
      @decide(decision, screen)
    }
    else => {
      screen = @random_screen(decision, edit rng)
      @decide(decision, screen)
      @screens.push(screen)
    }
  }
}

// ## Comparing

fn World.expect_same_pallets(self) {
  for index, expected in @pallets {
    actual = stock.shown(@db, "P{index}", @db.pallet_of("P{index}"))
    (held_by, inside) = (expected.held_by.keys().sorted(), @holds_inside(expected))
    expect actual.standing.status == expected.status() and actual.holds == held_by
    expect actual.standing.outside == held_by.filter(it => not inside.has(it))
    expect actual.standing.is_unchecked == @is_unchecked(expected)
    expect actual.is_held_outside
      == (expected.status() is :on_hold | :to_recall and inside.is_empty())

    // The model doesn't say in which order one step's holds are placed.
    history = @db.history.all().under("P{index}").values().map(it => it.change)
    expect history.size == expected.history.size
    expect history.all(
      change => history.count(it => it == change) == expected.history.count(it => it == change)
    )
  }
}

fn World.expect_same_recall_list(edit self, failures: [Int]) {
  var expected = List<Text>()
  for index, pallet in @pallets {
    if pallet.place is :shipped and failures.any(it => pallet.held_by.has(it)) {
      expected.push("P{index}")
    }
  }

  // Everything here ships in the same minute.
  expect recall.to_recall(@db, failures).map(it => it.0.label) == expected.sorted()
  if expected.size > 1 { @reached.add("recall several") }
}

fn played(seed: u32, has_stops: Bool = false) -> World {
  var rng = random.new(seed), world = World { has_stops }
  for line in 1..=2 {
    world.add_line()
    world.log_check(line, rng.below(slots), good)
  }

  if has_stops {  // A stop only matters once there's a failure, with pallets around its period.
    world.change_line(1, ModelLine { travel: 3 })
    for slot in [4, 5, 6] {
      world.log_check(1, slot, if slot == 5 { wet } else { good })
    }

    world.log_stop(random_stop(1, edit rng), true)
    for began in 7..12 { world.log_pallet(Span { line: 1, began, ended: began + 1 }) }
  }

  world.log_pallet(Span { line: 1, began: 12, ended: 13 })
  world.place_model_holds()
  for step in 0..100 {
    world.take_random_step(edit rng)
    world.place_model_holds()
    world.expect_same_pallets()
    world.expect_same_recall_list(List.filled_by(world.checks.size / 2, i => 1 + step % 2 + 2 * i))
  }

  world
}

test "the holds, decisions and history are just those of a plain model" (seed: u32) {
  set_time_limit(2m)
  _ = played(seed)
}

test "they still are if lines stop" (seed: u32) {
  set_time_limit(2m)
  _ = played(seed, has_stops: true)
}

// A restart seldom can, so running.tests has that.
test "logging, voiding and replacing a stop each place a hold in some random step" {
  set_time_limit(2m)
  var reached = Set<Text>()
  for seed in 0..u32(20) { reached.extend(played(seed, has_stops: true).reached.keys()) }
  for name in ["logging", "voiding", "replacing"] { expect reached.has("hold by {name}") }
  expect reached.has("confirm a stop")
}

// Otherwise the first test could pass with decisions that are nearly all refused.
test "the random steps reach every kind of decision" {
  set_time_limit(2m)
  var reached = Set<Text>()
  for seed in 0..u32(12) { reached.extend(played(seed).reached.keys()) }
  expect reached.has("lift several holds") and reached.has("ship without the warning")
  expect reached.has("hold again") and reached.has("release with more inside")
  expect reached.has("recall several")
  for name in ["ship", "scrap", "take back", "release"] {
    for how in ["one", "several", "from an old screen"] { expect reached.has("{name} {how}") }
  }
}
