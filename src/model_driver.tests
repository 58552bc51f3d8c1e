// Takes each step both on the real mutations and on the model, and compares what they do.
import calls { Edit, Seen }
import server/backend { Tx }
import server/saved_state
import /share/moisture { Limits, Moisture }
import /share/pallet_label { TypedLabel }
import ./checks
import ./corrections
import ./decisions
import ./lines { Setup }
import ./model {
  Decision, Model, ModelCheck, ModelLine, ModelPallet, ModelScreen, ModelStop, Sight, Span, slots,
}
import ./pallets
import ./recall
import ./roles { Role }
import ./rows/pallet_row { Packing }
import ./standing { Standing }
import ./state { State }
import ./stock
import ./stops { StopEntry, StopStanding }

pub data World {
  db: State = State {},
  model: Model = Model {},
  reached: Set<Text> = Set(),  // the kinds of decision and of hold that have come up
}

// Some pallets as they were shown.
pub data Screen { model: ModelScreen, seen: Seen<List<Standing>> }

fn moment(slot: Int) -> Moment { Moment.epoch() + 12h * slot }

// Runs a mutation as the server does. One that fails saves nothing, and one that succeeds has to
// get past `State.rules`. Returns whether it was saved.
fn mutate<E>(edit db: State, role: Role, mutation: fn(edit State, edit Tx) fails E) -> Bool {
  var after = copy db, tx = saved_state.fake_tx("ann", moment(slots), role.rank())
  mutation(edit after, edit tx) catch _ { return false }
  saved_state.run_rules(db, after, edit tx)
  expect tx.broken_rule is none
  db = after
  true
}

fn setup(id: Int, line: ModelLine) -> Setup {
  Setup {
    name: "Line {id}",
    travel_minutes: line.travel * 720,
    limits: Limits { lowest: line.lowest, highest: line.highest },
  }
}

pub fn World.add_line(edit self) {
  @model.lines.push(ModelLine {})
  added = setup(@model.lines.size, ModelLine {})
  expect mutate(edit @db, :admin, (db, tx) => { _ = lines.add(edit db, edit tx, added) })
}

pub fn World.change_line(edit self, id: Int, line: ModelLine) {
  change = Edit.of(setup(id, @model.lines[id - 1]), setup(id, line))
  expect mutate(edit @db, :quality, (db, tx) => { _ = lines.update(edit db, edit tx, id, change) })
  @model.lines[id - 1] = line
}

pub fn World.log_check(edit self, line: Int, slot: Int, moisture: Moisture) {
  ModelLine { travel, lowest, highest } = @model.lines[line - 1]
  is_good = lowest <= moisture and moisture <= highest
  expect mutate(edit @db, :operator, (db, tx) => {
    expect checks.log(edit db, edit tx, line, moisture, moment(slot), "").passed == is_good
  })

  @model.checks.push(ModelCheck { line, slot, travel, is_good })
}

pub fn World.void_check(edit self, index: Int) {
  is_saved = mutate(edit @db, :quality, (db, tx) => {
    _ = corrections.void_check(edit db, edit tx, index + 1, "Typo")
  })

  expect is_saved != @model.checks[index].is_voided
  @model.checks[index].is_voided = true
}

fn entry_of(stop: ModelStop) -> StopEntry {
  StopEntry { began: moment(stop.began), ended: stop.ended.map(moment), note: "" }
}

pub fn World.place_model_holds(edit self) {
  if @model.place_holds() { @reached.add("hold again") }
}

// Compares how many holds a change to the stops said that it placed.
fn World.expect_placed(edit self, name: Str, placed: Int) {
  earlier = @model.pallets.sum(it => it.held_by.size)
  @place_model_holds()
  expect placed == @model.pallets.sum(it => it.held_by.size) - earlier
  if placed > 0 { @reached.add("hold by {name}") }
}

pub fn World.log_stop(edit self, stop: ModelStop, confirms: Bool) {
  within = @model.labels_within(stop)
  named: List<Text> = if confirms { within } else { [] }
  var placed = 0
  is_saved = mutate(edit @db, :operator, (db, tx) => {
    placed = stops.log(edit db, edit tx, stop.line, entry_of(stop), [], named)
  })

  expect is_saved == (@model.has_room_for(stop) and named == within)
  if is_saved { @model.stops.push(stop) }
  @expect_placed("logging", placed)
}

pub fn World.restart(edit self, index: Int, ended: Int) {
  was = copy @model.stops[index]
  within = @model.labels_within(ModelStop { ..was, ended })
  var placed = 0
  is_saved = mutate(edit @db, :operator, (db, tx) => {
    placed = stops.restart(edit db, edit tx, index + 1, moment(ended), [], within)
  })

  expect is_saved == (not was.is_voided and was.ended is none and was.began < ended)
  if is_saved { @model.stops[index].ended = ended }
  @expect_placed("ending", placed)
}

pub fn World.void_stop(edit self, index: Int, replacement: ModelStop?) {
  was = copy @model.stops[index]
  seen = Seen.of(StopStanding { number: index + 1, ended: was.ended.map(moment) })
  within: List<Text> = if replacement is some(stop) { @model.labels_within(stop) } else { [] }
  var placed = 0
  is_saved = mutate(edit @db, :quality, (db, tx) => {
    placed = stops.void(edit db, edit tx, seen, "Typo", replacement.map(entry_of), [], within)
  })

  @model.stops[index].is_voided = true
  expect is_saved
    == (not was.is_voided and (replacement is not some(stop) or @model.has_room_for(stop)))
  if not is_saved { @model.stops[index] = was }
  if is_saved and replacement is some(stop) { @model.stops.push(stop) }
  @expect_placed(if replacement is none { "voiding" } else { "replacing" }, placed)
}

// A pallet that's within a stop is refused with no confirmation, and with one of another stop.
fn World.save_pallet<E>(edit self, stop: Int?, mutation: fn(edit State, edit Tx, Int?) fails E) {
  if stop is some(number) {
    @reached.add("confirm a stop")
    for other in [none, some(number - 1), some(number + 1)] {
      expect not mutate(edit @db, :operator, (db, tx) => mutation(edit db, edit tx, other))
    }
  }

  expect mutate(edit @db, :operator, (db, tx) => mutation(edit db, edit tx, stop))
}

pub fn World.log_pallet(edit self, span: Span) {
  label = TypedLabel.of("P{@model.pallets.size}") else never
  (began, ended) = (moment(span.began), moment(span.ended))
  @save_pallet(@model.stop_around(span), (db, tx, stop) => {
    _ = pallets.log(edit db, edit tx, span.line, label, "Penne", began, ended, stop)
  })

  @model.pallets.push(ModelPallet { span })
}

fn packing(span: Span) -> Packing {
  Packing {
    line: span.line,
    product: "Penne",
    began: moment(span.began),
    ended: moment(span.ended),
  }
}

pub fn World.correct(edit self, index: Int, span: Span) {
  was = packing(@model.pallets[index].span)
  change = Edit.of(corrections.details_of(was), corrections.details_of(packing(span)))
  is_moved = span != @model.pallets[index].span
  @save_pallet(if is_moved { @model.stop_around(span) } else { none }, (db, tx, stop) => {
    _ = corrections.correct_pallet(edit db, edit tx, "P{index}", change, [], stop)
  })

  if is_moved { @model.pallets[index].history.push(:corrected(was)) }
  @model.pallets[index].span = span
}

fn World.shown(self, index: Int) -> Standing {
  standing.of(@db, "P{index}", @db.pallet_of("P{index}"))
}

pub fn World.screen(self, indexes: List<Int>) -> Screen {
  Screen { model: @model.screen(indexes), seen: Seen.of(indexes.map(index => @shown(index))) }
}

pub fn World.decide(edit self, decision: Decision, screen: Screen) {
  is_outgrown = decision is :release(_) and @model.has_unseen_risk(screen.model)
  if is_outgrown and @model.is_current(screen.model) { @reached.add("release with more inside") }
  is_current = @model.is_current(screen.model) and not is_outgrown
  expected = @model.decided(decision, screen.model.pallets)
  var still_held = 0
  is_saved = mutate(edit @db, if decision is :ship { :operator } else { :quality }, (db, tx) => {
    match decision {
      :ship => decisions.ship(edit db, edit tx, screen.seen, "By road")
      :scrap => decisions.scrap(edit db, edit tx, screen.seen, "Wet")
      :take_back => decisions.take_back(edit db, edit tx, screen.seen, "Recalled")
      :release(failures) =>
        still_held = decisions.release(edit db, edit tx, screen.seen, failures, "Fine")
    }
  })

  expect is_saved == (is_current and expected is not none)
  after = expected else return
  @note_reached(decision, screen.model, is_current, after)
  if not is_current { return }
  @model.pallets = after
  if decision is :release(_) {
    expect still_held
      == Set.of(screen.model.pallets).keys().count(index => @model.pallets[index].held_by.size > 0)
  }
}

fn World.note_reached(
  edit self,
  decision: Decision,
  screen: ModelScreen,
  is_current: Bool,
  after: [ModelPallet],
) {
  name = match decision {
    :ship => "ship"
    :scrap => "scrap"
    :take_back => "take back"
    :release(_) => "release"
  }

  amount = if screen.pallets.size > 1 { "several" } else { "one" }
  @reached.add(if is_current { "{name} {amount}" } else { "{name} from an old screen" })
  if is_current
      and screen.pallets.any(i => @model.pallets[i].held_by.size - after[i].held_by.size > 1) {
    @reached.add("lift several holds")
  }

  if screen.pallets is [only] and screen.sights is [seen] and decision is :ship {
    if not seen.is_unchecked and @model.sight(only) == Sight { ..seen, is_unchecked: true } {
      @reached.add("ship without the warning")
    }
  }
}

// ## Comparing

pub fn World.expect_same_pallets(self) {
  for index, expected in @model.pallets {
    actual = stock.shown(@db, "P{index}", @db.pallet_of("P{index}"))
    (held_by, inside) = (expected.held_by.keys().sorted(), @model.holds_inside(expected))
    expect actual.standing.status == expected.status() and actual.holds == held_by
    expect actual.standing.outside == held_by.filter(it => not inside.has(it))
    expect actual.standing.is_unchecked == @model.is_unchecked(expected)
    expect actual.is_held_outside
      == (expected.status() is :on_hold | :to_recall and inside.is_empty())

    // The model doesn't say in which order one step's holds are placed.
    history = @db.history.all().under("P{index}").values().map(it => it.change)
    expect history.size == expected.history.size
    expect history.all(
      change => history.count(it => it == change) == expected.history.count(it => it == change)
    )
  }
}

pub fn World.expect_same_recall_list(edit self, failures: [Int]) {
  var expected = List<Text>()
  for index, pallet in @model.pallets {
    if pallet.place is :shipped and failures.any(it => pallet.held_by.has(it)) {
      expected.push("P{index}")
    }
  }

  // Everything here ships in the same minute.
  expect recall.to_recall(@db, failures).map(it => it.0.label) == expected.sorted()
  if expected.size > 1 { @reached.add("recall several") }
}
