// A plain model of the factory, which holds.tests compares with the real one. It shares no code
// with the server, and has no periods. It asks of each bit of pasta whether a passing check lies
// between it and the failure.
import /share/moisture { Moisture }
import /share/status { Status }
import ./rows/event_row { Change }
import ./rows/pallet_row { Place }

// Time is in slots of 12 hours, so that ties are common, and so are the longest travel and packing.
pub const slots = 26

pub data ModelLine { travel: Int = 1, lowest: Moisture = 11.00, highest: Moisture = 12.50 }
pub data ModelCheck { line: Int, slot: Int, travel: Int, is_good: Bool, is_voided: Bool = false }
pub data ModelStop { line: Int, began: Int, ended: Int?, is_voided: Bool = false }
pub data Span { line: Int, began: Int, ended: Int }

pub data ModelPallet {
  span: Span,
  place: Place = :in_stock,
  held_by: Set<Int> = Set(),
  released: Map<Int, List<Int>> = Map(),  // by failure, the slots that a release still covers
  history: List<Change> = [:logged],
}

// What the model knew of some pallets when they were shown.
pub data ModelScreen { pallets: List<Int>, sights: List<Sight>, at_risk: List<List<(Int, Int)>> }

pub data Sight { entries: Int, holds_inside: List<Int>, is_unchecked: Bool }

pub type Decision = ship | scrap | take_back | release(failures: List<Int>)

pub data Model {
  lines: List<ModelLine> = [],
  checks: List<ModelCheck> = [],
  stops: List<ModelStop> = [],
  pallets: List<ModelPallet> = [],
}

// The slots of a pallet's packing whose pasta the failure puts at risk.
fn Model.slots_at_risk(self, span: Span, failure: ModelCheck) -> List<Int> {
  if failure.is_good or failure.is_voided or failure.line != span.line { return [] }
  standing = @stops.filter(it => it.line == span.line and not it.is_voided)
  over = standing.filter(it => it.ended is not none)
  passes = @checks
    .filter(it => it.is_good and not it.is_voided and it.line == span.line)
    .filter(pass => not standing.any(it => it.began <= pass.slot <= (it.ended else slots)))
  last = passes.map(it => it.slot).filter(slot => slot < failure.slot).max()
  first = passes.map(it => it.slot).filter(slot => slot > failure.slot).min()
  List.filled_by(span.ended - span.began, i => span.began + i).filter(packed => {
    // This pasta is only safe if every travel time that might apply puts it on the far side of the
    // nearest pass.
    is_before = last is some(slot)
      and travel_times(passes, slot, failure)
        .all(travel => not has_come(over, slot, travel, packed))
    is_after = first is some(slot)
      and travel_times(passes, slot, failure)
        .all(travel => has_come(standing, slot, travel, packed))
    not is_before and not is_after
  })
}

// Moves the pasta of a pass along the line, by one step in each slot that the line runs.
fn has_come(standing: [ModelStop], sampled: Int, travel: Int, by: Int) -> Bool {
  var steps = 0
  for slot in sampled..by {
    if not standing.any(it => it.has(slot)) { steps += 1 }
  }

  sampled <= by and steps >= travel
}

fn ModelStop.has(self, slot: Int) -> Bool { @began <= slot and slot < (@ended else slots + 1) }

pub fn Model.has_room_for(self, stop: ModelStop) -> Bool {
  others = @stops.filter(it => it.line == stop.line and not it.is_voided)
  List
    .filled_by(slots + 1, i => i)
    .all(slot => not (stop.has(slot) and others.any(it => it.has(slot))))
}

fn ModelStop.has_all(self, span: Span) -> Bool {
  span.line == @line and @has(span.began) and @has(span.ended - 1)
}

pub fn Model.labels_within(self, stop: ModelStop) -> List<Text> {
  var labels = List<Text>()
  for index, pallet in @pallets {
    if stop.has_all(pallet.span) { labels.push("P{index}") }
  }

  labels
}

// The number of the stop that has to be confirmed, if any.
pub fn Model.stop_around(self, span: Span) -> Int? {
  @stops.find_where(it => not it.is_voided and it.has_all(span)).map(index => index + 1)
}

fn travel_times(passes: [ModelCheck], slot: Int, failure: ModelCheck) -> List<Int> {
  passes.filter(it => it.slot == slot).map(it => it.travel) + [failure.travel]
}

fn Model.is_at_risk(self, span: Span, failure: ModelCheck) -> Bool {
  not @slots_at_risk(span, failure).is_empty()
}

// Returns whether any pallet that had been released is held again.
pub fn Model.place_holds(edit self) -> Bool {
  var holds_again = false
  for i in 0..@pallets.size {
    for number in 1..=@checks.size {
      if @pallets[i].place is :scrapped or @pallets[i].held_by.has(number) { continue }
      at_risk = @slots_at_risk(@pallets[i].span, @checks[number - 1])
      covered = @pallets[i].released.swap_remove(number) else []
      if at_risk.all(slot => covered.has(slot)) {
        if not at_risk.is_empty() { @pallets[i].released[number] = at_risk }
        continue
      }

      if not covered.is_empty() { holds_again = true }
      @pallets[i].held_by.add(number)
      @pallets[i].history.push(:held(number))
    }
  }

  holds_again
}

pub fn ModelPallet.status(self) -> Status {
  match @place {
    :in_stock => if @held_by.size > 0 { :on_hold } else { :clear }
    :shipped => if @held_by.size > 0 { :to_recall } else { :shipped }
    :scrapped => :scrapped
  }
}

pub fn Model.holds_inside(self, pallet: ModelPallet) -> List<Int> {
  pallet.held_by.keys().filter(it => @is_at_risk(pallet.span, @checks[it - 1])).sorted()
}

// A clear pallet is unchecked if a failure that's sampled after every pass could still hold it.
pub fn Model.is_unchecked(self, pallet: ModelPallet) -> Bool {
  line = pallet.span.line
  next = ModelCheck { line, slot: slots + 1, travel: @lines[line - 1].travel, is_good: false }
  pallet.status() is :clear and @is_at_risk(pallet.span, next)
}

pub fn Model.sight(self, index: Int) -> Sight {
  pallet = @pallets[index]
  Sight {
    entries: pallet.history.size,
    holds_inside: @holds_inside(pallet),
    is_unchecked: @is_unchecked(pallet),
  }
}

pub fn Model.screen(self, indexes: List<Int>) -> ModelScreen {
  ModelScreen {
    pallets: indexes,
    sights: indexes.map(index => @sight(index)),
    at_risk: indexes.map(index => @held_slots(index)),
  }
}

// A warning that no longer applies is the only change that needn't stop a decision.
pub fn Model.is_current(self, screen: ModelScreen) -> Bool {
  for i, seen in screen.sights {
    now = @sight(screen.pallets[i])
    if now != seen and now != Sight { ..seen, is_unchecked: false } { return false }
  }

  true
}

// Each failure that holds the pallet, with each slot that it puts at risk.
fn Model.held_slots(self, index: Int) -> List<(Int, Int)> {
  pallet = @pallets[index]
  pallet.held_by.keys().flat_map(failure => {
    @slots_at_risk(pallet.span, @checks[failure - 1]).map(slot => (failure, slot))
  })
}

pub fn Model.has_unseen_risk(self, screen: ModelScreen) -> Bool {
  for i, seen in screen.at_risk {
    if @held_slots(screen.pallets[i]).any(it => not seen.has(it)) { return true }
  }

  false
}

pub fn ModelPallet.allows(self, decision: Decision) -> Bool {
  match decision {
    :ship => @status() is :clear
    :scrap => @place is :in_stock
    :take_back => @place is :shipped
    :release(failures) => failures.size > 0 and @status() is :on_hold | :to_recall
  }
}

// Returns all the pallets as they'd be afterward, or none if any of these doesn't allow it.
pub fn Model.decided(self, decision: Decision, indexes: [Int]) -> List<ModelPallet>? {
  var after = copy @pallets
  for index in indexes {
    edit pallet = after[index]
    if not pallet.allows(decision) { return none }
    match decision {
      :ship => pallet.move(:shipped, :shipped("By road"))
      :scrap => pallet.move(:scrapped, :scrapped("Wet"))
      :take_back => pallet.move(:in_stock, :taken_back("Recalled"))
      :release(failures) => for failure in failures {
        if not pallet.held_by.has(failure) { continue }
        _ = pallet.held_by.swap_remove(failure)
        pallet.history.push(:released(failure, "Fine"))
        pallet.released[failure] = @slots_at_risk(pallet.span, @checks[failure - 1])
      }
    }
  }

  after
}

fn ModelPallet.move(edit self, place: Place, change: Change) {
  @place = place
  @history.push(change)
}
