// Plays random steps on the real mutations and on a plain model, and compares every pallet after
// each. The model shares no code with risk.stet, and has no periods. It asks of each bit of pasta
// whether a passing check lies between it and the failure.
import calls { Edit, Seen }
import random
import server/saved_state
import /share/moisture { Limits }
import /share/pallet_label { TypedLabel }
import /share/status { Status }
import ./checks
import ./corrections
import ./decisions
import ./factory { good, wet }
import ./pallets
import ./roles { Role }
import ./rows/line_row { Line }
import ./rows/pallet_row { Place }
import ./standing { Standing }

// Time is in slots of 12 hours, so that ties are common, and so are the longest travel and packing.
const slots = 26

fn moment(slot: Int) -> Moment { Moment.epoch() + 12h * slot }

data ModelCheck { line: Int, slot: Int, travel: Int, is_good: Bool, is_voided: Bool = false }
data Span { line: Int, began: Int, ended: Int }

data ModelPallet {
  span: Span,
  place: Place = :in_stock,
  held_by: Set<Int> = Set(),
  cleared_of: Set<Int> = Set(),
}

type World { db: State = State {}, checks: List<ModelCheck> = [], pallets: List<ModelPallet> = [] }

// ## The model

fn World.is_at_risk(self, span: Span, failure: ModelCheck) -> Bool {
  if failure.is_good or failure.is_voided or failure.line != span.line { return false }
  passes = @checks.filter(it => it.is_good and not it.is_voided and it.line == span.line)
  for packed in span.began..span.ended {
    // This pasta was sampled between the slots `made` and `made + 1`.
    made = packed - failure.travel
    if not passes.any(pass => made < pass.slot < failure.slot or failure.slot < pass.slot <= made) {
      return true
    }
  }

  false
}

fn World.place_model_holds(edit self) {
  for i in 0..@pallets.size {
    for j in 0..@checks.size {
      if @is_at_risk(@pallets[i].span, @checks[j]) and not @pallets[i].cleared_of.has(j + 1) {
        if @pallets[i].place is not :scrapped { @pallets[i].held_by.add(j + 1) }
      }
    }
  }
}

fn ModelPallet.status(self) -> Status {
  match @place {
    :in_stock => if @held_by.size > 0 { :on_hold } else { :clear }
    :shipped => if @held_by.size > 0 { :to_recall } else { :shipped }
    :scrapped => :scrapped
  }
}

// ## Steps, each taken in both

fn tx_of(role: Role) -> Tx { saved_state.fake_tx("ann", moment(slots), role.rank()) }

fn World.seen(self, index: Int) -> Seen<List<Standing>> {
  Seen.of([standing.of(@db, "P{index}", @db.pallets.get("P{index}") else never)])
}

fn World.log_check(edit self, row: ModelCheck) {
  limits = Limits { lowest: 11.00, highest: 12.50 }
  @db.lines.put(row.line, Line { name: "Line", travel_minutes: row.travel * 720, limits })
  var tx = tx_of(:operator)
  _ = checks.log(
    edit @db,
    edit tx,
    row.line,
    if row.is_good { good } else { wet },
    moment(row.slot),
    "",
  )
  @checks.push(row)
}

fn World.void_check(edit self, index: Int) {
  var tx = tx_of(:quality)
  expect (corrections.void_check(edit @db, edit tx, index + 1, "Typo") fails _)
    == @checks[index].is_voided
  @checks[index].is_voided = true
}

fn World.log_pallet(edit self, span: Span) {
  var tx = tx_of(:operator)
  label = TypedLabel.of("P{@pallets.size}") else never
  _ = pallets.log(
    edit @db,
    edit tx,
    span.line,
    label,
    "Penne",
    moment(span.began),
    moment(span.ended),
  )
  @pallets.push(ModelPallet { span })
}

fn details(span: Span) -> corrections.Details {
  corrections.Details {
    line_id: span.line,
    product: "Penne",
    began: moment(span.began),
    ended: moment(span.ended),
  }
}

fn World.correct(edit self, index: Int, span: Span) {
  var tx = tx_of(:operator)
  change = Edit.of(details(@pallets[index].span), details(span))
  _ = corrections.correct_pallet(edit @db, edit tx, "P{index}", change)
  @pallets[index].span = span
}

fn World.ship(edit self, index: Int) {
  var tx = tx_of(:operator)
  (seen, is_clear) = (@seen(index), @pallets[index].status() is :clear)
  expect (decisions.ship(edit @db, edit tx, seen, "") fails _) != is_clear
  if is_clear { @pallets[index].place = :shipped }
}

fn World.scrap(edit self, index: Int) {
  var tx = tx_of(:quality)
  (seen, is_here) = (@seen(index), @pallets[index].place is :in_stock)
  expect (decisions.scrap(edit @db, edit tx, seen, "Wet") fails _) != is_here
  if is_here { @pallets[index].place = :scrapped }
}

fn World.release_oldest_hold(edit self, index: Int) {
  seen = @seen(index)
  failure = seen.value[0].holds.first()?.failure else return
  if @pallets[index].place is :scrapped { return }
  var tx = tx_of(:quality)
  _ = decisions.release(edit @db, edit tx, seen, [failure], "Fine")
  _ = @pallets[index].held_by.swap_remove(failure)
  if @is_at_risk(@pallets[index].span, @checks[failure - 1]) {
    @pallets[index].cleared_of.add(failure)
  }
}

fn World.take_random_step(edit self, edit rng: random.Rng) {
  (line, began) = (1 + rng.below(2), rng.below(slots))
  span = Span { line, began, ended: min(slots, began + [1, 1, 2, 14][rng.below(4)]) }
  pallet = rng.below(@pallets.size)
  match rng.below(14) {
    0..=4 => @log_check(ModelCheck {
      line,
      slot: began,
      travel: [0, 1, 3, 8][rng.below(4)],
      is_good: rng.below(3) > 0,
    })
    5 => @void_check(rng.below(@checks.size))
    6..=8 => @log_pallet(span)
    9 => @correct(pallet, span)
    10 => @ship(pallet)
    11 => @scrap(pallet)
    else => @release_oldest_hold(pallet)
  }
}

test "the holds are just those of a plain model" (seed: u32) {
  set_time_limit(2m)
  var rng = random.new(seed), world = World {}
  for line in 1..=2 {
    world.log_check(ModelCheck { line, slot: rng.below(slots), travel: 1, is_good: true })
  }

  world.log_pallet(Span { line: 1, began: 12, ended: 13 })
  for _ in 0..60 {
    world.take_random_step(edit rng)
    world.place_model_holds()
    for index, expected in world.pallets {
      actual = copy world.seen(index).value[0]
      expect actual.status == expected.status()
      expect actual.holds.size == expected.held_by.size
      for hold in actual.holds {
        expect expected.held_by.has(hold.failure)
        expect hold.is_outside != world.is_at_risk(expected.span, world.checks[hold.failure - 1])
      }
    }
  }
}
