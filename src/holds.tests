// Plays random steps on the real mutations and on a plain model, and compares every pallet after
// each. This file chooses the steps, and model_driver.tests takes them.
import random { Rng }
import /share/moisture { Moisture }
import ./factory { good, wet }
import ./model { Decision, ModelLine, ModelStop, Span, slots }
import ./model_driver { Screen, World }

// A step comes up in proportion to its weight.
table Step                    | weight: Size | needs_stops: Bool {
  log_check                   | 5            | false
  void_check                  | 1            | false
  log_pallet                  | 3            | false
  correct_pallet              | 1            | false
  change_line                 | 3            | false
  leave_a_screen_open         | 2            | false
  decide_from_an_old_screen   | 2            | false
  decide_during_another_step  | 2            | false
  nudge_pallet                | 1            | false
  ship_as_a_pass_is_voided    | 1            | false
  release_as_a_pass_is_voided | 2            | false
  decide                      | 5            | false
  change_stops                | 5            | true
  decide_as_stops_change      | 1            | true
}

type Game {
  steps: List<Step>,  // each as often as its weight
  world: World = World {},
  old_screens: List<Screen> = [],
}

fn Game.new(has_stops: Bool) -> Game {
  possible = Step.all.filter(step => has_stops or not step.needs_stops)
  Game { steps: possible.flat_map(step => List.filled(step.weight, step)) }
}

// A choice that's listed several times comes up more often.
fn one_of<T: Copy>(choices: [T], edit rng: Rng) -> T { copy choices[rng.below(choices.size)] }

const readings: [Moisture] = [10.50, 11.00, 12.00, 12.00, 12.50, 13.10]

fn Game.take_random_step(edit self, edit rng: Rng) {
  (line, began) = (1 + rng.below(2), rng.below(slots))
  span = Span { line, began, ended: min(slots, began + one_of([1, 1, 2, 14], edit rng)) }
  decision = @random_decision(edit rng)
  match one_of(@steps, edit rng) {
    :log_check => @world.log_check(line, began, one_of(readings, edit rng))
    :void_check => @world.void_check(rng.below(@world.model.checks.size))
    :log_pallet => @world.log_pallet(span)
    :correct_pallet => @world.correct(@random_pallet(edit rng), span)
    :nudge_pallet => @nudge(@random_pallet(edit rng), edit rng)
    :change_line => @world.change_line(line, ModelLine {
      travel: one_of([0, 1, 3, 8], edit rng),
      lowest: one_of(readings[..3], edit rng),
      highest: one_of(readings[3..], edit rng),
    })
    :change_stops => @change_stops(line, edit rng)
    :leave_a_screen_open => @old_screens.push(@random_screen(decision, edit rng))
    :decide_from_an_old_screen if not @old_screens.is_empty() =>
      @world.decide(decision, @old_screen(decision, edit rng))
    :decide_during_another_step => {
      screen = @random_screen(decision, edit rng)
      if rng.below(2) == 0 { @void_last_pass(line) } else { @take_random_step(edit rng) }
      @world.place_model_holds()
      @world.decide(decision, screen)
    }
    :ship_as_a_pass_is_voided => @decide_as_a_pass_is_voided(:ship, edit rng)
    :release_as_a_pass_is_voided if decision is :release(_) =>
      @decide_as_a_pass_is_voided(decision, edit rng)
    :decide_as_stops_change => {
      screen = @random_screen(decision, edit rng)
      @change_stops(@line_of(screen), edit rng)
      @world.decide(decision, screen)
    }

    // A step whose condition isn't met becomes a plain decision.
    :decide | :decide_from_an_old_screen | :release_as_a_pass_is_voided => {
      screen = @random_screen(decision, edit rng)
      @world.decide(decision, screen)
      @old_screens.push(screen)
    }
  }
}

// ## Pallets and decisions

fn Game.random_pallet(self, edit rng: Rng) -> Int { rng.below(@world.model.pallets.size) }

// Moves each end of a pallet by a slot at most, so that it mostly stays in the same periods.
fn Game.nudge(edit self, index: Int, edit rng: Rng) {
  var span = copy @world.model.pallets[index].span
  span.began = (span.began + rng.below(3) - 1).clamp(0, slots - 1)
  span.ended = (span.ended + rng.below(3) - 1).clamp(span.began + 1, min(slots, span.began + 14))
  @world.correct(index, span)
}

// Half of them are releases, each of about half of the checks.
fn Game.random_decision(self, edit rng: Rng) -> Decision {
  others: [Decision] = [:ship, :ship, :scrap, :take_back]
  if others.get(rng.below(2 * others.size)) is some(other) { return other }
  var failures = List<Int>()
  for number in 1..=@world.model.checks.size {
    if rng.below(2) == 0 { failures.push(number) }
  }

  :release(failures)
}

// Has up to three pallets, which mostly allow the decision. One may come twice.
fn Game.random_screen(self, decision: Decision, edit rng: Rng) -> Screen {
  var fitting = List<Int>(), chosen = List<Int>()
  for index, pallet in @world.model.pallets {
    if pallet.allows(decision) { fitting.push(index) }
  }

  rng.shuffle(edit fitting)
  for _ in 0..one_of([1, 1, 2, 3], edit rng) {
    chosen.push(
      if rng.below(6) > 0 and fitting.pop() is some(index) {
        index
      } else {
        @random_pallet(edit rng)
      }
    )
  }

  @world.screen(chosen)
}

// Prefers one whose pallets allow the decision now, so that only its age can refuse it.
fn Game.old_screen(self, decision: Decision, edit rng: Rng) -> Screen {
  var screens = @old_screens
  rng.shuffle(edit screens)
  screens.first_where(it => @world.model.decided(decision, it.model.pallets) is not none)
    else screens[0]
}

// The line of its first pallet.
fn Game.line_of(self, screen: Screen) -> Int {
  @world.model.pallets[screen.model.pallets[0]].span.line
}

fn Game.decide_as_a_pass_is_voided(edit self, decision: Decision, edit rng: Rng) {
  screen = @random_screen(decision, edit rng)
  @void_last_pass(@line_of(screen))
  @world.place_model_holds()
  @world.decide(decision, screen)
}

fn Game.void_last_pass(edit self, line: Int) {
  passes = @world.model.checks.filter(it => it.line == line and it.is_good and not it.is_voided)
  last = copy (passes.max_by(it => it.slot) else return)
  @world.void_check(@world.model.checks.find(last) else never)
}

// ## Stops

// One in four has no end, and some last longer than any travel time.
fn random_stop(line: Int, edit rng: Rng) -> ModelStop {
  began = rng.below(slots)
  ended = min(slots, began + one_of([1, 1, 1, 2, 3, 10], edit rng))
  ModelStop { line, began, ended: if rng.below(4) == 0 { none } else { ended } }
}

type StopChange = log | void | replace | restart

fn Game.change_stops(edit self, line: Int, edit rng: Rng) {
  change = one_of([StopChange.log, :log, :log, :void, :replace, :restart, :restart], edit rng)
  stops = copy @world.model.stops
  if stops.is_empty() or change is :log {
    return @world.log_stop(random_stop(line, edit rng), rng.below(4) > 0)
  }

  // This is mostly one that hasn't been voided.
  first = rng.below(stops.size)
  index = first + (stops[first..].find_where(it => not it.is_voided) else 0)
  if change is :restart {
    open = stops.find_where(it => it.ended is none and not it.is_voided) else index
    @world.restart(open, min(slots, stops[open].began + rng.below(4)))
  } else {
    @world.void_stop(
      index,
      if change is :replace { random_stop(stops[index].line, edit rng) } else { none },
    )
  }
}

// ## A whole game

fn set_up(edit world: World, has_stops: Bool, edit rng: Rng) {
  for line in 1..=2 {
    world.add_line()
    world.log_check(line, rng.below(slots), good)
  }

  if has_stops {  // A stop only matters once there's a failure, with pallets around its period.
    world.change_line(1, ModelLine { travel: 3 })
    for slot in [4, 5, 6] {
      world.log_check(1, slot, if slot == 5 { wet } else { good })
    }

    world.log_stop(random_stop(1, edit rng), true)
    for began in 7..12 { world.log_pallet(Span { line: 1, began, ended: began + 1 }) }
  }

  world.log_pallet(Span { line: 1, began: 12, ended: 13 })
  world.place_model_holds()
}

fn played(seed: u32, has_stops: Bool = false) -> World {
  var rng = random.new(seed), game = Game(has_stops)
  set_up(edit game.world, has_stops, edit rng)
  for step in 0..100 {
    game.take_random_step(edit rng)
    game.world.place_model_holds()
    game.world.expect_same_pallets()
    every_other = List.filled_by(game.world.model.checks.size / 2, i => 1 + step % 2 + 2 * i)
    game.world.expect_same_recall_list(every_other)
  }

  game.world
}

test "the holds, decisions and history are just those of a plain model" (seed: u32) {
  set_time_limit(2m)
  _ = played(seed)
}

test "they still are if lines stop" (seed: u32) {
  set_time_limit(2m)
  _ = played(seed, has_stops: true)
}

// A restart seldom can, so running.tests has that.
test "logging, voiding and replacing a stop each place a hold in some random step" {
  set_time_limit(2m)
  var reached = Set<Text>()
  for seed in 0..u32(20) { reached.extend(played(seed, has_stops: true).reached.keys()) }
  for name in ["logging", "voiding", "replacing"] { expect reached.has("hold by {name}") }
  expect reached.has("confirm a stop")
}

// Otherwise the first test could pass with decisions that are nearly all refused.
test "the random steps reach every kind of decision" {
  set_time_limit(2m)
  var reached = Set<Text>()
  for seed in 0..u32(12) { reached.extend(played(seed).reached.keys()) }
  expect reached.has("lift several holds") and reached.has("ship without the warning")
  expect reached.has("hold again") and reached.has("release with more inside")
  expect reached.has("recall several")
  for name in ["ship", "scrap", "take back", "release"] {
    for how in ["one", "several", "from an old screen"] { expect reached.has("{name} {how}") }
  }
}
