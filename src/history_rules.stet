// What `State.rules` asks so that a pallet's history says what happened to it. One change can add
// several entries, as when a pallet is logged and then held.
import ./rows/check_row { CheckNumber }
import ./rows/event_row { Change }
import ./rows/pallet_row { Label, Pallet }
import ./state { State }

// ## No entry is made up

pub fn entries_are_true(before: State, after: State) -> Bool {
  claim if tells_the_truth(before, after) { result }

  after.history.all_changes(before.history, ((label, revision), _, entry) => {
    event = entry else return true
    now = after.pallets.get(label) else return false
    was = before.pallets.get(label)
    (was?.revision else 0) < revision <= now.revision and describes(event.change, was, now)
  })
}

// `was` is none if the pallet is new.
fn describes(change: Change, was: Pallet?, now: Pallet) -> Bool {
  match change {
    :logged => was is none
    :corrected(packing) => was?.packing == packing and now.packing != packing
    :held(failure) => was?.holds.get(failure) != :open and now.holds.get(failure) == :open
    :released(failure, _) => was?.holds.get(failure) == :open
      and now.holds.get(failure) is some(:released | :released_outside)
    :shipped(_) => was?.place == :in_stock and now.place is :shipped
    :scrapped(_) => was?.place == :in_stock and now.place is :scrapped
    :taken_back(_) => was?.place == :shipped and now.place is :in_stock
  }
}

// ## No change is left out

// The part of a pallet that an entry is about.
pub type Topic = arrival | packing | place | hold(CheckNumber)

fn topic_of(change: Change) -> Topic {
  match change {
    :logged => :arrival
    :corrected(_) => :packing
    :held(failure) | :released(failure, _) => :hold(failure)
    :shipped(_) | :scrapped(_) | :taken_back(_) => :place
  }
}

pub fn each_change_has_an_entry(before: State, after: State) -> Bool {
  claim if tells_the_truth(before, after) { result }

  after.pallets.all_changes(before.pallets, (label, was, saved) => {
    now = saved else return true

    // A new field won't compile until it's listed here.
    Pallet { packing, place, holds, revision } = now
    topics = topics_between(after, label, was?.revision else 0, revision)
    (was is not none or topics.has(:arrival))
      and (was is none or was?.packing == packing or topics.has(:packing))
      and (was is none or was?.place == place or topics.has(:place))
      and holds.all(
        (failure, hold) => was?.holds.get(failure) == hold or topics.has(:hold(failure))
      )
  })
}

fn topics_between(db: State, label: Label, after: Int, through: Int) -> List<Topic> {
  claim every topic: Topic {
    if has_entry(db, label, after, through, topic) { result.has(topic) }
  }

  var topics = List<Topic>()
  for earlier in after..through {
    invariant every topic: Topic {
      if has_entry(db, label, after, earlier, topic) { topics.has(topic) }
    }

    if db.history.get((label, earlier + 1)) is some(event) { topics.push(topic_of(event.change)) }
  }

  topics
}

pub spec fn has_entry(db: State, label: Label, after: Int, through: Int, topic: Topic) -> Bool {
  any revision: Int {
    after < revision <= through
      and db.history.row((label, revision)) is some(event)
      and topic_of(event.change) == topic
  }
}

// ## For the claims of code that saves pallets

// Both rules, of any two States.
pub spec fn tells_the_truth(before: State, after: State) -> Bool {
  (every label: Label, revision: Int {
    identical(after.history.row((label, revision)), before.history.row((label, revision)))
      or (before.history.row((label, revision)) is none
        and after.history.row((label, revision)) is some(event)
        and after.pallets.row(label) is some(now)
        and (before.pallets.row(label)?.revision else 0) < revision <= now.revision
        and describes(event.change, before.pallets.row(label), now))
  })
    and (every label: Label, topic: Topic {
      if after.pallets.row(label) is some(now) and differs(before.pallets.row(label), now, topic) {
        has_entry(after, label, before.pallets.row(label)?.revision else 0, now.revision, topic)
      }
    })
    and (every label: Label {
      if before.pallets.row(label) is some(was) {
        after.pallets.row(label) is some(now) and was.revision <= now.revision
      }
    })
}

spec fn differs(was: Pallet?, now: Pallet, topic: Topic) -> Bool {
  match topic {
    :arrival => was is none
    :packing => was is some(earlier) and earlier.packing != now.packing
    :place => was is some(earlier) and earlier.place != now.place
    :hold(failure) => was?.holds.get(failure) != now.holds.get(failure)
  }
}
