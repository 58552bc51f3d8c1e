// What a decision about a pallet rests on. The page sends it back with the decision, which is
// refused if any of it has changed.
import calls { Seen }
import /share/period { Period }
import /share/status { Status }
import ./access
import ./danger { logs_of }
import ./periods
import ./risk
import ./rows/check_row { CheckNumber }
import ./rows/pallet_row { Label, Packing, Pallet }
import ./state { State }

// A hold whose failure's period takes in only some of the pallet.
pub data PartlyInside { failure: CheckNumber, period: Period }

pub data Standing {
  key label: Text,
  revision: Int,  // This stands for the pallet's holds too, of which it may have a thousand.
  status: Status,
  outside: List<CheckNumber>,  // the holds whose failure's period no longer reaches the pallet
  partly_inside: List<PartlyInside>,  // Any other hold has all of the pallet inside.
  // It's clear, but no check has passed since its pasta was sampled, so a failure may yet hold it.
  is_unchecked: Bool,
}

pub fn of(db: State, label: Str, pallet: Pallet) -> Standing {
  claim result.label == label and shows(db, result, pallet)
  claim shows_only_inside(db, result, pallet)

  failures = pallet.open_holds()
  rows = failures.map(failure => db.check_of(failure))
  var outside = List<CheckNumber>(), partly_inside = List<PartlyInside>()
  for i, period in periods.packed_periods(db, rows) {
    invariant every failure: CheckNumber {
      outside.has(failure)
        == (failures[..i].has(failure)
          and not danger.is_threat(logs_of(db), failure, pallet.packing))
    }

    invariant every failure in failures[..i] {
      outside.has(failure) or is_inside_as_shown(db, partly_inside, failure, pallet.packing)
    }

    if not risk.reaches(rows[i], period, pallet.packing) {
      outside.push(failures[i])
    } else if not period.takes_in(pallet.packing.began, pallet.packing.ended) {
      partly_inside.push(PartlyInside { failure: failures[i], period })
    }
  }

  Standing {
    label,
    revision: pallet.revision,
    status: pallet.status(),
    outside,
    partly_inside,
    is_unchecked: pallet.status() is :clear and not periods.is_checked(db, pallet.packing),
  }
}

// Whether the pallet is only held by failures whose periods no longer reach it.
pub fn is_held_outside(db: State, pallet: Pallet) -> Bool {
  if pallet.status() is not :on_hold | :to_recall { return false }

  // The first hold nearly always settles it.
  failures = pallet.open_holds()
  not risk.is_at_risk(db, db.check_of(failures[0]), pallet.packing)
    and risk.harmless_among(db, failures, pallet.packing).size == failures.size
}

// A pallet that was as the person saw it when this change began. Only `unchanged` makes one, and
// a decision can't be saved without it.
pub check Unchanged { pub label: Label }

// Fails unless all of the pallets are still as the person saw them.
pub fn unchanged(db: State, seen: Seen<List<Standing>>) -> List<Unchanged> {
  claim if succeeds {
    result.size == seen.value.size and every i in 0..result.size {
      result[i].label == seen.value[i].label and is_current(db, seen.value[i])
    }
  }

  var current = List<Standing>()
  for done, shown in seen.value {
    invariant current.size == done and every it in current { is_current(db, it) }

    var now = of(db, shown.label, access.pallet(db, shown.label))
    if shown.is_unchecked { now.is_unchecked = true }  // A check that has passed since is no harm.
    now.partly_inside = shown.partly_inside            // Only a release depends on this.
    current.push(now)
  }

  why = current.first_where(it => not seen.value.has(it)).map(it => {
    news = if seen.value.has(Standing { ..it, is_unchecked: false }) {
      "No passing check covers it"
    } else {
      "It {it.status.phrase}"
    }

    "{it.label} has changed since you saw it. {news}, and nothing was saved."
  })

  seen.check_unchanged(current, message: why)
  current.map(it => Unchanged { label: it.label })
}

// A release covers the pasta that's inside when it's saved, so the person has to have seen all of
// it.
pub fn check_no_more_inside(db: State, seen: [Standing]) {
  claim if succeeds {
    every shown in seen { shows_all_inside(db, shown) }
  }

  for shown in seen {
    packing = access.pallet(db, shown.label).packing
    if shown.partly_inside.any(part => has_grown(db, part, packing)) {
      fail calls.invalid(
        "More of {shown.label} is inside a failure's period than when you saw it. Nothing was saved."
      )
    }
  }
}

fn has_grown(db: State, shown: PartlyInside, packing: Packing) -> Bool {
  claim if succeeds and not result { has_all_inside(db, shown, packing) }

  periods.packed_period(db, access.check(db, shown.failure))
    .overlaps_beyond(shown.period, packing.began, packing.ended)
}

pub spec fn is_current(db: State, shown: Standing) -> Bool {
  db.pallets.row(shown.label) is some(pallet) and shows(db, shown, pallet)
}

// Every change to a pallet raises its revision. Checks and lines can change without that, so this
// also says that each hold is still inside or outside as it was shown, and that no warning is due
// that wasn't shown.
spec fn shows(db: State, shown: Standing, pallet: Pallet) -> Bool {
  shown.revision == pallet.revision
    and shown.status == pallet.status()
    and (shown.is_unchecked or shown.status is not :clear or danger.is_covered(db, pallet.packing))
    and every failure: CheckNumber {
      shown.outside.has(failure)
        == (pallet.holds.get(failure) == :open
          and not danger.is_threat(logs_of(db), failure, pallet.packing))
    }
}

// ## Which of a pallet's pasta is inside

// For each hold, all the pasta that's shown as inside is inside.
spec fn shows_only_inside(db: State, shown: Standing, pallet: Pallet) -> Bool {
  every failure: CheckNumber {
    if pallet.holds.get(failure) == :open and not shown.outside.has(failure) {
      is_inside_as_shown(db, shown.partly_inside, failure, pallet.packing)
    }
  }
}

spec fn is_inside_as_shown(
  db: State,
  parts: [PartlyInside],
  failure: CheckNumber,
  packing: Packing,
) -> Bool {
  db.checks.row(failure) is some(row) and every packed: Moment {
    if packing.began <= packed < packing.ended
        and (every part in parts { part.failure != failure or part.period.has_instant(packed) }) {
      danger.is_inside(logs_of(db), row, packing, packed)
    }
  }
}

// And the other way round, for the holds that were shown as partly inside.
pub spec fn shows_all_inside(db: State, shown: Standing) -> Bool {
  opaque
  db.pallets.row(shown.label) is some(pallet)
    and every part in shown.partly_inside { has_all_inside(db, part, pallet.packing) }
}

spec fn has_all_inside(db: State, part: PartlyInside, packing: Packing) -> Bool {
  db.checks.row(part.failure) is some(row) and every packed: Moment {
    if danger.is_inside(logs_of(db), row, packing, packed) { part.period.has_instant(packed) }
  }
}

// If a release goes through, then whatever is inside now was inside when the screen was drawn.
pub proof fn a_release_covers_only_what_was_shown(
  drawn: State,
  db: State,
  shown: Standing,
  pallet: Pallet,
  number: CheckNumber,
  packed: Moment,
) {
  require shows_only_inside(drawn, shown, pallet)
  require identical(db.pallets.row(shown.label), some(pallet))
  require is_current(db, shown) and shows_all_inside(db, shown)
  claim if pallet.holds.get(number) == :open
      and db.checks.row(number) is some(failure)
      and danger.is_inside(logs_of(db), failure, pallet.packing, packed) {
    drawn.checks.row(number) is some(earlier)
      and danger.is_inside(logs_of(drawn), earlier, pallet.packing, packed)
  }

  danger.each_part_is_spared(logs_of(db))
}
