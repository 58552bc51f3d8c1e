import server/scenarios
import ./account { signed_in }
import ./factory { Factory, at, factory_with_failure, good, open_factory, wet }
import ./main { play }
import ./pallet_record
import ./decisions
import ./rows/event_row { Change }

with scenarios

test "correcting a pallet's times can put a hold on it, but can't take one off" {
  play(() => {
    plant = factory_with_failure()
    plant.correct("A", "03:00", "04:30")
    plant.correct("B", "07:00", "08:00")
    expect plant.statuses(["A", "B"]) == [:on_hold, :on_hold]
    expect plant.holds_outside(["A", "B"]) == [[], [2]]
    expect plant.correct("B", "08:00", "10:00") fails e
      and e.message == "That time hasn't come yet."
  })
}

test "a pallet that was released outside a period is held again when it comes back inside" {
  play(() => {
    plant = factory_with_failure()
    plant.correct("B", "07:00", "08:00")
    plant.release(["B", "C"], [2])
    plant.correct("B", "04:00", "05:00")
    plant.correct("C", "05:00", "05:55")
    expect plant.statuses(["B", "C"]) == [:on_hold, :clear]
  })
}

test "voiding a pass widens the period, and voiding a failure leaves its holds to be released" {
  play(() => {
    plant = factory_with_failure()
    expect plant.void_check(3) == 1
    expect plant.statuses(["A", "D"]) == [:clear, :on_hold]
    expect plant.void_check(3) fails e and e.message == "Check 3 has already been voided."

    expect plant.void_check(2) == 0
    expect plant.holds_outside(["B", "C", "D"]) == [[2], [2], [2]]
    expect not plant.log_pallet("E", "07:00", "08:00")
  })
}

test "a release is refused if the pallet has come inside the period since it was shown" {
  play(() => {
    plant = factory_with_failure()
    plant.correct("B", "07:00", "08:00")
    outside = plant.seen(["B"])
    _ = plant.void_check(3)
    expect plant.quinn.send(Server.decisions.release(outside, [2], "Outside")) fails e
      and e.code == "changed_elsewhere"
  })
}

test "an operator can't void a check, and an admin can't correct anything" {
  play(() => {
    (plant, admin) = (factory_with_failure(), signed_in("admin"))
    voiding = Server.corrections.void_check(2, "Inconvenient")
    expect plant.olga.send(voiding) fails e and e.message == "Only quality staff can void a check."
    expect admin.send(voiding) fails e and e.kind is :forbidden
    was = plant.details("A")
    change = Edit.of(was, Details { ..was, product: "Fusilli" })
    expect admin.send(Server.corrections.correct_pallet("A", change)) fails e
      and e.kind is :forbidden
  })
}

// ## A release covers only the pasta that was at risk

// Check 4 fails, and its period is packed from 04:00 to 06:00. It has held A for its first minute,
// and A has been released.
fn factory_with_release() -> Factory {
  plant = open_factory(travel_minutes: 240)
  for clock in ["00:00", "02:00", "03:00"] { _ = plant.log_check(clock, good) }
  _ = plant.log_check("01:00", wet)
  expect plant.log_pallet("A", "05:59", "06:59")
  plant.release(["A"], [4])
  plant
}

fn newest_entry(plant: Factory, label: Str) -> Change {
  plant.olga.send(Server.pallet_record.find(label)).history[0].change
}

test "voiding a pass holds again just the released pallets that it puts more of at risk" {
  play(() => {
    plant = factory_with_release()
    expect plant.log_pallet("B", "04:30", "05:30") and plant.log_pallet("C", "05:30", "06:30")
    expect plant.log_pallet("D", "05:00", "06:00") and plant.log_pallet("E", "05:30", "06:30")
    plant.release(["B", "C", "D", "E"], [4])
    plant.ship(["C"])
    plant.scrap(["E"])
    old_screen = plant.seen(["A"])

    expect plant.void_check(2) == 2
    expect plant.statuses(["A", "B", "C", "D", "E"])
      == [:on_hold, :clear, :to_recall, :clear, :scrapped]
    expect newest_entry(plant, "A") == :held(4) and newest_entry(plant, "E") is :scrapped(_)
    expect plant.olga.send(Server.decisions.ship(old_screen, "")) fails e
      and e.message == "A has changed since you saw it. It is on hold, and nothing was saved."

    plant.release(["A"], [4])
    plant.ship(["A"])
    expect plant.statuses(["A"]) == [:shipped]
  })
}

test "a correction holds a released pallet again just if it brings a new minute inside" {
  play(() => {
    plant = factory_with_release()
    plant.correct("A", product: "Fusilli")
    expect plant.statuses(["A"]) == [:clear]
    plant.correct("A", "05:59", "06:30")
    expect plant.statuses(["A"]) == [:clear]
    plant.correct("A", "05:58", "06:30")
    expect plant.statuses(["A"]) == [:on_hold] and newest_entry(plant, "A") == :held(4)
  })
}

test "a released minute that leaves the period is held again when it comes back" {
  play(() => {
    plant = factory_with_release()
    plant.add_long_goods()
    here = plant.details("A")
    away = each(Details { ..here, line_id: 2 }, Details { ..here, began: at("06:00") })
    _ = plant.olga.send(Server.corrections.correct_pallet("A", Edit.of(here, away)))
    expect plant.statuses(["A"]) == [:clear]
    _ = plant.olga.send(Server.corrections.correct_pallet("A", Edit.of(away, here)))
    expect plant.statuses(["A"]) == [:on_hold]
  })
}
