import server/scenarios
import ./account { signed_in }
import ./factory { Factory, at, factory_with_failure }
import ./main { play }
import ./pallet_record
import ./decisions

with scenarios

fn saved_details(plant: Factory, label: Str) -> Details {
  plant.olga.send(Server.pallet_record.find(label)).details
}

fn retime(plant: Factory, label: Str, began: Str, ended: Str) {
  was = saved_details(plant, label)
  change = Edit.of(was, Details { ..was, began: at(began), ended: at(ended) })
  _ = plant.olga.send(Server.corrections.correct_pallet(label, change))
}

test "correcting a pallet's times can put a hold on it, but can't take one off" {
  play(() => {
    plant = factory_with_failure()
    retime(plant, "A", "03:00", "04:30")
    retime(plant, "B", "07:00", "08:00")
    expect plant.statuses(["A", "B"]) == [:on_hold, :on_hold]
    expect plant.holds_outside(["A", "B"]) == [[], [2]]
    expect retime(plant, "B", "08:00", "10:00") fails e
      and e.message == "That time hasn't come yet."
  })
}

test "a pallet that was released outside a period is held again when it comes back inside" {
  play(() => {
    plant = factory_with_failure()
    retime(plant, "B", "07:00", "08:00")
    plant.release(["B", "C"], [2])
    retime(plant, "B", "04:00", "05:00")
    retime(plant, "C", "05:00", "05:55")
    expect plant.statuses(["B", "C"]) == [:on_hold, :clear]
  })
}

test "voiding a pass widens the period, and voiding a failure leaves its holds to be released" {
  play(() => {
    plant = factory_with_failure()
    expect plant.void_check(3) == 1
    expect plant.statuses(["A", "D"]) == [:clear, :on_hold]
    expect plant.void_check(3) fails e and e.message == "Check 3 has already been voided."

    expect plant.void_check(2) == 0
    expect plant.holds_outside(["B", "C", "D"]) == [[2], [2], [2]]
    expect not plant.log_pallet("E", "07:00", "08:00")
  })
}

test "a release is refused if the pallet has come inside the period since it was shown" {
  play(() => {
    plant = factory_with_failure()
    retime(plant, "B", "07:00", "08:00")
    outside = plant.seen(["B"])
    _ = plant.void_check(3)
    expect plant.quinn.send(Server.decisions.release(outside, [2], "Outside")) fails e
      and e.code == "changed_elsewhere"
  })
}

test "an operator can't void a check, and an admin can't correct anything" {
  play(() => {
    (plant, admin) = (factory_with_failure(), signed_in("admin"))
    voiding = Server.corrections.void_check(2, "Inconvenient")
    expect plant.olga.send(voiding) fails e and e.message == "Only quality staff can void a check."
    expect admin.send(voiding) fails e and e.kind is :forbidden
    was = saved_details(plant, "A")
    change = Edit.of(was, Details { ..was, product: "Fusilli" })
    expect admin.send(Server.corrections.correct_pallet("A", change)) fails e
      and e.kind is :forbidden
  })
}
