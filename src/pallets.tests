import server/scenarios { wait }
import ./factory { at, good, open_factory, wet }
import ./main { play }
import ./checks

with scenarios

test "a pallet that's logged after a failure is held if it overlaps the shifted period" {
  play(() => {
    plant = open_factory()
    _ = (
      plant.log_check("02:00", good),
      plant.log_check("03:00", wet),
      plant.log_check("04:00", good),
    )
    expect not plant.log_pallet("A", "03:00", "04:00")
    expect plant.log_pallet("B", "03:30", "04:01")
    expect plant.log_pallet("C", "05:59", "06:30")
    expect not plant.log_pallet("D", "06:00", "07:00")
    expect plant.log_pallet("E", "01:00", "08:00")
  })
}

test "a failure holds the pallets that were logged before it" {
  play(() => {
    plant = open_factory()
    _ = (plant.log_check("02:00", good), plant.log_check("04:00", good))
    for (label, began, ended) in [
      ("A", "03:00", "04:00"), ("B", "04:00", "05:00"), ("C", "05:00", "08:00"),
    ] {
      expect not plant.log_pallet(label, began, ended)
    }

    expect plant.olga.send(Server.checks.log(1, wet, at("03:00"), "")).new_holds == 2
  })
}

test "a period stays open for days if no check passes" {
  play(() => {
    plant = open_factory()
    _ = (plant.log_check("02:00", good), plant.log_check("03:00", wet))
    wait(24h * 6)
    next_week = at("08:00") + 24h * 6
    expect plant.olga.send(Server.pallets.log(1, "A", "Penne", next_week, none)).is_held
  })
}

test "a label is logged once, however it's typed" {
  play(() => {
    plant = open_factory()
    _ = plant.log_pallet("SG-1", "03:00", "04:00")
    expect plant.log_pallet(" sg-1", "07:00", "08:00") fails e
      and e.message == "SG-1 has already been logged."
  })
}

test "packing times that can't be right are explained" {
  play(() => {
    plant = open_factory()
    expect plant.log_pallet("A", "04:00", "04:00") fails e
      and e.message == "Packing has to end after it began."
    expect plant.log_pallet("A", "08:00", "09:30") fails e
      and e.message == "That time hasn't come yet."
    too_long = Server.pallets.log(1, "A", "Penne", at("08:00") - 24h * 8, none)
    expect plant.olga.send(too_long) fails e and e.message.contains("over 7 days")
  })
}
