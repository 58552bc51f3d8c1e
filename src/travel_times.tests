// What happens when a line's travel time changes between its checks.
import test_tabs { css }
import server/scenarios
import /share/period { Period }
import ./factory { Factory, at, factory_with_failure, good, open_factory, wet }
import ./main { play }
import ./page_steps { enter_check }

with scenarios, test_tabs

fn outcome(plant: Factory, failure: Int) -> List<Text> {
  plant.olga.open_tab("/failures/{failure}").texts(css(".outcome > *"))
}

fn are_unchecked(plant: Factory, labels: [Str]) -> List<Bool> {
  plant.seen(labels).value.map(it => it.is_unchecked)
}

test "slowing a line between a pass and a failure leaves no doubtful pallet clear" {
  play(() => {
    plant = open_factory()
    _ = plant.log_check("02:00", good)
    _ = (plant.log_pallet("Q", "03:00", "04:00"), plant.log_pallet("P", "04:00", "05:00"))
    plant.set_travel(240)
    expect are_unchecked(plant, ["P", "Q"]) == [true, false]

    failure = plant.log_check("03:00", wet)
    expect plant.period(failure) == Period { from: at("04:00"), until: none }
    expect plant.statuses(["P", "Q"]) == [:on_hold, :clear]
    expect outcome(plant, failure) == ["Packed 2 h later", "from Mar 1, 4:00 AM on"]

    _ = plant.log_check("04:00", good)
    expect outcome(plant, failure) == [
      "Packed 2 h to 4 h later",
      "Mar 1, 4:00 AM – 8:00 AM",
      "The start used a travel time of 2 h, and the end 4 h.",
    ]
  })
}

test "slowing a line between a failure and a pass ends the period later" {
  play(() => {
    plant = open_factory()
    _ = (plant.log_check("02:00", good), plant.log_check("03:00", wet))
    plant.set_travel(240)
    _ = plant.log_check("04:00", good)
    expect plant.period(2) == Period { from: at("04:00"), until: at("08:00") }
    expect plant.log_pallet("A", "07:00", "08:00") and not plant.log_pallet("B", "08:00", "09:00")

    tab = plant.olga.open_tab("/{each("", "failures/2", "pallets/A")}")
    expect tab.is_visible("At risk from check 2. Packed Mar 1, 4:00 AM – 8:00 AM")
  })
}

test "a pass that widens a period holds pallets, and holds a released one again" {
  play(() => {
    plant = factory_with_failure()
    _ = plant.log_pallet("E", "05:30", "06:30")
    plant.release(["C", "E"], [2])
    plant.set_travel(180)
    _ = plant.log_check(each("03:30", "04:00"), good)
    expect plant.statuses(["A", "C", "D", "E"]) == [:clear, :clear, :on_hold, :on_hold]
  })
}

test "whoever logs a pass is told of the holds that it places" {
  play(() => {
    plant = factory_with_failure()
    plant.set_travel(180)
    tab = plant.olga.open_tab("/")
    enter_check(tab, "12", "2027-03-01T03:30")
    tab.click("Save check")
    expect tab.is_visible(
      "Check 4 passed, but its travel time widened a failure's period. That placed 1 new hold."
    )
  })
}

test "a period with no start gives the travel time that its end used" {
  play(() => {
    plant = open_factory()
    failure = plant.log_check("03:00", wet)
    plant.set_travel(240)
    _ = plant.log_check("04:00", good)
    expect outcome(plant, failure) == ["Packed 4 h later", "up to Mar 1, 8:00 AM"]
  })
}

test "a pallet is checked by the latest pass alone, and by the shortest travel time" {
  play(() => {
    plant = open_factory()
    _ = plant.log_check("04:00", good)
    _ = (plant.log_pallet("A", "04:00", "05:00"), plant.log_pallet("B", "05:00", "06:00"))
    expect are_unchecked(plant, ["A", "B"]) == [false, false]
    plant.set_travel(60)
    expect are_unchecked(plant, ["A", "B"]) == [false, true]

    _ = plant.log_check(each("04:00", "04:30"), good)
    plant.set_travel(120)
    expect are_unchecked(plant, ["A", "B"]) == [false, true]
  })
}

test "failures with different travel times are shown together if their period is the same" {
  play(() => {
    plant = open_factory()
    _ = (plant.log_check("02:00", good), plant.log_check("03:00", wet))
    plant.set_travel(240)
    _ = (plant.log_check("03:30", wet), plant.log_check("04:00", good))
    _ = plant.log_pallet("A", "05:00", "06:00")
    expect plant.olga.open_tab("/").texts(css(".incidents a"))
      == ["Short goods: failed checks 2 and 3"]
  })
}
