import test_tabs { BrowserTab, css, wait }
import server/scenarios
import ./account { signed_in }
import ./factory { factory_with_failure }
import ./main { play }

with scenarios, test_tabs

fn buttons(tab: BrowserTab) -> List<Text> { tab.texts(css("main > header button")) }

test "each person is offered just what they may do with a pallet" {
  play(() => {
    plant = factory_with_failure()
    expect buttons(plant.olga.open_tab("/pallets/a")) == ["Correct details", "Ship"]
    expect buttons(plant.olga.open_tab("/pallets/B")) == ["Correct details"]
    expect buttons(plant.quinn.open_tab("/pallets/B")) == ["Correct details", "Release", "Scrap"]
    expect buttons(signed_in("admin").open_tab("/pallets/B")) == []
    expect plant.olga.open_tab("/pallets/Z").is_visible("No pallet has that label.")
  })
}

test "a pallet's history says who did what, and why, newest first" {
  play(() => {
    plant = factory_with_failure()
    plant.release(["B"], [2])
    wait(1h)
    dock = plant.olga.open_tab("/pallets/B")
    dock.click("Ship")
    dock.type("Delivery or note (optional)", "Truck 7")
    dock.click("Ship B")

    lab = plant.quinn.open_tab("/pallets/B")
    lab.click("Take back")
    lab.type("Reason", "Wrong truck")
    lab.click("Take back B")
    expect lab.texts(css(".history p")) == [
      "Taken back into stock by quinn: Wrong truck",
      "Shipped by olga: Truck 7",
      "Released from check 2 by quinn: Retested at 12.1%",
      "Held by failed check 2",
      "Logged by olga",
    ]

    expect lab.texts(css(".history .muted"))[1..3] == ["Mar 1, 10:00 AM", "Mar 1, 9:00 AM"]
  })
}

test "an operator corrects a pallet's times, and sees the hold that follows" {
  play(() => {
    tab = factory_with_failure().olga.open_tab("/pallets/A")
    tab.click("Correct details")
    tab.type("Packing ended", "2027-03-01T02:30")
    tab.click("Save")
    expect tab.is_visible("Packing has to end after it began.")
    tab.type("Packing ended", "2027-03-01T04:30")
    tab.click("Save")
    expect tab.texts(css("hgroup p")) == ["Penne · Short goods · packed Mar 1, 3:00 AM – 4:30 AM"]
    expect tab.texts(css(".holds p")) == ["Held by failed check 2."]
    expect tab.texts(css(".history p"))[1]
      == "Corrected by olga. It was Penne, Short goods, Mar 1, 3:00 AM – 4:00 AM"
  })
}

test "a pallet's timeline picks it out, and goes back to the checks on its pasta" {
  play(() => {
    tab = factory_with_failure().olga.open_tab("/pallets/C")
    expect tab.texts(css("a.block[aria-current]")) == ["C"] and tab.count(css(".dot")) == 3
  })
}
