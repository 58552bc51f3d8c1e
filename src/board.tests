import test_tabs { BrowserTab, css, open_blank_tab, wait }
import server/scenarios
import ./account { sign_in_by_form, signed_in }
import ./factory { at, factory_with_failure, good, open_factory, wet }
import ./main { play }
import ./page_steps { line_states, open_in_rome }
import ./pallet_record
import ./two_loads { after_late_failure }

with scenarios, test_tabs

fn totals(tab: BrowserTab) -> List<Text> { tab.texts(css(".total strong")) }

test "a new factory's board says what to do first" {
  play(() => {
    tab = signed_in("admin").open_tab("/")
    tab.click("Set up the lines")
    expect tab.is_visible("Add a line")
  })
}

test "the totals and each line's state follow what other people do" {
  play(() => {
    plant = factory_with_failure()
    plant.add_long_goods()
    _ = plant.log_pallet("E", "02:00", "03:00")
    tab = signed_in("admin").open_tab("/")
    expect totals(tab) == ["2", "0", "3", "0 of 2"] and tab.count(css(".line button")) == 0

    plant.ship(["D"])
    _ = (plant.log_check("05:00", wet), plant.log_check("05:00", good))
    _ = plant.void_check(plant.log_check("08:00", 11.50))
    wait(5s)
    expect totals(tab) == ["2", "1", "2", "1 of 2"]
    expect line_states(tab) == ["Failing"]
    expect tab.texts(css(".line > header p"))
      == ["Last check 12.00%, 4 hours ago · 2 h to packing", "No checks yet · 2 h to packing"]
  })
}

test "a line that has passed since a failure isn't failing, though a stop keeps the period open" {
  play(() => {
    plant = after_late_failure()
    _ = plant.log_stop("10:30", none, within: ["A", "B", "C", "D", "E"])
    tab = plant.quinn.open_tab("/")
    expect line_states(tab) == ["Passing", "Stopped since Mar 1, 10:30 AM"]
    expect tab.texts(css(".incidents .badge"))
      == ["1 on hold", "4 to recall", "Open until the line restarts"]
  })
}

test "an operator is warned of a failing reading, and told what it holds" {
  play(() => {
    plant = factory_with_failure()
    tab = plant.olga.open_tab("/")
    tab.click("Log check on Short goods")
    warning = "This reading fails, and will hold the pallets at risk."
    tab.type("Moisture (%)", "12.5")
    expect not tab.is_visible(warning)
    tab.type("Moisture (%)", "12.6")
    expect tab.is_visible(warning)
    tab.type("Sampled at", "2027-03-02T08:00")
    tab.click("Save check")
    expect tab.is_visible("That time hasn't come yet.")

    tab.type("Sampled at", "")
    tab.click("Save check")
    expect tab.is_visible("Check 4 failed. It holds 1 pallet so far.")
    expect totals(tab) == ["3", "0", "1", "1 of 1"]
  })
}

test "the warning reads a decimal comma as the form does" {
  play(() => {
    _ = open_factory()
    tab = open_blank_tab()
    tab.set_language("it-IT")
    tab.visit("/")
    sign_in_by_form(tab, "olga", "a-password")
    tab.click("Log check on Short goods")
    warning = "This reading fails, and will hold the pallets at risk."
    tab.type("Moisture (%)", "12,5")
    expect not tab.is_visible(warning)
    tab.type("Moisture (%)", "1,21")
    expect tab.is_visible(warning)
    tab.click("Save check")
    expect tab.has_text(css(".line > header p"), "Last check 1.21%")
  })
}

test "the next pallet follows on from the last, in the device's time zone" {
  play(() => {
    plant = open_factory()
    _ = (plant.log_check("05:30", good), plant.log_check("06:00", wet))
    _ = plant.log_pallet("SG-099", "06:00", "07:00")
    tab = open_in_rome("olga", "/")
    tab.click("Log pallet on Short goods")
    expect ["Label", "Product", "Packing began"].map(field => tab.value(field))
      == ["SG-100", "Penne", "2027-03-01T08:00"]
    tab.type("Packing ended", "2027-03-01T08:30")
    tab.click("Save pallet")
    expect tab.is_visible("SG-100 is logged, and is clear.")

    tab.click("Log pallet on Short goods")
    tab.click("Save pallet")
    expect tab.is_visible("SG-101 is on hold. Set it aside.")
    saved = plant.olga.send(Server.pallet_record.find("SG-101")).pallet
    expect (saved.began, saved.ended) == (at("07:30"), at("09:00"))
  })
}

test "of two operators who log the same pallet, the second is told so" {
  play(() => {
    plant = open_factory()
    _ = plant.log_pallet("SG-1", "06:00", "07:00")
    tab = plant.olga.open_tab("/")
    tab.click("Log pallet on Short goods")
    _ = plant.log_pallet("SG-2", "07:00", "08:00")
    wait(5s)
    tab.click("Save pallet")
    expect tab.is_visible("SG-2 has already been logged.")
  })
}

test "after a line has been idle, the next pallet's start isn't guessed" {
  play(() => {
    plant = open_factory()
    _ = plant.log_pallet("SG-1", "00:00", "00:30")
    tab = plant.olga.open_tab("/")
    tab.click("Log pallet on Short goods")
    expect tab.value("Label") == "SG-2" and tab.value("Packing began") == ""
  })
}

test "typing as the pallet form opens replaces the suggested label, which can also be kept or edited" {
  play(() => {
    plant = open_factory()
    _ = plant.log_pallet("P7", "07:00", "08:00")
    tab = plant.olga.open_tab("/")
    tab.click("Log pallet on Short goods")
    (keys, saved) = each(("S G - 9 enter", "SG-9"), ("enter", "P8"), ("end A enter", "P8A"))
    for key in keys.split(' ') {
      _ = plant.log_check("08:00", good)  // The board is drawn again, which mustn't affect typing.
      wait(2s)
      tab.press(key)
    }

    expect tab.is_visible("{saved} is logged, and is clear.")
  })
}
