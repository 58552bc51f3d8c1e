// Follows the example in README.md, step by step.
import test_tabs { BrowserTab, css, open_tab }
import server/scenarios { checkpoint }
import ./account { mailed_code, sign_in_by_form }
import ./main { play }
import ./page_steps { column, enter_check, enter_invitation }

with scenarios, test_tabs

fn yesterday(clock: Str) -> Text { "2027-02-28T{clock}" }

fn open_p2_as(tab: BrowserTab, name: Str) {
  tab.click("Sign out")
  sign_in_by_form(tab, name, "a-password")
  tab.click("Pallets")
  tab.click("P2")
}

test "the example goes from an empty server, through a held pallet, to its shipping" {
  play(() => {
    (tab, since) = (open_tab("/"), checkpoint())
    sign_in_by_form(tab, "admin", "a-password")
    tab.click("Lines")
    tab.click("Add a line")
    tab.type("Name", "Short goods")
    tab.type("Travel time (minutes)", "120")
    tab.type("Lowest moisture (%)", "11")
    tab.type("Highest moisture (%)", "12.5")
    tab.click("Save")

    tab.click("People")
    for (name, role) in [("Olga", "operator"), ("Quinn", "quality")] {
      enter_invitation(tab, name, "{name.lower_ascii()}@example.com")
      tab.type("Their role", role)
      tab.click("Invite")
    }

    for name in ["Olga", "Quinn"] {
      tab.visit("/reset#{mailed_code(name, since)}")
      tab.type("Password", "a-password")
      tab.click("Set password")
      tab.click("Sign in with it")
    }

    sign_in_by_form(tab, "olga", "a-password")
    for (label, began, ended) in [("P1", "09:00", "10:00"), ("P2", "10:00", "11:00")] {
      tab.click("Log pallet on Short goods")
      tab.type("Label", label)
      tab.type("Product", "Penne")
      tab.type("Packing began", yesterday(began))
      tab.type("Packing ended", yesterday(ended))
      tab.click("Save pallet")
      expect tab.is_visible("{label} is logged, and is clear.")
    }

    for (moisture, clock, answer) in [
      ("12", "08:00", "Check 1 passed."),
      ("13.1", "09:00", "Check 2 failed. It holds 1 pallet so far."),
      ("12", "10:00", "Check 3 passed."),
    ] {
      enter_check(tab, moisture, yesterday(clock))
      tab.click("Save check")
      expect tab.is_visible(answer)
    }

    tab.click("Short goods: failed check 2")
    expect tab.texts(css(".outcome p")) == ["Feb 28, 10:00 AM – 12:00 PM"]
    expect column(tab, 2) == ["P2"] and column(tab, 3) == ["On hold"]

    open_p2_as(tab, "quinn")
    tab.click("Release")
    tab.type("Reason", "Retested at 12.1%")
    tab.click("Release P2")

    open_p2_as(tab, "olga")
    tab.click("Ship")
    tab.click("Ship P2")
    expect tab.texts(css(".history p")) == [
      "Shipped by Olga",
      "Released from check 2 by Quinn: Retested at 12.1%",
      "Held by failed check 2",
      "Logged by Olga",
    ]
  })
}
