import test_tabs { css }
import server/scenarios
import ./account { signed_in }
import ./factory { open_factory, short_goods }
import ./main { play }

test "an admin sets up the first line, and then changes it" with scenarios, test_tabs {
  play(() => {
    tab = signed_in("admin").open_tab("/lines")
    expect tab.is_visible("No line has been set up yet.")
    tab.click("Add a line")
    tab.type("Name", "Long goods")
    tab.type("Travel time (minutes)", "270")
    tab.type("Lowest moisture (%)", "13")
    tab.type("Highest moisture (%)", "12.5")
    tab.click("Save")
    expect tab.has_text(css("dialog"), "The lowest moisture can't be above the highest.")
    tab.type("Lowest moisture (%)", "11")
    tab.click("Save")
    expect tab.texts(css("main li small")) == ["Passes at 11.00–12.50% · 4 h 30 min to packing"]

    tab.click("Edit Long goods")
    tab.type("Travel time (minutes)", "300")
    tab.click("Save")
    expect tab.texts(css("main li small")) == ["Passes at 11.00–12.50% · 5 h to packing"]
  })
}

test "an operator sees the lines, but can't change them" with scenarios, test_tabs {
  play(() => {
    olga = open_factory().olga
    tab = olga.open_tab("/lines")
    expect tab.is_visible("Short goods") and tab.count(css("main button")) == 0
    faster = Setup { ..short_goods(), name: "Fast", travel_minutes: 1 }
    expect olga.send(Server.lines.add(faster)) fails e and e.kind is :forbidden
    expect olga.send(Server.lines.update(1, Edit.of(short_goods(), faster))) fails e
      and e.message == "Only quality staff and admins can set up a line."
  })
}

test "two lines can't share a name, and an old form can't undo a change" with scenarios {
  play(() => {
    quinn = open_factory().quinn
    expect quinn.send(Server.lines.add(Setup { ..short_goods(), name: "SHORT goods" })) fails e
      and e.message == "Another line has that name."

    slower = Edit.of(short_goods(), Setup { ..short_goods(), travel_minutes: 180 })
    renamed = Edit.of(short_goods(), Setup { ..short_goods(), name: "Penne" })
    _ = quinn.send(Server.lines.update(1, slower))
    expect quinn.send(Server.lines.update(1, renamed)) fails e and e.code == "changed_elsewhere"
  })
}
