import tasks
import test_tabs { css, wait }
import server/scenarios { anonymous, kill, start }
import /share/status { Status }
import ./account { signed_in }
import ./checks
import ./factory { at, factory_with_failure, good, wet }
import ./main { play }
import ./page_steps { tick }
import ./pallet_record

with scenarios

test "a held pallet ships only once it's released, and a scrapped one never does" {
  play(() => {
    plant = factory_with_failure()
    expect plant.ship(["A", "B"]) fails e
      and e.message == "B is on hold, so it can't be shipped. Nothing was saved."
    expect plant.statuses(["A", "B", "C", "D"]) == [:clear, :on_hold, :on_hold, :clear]

    plant.release(["B"], [2])
    plant.scrap(["C"])
    plant.ship(["A", "B"])
    expect plant.ship(["C"]) fails e and e.message.starts_with("C has been scrapped")
    expect plant.release(["C"], [2]) fails e and e.message.starts_with("C has been scrapped")
    expect plant.ship(["A"]) fails e and e.message.starts_with("A has shipped")
    expect plant.statuses(["A", "B", "C", "D"]) == [:shipped, :shipped, :scrapped, :clear]
  })
}

test "releasing one failure's hold leaves another's, and a new failure holds a pallet again" {
  play(() => {
    plant = factory_with_failure()
    second = plant.log_check("03:30", wet)
    plant.release(["B"], [2])
    plant.release(["C"], [2, second])
    expect plant.statuses(["B", "C"]) == [:on_hold, :clear]
    _ = plant.log_check("03:45", wet)
    expect plant.holds(["C"]) == [[5]]
  })
}

test "a pallet that's listed twice in a release counts once as still held" {
  play(() => {
    plant = factory_with_failure()
    _ = plant.log_check("03:30", wet)
    expect plant.quinn.send(Server.decisions.release(plant.seen(["B", "B"]), [2], "Fine")) == 1
  })
}

test "a pass that's logged late shrinks the period, but lifts no hold" {
  play(() => {
    plant = factory_with_failure()
    _ = plant.log_check("02:59", good)
    _ = plant.log_pallet("E", "04:00", "04:59")
    _ = plant.log_pallet("F", "05:30", "05:45")
    _ = plant.log_check("03:30", good)
    expect plant.statuses(["B", "C", "E", "F"]) == [:on_hold, :on_hold, :clear, :on_hold]
    expect plant.holds_outside(["C", "F"]) == [[], [2]]
  })
}

test "a failure that's found after shipping marks the pallet for recall" {
  play(() => {
    plant = factory_with_failure()
    plant.ship(["A", "D"])
    early = plant.log_check("01:30", wet)
    _ = plant.log_check("04:30", wet)
    expect plant.statuses(["A", "D"]) == [:to_recall, :to_recall]
    expect plant.scrap(["D"]) fails e and e.message.starts_with("D has shipped")

    plant.release(["A"], [early])
    plant.quinn.send(Server.decisions.take_back(plant.seen(["D"]), "Recalled"))
    expect plant.statuses(["A", "D"]) == [:shipped, :on_hold]
  })
}

test "an old screen can't ship a pallet that's now held, or release one with a new hold" {
  play(() => {
    plant = factory_with_failure()
    (clear, held) = (plant.seen(["D"]), plant.seen(["B"]))
    _ = (plant.log_check("04:30", wet), plant.log_check("03:30", wet))
    expect plant.olga.send(Server.decisions.ship(clear, "")) fails e
      and e.message == "D has changed since you saw it. It is on hold, and nothing was saved."
    expect plant.quinn.send(Server.decisions.release(held, [2], "Fine")) fails e
      and e.code == "changed_elsewhere"
    expect plant.quinn.send(Server.decisions.scrap(held, "Wet")) fails e
      and e.code == "changed_elsewhere"
  })
}

test "an old screen can't release a pallet that has more inside, whichever hold is ticked" {
  play(() => {
    plant = factory_with_failure()
    _ = plant.log_pallet("P", "05:30", "06:30")
    other = plant.log_check("04:10", wet)
    (inside, across) = (plant.seen(["B"]), plant.seen(["P"]))
    plant.set_travel(135)
    _ = plant.log_check("04:00", good)  // Check 2's period now ends at 06:15.
    expect plant.quinn.send(Server.decisions.release(across, [each(2, other)], "Fine")) fails e
      and e.message
        == "More of P is inside a failure's period than when you saw it. Nothing was saved."

    _ = plant.quinn.send(Server.decisions.release(inside, [2], "Fine"))
    plant.release(["P"], [2, other])
    expect plant.statuses(["B", "P"]) == [:clear, :clear]
  })
}

test "an old screen can release a pallet that has less inside, and scrap one that has more" {
  play(() => {
    plant = factory_with_failure()
    _ = (plant.log_pallet("E", "03:30", "04:30"), plant.log_pallet("P", "05:30", "06:30"))
    (earlier, later) = (plant.seen(["B", "E"]), plant.seen(["P"]))
    _ = (plant.log_check("02:15", good), plant.void_check(3))
    _ = plant.quinn.send(Server.decisions.release(earlier, [2], "Fine"))
    plant.quinn.send(Server.decisions.scrap(later, "Wet"))
    expect plant.statuses(["B", "E", "P"]) == [:clear, :clear, :scrapped]
  })
}

test "saying that a held pallet is clear doesn't ship it" {
  play(() => {
    plant = factory_with_failure()
    forged = Standing { ..plant.seen(["B"]).value[0], status: :clear }
    expect plant.olga.send(Server.decisions.ship(Seen.of([forged]), "")) fails _
    expect plant.statuses(["B"]) == [:on_hold]
  })
}

test "a decision that makes no sense is explained, and saves nothing" {
  play(() => {
    plant = factory_with_failure()
    expect plant.release(["B"], []) fails e and e.message == "Tick a hold to lift."
    expect plant.release(["B", "A"], [2]) fails e and e.message.starts_with("A is clear")
    expect plant.ship(["A", "A"]) fails e and e.message.starts_with("A has shipped")
    expect plant.quinn.send(Server.decisions.take_back(plant.seen(["B"]), "Oops")) fails e
      and e.message.starts_with("B is on hold")
    expect plant.statuses(["A", "B"]) == [:clear, :on_hold]
  })
}

test "only quality staff release, scrap or take back, and only operators ship" {
  play(() => {
    plant = factory_with_failure()
    plant.ship(["A"])
    (admin, held) = (signed_in("admin"), plant.seen(["B"]))
    for other in [copy plant.olga, copy admin] {
      expect other.send(Server.decisions.release(held, [2], "Fine")) fails e
        and e.message == "Only quality staff can lift a hold."
      expect other.send(Server.decisions.scrap(held, "Wet")) fails e and e.kind is :forbidden
      expect other.send(Server.decisions.take_back(plant.seen(["A"]), "Oops")) fails e
        and e.kind is :forbidden
    }

    ship = Server.decisions.ship(plant.seen(["D"]), "")
    for other in [copy plant.quinn, admin] {
      expect other.send(ship) fails e and e.kind is :forbidden
    }

    expect anonymous().send(ship) fails e and e.kind is :signed_out
    expect anonymous().send(Server.pallet_record.find("A")) fails e and e.kind is :signed_out
  })
}

test "if a failure is logged as a pallet ships, the pallet is held either way" {
  play(() => {
    simulate(only: [], () => {
      plant = factory_with_failure()
      ship = Server.decisions.ship(plant.seen(["D"]), "")
      replies = tasks.map_index(2, i => match i {
        0 => plant.olga.post_call(ship)
        else => plant.quinn.post_call(Server.checks.log(1, wet, at("04:30"), ""))
      })

      expected: Status = if replies[0].status() == 200 { :to_recall } else { :on_hold }
      expect plant.statuses(["D"]) == [expected]
    })
  })
}

test "of a release and a scrapping at the same time, just one is saved" {
  play(() => {
    simulate(only: [], () => {
      plant = factory_with_failure()
      held = plant.seen(["B", "C"])
      replies = tasks.map_index(2, i => match i {
        0 => plant.quinn.post_call(Server.decisions.release(held, [2], "Fine"))
        else => plant.quinn.post_call(Server.decisions.scrap(held, "Wet"))
      })

      expect replies.count(reply => reply.status() == 200) == 1
      expected: Status = if replies[0].status() == 200 { :clear } else { :scrapped }
      expect plant.statuses(["B", "C"]) == [expected, expected]
    })
  })
}

test "a failure and its holds are saved once, through crashes and a restart" {
  play(() => {
    plant = factory_with_failure()
    same_call = plant.olga.with_header("idempotency-key", "one-check")
    failure = Server.checks.log(1, wet, at("04:30"), "")
    _ = simulate(() => same_call.post_call(failure))
    expect same_call.send(failure).number == 4
    kill()
    start([])
    expect plant.statuses(["A", "B", "C", "D"]) == [:clear, :on_hold, :on_hold, :on_hold]
    expect plant.holds(["D"]) == [[4]]
  })
}

// ## Through the page

test "an operator ships the clear pallets among those ticked, and is warned of one" with test_tabs {
  play(() => {
    plant = factory_with_failure()
    tab = plant.olga.open_tab("/pallets")
    tick(tab, ["B"])
    expect tab.texts(css(".selection button")) == []
      and tab.is_visible("Only clear pallets can ship.")
    tick(tab, ["A", "D"])
    expect tab.texts(css(".selection button")) == ["Ship 2"]
    tab.click("Ship 2")
    expect tab.texts(css("dialog .alert")) == [
      "Left out: B is on hold.",
      "No passing check covers D yet. If the next one fails, that may mean a recall.",
    ]

    tab.click("Ship 2 pallets")
    expect plant.statuses(["A", "B", "C", "D"]) == [:shipped, :on_hold, :on_hold, :shipped]
    expect tab.is_visible("Tick clear pallets to ship them.")
  })
}

test "quality staff choose which holds to lift, and have to say why" with test_tabs {
  play(() => {
    plant = factory_with_failure()
    _ = plant.log_check("03:30", wet)
    tab = plant.quinn.open_tab("/pallets")
    tick(tab, ["A", "B", "C"])
    expect tab.texts(css(".selection button")) == ["Release 2", "Scrap 3"]
    tab.click("Scrap 3")
    expect tab.texts(css("dialog .alert")) == ["There's no hold on A."]
    tab.click("Cancel")
    tab.click("Release 2")
    tab.click("Check 4: 13.10% at Mar 1, 3:30 AM")
    tab.type("Reason", " ")
    tab.click("Release 2 pallets")
    expect tab.is_visible("Say why, in up to 500 characters.")
    tab.type("Reason", "Retested")
    tab.click("Release 2 pallets")
    expect plant.holds(["B", "C"]) == [[4], [4]]
    expect tab.is_visible("2 pallets released, but 2 still have a hold.")
  })
}

test "a pallet that's held while the Ship dialog is open doesn't ship" with test_tabs {
  play(() => {
    plant = factory_with_failure()
    tab = plant.olga.open_tab("/pallets?status=clear")
    tick(tab, ["A", "D"])
    tab.click("Ship 2")
    _ = plant.log_check("04:30", wet)
    wait(each(0s, 10s))
    for _ in 0..2 {
      tab.click("Ship 2 pallets")
      expect tab.has_text(css("dialog"), "D has changed since you saw it. It is on hold")
    }

    expect plant.statuses(["A", "D"]) == [:clear, :on_hold]
  })
}

test "a pallet whose pass is voided while the Ship dialog is open isn't shipped unwarned"
    with test_tabs {
  play(() => {
    plant = factory_with_failure()
    pass = plant.log_check("06:00", good)
    tab = plant.olga.open_tab("/pallets/D")
    tab.click("Ship")
    _ = plant.void_check(pass)
    wait(each(0s, 10s))
    tab.click("Ship D")
    expect plant.statuses(["D"]) == [:clear]
    expect tab.has_text(css("dialog"), "D has changed since you saw it. No passing check covers it")

    tab.click("Cancel")
    wait(5s)
    tab.click("Ship")
    expect tab.has_text(css("dialog"), "No passing check covers D yet.")
    _ = plant.log_check("07:00", good)  // Good news needn't stop anyone.
    tab.click("Ship D")
    expect plant.statuses(["D"]) == [:shipped]
  })
}
