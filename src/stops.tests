// What may be entered as a stop.
import tasks
import server/scenarios
import ./account { signed_in }
import ./factory { at, open_factory, stop_entry }
import ./main { play }

with scenarios

test "a line's stops may touch, but not overlap" {
  play(() => {
    plant = open_factory()
    plant.add_long_goods()
    _ = plant.log_stop("03:00", "04:00")
    for began in ["02:00", "03:00", "03:58"] {
      ends: [Str?] = ["03:59", "04:00", "05:00", none]
      for ended in ends {
        expect plant.log_stop(began, ended) fails e
          and e.message == "That overlaps stop 1 on this line."
      }
    }

    _ = (plant.log_stop("02:00", "03:00"), plant.log_stop("04:00", none))
    _ = plant.log_stop("03:00", "05:00", line: 2)
    expect plant.log_stop("08:00", "08:30") fails e
      and e.message == "That overlaps stop 3 on this line, which has no end yet."
    _ = (plant.log_stop("01:00", "01:30"), plant.restart(3, "08:00"))
    _ = plant.log_stop("08:00", "08:30")
  })
}

test "a stop lasts at least a minute, and is ended just once" {
  play(() => {
    plant = open_factory()
    too_short = "A stop has to end at least a minute after it began."
    ended = each("03:00", "02:59")
    expect plant.log_stop("03:00", ended) fails e and e.message == too_short
    _ = plant.log_stop("03:00", none)
    expect plant.restart(1, ended) fails e and e.message == too_short
    expect plant.olga.send(Server.stops.restart(1, at("03:00") + 59s)) fails e
      and e.message == too_short
    _ = plant.restart(1, "03:01")
    expect plant.restart(1, "04:00") fails e and e.message.contains("already been entered")
  })
}

test "a stop's times follow the rules for a check's" {
  play(() => {
    plant = open_factory()
    too_early = "That time hasn't come yet."
    expect plant.log_stop("09:30", none) fails e and e.message == too_early
    expect plant.log_stop("08:00", "09:30") fails e and e.message == too_early

    (began, ended) = (at("03:00") - 24h * 400, at("03:00") - 24h * 20)
    entry = StopEntry { began, ended, note: "" }
    expect plant.olga.send(Server.stops.log(1, entry, [began, ended])) fails e
      and e.message.contains("ask quality staff")
    expect plant.quinn.send(Server.stops.log(1, entry, [each(began, ended)])) fails e
      and e.message.starts_with("That's over 14 days ago")

    // Only the time that's entered counts, so an operator can end an old stop.
    _ = plant.quinn.send(Server.stops.log(1, StopEntry { ..entry, ended: none }, [began]))
    expect plant.restart(1, "09:30") fails e and e.message == too_early
    expect plant.olga.send(Server.stops.restart(1, ended, [ended])) fails e and e.kind is :forbidden
    _ = plant.olga.send(Server.stops.restart(1, none))
  })
}

test "a stop needs a real line, and an admin neither logs nor ends one" {
  play(() => {
    (plant, admin) = (open_factory(), signed_in("admin"))
    expect plant.log_stop("03:00", none, line: 2) fails e and e.kind is :not_found
    expect plant.restart(1, "04:00") fails e and e.kind is :not_found
    log = Server.stops.log(1, stop_entry("03:00"))
    expect admin.send(log) fails e and e.kind is :forbidden
    _ = plant.quinn.send(log)
    expect admin.send(Server.stops.restart(1, none)) fails e and e.kind is :forbidden
    _ = plant.quinn.send(Server.stops.restart(1, none))
  })
}

test "only quality staff void a stop, just once, and it then counts for nothing" {
  play(() => {
    plant = open_factory()
    _ = plant.log_stop("03:00", none)
    voiding = Server.stops.void(Seen.of(StopStanding { number: 1, ended: none }), "Typo", none)
    for other in [copy plant.olga, signed_in("admin")] {
      expect other.send(voiding) fails e and e.message == "Only quality staff can void a stop."
    }

    _ = plant.quinn.send(voiding)
    expect plant.void_stop(1, none) fails e and e.message == "Stop 1 has already been voided."
    expect plant.restart(1, "04:00") fails e and e.message == "Stop 1 has already been voided."
    _ = plant.log_stop("02:00", none)
  })
}

test "a stop isn't voided if its replacement is refused, or if it has ended since it was seen" {
  play(() => {
    plant = open_factory()
    _ = (plant.log_stop("01:00", "02:00"), plant.log_stop("03:00", none))
    expect plant.void_stop(2, none, replacement: stop_entry("01:59")) fails e
      and e.message == "That overlaps stop 1 on this line."
    _ = plant.restart(2, "04:00")
    expect plant.void_stop(2, none, replacement: stop_entry("02:00")) fails e
      and e.message == "Stop 2 has been ended since you saw it. Nothing was saved."
    _ = plant.void_stop(2, "04:00", replacement: stop_entry("02:00"))
  })
}

test "of two people who log or end a stop at once, just one does" {
  play(() => {
    simulate(only: [], () => {
      plant = open_factory()
      people = [copy plant.olga, copy plant.quinn]
      logged = tasks.map_index(2, i => {
        people[i].post_call(Server.stops.log(1, stop_entry("0{3 + i}:00"))).status()
      })

      ended = tasks.map_index(2, i => {
        people[i].post_call(Server.stops.restart(1, at("0{5 + i}:00"))).status()
      })

      expect logged.sorted() == [200, 400] and ended.sorted() == [200, 400]
    })
  })
}
