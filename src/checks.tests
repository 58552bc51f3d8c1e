import server/scenarios
import ./account { signed_in }
import ./factory { at, good, open_factory }
import ./main { play }

with scenarios

test "a check passes within its line's limits, which count as within" {
  play(() => {
    olga = open_factory().olga
    readings: [Moisture] = [10.99, 11.00, 12.50, 12.51]
    verdicts = readings.map(moisture => olga.send(Server.checks.log(1, moisture, none, "")).passed)
    expect verdicts == [false, true, true, false]
  })
}

test "a check needs a real line, and a time that has come" {
  play(() => {
    olga = open_factory().olga
    expect olga.send(Server.checks.log(2, good, none, "")) fails e and e.kind is :not_found
    expect olga.send(Server.checks.log(1, good, at("09:30"), "")) fails e
      and e.message == "That time hasn't come yet."
  })
}

test "only quality staff can log a check that's over 14 days old, and an admin logs none" {
  play(() => {
    plant = open_factory()
    _ = plant.olga.send(Server.checks.log(1, good, at("10:00") - 24h * 14, ""))
    old_check = Server.checks.log(1, good, at("08:00") - 24h * 14, "")
    expect plant.olga.send(old_check) fails e and e.message.contains("over 14 days ago")
    _ = plant.quinn.send(old_check)
    expect signed_in("admin").send(Server.checks.log(1, good, none, "")) fails e
      and e.kind is :forbidden
  })
}
