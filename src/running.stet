// Travel time counts only the minutes that a line runs.
import /share/bounds { first_moment, last_moment }
import ./rows/line_row { LineId }
import ./rows/stop_row { Stops }
import ./searches { last_restart_before, next_stop }
import ./stopped { comes_no_earlier, has_come, ran }

// If the pasta is waiting in a stop that has no end yet, `at` leaves that stop out.
pub data Arrival { at: Moment, is_waiting: Bool }

// When the pasta that was sampled at this moment reaches the packer.
pub fn arrival(stops: Stops, line: LineId, sampled: Moment, travel: Duration) -> Arrival {
  require travel >= 0s
  claim every packed: Moment {
    comes_no_earlier(stops, line, sampled, travel, packed) == (packed <= result.at)
  }

  claim every packed: Moment {
    has_come(stops, line, sampled, travel, packed)
      == (packed == last_moment or (not result.is_waiting and result.at <= packed))
  }

  var at = sampled, left = travel
  loop {
    invariant sampled <= at and left >= 0s and (at == sampled or left > 0s)
    invariant ran(stops, line, :all, sampled, at) == travel.micros() - left.micros()
    invariant ran(stops, line, :ended, sampled, at) == travel.micros() - left.micros()

    next = next_stop(stops, line, at)
    stands_from = max(next?.1.began else last_moment, at)
    proof stopped.meters_up_to(
      stops,
      line,
      at,
      stands_from,
      next?.1.until() else last_moment,
      next?.1.restart is not none,
    )
    (_, stop) = next else break
    if left <= stands_from - at { break }
    restart = stop.restart else return Arrival { at: at + left, is_waiting: true }
    (at, left) = (restart.at, left - (stands_from - at))
  }

  Arrival { at: at + left, is_waiting: false }
}

// When the pasta that's packed at this moment was sampled. A stop with no end counts.
pub fn departure(stops: Stops, line: LineId, packed: Moment, travel: Duration) -> Moment {
  require travel >= 0s
  claim result <= packed
  claim result == first_moment or ran(stops, line, :all, result, packed) == travel.micros()

  var at = packed, left = travel
  loop {
    invariant at <= packed and left >= 0s
    invariant ran(stops, line, :all, at, packed) == travel.micros() - left.micros()

    restarted = last_restart_before(stops, line, at) else first_moment
    next = next_stop(stops, line, restarted)
    stands_from = max(restarted, min(next?.1.began else at, at))
    proof stopped.stands_throughout(stops, line, :all, stands_from, at)
    proof stopped.runs_throughout(
      stops,
      line,
      :all,
      max(restarted, stands_from - left),
      stands_from,
    )
    if left <= stands_from - restarted or restarted == first_moment { return stands_from - left }
    (at, left) = (restarted, left - (stands_from - restarted))
  }
}
