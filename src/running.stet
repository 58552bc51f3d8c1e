// Travel time counts only the minutes that a line runs.
import /share/bounds { first_moment }
import ./rows/line_row { LineId }
import ./rows/stop_row { Stops }
import ./searches { last_restart_before, next_stop }

// If the pasta is waiting in a stop that has no end yet, `at` leaves that stop out.
pub data Arrival { at: Moment, is_waiting: Bool }

// When the pasta that was sampled at this moment reaches the packer.
pub fn arrival(stops: Stops, line: LineId, sampled: Moment, travel: Duration) -> Arrival {
  var at = sampled, left = travel
  loop {
    (_, stop) = next_stop(stops, line, at) else break
    running = max(stop.began, at) - at
    if left <= running { break }
    restart = stop.restart else return Arrival { at: at + left, is_waiting: true }
    (at, left) = (restart.at, left - running)
  }

  Arrival { at: at + left, is_waiting: false }
}

// When the pasta that's packed at this moment was sampled. A stop with no end counts.
pub fn departure(stops: Stops, line: LineId, packed: Moment, travel: Duration) -> Moment {
  var at = packed, left = travel
  loop {
    restarted = last_restart_before(stops, line, at) else first_moment
    stopped = max(restarted, min(next_stop(stops, line, restarted)?.1.began else at, at))
    if left <= stopped - restarted or restarted == first_moment { return stopped - left }
    (at, left) = (restarted, left - (stopped - restarted))
  }
}
