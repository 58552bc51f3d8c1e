fn hour(number: Int) -> Moment { Moment.epoch() + 1h * number }

test "pallets share a row unless they were packed at the same time" {
  hours = [(1, 2), (2, 4), (3, 5), (1, 6), (5, 7)]
  expect rows(hours.map(((began, ended)) => (hour(began), hour(ended)))) == [0, 0, 1, 2, 0]
}

test "ticks fall on the reader's own round hours, however wide the window is" {
  window = Window { from: hour(1), until: hour(4) }
  expect ticks(window, 330m) == [hour(1) + 30m, hour(2) + 30m, hour(3) + 30m]
  expect ticks(Window { from: hour(0), until: hour(each(7, 50, 130, 90_000)) }, 0s).size <= 10
}

test "a reading is drawn between the limits if it's within them, and never off the lane" {
  limits = Limits { lowest: 11.00, highest: 12.50 }
  readings: [Moisture] = [99.00, 12.50, 11.75, 11.00, 0.00]
  expect readings.map(moisture => y(limits, moisture)) == [12.0, 40.0, 58.0, 76.0, 92.0]
}
