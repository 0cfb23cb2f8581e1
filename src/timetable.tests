import ./fixtures { departure, from_trains, letters }

test "a departure's stops are the ones still to come" {
  timetable = from_trains(["X1: A1 8:00, B1 8:02, C 8:03, E1 8:06"])
  expect letters(timetable, timetable.stops(departure(timetable, "X1", "A"))) == "BE"
  from_b = departure(timetable, "X1", "B")
  expect letters(timetable, timetable.stops(from_b)) == "E"
  expect letters(timetable, timetable.skipped(from_b)) == "CD"
  expect letters(timetable, timetable.stations_ahead(from_b)) == "CDEF"
}

test "an up train lists stations in the order that it meets them" {
  timetable = from_trains(["X2: F1 8:00, C1 8:05, B1 8:07"])
  from_f = departure(timetable, "X2", "F")
  expect letters(timetable, timetable.stops(from_f)) == "CB"
  expect letters(timetable, timetable.skipped(from_f)) == "ED"
  expect letters(timetable, timetable.stations_ahead(from_f)) == "EDCBA"
}

test "a platform's departures are in order of time, past midnight too" {
  timetable = from_trains([
    "L1: A1 0:05, B1 0:07",
    "L3: A1 23:59, B1 0:01",
    "L5: A2 9:00, B1 9:02",
    "L2: B1 8:00, A1 8:02",
  ])
  departures = timetable.departures_from(departure(timetable, "L1", "A").from)
  expect departures.map(hop => timetable.trains[hop.train].code) == ["L3", "L1"]
}
