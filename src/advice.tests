import ./fixtures { departure, from_trains, letters }

const local = "L1: A1 8:00, B1 8:02, C1 8:04-8:08, D1 8:10, E1 8:12, F1 8:14"
const express = "X1: A2 8:03, C2 8:06-8:07, F1 8:11"

fn first_stops(trains: [Str], code: Str, station: Str, lead: Int = 0) -> Text {
  network = Network(from_trains(trains))
  hop = departure(network.timetable, code, station)
  arrivals = first_arrivals(network, hop, hop.depart - lead)
  letters(network.timetable, arrivals.map(arrival => arrival.to.station))
}

test "a local is first everywhere but where the express gets sooner" {
  expect first_stops([local, express], "L1", "A") == "BCDE"
  expect first_stops([local, express], "X1", "A") == "CF"
}

test "a later departure may get there sooner by a change, if there's time for it" {
  expect first_stops([local, "X1: A2 8:01, C2 8:03", "L3: C1 8:04, D2 8:06"], "L1", "A") == "BEF"
  expect first_stops([local, "X1: A2 8:01, C2 8:03", "L3: C1 8:03:59, D2 8:06"], "L1", "A")
    == "BDEF"
}

test "a later departure may get there sooner by doubling back" {
  expect first_stops([local, "X1: A2 8:01, F1 8:06", "L2: F2 8:07, E2 8:09"], "L1", "A") == "BCD"
}

test "a tie in arrival leaves a train first, and a tie in departure counts against it" {
  expect first_stops([local, "X1: A2 8:01, C2 8:04"], "L1", "A") == "BCDEF"
  expect first_stops([local, "X1: A2 8:00, C2 8:03"], "L1", "A") == "BDEF"
}

test "a train just after midnight is a later departure" {
  expect first_stops(["L1: A1 23:58, B1 0:02, C1 0:06", "X1: A2 0:01, C2 0:04"], "L1", "A") == "B"
}

test "a train isn't called first while a quicker one is still in the station" {
  expect first_stops([local, express], "L1", "C", lead: 59) == "DEF"
  expect first_stops([local, express], "L1", "C", lead: 60) == "DE"
}
