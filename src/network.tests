import ./fixtures { Drawn, model_arrivals }

test "the soonest arrivals are those of a passenger who tries everything" (drawn: Drawn) {
  network = Network(drawn.timetable())
  for hop in network.timetable.trains.flat_map(train => train.hops) {
    for since in [hop.depart, hop.depart + 1] {
      expected = model_arrivals(network.timetable, hop.from.station, since)
      expect network.soonest_arrivals(hop.from.station, since)
        == List.filled_by(6, station => expected.get(StationId(station)) else day_end)
    }
  }
}
