// What to tell the passengers who are waiting for a departure.
import ./clock { Time }
import ./journeys { is_unbeaten }
import ./network { Network }
import ./timetable { Hop }

// Returns the arrivals at which this train is first. `since` is when passengers begin to hear that,
// since a quicker train that's still standing at the next platform would make it untrue for them.
pub fn first_arrivals(network: Network, departure: Hop, since: Time) -> List<Hop> {
  // No departure at this train's time or later gets there sooner, nor one that's yet to leave.
  claim every hop in result {
    is_unbeaten(
      network.timetable, departure.from.station, departure.depart, hop.to.station, hop.arrive,
    ) and is_unbeaten(network.timetable, departure.from.station, since, hop.to.station, hop.arrive)
  }

  claim every hop in result { network.timetable.onward(departure).has(hop) }

  soonest = network.soonest_arrivals(departure.from.station, min(since, departure.depart))
  network.timetable.onward(departure).filter(hop => hop.arrive <= soonest[Int(hop.to.station)])
}
