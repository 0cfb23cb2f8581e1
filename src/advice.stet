// What to tell the passengers who are waiting for a departure.
import ./clock { Time }
import ./network { Network }
import ./timetable { Hop }

// Returns the arrivals at which this train is first. `since` is when passengers begin to hear that,
// since a quicker train that's still standing at the next platform would make it untrue for them.
pub fn first_arrivals(network: Network, departure: Hop, since: Time) -> List<Hop> {
  soonest = network.soonest_arrivals(departure.from.station, min(since, departure.depart))
  network.timetable.onward(departure).filter(hop => hop.arrive <= soonest[Int(hop.to.station)])
}
