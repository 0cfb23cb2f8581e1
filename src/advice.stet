// What to tell the passengers who are waiting for a departure.
import ./clock { Time, day_end }
import ./journeys { has_time, is_unbeaten, stops_by }
import ./line { StationId }
import ./network { Arrival, Network }
import ./timetable { Hop, Timetable }

// Returns the arrivals at which this train is first. `since` is when passengers begin to hear that,
// since a quicker train that's still standing at the next platform would make it untrue for them.
pub fn first_arrivals(network: Network, departure: Hop, since: Time) -> List<Hop> {
  // No departure at this train's time or later gets there sooner, nor one that's yet to leave.
  claim every hop in result {
    is_unbeaten(
      network.timetable, departure.from.station, departure.depart, hop.to.station, hop.arrive,
    ) and is_unbeaten(network.timetable, departure.from.station, since, hop.to.station, hop.arrive)
  }

  claim every hop in result { network.timetable.onward(departure).has(hop) }

  soonest = network.soonest_arrivals(departure.from.station, min(since, departure.depart))
  network.timetable.onward(departure).filter(hop => hop.arrive <= soonest[Int(hop.to.station)])
}

// Get off at the end of one hop, and board another train's.
pub data Connection { off: Hop, on: Hop }

// How to get somewhere sooner than by staying on the train.
pub type Way = change(Connection) | wait_for(Hop)

pub data Tip { station: StationId, arrival: Arrival, way: Way }

// There's time to reach the other train, and it stops at the station when the tip says it does.
pub spec fn can_be_followed(timetable: Timetable, departure: Hop, tip: Tip) -> Bool {
  match tip.way {
    :change(connection) => has_time(
      timetable, connection.off.to, connection.off.arrive, connection.on,
    ) and stops_by(timetable, connection.on, tip.station, tip.arrival)
    :wait_for(other) => has_time(timetable, departure.from, departure.depart, other)
      and stops_by(timetable, other, tip.station, tip.arrival)
  }
}

// Looks for the change that leaves the passenger seated the longest, and doesn't double back.
fn find_connection(
  network: Network,
  departure: Hop,
  to: StationId,
  deadline: Arrival,
) -> Connection? {
  for off in reverse network.timetable.onward(departure) {
    if not departure.meets_before(off.to.station, to) { continue }
    if network.direct_train(off.to, off.arrive, to, deadline) is some(on) {
      return Connection { off, on }
    }
  }

  none
}

fn find_way(network: Network, departure: Hop, to: StationId, deadline: Arrival) -> Way? {
  if find_connection(network, departure, to, deadline) is some(connection) {
    return :change(connection)
  }

  :wait_for(try network.direct_train(departure.from, departure.depart, to, deadline))
}

// Returns the quickest way to each station ahead that this train reaches late or not at all. A
// station gets no tip if its quickest way takes more than one other train, as a tip names only one.
// A train to wait for is being called first, so it's judged from `since`, as in `first_arrivals`.
pub fn tips(network: Network, departure: Hop, since: Time) -> List<Tip> {
  claim every tip in result { can_be_followed(network.timetable, departure, tip) }
  claim every tip in result {
    is_unbeaten(
      network.timetable, departure.from.station, departure.depart, tip.station, tip.arrival,
    )
  }

  claim every tip in result {
    if tip.way is :change(connection) { network.timetable.onward(departure).has(connection.off) }
  }

  claim every tip in result {
    if tip.way is :wait_for(_) {
      is_unbeaten(network.timetable, departure.from.station, since, tip.station, tip.arrival)
    }
  }

  soonest = network.soonest_arrivals(departure.from.station, departure.depart)
  soonest_when_heard = network.soonest_arrivals(departure.from.station, since)
  onward = network.timetable.onward(departure)
  var found = List<Tip>()
  for station in network.timetable.stations_ahead(departure) {
    arrival = soonest[Int(station)]
    if arrival == day_end { continue }
    if onward.any(hop => hop.to.station == station and hop.arrive <= arrival) { continue }
    way = find_way(network, departure, station, arrival) else continue
    if way is :wait_for(_) and soonest_when_heard[Int(station)] < arrival { continue }
    found.push(Tip { station, arrival, way })
  }

  found
}
