// What to tell the passengers who are waiting for a departure.
import ./clock { Time, day_end }
import ./journeys { has_time, is_unbeaten, runs, stops_by }
import ./line { StationId }
import ./network { Arrival, Network, Passenger }
import ./timetable { Hop, Timetable }

// Returns the arrivals at which this train is first. Trains count from `since`, as a quicker one
// that's still standing at the next platform would make it untrue for those who hear it.
pub fn first_arrivals(network: Network, departure: Hop, since: Time) -> List<Hop> {
  // No departure at this train's time or later gets there sooner, nor one that's yet to leave.
  claim every hop in result {
    is_unbeaten(
      network.timetable, departure.from.station, departure.depart, hop.to.station, hop.arrive,
    ) and is_unbeaten(network.timetable, departure.from.station, since, hop.to.station, hop.arrive)
  }

  claim every hop in result { network.timetable.onward(departure).has(hop) }

  // None is missed.
  claim every hop in network.timetable.onward(departure) {
    result.has(hop)
      or not is_unbeaten(
        network.timetable,
        departure.from.station,
        min(since, departure.depart),
        hop.to.station,
        hop.arrive,
      )
  }

  soonest = network.soonest_arrivals(departure.from.station, min(since, departure.depart))
  network.timetable.onward(departure).filter(hop => hop.arrive <= soonest[Int(hop.to.station)])
}

// Get off at the end of one hop, and board another train's.
pub data Connection { off: Hop, on: Hop }

// How to get somewhere sooner than by staying on the train.
pub type Way = change(Connection) | wait_for(Hop)

pub data Tip { station: StationId, arrival: Arrival, way: Way }

// The other train is in the timetable, there's time to reach it, and it stops at the station when
// the tip says it does.
pub spec fn can_be_followed(timetable: Timetable, departure: Hop, tip: Tip) -> Bool {
  match tip.way {
    :change(connection) => runs(timetable, connection.on)
      and has_time(timetable, connection.off.to, connection.off.arrive, connection.on)
      and stops_by(timetable, connection.on, tip.station, tip.arrival)
    :wait_for(other) => runs(timetable, other)
      and has_time(timetable, departure.from, departure.depart, other)
      and stops_by(timetable, other, tip.station, tip.arrival)
  }
}

// The places where someone who came for a departure could take another train instead.
data Choices { departure: Hop, waiting: Passenger, alighting: List<(Hop, Passenger)> }

fn Choices.new(network: Network, departure: Hop) -> Choices {
  Choices {
    departure,
    waiting: network.passenger(departure.from, departure.depart),
    alighting: network.timetable.onward(departure)
      .map(off => (off, network.passenger(off.to, off.arrive))),
  }
}

// Prefers the change that leaves the passenger seated the longest, and never doubles back. No train
// that they could take gets there before `soonest`, so only those that arrive just then are tried.
fn Choices.find_way(self, network: Network, to: StationId, soonest: Arrival) -> Way? {
  // Once a stop is too late for a change, so is every stop after it.
  in_time = @alighting.partition_point(
    ((off, passenger)) => @departure.meets_before(off.to.station, to)
      and network.might_reach(passenger, to, soonest)
  )
  for (off, passenger) in reverse @alighting[..in_time] {
    if network.direct_train(passenger, to, soonest) is some(on) {
      return :change(Connection { off, on })
    }
  }

  :wait_for(try network.direct_train(@waiting, to, soonest))
}

// Returns the quickest way to each station ahead that this train reaches late or not at all. A
// station gets no tip if its quickest way takes more than one other train, as a tip names only one.
// A train to wait for is being called first, so it's judged from `since`, as in `first_arrivals`.
pub fn tips(network: Network, departure: Hop, since: Time) -> List<Tip> {
  claim every tip in result { can_be_followed(network.timetable, departure, tip) }
  claim every tip in result {
    is_unbeaten(
      network.timetable, departure.from.station, departure.depart, tip.station, tip.arrival,
    )
  }

  claim every tip in result {
    if tip.way is :change(connection) { network.timetable.onward(departure).has(connection.off) }
  }

  claim every tip in result {
    if tip.way is :wait_for(_) {
      is_unbeaten(network.timetable, departure.from.station, since, tip.station, tip.arrival)
    }
  }

  soonest = network.soonest_arrivals(departure.from.station, departure.depart)
  soonest_when_heard = network.soonest_arrivals(departure.from.station, since)
  onward = network.timetable.onward(departure)
  choices = Choices(network, departure)
  var found = List<Tip>()
  for station in network.timetable.stations_ahead(departure) {
    arrival = soonest[Int(station)]
    if arrival == day_end { continue }
    if onward.any(hop => hop.to.station == station and hop.arrive <= arrival) { continue }
    way = choices.find_way(network, station, arrival) else continue
    if way is :wait_for(_) and soonest_when_heard[Int(station)] < arrival { continue }
    found.push(Tip { station, arrival, way })
  }

  found
}
