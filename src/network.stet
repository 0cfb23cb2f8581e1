// The soonest that a passenger can reach any station, from any station and at any time.
//
// Every hop takes some time, so whatever can follow a hop leaves later than it does. One pass over
// the hops from the last departure to the first therefore settles each from those already done.
part proofs/network

import ./clock { Time, day_end }
import ./journeys { can_catch, can_follow, has_time, is_journey, is_unbeaten, runs, stops_by }
import ./line { Platform, StationId }
import ./timetable { Hop, Timetable, TrainId }

// A time of arrival, which is `day_end` if there's no way to get there today.
pub type Arrival = Int where 0 <= it <= day_end

// All the day's hops in order of departure, with links that chain each station's together. A link
// is a position in `hops`, or its size if no train is left.
type Schedule {
  hops: List<Hop>,
  next_here: List<Size>,   // the next departure from the station that the hop leaves
  next_there: List<Size>,  // the first departure after the hop arrives, from that station
}
  claim is_in_order(@hops) and @next_here.size == @hops.size and @next_there.size == @hops.size
  claim every at in 0..@hops.size {
    is_next_from(@hops, at + 1, @hops[at].from.station, @next_here[at])
  }
  claim every at in 0..@hops.size {
    is_first_departure(@hops, @hops[at].to.station, @hops[at].arrive, @next_there[at])
  }

// Returns the position of the first hop from `start` on that leaves this station.
fn find_from(hops: [Hop], start: Size, station: StationId) -> Size {
  require start <= hops.size
  claim is_next_from(hops, start, station, result)

  for at in start..hops.size {
    if hops[at].from.station == station { return at }
  }

  hops.size
}

fn first_departure(hops: [Hop], station: StationId, since: Time) -> Size {
  proved require is_in_order(hops)
  claim is_first_departure(hops, station, since, result)

  find_from(hops, hops.partition_point(hop => hop.depart < since), station)
}

fn Schedule.new(timetable: Timetable) -> Schedule {
  claim has_every_hop(timetable, result.hops)
  claim every hop in result.hops { runs(timetable, hop) }

  hops = timetable.trains.flat_map(train => train.hops).sorted_by(hop => hop.depart)
  next_here = List.filled_by(hops.size, at => find_from(hops, at + 1, hops[at].from.station))
  next_there = hops.map(hop => first_departure(hops, hop.to.station, hop.arrive))
  Schedule { hops, next_here, next_there }
}

// The soonest arrivals at one destination, for each position in the schedule.
data Arrivals {
  riding: List<Arrival>,   // for someone who takes that hop
  waiting: List<Arrival>,  // for someone who may take it or any later one from its station
}

// Returns the soonest arrival for someone who takes the hop at `at`, given those of later hops.
fn soonest_riding(
  timetable: Timetable,
  schedule: Schedule,
  later: Arrivals,
  at: Size,
  destination: StationId,
) -> Arrival {
  require at < schedule.hops.size
  proved require is_settled(timetable, schedule.hops, later, destination, at + 1)
  claim if schedule.hops[at].to.station == destination { result <= schedule.hops[at].arrive }
  claim every next in 0..schedule.hops.size {
    if can_follow(timetable, schedule.hops[at], schedule.hops[next]) {
      result <= later.riding[next]
    }
  }

  claim has_source(timetable, schedule.hops, later, destination, at, result)

  hop = schedule.hops[at]
  var soonest: Arrival = if hop.to.station == destination { hop.arrive } else { day_end }
  var next = schedule.next_there[at]
  while later.waiting[next] < soonest {
    invariant if next < schedule.hops.size { schedule.hops[next].from.station == hop.to.station }
    invariant if next < schedule.hops.size { hop.arrive <= schedule.hops[next].depart }
    invariant every seen in 0..next {
      if can_follow(timetable, hop, schedule.hops[seen]) { soonest <= later.riding[seen] }
    }

    onward = schedule.hops[next]
    if onward.train == hop.train or can_catch(timetable, hop.to, hop.arrive, onward) {
      soonest = min(soonest, later.riding[next])
    }

    next = schedule.next_here[next]
  }

  soonest
}

fn arrivals_at(timetable: Timetable, schedule: Schedule, destination: StationId) -> Arrivals {
  claim is_settled(timetable, schedule.hops, result, destination, 0)
  claim is_founded(timetable, schedule.hops, result, destination, 0)

  unreachable = List<Arrival>.filled(schedule.hops.size + 1, day_end)
  var arrivals = Arrivals { riding: unreachable, waiting: unreachable }
  for at in reverse 0..schedule.hops.size {
    // The hops from `at` on are final, which is all that an earlier hop depends on.
    invariant is_settled(timetable, schedule.hops, arrivals, destination, at)

    // Each of their arrivals comes from a later hop or its own, so following them gives a journey.
    invariant is_founded(timetable, schedule.hops, arrivals, destination, at)

    soonest = soonest_riding(timetable, schedule, arrivals, at, destination)
    arrivals.riding[at] = soonest
    arrivals.waiting[at] = min(soonest, arrivals.waiting[schedule.next_here[at]])
  }

  arrivals
}

pub type Network {
  pub readonly timetable: Timetable,
  schedule: Schedule,
  by_destination: List<Arrivals>,
  arriving: Map<(StationId, Arrival), List<TrainId>>,  // the trains that stop there just then
}
  claim has_every_hop(@timetable, @schedule.hops)
  claim every hop in @schedule.hops { runs(@timetable, hop) }
  claim @by_destination.size == @timetable.line.stations.size
  claim every id: StationId, _ in @timetable.line.stations {
    is_settled(@timetable, @schedule.hops, @by_destination[Int(id)], id, 0)
      and is_founded(@timetable, @schedule.hops, @by_destination[Int(id)], id, 0)
  }

pub fn Network.new(take timetable: Timetable) -> Network {
  claim identical(result.timetable, old timetable)

  schedule = Schedule(timetable)
  by_destination = List.filled_by(
    timetable.line.stations.size,
    station => arrivals_at(timetable, schedule, StationId(station)),
  )
  var arriving = Map<(StationId, Arrival), List<TrainId>>()
  for train in timetable.trains {
    for hop in train.hops {
      arriving.get_or_insert((hop.to.station, hop.arrive), []).push(hop.train)
    }
  }

  Network { timetable, schedule, by_destination, arriving }
}

// Returns the soonest arrival at each station of the line, by its id, for someone who is at `from`
// and may take any train that leaves at `since` or later.
pub fn Network.soonest_arrivals(self, from: StationId, since: Time) -> List<Arrival> {
  claim result.size == @timetable.line.stations.size
  claim every to: StationId, _ in @timetable.line.stations {
    is_unbeaten(@timetable, from, since, to, result[Int(to)])
  }

  // Some journey does arrive by then.
  claim every to: StationId, _ in @timetable.line.stations {
    result[Int(to)] == day_end or not is_unbeaten(@timetable, from, since, to, result[Int(to)] + 1)
  }

  first = first_departure(@schedule.hops, from, since)
  prove every to: StationId, _ in @timetable.line.stations {
    arrival = @by_destination[Int(to)].waiting[first]
    arrival == day_end or not is_unbeaten(@timetable, from, since, to, arrival + 1)
  } by {
    waiting_is_reached(@timetable, @schedule.hops, @by_destination[Int(to)], from, since, to, first)
  }

  prove every to: StationId, _ in @timetable.line.stations {
    is_unbeaten(@timetable, from, since, to, @by_destination[Int(to)].waiting[first])
  } by {
    waiting_is_unbeaten(
      @timetable,
      @schedule.hops,
      @by_destination[Int(to)],
      from,
      since,
      to,
      first,
    )
  }

  @by_destination.map(arrivals => arrivals.waiting[first])
}

// Someone who is on a platform at some time. Finding the station's next departure takes a search,
// so it's kept here for all the destinations that they might ask about.
pub type Passenger {
  pub readonly platform: Platform,
  pub readonly time: Time,
  next_departure: Size,
}

pub fn Network.passenger(self, platform: Platform, time: Time) -> Passenger {
  Passenger {
    platform,
    time,
    next_departure: first_departure(@schedule.hops, platform.station, time),
  }
}

// Returns false if not even a passenger who needed no time to change platforms here could make it.
pub fn Network.might_reach(self, passenger: Passenger, to: StationId, deadline: Arrival) -> Bool {
  @by_destination[Int(to)].waiting[passenger.next_departure] <= deadline
}

// Returns the first departure that the passenger can catch, and that itself reaches `to` at this
// time. It starts from the few trains that arrive then, since a station that's rarely served may
// leave hours of other departures to wait through.
pub fn Network.direct_train(self, passenger: Passenger, to: StationId, arrival: Arrival) -> Hop? {
  claim if result is some(departure) {
    runs(@timetable, departure)
      and has_time(@timetable, passenger.platform, passenger.time, departure)
      and stops_by(@timetable, departure, to, arrival)
  }

  var first: Hop? = none
  for train in try @arriving.get((to, arrival)) {
    departure = @timetable.trains[train].hops.first_where(
      hop => hop.from.station == passenger.platform.station
    ) else continue
    if first is some(sooner) and sooner.depart <= departure.depart { continue }
    if can_catch(@timetable, passenger.platform, passenger.time, departure)
        and @timetable.onward(departure)
          .any(hop => hop.to.station == to and hop.arrive == arrival) {
      first = departure
    }
  }

  first
}
