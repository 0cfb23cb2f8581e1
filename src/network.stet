// The soonest that a passenger can reach any station, from any station and at any time.
//
// Every hop takes some time, so whatever can follow a hop leaves later than it does. One pass over
// the hops from the last departure to the first therefore settles each from those already done.
import ./clock { Time, day_end }
import ./journeys { can_catch, can_follow, is_journey, is_unbeaten, runs }
import ./line { StationId }
import ./timetable { Hop, Timetable }

// A time of arrival, which is `day_end` if there's no way to get there today.
pub type Arrival = Int where 0 <= it <= day_end

// All the day's hops in order of departure, with links that chain each station's together. A link
// is a position in `hops`, or its size if no train is left.
type Schedule {
  hops: List<Hop>,
  next_here: List<Size>,   // the next departure from the station that the hop leaves
  next_there: List<Size>,  // the first departure after the hop arrives, from that station
}

// Returns the position of the first hop from `start` on that leaves this station.
fn find_from(hops: [Hop], start: Size, station: StationId) -> Size {
  for at in start..hops.size {
    if hops[at].from.station == station { return at }
  }

  hops.size
}

fn first_departure(hops: [Hop], station: StationId, since: Time) -> Size {
  find_from(hops, hops.partition_point(hop => hop.depart < since), station)
}

fn Schedule.new(timetable: Timetable) -> Schedule {
  hops = timetable.trains.flat_map(train => train.hops).sorted_by(hop => hop.depart)
  next_here = List.filled_by(hops.size, at => find_from(hops, at + 1, hops[at].from.station))
  next_there = hops.map(hop => first_departure(hops, hop.to.station, hop.arrive))
  Schedule { hops, next_here, next_there }
}

// The soonest arrivals at one destination, for each position in the schedule.
data Arrivals {
  riding: List<Arrival>,   // for someone who takes that hop
  waiting: List<Arrival>,  // for someone who may take it or any later one from its station
}

// Returns the soonest arrival for someone who takes the hop at `at`, given those of later hops.
fn soonest_riding(
  timetable: Timetable,
  schedule: Schedule,
  later: Arrivals,
  at: Size,
  destination: StationId,
) -> Arrival {
  hop = schedule.hops[at]
  var soonest: Arrival = if hop.to.station == destination { hop.arrive } else { day_end }
  var next = schedule.next_there[at]
  while later.waiting[next] < soonest {
    onward = schedule.hops[next]
    if onward.train == hop.train or can_catch(timetable, hop.to, hop.arrive, onward) {
      soonest = min(soonest, later.riding[next])
    }

    next = schedule.next_here[next]
  }

  soonest
}

fn arrivals_at(timetable: Timetable, schedule: Schedule, destination: StationId) -> Arrivals {
  unreachable = List<Arrival>.filled(schedule.hops.size + 1, day_end)
  var arrivals = Arrivals { riding: unreachable, waiting: unreachable }
  for at in reverse 0..schedule.hops.size {
    soonest = soonest_riding(timetable, schedule, arrivals, at, destination)
    arrivals.riding[at] = soonest
    arrivals.waiting[at] = min(soonest, arrivals.waiting[schedule.next_here[at]])
  }

  arrivals
}

pub type Network {
  pub readonly timetable: Timetable,
  schedule: Schedule,
  by_destination: List<Arrivals>,
}

pub fn Network.new(take timetable: Timetable) -> Network {
  schedule = Schedule(timetable)
  by_destination = List.filled_by(
    timetable.line.stations.size,
    station => arrivals_at(timetable, schedule, StationId(station)),
  )
  Network { timetable, schedule, by_destination }
}

// Returns the soonest arrival at each station of the line, by its id, for someone who is at `from`
// and may take any train that leaves at `since` or later.
pub fn Network.soonest_arrivals(self, from: StationId, since: Time) -> List<Arrival> {
  first = first_departure(@schedule.hops, from, since)
  @by_destination.map(arrivals => arrivals.waiting[first])
}
