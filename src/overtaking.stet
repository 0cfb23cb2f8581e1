// Finds where one train gets ahead of another, by comparing their times along the line.
import ./clock { Time }
import ./line { StationId }
import ./timetable { Hop, Timetable, Train }

// It's `between` two stations if the timetable doesn't single out a stop, as on four-track line.
pub type Place = at(StationId) | between(StationId, StationId)

// `by` is the hop with which the faster train leaves that place behind.
pub data Overtaking { place: Place, by: Hop }

// Returns the place's station, or the first of its two.
pub fn Place.start(self) -> StationId {
  match self {
    :at(station) | :between(station, _) => station
  }
}

// Returns the place's station, or the second of its two.
pub fn Place.end(self) -> StationId {
  match self {
    :at(station) | :between(_, station) => station
  }
}

// A train's arrival at a station, or its departure from one. Passing through counts as both.
// `progress` grows along the train's way, and is the same for all trains that run that way.
data Timing { station: StationId, progress: Int, time: Time }

fn timing(is_down: Bool, station: StationId, time: Time, is_departure: Bool) -> Timing {
  along = if is_down { Int(station) } else { -Int(station) }
  Timing { station, progress: 2 * along + (if is_departure { 1 } else { 0 }), time }
}

fn departure_of(hop: Hop) -> Timing {
  timing(hop.is_down(), hop.from.station, hop.depart, is_departure: true)
}

fn arrival_of(hop: Hop) -> Timing {
  timing(hop.is_down(), hop.to.station, hop.arrive, is_departure: false)
}

data Run { hops: [Hop], is_down: Bool, timings: List<Timing> }

fn Run.new(train: Train) -> Run {
  is_down = train.hops[0].is_down()
  var timings = List<Timing>()
  for hop in train.hops { timings.extend([departure_of(hop), arrival_of(hop)]) }
  for pass in train.passes {
    for is_departure in [false, true] {
      timings.push(timing(is_down, pass.station, pass.time, is_departure))
    }
  }

  timings.sort_by(each => each.progress)
  Run { hops: train.hops, is_down, timings }
}

fn Run.can_meet(self, other: Run) -> Bool {
  @is_down == other.is_down
    and @hops[0].depart < other.hops[other.hops.size - 1].arrive
    and other.hops[0].depart < @hops[@hops.size - 1].arrive
}

// `lead` and `trail` are the slower train's timings on either side of the overtaking. It took place
// at a stop if there's just one between them where that train stands.
fn locate(slow: Run, lead: Timing, trail: Timing) -> Place {
  var stops = List<StationId>()
  for at in 1..slow.hops.size {
    arrival = arrival_of(slow.hops[at - 1])
    departure = departure_of(slow.hops[at])
    is_between = lead.progress <= arrival.progress and departure.progress <= trail.progress
    if is_between and arrival.time < departure.time { stops.push(arrival.station) }
  }

  if stops is [only] { :at(only) } else { :between(lead.station, trail.station) }
}

// The faster train may have no time where the slower one does, so it's judged by its nearest on
// either side.
fn find_overtakings(slow: Run, fast: Run, edit found: List<Overtaking>) {
  var last_lead: Timing? = none
  for ours in slow.timings {
    at = fast.timings.partition_point(each => each.progress < ours.progress)
    after = fast.timings.get(at) else break
    before = if after.progress == ours.progress {
      after
    } else {
      fast.timings.get(at - 1) else continue
    }

    // On a tie, the train that's further along is ahead. But the tie says nothing if the faster
    // train has that time at this station, or on both sides of it, and then its two are equal.
    is_ahead = ours.time <= before.time and ours.time < after.time
    is_behind = ours.time >= after.time and ours.time > before.time
    if is_ahead {
      last_lead = ours
    } else if is_behind and last_lead.take() is some(lead) {
      place = locate(slow, lead, ours)
      by = fast.hops.first_where(hop => hop.meets_before(place.start(), hop.to.station))
        else panic("a train that gets ahead at a place goes on from there")
      found.push(Overtaking { place, by })
    }
  }
}

// Returns the places where each train is overtaken, by the train's id and then along its way.
pub fn overtakings(timetable: Timetable) -> List<List<Overtaking>> {
  runs = timetable.trains.map(train => Run(train))
  runs.map(slow => {
    var found = List<Overtaking>()
    for fast in runs {
      if slow.can_meet(fast) { find_overtakings(slow, fast, edit found) }
    }

    sign = if slow.is_down { 1 } else { -1 }
    found.sorted_by(
      each => (sign * Int(each.place.start()), each.place is :between(_, _), each.by.depart)
    )
  })
}
