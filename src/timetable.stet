// The day's trains, each as a series of hops from one stop to the next.
import ./clock { Time }
import ./journeys { runs_through }
import ./language { Bilingual }
import ./line { Line, Platform, Station, StationId }
import ./transfers { Transfers }

pub type TrainId = index of Timetable.trains
pub type KindId = index of Timetable.kinds

// A type of train, such as Local or Express.
pub data Kind { code: Text, name: Bilingual<Text> }

// A train's run from one stop to the next, which also stands for its departure from the first and
// its arrival at the second. `position` counts the hops that the train has already made.
pub data Hop {
  train: TrainId,
  position: Size,
  kind: KindId,
  from: Platform,
  depart: Time,
  to: Platform,
  arrive: Time,
} where depart < arrive

// A train's stop at a platform. `kind` is its type from there on, and `line` is its line of
// timetable.csv.
pub data Stop { platform: Platform, arrive: Time, depart: Time, kind: KindId, line: Int }
  where arrive <= depart

// A train's run through a station without stopping, which may be beside a platform. `hop` is the
// position of the hop that it's making, and `line` is its line of timetable.csv.
pub data Pass { station: StationId, platform: Platform?, time: Time, hop: Size, line: Int }

// Each list is in the order of travel. A hop has the same position as the stop that it leaves.
pub data Train { code: Text, stops: List<Stop>, passes: List<Pass>, hops: List<Hop> }

pub data Timetable { line: Line, transfers: Transfers, kinds: List<Kind>, trains: List<Train> }

// A train's hops know their places, and each starts where the last one ended. Looking up the rest
// of a train from one hop, as `onward` does, depends on this.
pub spec fn is_one_run(hops: [Hop], id: TrainId) -> Bool {
  hops.size > 0
    and (every at, hop in hops { hop.train == id and hop.position == at })
    and every at in 1..hops.size {
      hops[at - 1].to == hops[at].from and hops[at - 1].arrive <= hops[at].depart
    }
}

// Each pass is made during the hop that it names.
pub spec fn passes_on_the_way(train: Train) -> Bool {
  every pass in train.passes {
    train.hops.get(pass.hop) is some(hop) and hop.depart <= pass.time <= hop.arrive
  }
}

// Each hop goes from the stop at its own position to the next.
pub spec fn joins_its_stops(train: Train) -> Bool {
  train.stops.size == train.hops.size + 1 and every at, hop in train.hops {
    (from, to) = (train.stops[at], train.stops[at + 1])
    hop.from == from.platform
      and hop.depart == from.depart
      and hop.to == to.platform
      and hop.arrive == to.arrive
  }
}

pub spec fn are_runs(timetable: Timetable) -> Bool {
  every id: TrainId, train in timetable.trains {
    is_one_run(train.hops, id) and joins_its_stops(train) and passes_on_the_way(train)
  }
}

// The train arrives, leaves or passes somewhere within two hours after this time.
pub spec fn is_due_soon(train: Train, time: Int) -> Bool {
  (any hop in train.hops {
    time < hop.depart <= time + 2 * 3600 or time < hop.arrive <= time + 2 * 3600
  }) or any pass in train.passes { time < pass.time <= time + 2 * 3600 }
}

// From its first departure until its last arrival, the train's next time is never far off.
pub spec fn has_no_long_gap(train: Train) -> Bool {
  train.hops.size > 0
    and every time in train.hops[0].depart..train.hops[train.hops.size - 1].arrive {
      is_due_soon(train, time)
    }
}

// Returns true if the train runs in the order of stations.csv.
pub fn Hop.is_down(self) -> Bool { @from.station < @to.station }

// Returns true if this train, or one that runs the same way, meets `near` before `far`.
pub fn Hop.meets_before(self, near: StationId, far: StationId) -> Bool {
  if @is_down() { near < far } else { near > far }
}

pub fn Timetable.station(self, id: StationId) -> read Station { @line.stations[id] }

// Returns the hops that a train makes from this departure on.
pub fn Timetable.onward(self, departure: Hop) -> [Hop] {
  @trains[departure.train].hops[departure.position..]
}

pub fn Timetable.stops(self, departure: Hop) -> List<StationId> {
  @onward(departure).map(hop => hop.to.station)
}

pub fn Timetable.destination(self, departure: Hop) -> StationId {
  last = @onward(departure).last() else panic("a departure is one of its train's hops")
  last.to.station
}

// Returns the stations that lie ahead of a departure as far as the end of the line, nearest first.
pub fn Timetable.stations_ahead(self, departure: Hop) -> List<StationId> {
  here = Int(departure.from.station)
  all = List.filled_by(@line.stations.size, at => StationId.at(@line.stations, at))
  if departure.is_down() { copy all[here + 1..] } else { all[..here].reversed() }
}

// Returns the stations that a train runs through on the way to its destination.
pub fn Timetable.skipped(self, departure: Hop) -> List<StationId> {
  claim every station: StationId {
    result.has(station) == runs_through(self, departure, station)
  }

  stops = @stops(departure)
  distance = (Int(@destination(departure)) - Int(departure.from.station)).abs()
  @stations_ahead(departure)[..distance].filter(station => not stops.has(station))
}

// All the day's departures from a platform, train by train.
pub spec fn leaving(timetable: Timetable, platform: Platform) -> [Hop] {
  timetable.trains.flat_map(train => train.hops.filter(hop => hop.from == platform))
}

// Returns a platform's departures in order of time.
pub fn Timetable.departures_from(self, platform: Platform) -> List<Hop> {
  claim is_permutation(result, leaving(self, platform))
  claim every a in 0..result.size {
    every b in a..result.size { result[a].depart <= result[b].depart }
  }

  @trains
    .flat_map(train => train.hops.filter(hop => hop.from == platform))
    .sorted_by(hop => hop.depart)
}
