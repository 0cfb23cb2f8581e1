// Turns a briefing into the facts that a topic's patterns can state, in no particular language.
import ./briefing { Briefing }
import ./clock { Time }
import ./line { Platform, StationId }
import ./patterns { Slot, Topic }
import ./timetable { Hop, KindId, Timetable }

// Something to say about a departure. Topic's table says which of the last three each one needs.
pub data Fact {
  topic: Topic,
  departure: Hop,
  stations: List<StationId> = [],
  at: StationId? = none,
  other: Hop? = none,
}

pub type Value = stations(List<StationId>) | platform(Platform) | time(Time) | kind(KindId)

// Returns what fills a slot, or none if the fact has nothing for it.
pub fn Fact.value(self, timetable: Timetable, slot: Slot) -> Value? {
  match slot {
    :here => :stations([@departure.from.station])
    :platform => :platform(@departure.from)
    :time => :time(@departure.depart)
    :kind => :kind(@departure.kind)
    :destination => :stations([timetable.destination(@departure)])
    :stops => :stations(timetable.stops(@departure))
    :stations => if @stations.is_empty() { none } else { :stations(@stations) }
    :at => :stations([try @at])
    :other_platform => :platform((try @other).from)
    :other_time => :time((try @other).depart)
    :other_kind => :kind((try @other).kind)
    :other_destination => :stations([timetable.destination(try @other)])
  }
}

// Returns the last stop such that the train is first at every stop up to it.
fn first_as_far_as(timetable: Timetable, briefing: Briefing) -> StationId? {
  onward = timetable.onward(briefing.departure)
  count = onward.find_where(hop => not briefing.first.has(hop)) else onward.size
  onward[..count].last()?.to.station
}

fn overtaken_at_stops(briefing: Briefing, topic: Topic) -> List<Fact> {
  briefing.overtakings.filter_map(overtaking => {
    :at(station) = overtaking.place else return none
    is_passing = overtaking.by.from.station != station
    if is_passing == (topic is :passed) {
      Fact { topic, departure: briefing.departure, at: station, other: overtaking.by }
    } else {
      none
    }
  })
}

fn one_for(topic: Topic, departure: Hop, stations: [StationId]) -> List<Fact> {
  if stations.is_empty() { [] } else { [Fact { topic, departure, stations }] }
}

pub fn about(topic: Topic, timetable: Timetable, briefing: Briefing) -> List<Fact> {
  departure = briefing.departure
  match topic {
    :departure => [Fact { topic, departure }]
    :every_station => if timetable.skipped(departure).is_empty() {
      [Fact { topic, departure }]
    } else {
      []
    }
    :skips => one_for(topic, departure, timetable.skipped(departure))
    :first => one_for(topic, departure, briefing.first_stops())
    :first_as_far_as => if first_as_far_as(timetable, briefing) is some(at) {
      [Fact { topic, departure, at }]
    } else {
      []
    }
    :passed | :overtaken => overtaken_at_stops(briefing, topic)
    :connection => briefing.ways().filter_map((way, stations) => {
      :change(connection) = way else return none
      Fact { topic, departure, stations, at: connection.off.to.station, other: connection.on }
    })
    :wait_for => briefing.ways().filter_map((way, stations) => {
      :wait_for(other) = way else return none
      Fact { topic, departure, stations, other }
    })
  }
}
