// Turns a briefing into the facts that a topic's patterns can state, in no particular language.
import ./briefing { Briefing }
import ./clock { Time }
import ./line { Platform, StationId }
import ./patterns { Slot, Topic }
import ./timetable { Hop, KindId, Timetable }

pub type Value = stations(List<StationId>) | platform(Platform) | time(Time) | kind(KindId)

// The values of a pattern's slots.
pub type Fact = Map<Slot, Value>

// What a fact has beyond the departure itself. Topic's table says which of these each one needs.
data Details { stations: List<StationId> = [], at: StationId? = none, other: Hop? = none }

// Returns the last stop such that the train is first at every stop up to it.
fn first_as_far_as(timetable: Timetable, briefing: Briefing) -> StationId? {
  onward = timetable.onward(briefing.departure)
  count = onward.find_where(hop => not briefing.first.has(hop)) else onward.size
  onward[..count].last()?.to.station
}

fn overtaken_at_stops(briefing: Briefing, by_passing_train: Bool) -> List<Details> {
  briefing.overtakings.filter_map(overtaking => {
    :at(station) = overtaking.place else return none
    is_passing = overtaking.by.from.station != station
    if is_passing == by_passing_train {
      Details { at: station, other: overtaking.by }
    } else {
      none
    }
  })
}

fn one_for(stations: [StationId]) -> List<Details> {
  if stations.is_empty() { [] } else { [Details { stations }] }
}

fn details_of(topic: Topic, timetable: Timetable, briefing: Briefing) -> List<Details> {
  match topic {
    :departure => [Details {}]
    :every_station => if timetable.skipped(briefing.departure).is_empty() {
      [Details {}]
    } else {
      []
    }
    :skips => one_for(timetable.skipped(briefing.departure))
    :first => one_for(briefing.first_stops())
    :first_as_far_as => if first_as_far_as(timetable, briefing) is some(at) {
      [Details { at }]
    } else {
      []
    }
    :passed => overtaken_at_stops(briefing, by_passing_train: true)
    :overtaken => overtaken_at_stops(briefing, by_passing_train: false)
    :connection => briefing.ways().filter_map((way, stations) => {
      :change(connection) = way else return none
      Details { stations, at: connection.off.to.station, other: connection.on }
    })
    :wait_for => briefing.ways().filter_map((way, stations) => {
      :wait_for(other) = way else return none
      Details { stations, other }
    })
  }
}

fn fact_for(timetable: Timetable, departure: Hop, details: Details) -> Fact {
  var fact = Fact()
  fact[:here] = :stations([departure.from.station])
  fact[:platform] = :platform(departure.from)
  fact[:time] = :time(departure.depart)
  fact[:kind] = :kind(departure.kind)
  fact[:destination] = :stations([timetable.destination(departure)])
  fact[:stops] = :stations(timetable.stops(departure))
  if not details.stations.is_empty() { fact[:stations] = :stations(details.stations) }
  if details.at is some(at) { fact[:at] = :stations([at]) }
  if details.other is some(other) {
    fact[:other_platform] = :platform(other.from)
    fact[:other_time] = :time(other.depart)
    fact[:other_kind] = :kind(other.kind)
    fact[:other_destination] = :stations([timetable.destination(other)])
  }

  fact
}

pub fn about(topic: Topic, timetable: Timetable, briefing: Briefing) -> List<Fact> {
  details_of(topic, timetable, briefing)
    .map(details => fact_for(timetable, briefing.departure, details))
}
