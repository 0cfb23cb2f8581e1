// Turns a briefing into the facts that a topic's patterns can state, in no particular language.
import ./advice { Connection, Way }
import ./briefing { Briefing, is_sound, open_from }
import ./clock { Time }
import ./journeys { has_time, is_quickest, is_unbeaten, ride, runs, runs_through }
import ./line { Platform, StationId }
import ./patterns { Slot, Topic }
import ./timetable { Hop, KindId, Timetable }

// Something to say about a departure. Topic's table says which of the last three each one needs.
// A warning is about the train's departure from here, or else its last one before here.
pub data Fact {
  topic: Topic,
  departure: Hop,
  warned_at: Platform? = none,  // where it's heard, if it's a warning
  stations: List<StationId> = [],
  at: StationId? = none,
  other: Hop? = none,
}

// Nobody who hears the departure's announcement could beat this arrival.
spec fn is_first(timetable: Timetable, start: Time, departure: Hop, arrival: Hop) -> Bool {
  since = open_from(start, departure)
  is_unbeaten(timetable, departure.from.station, since, arrival.to.station, arrival.arrive)
}

// What a passenger takes a fact to mean, in an announcement that begins at `start`. A change is
// judged from the departure, since it's for those who have boarded.
pub spec fn is_true(timetable: Timetable, start: Time, fact: Fact) -> Bool {
  departure = fact.departure
  since = open_from(start, departure)
  here = departure.from.station
  hops = ride(timetable, departure)
  fact.warned_at is none and match fact.topic {
    :every_station => every station: StationId { not runs_through(timetable, departure, station) }
    :skips => every station: StationId {
      fact.stations.has(station) == runs_through(timetable, departure, station)
    }
    :first => every station: StationId {
      fact.stations.has(station) == is_quickest(timetable, departure, here, since, station)
    }
    :first_as_far_as => any last in 0..hops.size {
      fact.at == hops[last].to.station
        and (every at in 0..=last { is_first(timetable, start, departure, hops[at]) })
        and (last == hops.size - 1 or not is_first(timetable, start, departure, hops[last + 1]))
    }
    :connection => fact.other is some(on)
      and runs(timetable, on)
      and (any off in hops {
        fact.at == off.to.station and has_time(timetable, off.to, off.arrive, on)
      })
      and every station in fact.stations {
        is_quickest(timetable, on, here, departure.depart, station)
      }
    :wait_for => fact.other is some(other)
      and runs(timetable, other)
      and has_time(timetable, departure.from, departure.depart, other)
      and every station in fact.stations { is_quickest(timetable, other, here, since, station) }

    // A departure states only its slots. Overtaking is left to the tests.
    :departure | :passed | :overtaken => true

    // A warning has no place in a departure's announcement.
    :approaching | :terminating | :passing => false
  }
}

// The topics that have to be in a departure's script. That the others aren't missed is only tested.
pub spec fn is_due(timetable: Timetable, start: Time, departure: Hop, topic: Topic) -> Bool {
  hops = ride(timetable, departure)
  skips_one = any station: StationId { runs_through(timetable, departure, station) }
  match topic {
    :departure => true
    :every_station => not skips_one
    :skips => skips_one
    :first => any hop in hops { is_first(timetable, start, departure, hop) }
    :first_as_far_as => hops.size > 0 and is_first(timetable, start, departure, hops[0])
    :passed | :overtaken | :connection | :wait_for | :approaching | :terminating | :passing => false
  }
}

pub type Value = stations(List<StationId>) | platform(Platform) | time(Time) | kind(KindId)

// Returns what fills a slot, or none if the fact has nothing for it.
pub fn Fact.value(self, timetable: Timetable, slot: Slot) -> Value? {
  here = @warned_at else @departure.from
  match slot {
    :here => :stations([here.station])
    :platform => :platform(here)
    :time => :time(@departure.depart)
    :kind => :kind(@departure.kind)
    :destination => :stations([timetable.destination(@departure)])
    :stops => :stations(timetable.stops(@departure))
    :stations => if @stations.is_empty() { none } else { :stations(@stations) }
    :at => :stations([try @at])
    :other_platform => :platform((try @other).from)
    :other_time => :time((try @other).depart)
    :other_kind => :kind((try @other).kind)
    :other_destination => :stations([timetable.destination(try @other)])
  }
}

// Returns the last stop such that the train is first at every stop up to it.
fn first_as_far_as(timetable: Timetable, briefing: Briefing) -> StationId? {
  onward = timetable.onward(briefing.departure)
  count = onward.find_where(hop => not briefing.first.has(hop)) else onward.size
  onward[..count].last()?.to.station
}

fn overtaken_at_stops(briefing: Briefing, topic: Topic) -> List<Fact> {
  briefing.overtakings.filter_map(overtaking => {
    :at(station) = overtaking.place else return none
    is_passing = overtaking.by.from.station != station
    if is_passing == (topic is :passed) {
      Fact { topic, departure: briefing.departure, at: station, other: overtaking.by }
    } else {
      none
    }
  })
}

fn one_for(topic: Topic, departure: Hop, stations: [StationId]) -> List<Fact> {
  if stations.is_empty() { [] } else { [Fact { topic, departure, stations }] }
}

fn fact_for(departure: Hop, way: Way, stations: [StationId]) -> Fact {
  match way {
    :change(Connection { off, on }) => Fact {
      topic: :connection,
      departure,
      stations,
      at: off.to.station,
      other: on,
    }
    :wait_for(other) => Fact { topic: :wait_for, departure, stations, other }
  }
}

fn advice_in(briefing: Briefing, timetable: ProofOnly<Timetable>) -> List<Fact> {
  claim every fact in result { fact.departure == briefing.departure }
  claim if is_sound(timetable, briefing) {
    every fact in result { is_true(timetable, briefing.start, fact) }
  }

  briefing.ways().map((way, stations) => fact_for(briefing.departure, way, stations))
}

// Returns all that there is to say on a topic.
pub fn about(topic: Topic, timetable: Timetable, briefing: Briefing) -> List<Fact> {
  claim every fact in result { fact.topic == topic and fact.departure == briefing.departure }
  claim if is_sound(timetable, briefing)
      and is_due(timetable, briefing.start, briefing.departure, topic) {
    result.size == 1
  }

  claim if is_sound(timetable, briefing) {
    every fact in result { is_true(timetable, briefing.start, fact) }
  }

  departure = briefing.departure
  match topic {
    :departure => [Fact { topic, departure }]
    :every_station => if timetable.skipped(departure).is_empty() {
      [Fact { topic, departure }]
    } else {
      []
    }
    :skips => one_for(topic, departure, timetable.skipped(departure))
    :first => one_for(topic, departure, briefing.first_stops())
    :first_as_far_as => if first_as_far_as(timetable, briefing) is some(at) {
      [Fact { topic, departure, at }]
    } else {
      []
    }
    :passed | :overtaken => overtaken_at_stops(briefing, topic)
    :connection | :wait_for =>
      advice_in(briefing, proof_only(timetable)).filter(fact => fact.topic == topic)
    :approaching | :terminating | :passing => []
  }
}
