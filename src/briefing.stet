// Gathers all that's known about each departure from a platform.
import ./advice { Tip, Way, can_be_followed }
import ./clock { Time, day_start }
import ./journeys { is_unbeaten, ride }
import ./line { Platform, StationId }
import ./network { Network }
import ./overtaking { Overtaking }
import ./timetable { Hop, Timetable, leaving }

// How many seconds before a departure its announcement begins.
pub type Lead = Int where it >= 1

pub data Briefing {
  departure: Hop,
  start: Time,                    // when the announcement begins
  first: List<Hop>,               // the arrivals at which the train is first
  overtakings: List<Overtaking>,  // those that are still to come
  tips: List<Tip>,
}

// Someone who hears an announcement could take any train that leaves from this time on. One that
// leaves just as it begins has gone, and that's often the platform's previous train.
pub spec fn open_from(start: Time, departure: Hop) -> Int { min(start + 1, departure.depart) }

// The first arrivals and the tips hold for everyone who hears the announcement, and no first
// arrival is missed.
pub spec fn is_sound(timetable: Timetable, briefing: Briefing) -> Bool {
  departure = briefing.departure
  here = departure.from.station
  since = open_from(briefing.start, departure)
  (every hop in briefing.first { ride(timetable, departure).has(hop) })
    and (every hop in ride(timetable, departure) {
      briefing.first.has(hop) == is_unbeaten(timetable, here, since, hop.to.station, hop.arrive)
    })
    and every tip in briefing.tips {
      can_be_followed(timetable, departure, tip) and match tip.way {
        :change(connection) => ride(timetable, departure).has(connection.off)
          and is_unbeaten(timetable, here, departure.depart, tip.station, tip.arrival)
        :wait_for(_) => is_unbeaten(timetable, here, since, tip.station, tip.arrival)
      }
    }
}

pub data Planner { network: Network, overtakings: List<List<Overtaking>>, lead: Lead }

pub fn Planner.new(take timetable: Timetable, lead: Lead) -> Planner {
  claim identical(result.network.timetable, old timetable)

  overtakings = overtaking.overtakings(timetable)
  Planner { network: Network(timetable), overtakings, lead }
}

// An announcement waits for the platform's previous train to leave, so that "this train" can only
// mean one.
pub fn Planner.briefings(self, platform: Platform) -> List<Briefing> {
  // Each of the platform's departures has one briefing.
  claim is_permutation(result.map(each => each.departure), leaving(@network.timetable, platform))

  // It begins as early as the lead and the previous train allow, so no time is wasted.
  claim every at, each in result {
    each.start == max(
      each.departure.depart - @lead,
      if at == 0 { day_start } else { result[at - 1].departure.depart },
    )
  }

  claim every a in 0..result.size {
    every b in a + 1..result.size { result[a].departure.depart <= result[b].start }
  }

  claim every each in result { each.start <= each.departure.depart }
  claim every each in result { is_sound(@network.timetable, each) }

  departures = @network.timetable.departures_from(platform)
  List.filled_by(departures.size, at => {
    departure = departures[at]
    previous = if at == 0 { day_start } else { departures[at - 1].depart }
    start: Time = max(previous, departure.depart - @lead)
    since: Time = min(start + 1, departure.depart)
    Briefing {
      departure,
      start,
      first: advice.first_arrivals(@network, departure, since),
      overtakings: @overtakings[Int(departure.train)].filter(
        each => departure.meets_before(departure.from.station, each.place.end())
      ),
      tips: advice.tips(@network, departure, since),
    }
  })
}

pub fn Briefing.first_stops(self) -> List<StationId> { @first.map(hop => hop.to.station) }

// Returns each way that the tips name, with the stations that it's for.
pub fn Briefing.ways(self) -> Map<Way, List<StationId>> {
  claim every way, stations in result {
    not stations.is_empty() and every station in stations {
      any tip in @tips { tip.way == way and tip.station == station }
    }
  }

  var ways = Map<Way, List<StationId>>()
  for tip in @tips { ways.get_or_insert(tip.way, []).push(tip.station) }
  ways
}
