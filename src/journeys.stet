// What it means to get from one station to another. The claims about first trains and connections
// are stated in these terms.
import ./clock { Time }
import ./line { Platform, StationId }
import ./timetable { Hop, Timetable }

pub spec fn runs(timetable: Timetable, hop: Hop) -> Bool {
  any train in timetable.trains { train.hops.has(hop) }
}

// Someone who is on a platform at this time can walk to the departure before it leaves.
pub spec fn has_time(timetable: Timetable, platform: Platform, time: Int, departure: Hop) -> Bool {
  platform.station == departure.from.station
    and timetable.transfers.seconds.get((platform, departure.from)) is some(needed)
    and time + needed <= departure.depart
}

// A passenger can ride one hop after the other, by staying on the train or by changing.
pub spec fn can_follow(timetable: Timetable, before: Hop, after: Hop) -> Bool {
  if before.train == after.train {
    before.to.station == after.from.station and before.arrive <= after.depart
  } else {
    has_time(timetable, before.to, before.arrive, after)
  }
}

// A journey may have any number of changes, and may double back.
pub spec fn is_journey(timetable: Timetable, hops: [Hop]) -> Bool {
  hops.size > 0
    and (every hop in hops { runs(timetable, hop) })
    and every at in 1..hops.size { can_follow(timetable, hops[at - 1], hops[at]) }
}

// No journey that leaves `from` at `since` or later reaches `to` before `time`.
pub spec fn is_unbeaten(
  timetable: Timetable,
  from: StationId,
  since: Int,
  to: StationId,
  time: Int,
) -> Bool {
  every hops: [Hop] {
    if is_journey(timetable, hops)
        and hops[0].from.station == from
        and hops[0].depart >= since
        and hops[hops.size - 1].to.station == to {
      time <= hops[hops.size - 1].arrive
    }
  }
}

// The train that makes this departure goes on to stop at `to`, no later than the deadline.
pub spec fn stops_by(timetable: Timetable, departure: Hop, to: StationId, deadline: Int) -> Bool {
  timetable.trains.get(Int(departure.train)) is some(train)
    and departure.position <= train.hops.size
    and any hop in train.hops[departure.position..] {
      hop.to.station == to and hop.arrive <= deadline
    }
}

// The hops that a train makes from this departure on.
pub spec fn ride(timetable: Timetable, departure: Hop) -> [Hop] {
  train = timetable.trains.get(Int(departure.train)) else return []
  if departure.position <= train.hops.size { train.hops[departure.position..] } else { [] }
}

// The station is ahead of a departure and no further than its destination, but isn't a stop.
pub spec fn runs_through(timetable: Timetable, departure: Hop, station: StationId) -> Bool {
  hops = ride(timetable, departure)
  last = hops.last() else return false
  here = Int(departure.from.station)
  ahead = if departure.from.station < departure.to.station {
    Int(station) - here
  } else {
    here - Int(station)
  }

  0 < ahead <= (Int(last.to.station) - here).abs()
    and every hop in hops { hop.to.station != station }
}

// The train that makes this departure goes on to stop at `to`, and no journey that leaves `from` at
// `since` or later gets there sooner.
pub spec fn is_quickest(
  timetable: Timetable,
  departure: Hop,
  from: StationId,
  since: Int,
  to: StationId,
) -> Bool {
  any hop in ride(timetable, departure) {
    hop.to.station == to and is_unbeaten(timetable, from, since, to, hop.arrive)
  }
}

pub fn can_catch(timetable: Timetable, platform: Platform, time: Time, departure: Hop) -> Bool {
  claim result == has_time(timetable, platform, time, departure)

  if platform.station != departure.from.station { return false }
  needed = timetable.transfers.seconds.get((platform, departure.from))
    else panic("every pair of a station's platforms has a transfer time")
  departure.depart - time >= needed
}
