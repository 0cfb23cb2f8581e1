// Why no journey beats the arrivals that the network works out.
part of network

spec fn is_in_order(hops: [Hop]) -> Bool {
  every a in 0..hops.size {
    every b in a..hops.size { hops[a].depart <= hops[b].depart }
  }
}

spec fn has_every_hop(timetable: Timetable, hops: [Hop]) -> Bool {
  every train in timetable.trains {
    every hop in train.hops { hops.has(hop) }
  }
}

spec fn is_next_from(hops: [Hop], start: Int, station: StationId, found: Int) -> Bool {
  0 <= start <= found <= hops.size
    and (found == hops.size or hops[found].from.station == station)
    and every at in start..found { hops[at].from.station != station }
}

spec fn is_first_departure(hops: [Hop], station: StationId, since: Int, found: Int) -> Bool {
  0 <= found <= hops.size
    and (found == hops.size
      or (hops[found].from.station == station and hops[found].depart >= since))
    and every at in 0..found { hops[at].from.station != station or hops[at].depart < since }
}

// From `start` on, no single step leads to a sooner arrival: not getting off, not riding another
// hop, and not waiting for a later one.
spec fn is_settled(
  timetable: Timetable,
  hops: [Hop],
  arrivals: Arrivals,
  destination: StationId,
  start: Int,
) -> Bool {
  arrivals.riding.size == hops.size + 1
    and arrivals.waiting.size == hops.size + 1
    and 0 <= start
    and (every at in start..hops.size {
      if hops[at].to.station == destination { arrivals.riding[at] <= hops[at].arrive }
    })
    and (every at in start..hops.size {
      every next in at + 1..hops.size {
        if can_follow(timetable, hops[at], hops[next]) {
          arrivals.riding[at] <= arrivals.riding[next]
        }
      }
    })
    and every at in start..hops.size {
      every later in at..hops.size {
        if hops[later].from.station == hops[at].from.station {
          arrivals.waiting[at] <= arrivals.riding[later]
        }
      }
    }
}

// What no single step can improve, no journey can, by induction on the journey.
proof fn riding_is_unbeaten(
  timetable: Timetable,
  hops: [Hop],
  arrivals: Arrivals,
  journey: [Hop],
  at: Int,
) {
  require is_in_order(hops), has_every_hop(timetable, hops), is_journey(timetable, journey)
  require is_settled(timetable, hops, arrivals, journey[journey.size - 1].to.station, 0)
  require 0 <= at < hops.size, hops[at] == journey[0]
  claim arrivals.riding[at] <= journey[journey.size - 1].arrive
  decreases journey.size

  if journey.size > 1 {
    if hops.find(journey[1]) is some(next) {
      riding_is_unbeaten(timetable, hops, arrivals, journey[1..], next)
    }
  }
}

proof fn waiting_is_unbeaten(
  timetable: Timetable,
  hops: [Hop],
  arrivals: Arrivals,
  from: StationId,
  since: Int,
  to: StationId,
  first: Int,
) {
  require is_in_order(hops), has_every_hop(timetable, hops)
  require is_settled(timetable, hops, arrivals, to, 0), is_first_departure(hops, from, since, first)
  claim is_unbeaten(timetable, from, since, to, arrivals.waiting[first])

  prove every journey: [Hop] {
    if is_journey(timetable, journey)
        and journey[0].from.station == from
        and journey[0].depart >= since
        and journey[journey.size - 1].to.station == to {
      arrivals.waiting[first] <= journey[journey.size - 1].arrive
    }
  } by {
    if hops.find(journey[0]) is some(at) {
      riding_is_unbeaten(timetable, hops, arrivals, journey, at)
    }
  }
}
