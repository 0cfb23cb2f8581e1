// Why no journey beats the arrivals that the network works out, and why some journey makes each.
part of network

spec fn is_in_order(hops: [Hop]) -> Bool {
  every a in 0..hops.size {
    every b in a..hops.size { hops[a].depart <= hops[b].depart }
  }
}

spec fn has_every_hop(timetable: Timetable, hops: [Hop]) -> Bool {
  every train in timetable.trains {
    every hop in train.hops { hops.has(hop) }
  }
}

spec fn is_next_from(hops: [Hop], start: Int, station: StationId, found: Int) -> Bool {
  0 <= start <= found <= hops.size
    and (found == hops.size or hops[found].from.station == station)
    and every at in start..found { hops[at].from.station != station }
}

spec fn is_first_departure(hops: [Hop], station: StationId, since: Int, found: Int) -> Bool {
  0 <= found <= hops.size
    and (found == hops.size
      or (hops[found].from.station == station and hops[found].depart >= since))
    and every at in 0..found { hops[at].from.station != station or hops[at].depart < since }
}

// From `start` on, no single step leads to a sooner arrival: not getting off, not riding another
// hop, and not waiting for a later one.
spec fn is_settled(
  timetable: Timetable,
  hops: [Hop],
  arrivals: Arrivals,
  destination: StationId,
  start: Int,
) -> Bool {
  arrivals.riding.size == hops.size + 1
    and arrivals.waiting.size == hops.size + 1
    and 0 <= start
    and (every at in start..hops.size {
      if hops[at].to.station == destination { arrivals.riding[at] <= hops[at].arrive }
    })
    and (every at in start..hops.size {
      every next in at + 1..hops.size {
        if can_follow(timetable, hops[at], hops[next]) {
          arrivals.riding[at] <= arrivals.riding[next]
        }
      }
    })
    and every at in start..hops.size {
      every later in at..hops.size {
        if hops[later].from.station == hops[at].from.station {
          arrivals.waiting[at] <= arrivals.riding[later]
        }
      }
    }
}

// What no single step can improve, no journey can, by induction on the journey.
proof fn riding_is_unbeaten(
  timetable: Timetable,
  hops: [Hop],
  arrivals: Arrivals,
  journey: [Hop],
  at: Int,
) {
  require is_in_order(hops), has_every_hop(timetable, hops), is_journey(timetable, journey)
  require is_settled(timetable, hops, arrivals, journey[journey.size - 1].to.station, 0)
  require 0 <= at < hops.size, hops[at] == journey[0]
  claim arrivals.riding[at] <= journey[journey.size - 1].arrive
  decreases journey.size

  if journey.size > 1 {
    if hops.find(journey[1]) is some(next) {
      riding_is_unbeaten(timetable, hops, arrivals, journey[1..], next)
    }
  }
}

proof fn waiting_is_unbeaten(
  timetable: Timetable,
  hops: [Hop],
  arrivals: Arrivals,
  from: StationId,
  since: Int,
  to: StationId,
  first: Int,
) {
  require is_in_order(hops), has_every_hop(timetable, hops)
  require is_settled(timetable, hops, arrivals, to, 0), is_first_departure(hops, from, since, first)
  claim is_unbeaten(timetable, from, since, to, arrivals.waiting[first])

  prove every journey: [Hop] {
    if is_journey(timetable, journey)
        and journey[0].from.station == from
        and journey[0].depart >= since
        and journey[journey.size - 1].to.station == to {
      arrivals.waiting[first] <= journey[journey.size - 1].arrive
    }
  } by {
    if hops.find(journey[0]) is some(at) {
      riding_is_unbeaten(timetable, hops, arrivals, journey, at)
    }
  }
}

// An arrival for the hop at `at` is its own, or that of a later hop that can follow it.
spec fn has_source(
  timetable: Timetable,
  hops: [Hop],
  arrivals: Arrivals,
  destination: StationId,
  at: Int,
  arrival: Int,
) -> Bool {
  0 <= at < hops.size
    and arrivals.riding.size == hops.size + 1
    and (arrival == day_end
      or (hops[at].to.station == destination and arrival == hops[at].arrive)
      or any next in at + 1..hops.size {
        can_follow(timetable, hops[at], hops[next]) and arrival == arrivals.riding[next]
      })
}

// From `start` on, no arrival is made up.
spec fn is_founded(
  timetable: Timetable,
  hops: [Hop],
  arrivals: Arrivals,
  destination: StationId,
  start: Int,
) -> Bool {
  arrivals.riding.size == hops.size + 1
    and arrivals.waiting.size == hops.size + 1
    and 0 <= start
    and arrivals.waiting[hops.size] == day_end
    and (every at in start..hops.size {
      has_source(timetable, hops, arrivals, destination, at, arrivals.riding[at])
    })
    and every at in start..hops.size {
      arrivals.waiting[at] == day_end or any later in at..hops.size {
        hops[later].from.station == hops[at].from.station
          and arrivals.waiting[at] == arrivals.riding[later]
      }
    }
}

spec fn leads_to(
  timetable: Timetable,
  journey: [Hop],
  first: Hop,
  to: StationId,
  arrival: Int,
) -> Bool {
  is_journey(timetable, journey)
    and journey[0] == first
    and journey[journey.size - 1].to.station == to
    and journey[journey.size - 1].arrive == arrival
}

// Following an arrival back to its source gives a journey, which takes each hop at most once.
proof fn riding_is_reached(
  timetable: Timetable,
  hops: [Hop],
  arrivals: Arrivals,
  to: StationId,
  at: Int,
) {
  require hops.size <= Size.max_items(), every hop in hops { runs(timetable, hop) }
  require is_founded(timetable, hops, arrivals, to, 0)
  require 0 <= at < hops.size, arrivals.riding[at] < day_end

  spec arrival = arrivals.riding[at]
  spec is_reached = any journey: [Hop] {
    journey.size <= hops.size - at and leads_to(timetable, journey, hops[at], to, arrival)
  }

  claim is_reached

  decreases hops.size - at

  prove if hops[at].to.station == to {
    leads_to(timetable, [hops[at]], hops[at], to, hops[at].arrive)
  }

  prove every next in at + 1..hops.size {
    if can_follow(timetable, hops[at], hops[next]) and arrivals.riding[next] == arrival {
      is_reached
    }
  } by {
    riding_is_reached(timetable, hops, arrivals, to, next)
    prove every rest: [Hop] {
      if rest.size <= hops.size - next and leads_to(timetable, rest, hops[next], to, arrival) {
        is_reached
      }
    } by {
      prove leads_to(timetable, [hops[at]] + rest, hops[at], to, arrival)
    }
  }
}

proof fn waiting_is_reached(
  timetable: Timetable,
  hops: [Hop],
  arrivals: Arrivals,
  from: StationId,
  since: Int,
  to: StationId,
  first: Int,
) {
  require hops.size <= Size.max_items(), every hop in hops { runs(timetable, hop) }
  require is_in_order(hops), is_first_departure(hops, from, since, first)
  require is_founded(timetable, hops, arrivals, to, 0)

  spec arrival = arrivals.waiting[first]
  claim arrival == day_end or not is_unbeaten(timetable, from, since, to, arrival + 1)

  prove every at in first..hops.size {
    if hops[at].from.station == from and arrivals.riding[at] == arrival and arrival < day_end {
      not is_unbeaten(timetable, from, since, to, arrival + 1)
    }
  } by {
    riding_is_reached(timetable, hops, arrivals, to, at)
  }
}
