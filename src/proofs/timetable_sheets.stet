// Why a train that's built from checked rows makes one run, with no long gap.
part of timetable_sheets

// The rows begin and end at a stop, the first gives this type, and each time is soon after the
// last.
spec fn are_checked(rows: [Row], first_kind: KindId) -> Bool {
  rows.size >= 2
    and rows[0].track is :stop(_)
    and rows[rows.size - 1].track is :stop(_)
    and rows[0].kind == first_kind
    and every at in 1..rows.size {
      0 <= rows[at].arrive - rows[at - 1].depart <= 2 * 3600
        and (at == rows.size - 1 or rows[at].depart - rows[at].arrive <= 2 * 3600)
    }
}

// The stops and passes so far are in step, and they've got as far as this row.
spec fn are_in_step(stops: [Stop], passes: [Pass], row: Row) -> Bool {
  last = stops.last() else return false
  last.depart <= row.depart
    and (if row.track is :stop(_) {
      last.arrive == row.arrive
        and last.depart == row.depart
        and every pass in passes { pass.hop < stops.size - 1 }
    })
    and every pass in passes {
      pass.hop < stops.size
        and stops[pass.hop].depart <= pass.time
        and pass.time
          <= if pass.hop < stops.size - 1 { stops[pass.hop + 1].arrive } else { row.depart }
    }
}

spec fn has_time_soon(stops: [Stop], passes: [Pass], time: Int) -> Bool {
  (any stop in stops {
    time < stop.arrive <= time + 2 * 3600 or time < stop.depart <= time + 2 * 3600
  }) or any pass in passes { time < pass.time <= time + 2 * 3600 }
}

// What's known of the stops and passes that come from the first `done` rows.
spec fn follow_rows(stops: [Stop], passes: [Pass], rows: [Row], done: Int) -> Bool {
  if done <= 0 or done > rows.size { return stops.size == 0 and passes.size == 0 }
  are_in_step(stops, passes, rows[done - 1])
    and stops.size > 0
    and stops[0].depart == rows[0].depart
    and (done == 1 or rows[done - 1].track is :pass(_) or stops.size >= 2)
    and (every stop in stops { has_departure(rows, stop.platform, stop.depart, stop.kind) })
    and every time in rows[0].depart..rows[done - 1].arrive { has_time_soon(stops, passes, time) }
}

proof fn hops_leave_no_gap(train: Train) {
  require joins_its_stops(train), train.hops.size > 0
  require every time in train.stops[0].depart..train.stops[train.hops.size].arrive {
    has_time_soon(train.stops, train.passes, time)
  }

  claim has_no_long_gap(train)
}
