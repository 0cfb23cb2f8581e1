import ./fixtures { Drawn, from_trains, letters }

// Spells each overtaking as "L1 by X1 at C" or "L1 by X1 in BD".
fn found_in(trains: [Str]) -> List<Text> {
  timetable = from_trains(trains)
  var lines = List<Text>()
  for slow, found in overtakings(timetable) {
    for each in found {
      place = match each.place {
        :at(station) => "at {letters(timetable, [station])}"
        :between(from, to) => "in {letters(timetable, [from, to])}"
      }

      lines.push("{timetable.trains[slow].code} by {timetable.trains[each.by.train].code} {place}")
    }
  }

  lines
}

const waits_twice = "L1: A1 8:00, B1 8:02, C1 8:04-8:08, D1 8:10-8:14, E1 8:16, F1 8:18"

test "a local is overtaken where an express stops or is timed to pass" {
  expect found_in([
    waits_twice,
    "X3: A2 8:07, D 8:12, F2 8:15",
    "X1: A2 8:03, C2 8:06-8:07, F1 8:11",
  ]) == ["L1 by X1 at C", "L1 by X3 at D"]
}

test "an up train is overtaken in the same way" {
  expect found_in(["L2: F1 8:00, D1 8:04-8:08, A1 8:14", "X2: F2 8:03, D 8:06, A2 8:10"])
    == ["L2 by X2 at D"]
}

test "a time that's rounded to the local's arrival or departure still counts" {
  expect found_in([waits_twice, "X1: A2 8:02, C {each("8:04", "8:08")}, D 8:09, F2 8:12"])
    == ["L1 by X1 at C"]
}

test "with no passing times, the place is known only if the local waits at just one" {
  expect found_in([waits_twice, "X1: A2 8:03, F2 8:09"]) == ["L1 by X1 at C"]
  expect found_in([waits_twice, "X1: A2 8:09, F2 8:15"]) == ["L1 by X1 at D"]
  expect found_in([waits_twice, "X1: A2 8:03, F2 8:15"]) == ["L1 by X1 in AF"]
}

test "a train may be overtaken while it's moving" {
  expect found_in([waits_twice, "X1: A2 8:01, B 8:03, C 8:03:30, F2 8:09"]) == ["L1 by X1 in BC"]
}

test "a train that starts, ends or runs the other way there doesn't overtake" {
  other = each("X1: C2 8:06, F2 8:10", "X1: A2 8:03, C2 8:06", "X2: F2 8:02, C 8:06, A2 8:09")
  expect found_in([waits_twice, other]) == []
}

test "a train isn't passed at a stop that it has left before the other could get there" {
  expect found_in(["L1: A1 8:00, D1 8:06-8:07, F1 8:20", "X1: A2 8:01, C 8:08, F2 8:15"])
    == ["L1 by X1 in DF"]
}

test "a train is overtaken even if it starts or ends where the other has no time" {
  expect found_in(["L1: B1 8:00, C1 8:02-8:08, D1 8:10", "X1: A2 8:03, D2 8:07"])
    == ["L1 by X1 at C"]
  expect found_in(["L1: A1 8:00, B1 8:02-8:08, C1 8:10", "X1: A2 8:03, D2 8:07"])
    == ["L1 by X1 at B"]
}

test "a train that leaves later and arrives sooner has overtaken" (drawn: Drawn) {
  timetable = drawn.timetable()
  found = overtakings(timetable)
  hops = timetable.trains.flat_map(train => train.hops)
  for slow in hops {
    for fast in hops.filter(
      hop => hop.from.station == slow.from.station and hop.depart > slow.depart
    ) {
      for end in timetable.onward(slow) {
        if timetable.onward(fast)
            .any(hop => hop.to.station == end.to.station and hop.arrive < end.arrive) {
          expect found[Int(slow.train)].any(
            each => each.by.train == fast.train
              and not slow.meets_before(each.place.start(), slow.from.station)
              and slow.meets_before(each.place.start(), end.to.station)
          )
        }
      }
    }
  }
}
