import ./clock
import ./fixtures { Drawn, Few, from_trains, letters }
import ./timetable { TrainId }

// Spells each overtaking as "L1 by X1 at C" or "L1 by X1 in BD".
fn found_in(trains: [Str]) -> List<Text> {
  timetable = from_trains(trains)
  var lines = List<Text>()
  for slow, found in overtakings(timetable) {
    for each in found {
      place = match each.place {
        :at(station) => "at {letters(timetable, [station])}"
        :between(from, to) => "in {letters(timetable, [from, to])}"
      }

      lines.push("{timetable.trains[slow].code} by {timetable.trains[each.by.train].code} {place}")
    }
  }

  lines
}

const waits_twice = "L1: A1 8:00, B1 8:02, C1 8:04-8:08, D1 8:10-8:14, E1 8:16, F1 8:18"

test "a local is overtaken where an express stops or is timed to pass" {
  expect found_in([
    waits_twice,
    "X3: A2 8:07, D 8:12, F2 8:15",
    "X1: A2 8:03, C2 8:06-8:07, F1 8:11",
  ]) == ["L1 by X1 at C", "L1 by X3 at D"]
}

test "an up train is overtaken in the same way" {
  expect found_in(["L2: F1 8:00, D1 8:04-8:08, A1 8:14", "X2: F2 8:03, D 8:06, A2 8:10"])
    == ["L2 by X2 at D"]
}

test "a time that's rounded to the local's arrival or departure still counts" {
  expect found_in([waits_twice, "X1: A2 8:02, C {each("8:04", "8:08")}, D 8:09, F2 8:12"])
    == ["L1 by X1 at C"]
}

test "on a tie at different stations, the train that's further along is ahead" {
  expect found_in([waits_twice, "X1: A2 8:03, B 8:08, F2 8:15"]) == ["L1 by X1 at D"]
  expect found_in([waits_twice, "X1: A2 8:03, E 8:10, F2 8:15"]) == ["L1 by X1 at C"]
}

test "a tie says nothing if the faster train has that time on both sides" {
  expect found_in([waits_twice, "X1: A2 8:03, B 8:08, D 8:08, F2 8:15"]) == ["L1 by X1 at C"]
  expect found_in([waits_twice, "X1: A2 8:03, B 8:10, E 8:10, F2 8:15"]) == ["L1 by X1 at D"]
}

test "with no passing times, the place is known only if the local waits at just one" {
  expect found_in([waits_twice, "X1: A2 8:03, F2 8:09"]) == ["L1 by X1 at C"]
  expect found_in([waits_twice, "X1: A2 8:09, F2 8:15"]) == ["L1 by X1 at D"]
  expect found_in([waits_twice, "X1: A2 8:03, F2 8:15"]) == ["L1 by X1 in BE"]
}

test "a train may be overtaken while it's moving" {
  expect found_in([waits_twice, "X1: A2 8:01, B 8:03, C 8:03:30, F2 8:09"]) == ["L1 by X1 in BC"]
}

test "a train that starts, ends or runs the other way there doesn't overtake" {
  other = each("X1: C2 8:06, F2 8:10", "X1: A2 8:03, C2 8:06", "X2: F2 8:02, C 8:06, A2 8:09")
  expect found_in([waits_twice, other]) == []
}

test "a train isn't passed at a stop that it has left before the other could get there" {
  expect found_in(["L1: A1 8:00, D1 8:06-8:07, F1 8:20", "X1: A2 8:01, C 8:08, F2 8:15"])
    == ["L1 by X1 in DF"]
}

test "a train is overtaken even if it starts or ends where the other has no time" {
  expect found_in(["L1: B1 8:00, C1 8:02-8:08, D1 8:10", "X1: A2 8:03, D2 8:07"])
    == ["L1 by X1 at C"]
  expect found_in(["L1: A1 8:00, B1 8:02-8:08, C1 8:10", "X1: A2 8:03, D2 8:07"])
    == ["L1 by X1 at B"]
}

test "a train that leaves later and arrives sooner has overtaken" (drawn: Drawn) {
  timetable = drawn.timetable()
  found = overtakings(timetable)
  hops = timetable.trains.flat_map(train => train.hops)
  for slow in hops {
    for fast in hops.filter(
      hop => hop.from.station == slow.from.station and hop.depart > slow.depart
    ) {
      for end in timetable.onward(slow) {
        if timetable.onward(fast)
            .any(hop => hop.to.station == end.to.station and hop.arrive < end.arrive) {
          expect found[Int(slow.train)].any(
            each => each.by.train == fast.train
              and not slow.meets_before(each.place.start(), slow.from.station)
              and slow.meets_before(each.place.start(), end.to.station)
          )
        }
      }
    }
  }
}

// A time that the timetable gives for a train. `mile` is where it is along its way, counting a
// station's way in and way out apart.
data Sighting { station: StationId, mile: Int, time: Int }

fn sightings(train: Train) -> List<Sighting> {
  sign = if train.hops[0].is_down() { 1 } else { -1 }
  var seen = List<(StationId, Int, Int)>()
  for hop in train.hops {
    seen.extend([(hop.from.station, 1, hop.depart), (hop.to.station, 0, hop.arrive)])
  }

  for pass in train.passes {
    seen.extend([(pass.station, 0, pass.time), (pass.station, 1, pass.time)])
  }

  seen.map(((station, out, time)) => Sighting {
    station,
    mile: 2 * sign * Int(station) + out,
    time,
  })
}

// The other train is known to be no further along at a later time, or to have this same time only
// at stations further back.
fn Sighting.leads(self, other: [Sighting]) -> Bool {
  ties = other.filter(each => each.time == @time)
  other.any(each => each.mile <= @mile and each.time > @time)
    or (not ties.is_empty() and ties.all(each => each.station != @station and each.mile < @mile))
}

// The other train is known to have been at least as far along at an earlier time, or to have this
// same time only at stations further on.
fn Sighting.trails(self, other: [Sighting]) -> Bool {
  ties = other.filter(each => each.time == @time)
  other.any(each => each.mile >= @mile and each.time < @time)
    or (not ties.is_empty() and ties.all(each => each.station != @station and each.mile > @mile))
}

test "a train that leads and then trails is overtaken in between" (drawn: Drawn) {
  timetable = drawn.timetable(is_uneven: each(false, true))
  for at, found in overtakings(timetable) {
    way = timetable.trains[at].hops[0]
    ours = sightings(timetable.trains[at])
    for id: TrainId, fast in timetable.trains {
      if fast.hops[0].is_down() != way.is_down() { continue }
      theirs = sightings(fast)
      for before in ours.filter(each => each.leads(theirs)) {
        for after in ours.filter(each => each.mile > before.mile and each.trails(theirs)) {
          expect found.any(
            each => each.by.train == id
              and not way.meets_before(each.place.start(), before.station)
              and not way.meets_before(after.station, each.place.end())
          )
        }
      }
    }
  }
}

test "an overtaking agrees with all the times of both trains" (drawn: Drawn) {
  timetable = drawn.timetable(is_uneven: each(false, true))
  for at, found in overtakings(timetable) {
    way = timetable.trains[at].hops[0]
    ours = sightings(timetable.trains[at]).sorted_by(each => each.mile)
    for Overtaking { place, by } in found {
      theirs = sightings(timetable.trains[by.train])
      expect by.is_down() == way.is_down()
      expect not way.meets_before(place.start(), by.from.station)
        and way.meets_before(place.start(), by.to.station)
      expect ours.any(
        each => not way.meets_before(place.start(), each.station) and each.leads(theirs)
      )
      expect ours.any(
        each => not way.meets_before(each.station, place.end()) and each.trails(theirs)
      )
      if place is :at(station) {
        [arrival, departure] = ours.filter(each => each.station == station)
          else panic("a train is overtaken only on its way")
        expect arrival.time < departure.time
        expect not arrival.trails(theirs) and not departure.leads(theirs)
      }
    }
  }
}

// Trains that all run one way within a few minutes, so that most of their times tie. One may pass
// several stations in the minute that it leaves or arrives.
type Row = stop | pass | missing
data CloseCall { row: Row, run: Few, wait: Few }
data CloseTrain { start: Few, calls: [CloseCall; 6] }
data Close { is_up: Bool, trains: [CloseTrain; 8] }

fn CloseTrain.text(self, number: Int, stations: Str) -> Text {
  var calls = List<Text>(), time: Time = 8 * 3600 + @start * 60, left = 0
  for step, call in @calls {
    station = Char(stations[step])
    if call.row is :stop or step is 0 | 5 {
      time = max(time, left + 60)
      left = time + call.wait * 60
      calls.push("{station}1 {clock.format(time)}-{clock.format(left)}")
      time = left
    } else if call.row is :pass {
      calls.push("{station} {clock.format(time)}")
    }

    time += call.run / 2 * 60
  }

  "L{number}: {calls.join(", ")}"
}

fn Close.timetable(self) -> Timetable {
  stations = if @is_up { "FEDCBA" } else { "ABCDEF" }
  trains = List.filled_by(@trains.size, at => @trains[at].text(at, stations))
  from_trains(trains.map(train => train[..]))
}

// It takes time to get from one station to the next, unless the train's own times say that it
// doesn't.
fn could_be_at(train: Train, station: StationId, time: Int) -> Bool {
  seen = sightings(train).sorted_by(each => each.mile)
  here = seen.filter(each => each.station == station)
  if here is [arrival, departure] { return arrival.time <= time <= departure.time }

  way = train.hops[0]
  before = seen.last_where(each => way.meets_before(each.station, station)) else return false
  after = seen.first_where(each => way.meets_before(station, each.station)) else return false
  before.time < time < after.time or before.time == time == after.time
}

test "a train is overtaken at a stop only if the other could be there while it stands" (
  drawn: Drawn,
  close: Close,
) {
  for timetable in [drawn.timetable(is_uneven: true), close.timetable()] {
    for at, found in overtakings(timetable) {
      for Overtaking { place, by } in found {
        :at(station) = place else continue
        [arrival, departure] = sightings(timetable.trains[at])
            .filter(each => each.station == station)
          else panic("a train is overtaken only on its way")
        stop = List.filled_by(departure.time - arrival.time + 1, second => arrival.time + second)
        expect stop.any(time => could_be_at(timetable.trains[by.train], station, time))
      }
    }
  }
}

// A slow model of where one train overtakes another that runs the same way.
fn model_places(slow: Train, fast: Train) -> List<Place> {
  (ours, theirs) = (sightings(slow).sorted_by(each => each.mile), sightings(fast))
  known = ours.filter(each => each.leads(theirs) or each.trails(theirs))
  var places = List<Place>()
  for at in 1..known.size {
    (lead, trail) = (known[at - 1], known[at])
    if not (lead.leads(theirs) and trail.trails(theirs)) { continue }
    span = ours.filter(each => lead.mile <= each.mile <= trail.mile)
    stops =
      span.filter(one => span.any(other => other.station == one.station and other.time > one.time))
    places.push(
      if stops is [only] { :at(only.station) } else { :between(lead.station, trail.station) }
    )
  }

  places
}

test "an overtaking is put as narrowly as the times allow" (drawn: Drawn, close: Close) {
  for timetable in [drawn.timetable(is_uneven: true), close.timetable()] {
    for at, found in overtakings(timetable) {
      slow = timetable.trains[at]
      for id: TrainId, fast in timetable.trains {
        is_same_way = fast.hops[0].is_down() == slow.hops[0].is_down()
        expect found.filter(each => each.by.train == id).map(each => each.place)
          == if is_same_way { model_places(slow, fast) } else { [] }
      }
    }
  }
}
