import ./fixtures { Drawn, departure, from_trains, letters, model_arrivals, model_can_change }

const local = "L1: A1 8:00, B1 8:02, C1 8:04-8:08, D1 8:10, E1 8:12, F1 8:14"
const express = "X1: A2 8:03, C2 8:06-8:07, F1 8:11"

fn first_stops(trains: [Str], code: Str, station: Str, lead: Int = 0) -> Text {
  network = Network(from_trains(trains))
  hop = departure(network.timetable, code, station)
  arrivals = first_arrivals(network, hop, hop.depart - lead)
  letters(network.timetable, arrivals.map(arrival => arrival.to.station))
}

test "a local is first everywhere but where the express gets sooner" {
  expect first_stops([local, express], "L1", "A") == "BCDE"
  expect first_stops([local, express], "X1", "A") == "CF"
}

test "a later departure may get there sooner by a change, if there's time for it" {
  expect first_stops([local, "X1: A2 8:01, C2 8:03", "L3: C1 8:04, D2 8:06"], "L1", "A") == "BEF"
  expect first_stops([local, "X1: A2 8:01, C2 8:03", "L3: C1 8:03:59, D2 8:06"], "L1", "A")
    == "BDEF"
}

test "a later departure may get there sooner by doubling back" {
  expect first_stops([local, "X1: A2 8:01, F1 8:06", "L2: F2 8:07, E2 8:09"], "L1", "A") == "BCD"
}

test "a tie in arrival leaves a train first, and a tie in departure counts against it" {
  expect first_stops([local, "X1: A2 8:01, C2 8:04"], "L1", "A") == "BCDEF"
  expect first_stops([local, "X1: A2 8:00, C2 8:03"], "L1", "A") == "BDEF"
}

test "a train just after midnight is a later departure" {
  expect first_stops(["L1: A1 23:58, B1 0:02, C1 0:06", "X1: A2 0:01, C2 0:04"], "L1", "A") == "B"
}

test "a train isn't called first while a quicker one is still in the station" {
  expect first_stops([local, express], "L1", "C", lead: 59) == "DEF"
  expect first_stops([local, express], "L1", "C", lead: 60) == "DE"
}

// Spells each tip as "F by X1 at C" for a change, or "F by X1" for a train to wait for.
fn tips_for(trains: [Str], code: Str, transfer_rows: Str = ",,,60") -> List<Text> {
  network = Network(from_trains(trains, transfer_rows))
  timetable = network.timetable
  hop = departure(timetable, code, "A")
  tips(network, hop, hop.depart - 90).map(tip => {
    station = timetable.station(tip.station).code
    match tip.way {
      :change(Connection { off, on }) =>
        "{station} by {timetable.trains[on.train].code} at {timetable.station(off.to.station).code}"
      :wait_for(other) => "{station} by {timetable.trains[other.train].code}"
    }
  })
}

test "a local and an express connect with each other" {
  expect tips_for([local, express], "L1") == ["F by X1 at C"]
  expect tips_for([local, express], "X1") == ["D by L1 at C", "E by L1 at C"]
}

test "a connection needs the whole transfer time, in its own direction" {
  expect tips_for([local, express], "L1", ",,,60\nC,1,2,180\nC,2,1,999") == ["F by X1 at C"]
  expect tips_for([local, express], "L1", ",,,60\nC,1,2,181\nC,2,1,0") == ["F by X1"]
}

test "nobody is sent to another platform for a train that they'd miss" {
  expect tips_for([local, express], "L1", ",,,181") == []
}

test "a connection isn't offered if waiting here is quicker still" {
  expect tips_for([local, express, "X3: A2 8:05, F2 8:10"], "L1") == ["F by X3"]
}

test "nobody is told to wait while a quicker train is still in the station" {
  later = "X3: A2 8:05, F2 8:13"
  expect tips_for([local, later, "X5: A2 7:58:29, F2 8:06"], "L1") == ["F by X3"]
  expect tips_for([local, later, "X5: A2 7:58:30, F2 8:06"], "L1") == []
}

test "a train that ends early connects at its last stop" {
  trains = ["L1: A1 8:00, B1 8:02, C1 8:04", "L3: A1 8:05, B1 8:07, C1 8:09, D1 8:11"]
  expect tips_for(trains, "L1") == ["D by L3 at C"]
}

test "of trains that arrive together, the first that can be caught is named" {
  ends_early = "L1: A1 8:00, B1 8:02"
  (early, late) = ("X3: B2 8:03, C2 8:09", "X5: B1 8:05, C1 8:09")
  expect tips_for([ends_early, early, late], "L1") == ["C by X3 at B"]
  expect tips_for([ends_early, late, early], "L1") == ["C by X3 at B"]
  expect tips_for([ends_early, early, late], "L1", ",,,61") == ["C by X5 at B"]
  expect tips_for([ends_early, "X7: B1 8:03, C1 8:09", early], "L1") == ["C by X7 at B"]
}

test "nobody is told to double back" {
  expect tips_for(["X1: A2 8:01, F1 8:06", "L2: F2 8:07, E2 8:09"], "X1") == []
}

test "the advice is what a passenger who tries everything would give" (drawn: Drawn) {
  network = Network(drawn.timetable())
  timetable = network.timetable
  hops = timetable.trains.flat_map(train => train.hops)
  for start in hops {
    soonest = model_arrivals(timetable, start.from.station, start.depart)
    ride = hops.filter(hop => hop.train == start.train and hop.depart >= start.depart)
    first = ride.filter(hop => soonest.get(hop.to.station) == hop.arrive)
    expect first_arrivals(network, start, start.depart) == first

    given = tips(network, start, start.depart)
    for station, arrival in soonest {
      sign = if start.to.station > start.from.station { 1 } else { -1 }
      is_before = Set.of(
        hops.map(hop => hop.from.station).filter(each => (Int(station) - Int(each)) * sign > 0)
      )
      direct = hops.filter(
        on => is_before.has(on.from.station)
          and hops.any(
            last => last.train == on.train
              and last.depart >= on.depart
              and last.to.station == station
              and last.arrive == arrival
          )
      )
      changes = ride.flat_map(
        off => direct
          .filter(on => model_can_change(timetable, off, on))
          .map(on => Connection { off, on })
      )
      waits = direct.filter(
        on => timetable.transfers.seconds.get((start.from, on.from)) is some(needed)
          and start.depart + needed <= on.depart
      )
      needs_tip =
        is_before.has(start.from.station) and not first.any(hop => hop.to.station == station)
      match given.first_where(tip => tip.station == station)?.way {
        some(:change(connection)) => expect needs_tip
          and changes.min_by(each => (-each.off.arrive, each.on.depart)) == connection
        some(:wait_for(other)) =>
          expect needs_tip and changes.is_empty() and waits.min_by(each => each.depart) == other
        none => expect not needs_tip or (changes.is_empty() and waits.is_empty())
      }
    }
  }
}
