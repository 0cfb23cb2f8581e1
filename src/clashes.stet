// Refuses a timetable that has two trains at one platform at once, which is called a clash.
part proofs/clashes

import ./clock { Time }
import ./line { Platform }
import ./sheet { Mistake }
import ./timetable { Timetable, Train, TrainId, is_one_run }

// A train's stops are numbered from 0, where it starts, to `hops.size`, where it ends.
spec fn platform_at(train: Train, stop: Int) -> Platform? {
  if stop == 0 { train.hops.first()?.from } else { train.hops.get(stop - 1)?.to }
}

// Where a train starts, only its departure counts.
spec fn gets_to(train: Train, stop: Int) -> Int {
  (if stop == 0 { train.hops.first()?.depart } else { train.hops.get(stop - 1)?.arrive }) else 0
}

// Where it ends, only its arrival does.
spec fn leaves(train: Train, stop: Int) -> Int {
  train.hops.get(stop)?.depart else gets_to(train, stop)
}

spec fn share_platform(one: Train, its_stop: Int, other: Train, other_stop: Int) -> Bool {
  platform_at(one, its_stop) is not none
    and platform_at(one, its_stop) == platform_at(other, other_stop)
    and gets_to(one, its_stop) < leaves(other, other_stop)
    and gets_to(other, other_stop) < leaves(one, its_stop)
}

pub spec fn has_clash(timetable: Timetable) -> Bool {
  any a, one in timetable.trains {
    any b, other in timetable.trains {
      a != b and any its_stop in 0..=one.hops.size {
        any other_stop in 0..=other.hops.size { share_platform(one, its_stop, other, other_stop) }
      }
    }
  }
}

// The time that a train spends at one of its stops.
data Stay { train: TrainId, stop: Size, platform: Platform, arrive: Time, depart: Time }

fn stay_at(id: TrainId, train: Train, stop: Size) -> Stay {
  if stop == 0 {
    first = train.hops[0]
    return Stay {
      train: id,
      stop,
      platform: first.from,
      arrive: first.depart,
      depart: first.depart,
    }
  }

  hop = train.hops[stop - 1]
  depart = if stop < train.hops.size { train.hops[stop].depart } else { hop.arrive }
  Stay { train: id, stop, platform: hop.to, arrive: hop.arrive, depart }
}

fn all_stays(timetable: Timetable) -> List<Stay> {
  proved require are_runs(timetable)
  claim lists_stays(timetable, result)

  var stays = List<Stay>()
  for id: TrainId, train in timetable.trains {
    invariant stays.all_distinct(stay => (stay.train, stay.stop))

    for stop in 0..train.hops.size + 1 {
      invariant every stay in stays {
        is_stay(timetable, stay)
          and (Int(stay.train) < Int(id) or (Int(stay.train) == Int(id) and stay.stop < stop))
      }

      invariant stays.all_distinct(stay => (stay.train, stay.stop))
      invariant every done in 0..Int(id) {
        every each in 0..=timetable.trains[TrainId(done)].hops.size { has_stop(stays, done, each) }
      }

      stays.push(stay_at(id, train, stop))
    }
  }

  stays
}

// Returns the two stays of a clash, with the one that begins sooner first.
fn find_clash(timetable: Timetable) -> (Stay, Stay)? {
  proved require are_runs(timetable)
  claim (result is not none) == has_clash(timetable)

  // A stay of just an instant comes before a longer one that begins with it, since they only touch.
  // In this order, a platform has no clash if each train has left by the time that the next is
  // there.
  stays = all_stays(timetable)
    .sorted_by(stay => (stay.platform.station, stay.platform.position, stay.arrive, stay.depart))
  prove lists_stays(timetable, stays)
  prove is_in_order(stays)
  for at in 1..stays.size {
    invariant take_turns(stays, at)

    (before, next) = (stays[at - 1], stays[at])
    if before.platform == next.platform and next.arrive < before.depart {
      proof overlap_is_clash(timetable, before, next)
      return (before, next)
    }
  }

  none
}

fn describe(timetable: Timetable, stay: Stay) -> Text {
  train = timetable.trains[stay.train]
  "{train.code} (line {train.stop_lines[stay.stop]})"
}

// Either row could be the mistyped one, so the message names both.
pub fn check_platforms(timetable: Timetable) {
  proved require are_runs(timetable)
  claim fails == has_clash(timetable)

  (one, other) = find_clash(timetable) else return
  trains = "{describe(timetable, one)} and {describe(timetable, other)}"
  place = "{timetable.line.label(one.platform)} of {timetable.station(one.platform.station).code}"
  fail Mistake {
    file: "timetable.csv",
    line: none,
    message: "trains {trains} are both at platform {place} at {clock.format(other.arrive)}",
  }
}
