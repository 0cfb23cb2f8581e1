// The times that trains spend at platforms, whether they stop there or run through.
import ./clock { Time }
import ./line { Platform }
import ./timetable { Pass, Stop, Timetable, Train, TrainId, are_runs, is_one_run, joins_its_stops }

// One of a train's stops or passes, by its position in `Train.stops` or `Train.passes`.
pub type Call = stop(Size) | pass(Size)

// This and the next two go by the train's hops, since those are what's announced. It's none if the
// train passes on a track with no platform, or makes no such call.
pub spec fn platform_at(train: Train, call: Call) -> Platform? {
  match call {
    :stop(at) => if at == 0 { train.hops.first()?.from } else { train.hops.get(at - 1)?.to }
    :pass(at) => if train.passes.get(at) is some(pass) { pass.platform } else { none }
  }
}

// Where a train starts, only its departure counts.
pub spec fn gets_to(train: Train, call: Call) -> Int {
  match call {
    :stop(at) =>
      (if at == 0 { train.hops.first()?.depart } else { train.hops.get(at - 1)?.arrive }) else 0
    :pass(at) => train.passes.get(at)?.time else 0
  }
}

// Where it ends, only its arrival does, and a pass takes just an instant too.
pub spec fn leaves(train: Train, call: Call) -> Int {
  if call is :stop(at) and train.hops.get(at) is some(hop) {
    hop.depart
  } else {
    gets_to(train, call)
  }
}

// The time that a train spends at a platform. `line` is its line of timetable.csv.
pub data Stay {
  train: TrainId,
  call: Call,
  line: Int,
  platform: Platform,
  arrive: Time,
  depart: Time,
}

spec fn is_stay_of(train: Train, stay: Stay) -> Bool {
  platform_at(train, stay.call) == stay.platform
    and gets_to(train, stay.call) == stay.arrive
    and leaves(train, stay.call) == stay.depart
    and stay.arrive <= stay.depart
}

pub spec fn is_stay(timetable: Timetable, stay: Stay) -> Bool {
  timetable.trains.get(Int(stay.train)) is some(train) and is_stay_of(train, stay)
}

pub spec fn has_call(stays: [Stay], train: Int, call: Call) -> Bool {
  any stay in stays { Int(stay.train) == train and stay.call == call }
}

// The call is at a platform, which has to be `only` if that's given.
spec fn is_wanted(train: Train, call: Call, only: Platform?) -> Bool {
  platform_at(train, call) is not none and (only is none or platform_at(train, call) == only)
}

// There's one stay for each call that's wanted, and no other.
pub spec fn lists_stays(timetable: Timetable, stays: [Stay], only: Platform?) -> Bool {
  (every stay in stays {
    is_stay(timetable, stay) and (only is none or only == stay.platform)
  })
    and stays.all_distinct(stay => (stay.train, stay.call))
    and every id, train in timetable.trains {
      every call: Call {
        not is_wanted(train, call, only) or has_call(stays, id, call)
      }
    }
}

fn stay_at_stop(id: TrainId, train: Train, at: Size) -> Stay {
  Stop { platform, arrive, depart, line, .. } = train.stops[at]
  Stay {
    train: id,
    call: :stop(at),
    line,
    platform,
    arrive: if at == 0 { depart } else { arrive },
    depart: if at == train.stops.size - 1 { arrive } else { depart },
  }
}

fn stays_of(id: TrainId, train: Train, only: Platform?) -> List<Stay> {
  proved require is_one_run(train.hops, id) and joins_its_stops(train)
  claim every stay in result {
    stay.train == id and is_stay_of(train, stay) and (only is none or only == stay.platform)
  }

  claim result.all_distinct(stay => stay.call)
  claim every call: Call {
    not is_wanted(train, call, only) or has_call(result, Int(id), call)
  }

  var stays = List<Stay>()
  for at, stop in train.stops {
    invariant every stay in stays { stay.call is :stop(done) and done < at }
    invariant every done in 0..at {
      not is_wanted(train, :stop(done), only) or has_call(stays, Int(id), :stop(done))
    }

    if only is none or only == stop.platform { stays.push(stay_at_stop(id, train, at)) }
  }

  for at, pass in train.passes {
    invariant every stay in stays {
      if stay.call is :pass(done) { done < at }
    }

    invariant every call: Call {
      (call is :pass(later) and later >= at)
        or not is_wanted(train, call, only)
        or has_call(stays, Int(id), call)
    }

    Pass { platform: some(platform), time, line, .. } = pass else continue
    if only is none or only == platform {
      stays.push(Stay { train: id, call: :pass(at), line, platform, arrive: time, depart: time })
    }
  }

  stays
}

// Returns the stays at one platform, or at all of them if `only` is none.
pub fn find_stays(timetable: Timetable, only: Platform?) -> List<Stay> {
  proved require are_runs(timetable)
  claim lists_stays(timetable, result, only)

  var stays = List<Stay>()
  for id: TrainId, train in timetable.trains { stays.append(stays_of(id, train, only)) }
  stays
}

// Returns a platform's stays in order of when they begin, then of when they end, then of their
// rows.
pub fn stays_at(timetable: Timetable, platform: Platform) -> List<Stay> {
  proved require are_runs(timetable)
  claim every stay in result { is_stay(timetable, stay) and stay.platform == platform }
  claim every id, train in timetable.trains {
    every call: Call {
      platform_at(train, call) != platform or has_call(result, id, call)
    }
  }

  claim result.all_distinct(stay => (stay.train, stay.call))
  claim every b in 0..result.size {
    every a in 0..b {
      (result[a].arrive, result[a].depart, result[a].line)
        <= (result[b].arrive, result[b].depart, result[b].line)
    }
  }

  find_stays(timetable, only: platform).sorted_by(stay => (stay.arrive, stay.depart, stay.line))
}
