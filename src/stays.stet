// The times that trains spend at platforms, whether they stop there or run through.
import ./clock { Time }
import ./line { Platform }
import ./timetable { Pass, Timetable, Train, TrainId, are_runs }

// A train's calls are numbered. Its stops go from 0, where it starts, to `hops.size`, where it
// ends, and its passes come after those.
pub spec fn call_count(train: Train) -> Int { train.hops.size + 1 + train.passes.size }

pub spec fn pass_at(train: Train, call: Int) -> Pass? {
  train.passes.get(call - train.hops.size - 1)
}

pub spec fn platform_at(train: Train, call: Int) -> Platform? {
  if pass_at(train, call) is some(pass) { return pass.platform }
  if call == 0 { train.hops.first()?.from } else { train.hops.get(call - 1)?.to }
}

// Where a train starts, only its departure counts.
pub spec fn gets_to(train: Train, call: Int) -> Int {
  if pass_at(train, call) is some(pass) { return pass.time }
  (if call == 0 { train.hops.first()?.depart } else { train.hops.get(call - 1)?.arrive }) else 0
}

// Where it ends, only its arrival does, and a pass takes just an instant too.
pub spec fn leaves(train: Train, call: Int) -> Int {
  train.hops.get(call)?.depart else gets_to(train, call)
}

// The time that a train spends at a platform. `line` is its line of timetable.csv.
pub data Stay {
  train: TrainId,
  call: Size,
  line: Int,
  platform: Platform,
  arrive: Time,
  depart: Time,
}

pub spec fn is_stay(timetable: Timetable, stay: Stay) -> Bool {
  timetable.trains.get(Int(stay.train)) is some(train)
    and stay.call < call_count(train)
    and platform_at(train, stay.call) == stay.platform
    and gets_to(train, stay.call) == stay.arrive
    and leaves(train, stay.call) == stay.depart
    and stay.arrive <= stay.depart
}

pub spec fn has_call(stays: [Stay], train: Int, call: Int) -> Bool {
  any stay in stays { Int(stay.train) == train and stay.call == call }
}

// There's one stay for each call that a train makes at a platform.
pub spec fn lists_stays(timetable: Timetable, stays: [Stay]) -> Bool {
  (every stay in stays { is_stay(timetable, stay) })
    and stays.all_distinct(stay => (stay.train, stay.call))
    and every id, train in timetable.trains {
      every call in 0..call_count(train) {
        platform_at(train, call) is none or has_call(stays, id, call)
      }
    }
}

// Returns none if the train passes on a track with no platform.
fn stay_at(id: TrainId, train: Train, call: Size) -> Stay? {
  if call > train.hops.size {
    Pass { platform, time, line, .. } = train.passes[call - train.hops.size - 1]
    return Stay { train: id, call, line, platform: try platform, arrive: time, depart: time }
  }

  (platform, arrive) = if call == 0 {
    (train.hops[0].from, train.hops[0].depart)
  } else {
    (train.hops[call - 1].to, train.hops[call - 1].arrive)
  }

  depart = if call < train.hops.size { train.hops[call].depart } else { arrive }
  Stay { train: id, call, line: train.stops[call].line, platform, arrive, depart }
}

pub fn all_stays(timetable: Timetable) -> List<Stay> {
  proved require are_runs(timetable)
  claim lists_stays(timetable, result)

  var stays = List<Stay>()
  for id: TrainId, train in timetable.trains {
    invariant stays.all_distinct(stay => (stay.train, stay.call))

    for call in 0..train.hops.size + 1 + train.passes.size {
      invariant every stay in stays {
        is_stay(timetable, stay)
          and (Int(stay.train) < Int(id) or (Int(stay.train) == Int(id) and stay.call < call))
      }

      invariant every done in 0..Int(id) {
        every each in 0..call_count(timetable.trains[TrainId(done)]) {
          platform_at(timetable.trains[TrainId(done)], each) is none or has_call(stays, done, each)
        }
      }

      if stay_at(id, train, call) is some(stay) { stays.push(stay) }
    }
  }

  stays
}

// Returns a platform's stays in order of when they begin, then of when they end, then of their
// rows.
pub fn stays_at(timetable: Timetable, platform: Platform) -> List<Stay> {
  proved require are_runs(timetable)
  claim every stay in result { is_stay(timetable, stay) and stay.platform == platform }
  claim every id, train in timetable.trains {
    every call in 0..call_count(train) {
      platform_at(train, call) != platform or has_call(result, id, call)
    }
  }

  claim result.all_distinct(stay => (stay.train, stay.call))
  claim every b in 0..result.size {
    every a in 0..b {
      (result[a].arrive, result[a].depart, result[a].line)
        <= (result[b].arrive, result[b].depart, result[b].line)
    }
  }

  all_stays(timetable)
    .filter(stay => stay.platform == platform)
    .sorted_by(stay => (stay.arrive, stay.depart, stay.line))
}
