// Why comparing each stay with the next finds a clash just if there is one.
part of clashes

spec fn are_runs(timetable: Timetable) -> Bool {
  every id: TrainId, train in timetable.trains { is_one_run(train.hops, id) }
}

spec fn is_stay(timetable: Timetable, stay: Stay) -> Bool {
  timetable.trains.get(Int(stay.train)) is some(train)
    and stay.stop <= train.hops.size
    and platform_at(train, stay.stop) == stay.platform
    and gets_to(train, stay.stop) == stay.arrive
    and leaves(train, stay.stop) == stay.depart
    and stay.arrive <= stay.depart
}

spec fn has_stop(stays: [Stay], train: Int, stop: Int) -> Bool {
  any stay in stays { Int(stay.train) == train and stay.stop == stop }
}

// There's one stay for each stop of each train.
spec fn lists_stays(timetable: Timetable, stays: [Stay]) -> Bool {
  (every stay in stays { is_stay(timetable, stay) })
    and stays.all_distinct(stay => (stay.train, stay.stop))
    and every id, train in timetable.trains {
      every stop in 0..=train.hops.size { has_stop(stays, id, stop) }
    }
}

spec fn is_in_order(stays: [Stay]) -> Bool {
  every b in 0..stays.size {
    every a in 0..b {
      (stays[a].platform.station, stays[a].platform.position, stays[a].arrive, stays[a].depart)
        <= (stays[b].platform.station, stays[b].platform.position, stays[b].arrive, stays[b].depart)
    }
  }
}

// Among the first `count` stays, each is over before any later one at its platform begins.
spec fn take_turns(stays: [Stay], count: Int) -> Bool {
  every b in 0..min(count, stays.size) {
    every a in 0..b {
      if stays[a].platform == stays[b].platform { stays[a].depart <= stays[b].arrive }
    }
  }
}

// A train can't clash with itself.
proof fn stops_are_in_order(train: Train, id: TrainId, earlier: Int, later: Int) {
  require is_one_run(train.hops, id), 0 <= earlier < later <= train.hops.size
  claim leaves(train, earlier) <= gets_to(train, later)

  if earlier < later - 1 { stops_are_in_order(train, id, earlier, later - 1) }
}

proof fn overlap_is_clash(timetable: Timetable, one: Stay, other: Stay) {
  require are_runs(timetable), is_stay(timetable, one), is_stay(timetable, other)
  require one.train != other.train or one.stop != other.stop
  require one.platform == other.platform, one.arrive < other.depart, other.arrive < one.depart
  claim has_clash(timetable)

  if one.train == other.train {
    train = timetable.trains[one.train]
    stops_are_in_order(train, one.train, min(one.stop, other.stop), max(one.stop, other.stop))
  }
}
