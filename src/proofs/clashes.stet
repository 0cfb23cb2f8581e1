// Why comparing each stay with the next finds a clash just if there is one.
part of clashes

// Among the first `count` stays, each is over before any later one at its platform begins.
spec fn take_turns(stays: [Stay], count: Int) -> Bool {
  every b in 0..min(count, stays.size) {
    every a in 0..b {
      if stays[a].platform == stays[b].platform { stays[a].depart <= stays[b].arrive }
    }
  }
}

// A train can't clash with itself.
proof fn stops_are_in_order(train: Train, id: TrainId, earlier: Int, later: Int) {
  require is_one_run(train.hops, id), 0 <= earlier < later <= train.hops.size
  claim leaves(train, earlier) <= gets_to(train, later)

  if earlier < later - 1 { stops_are_in_order(train, id, earlier, later - 1) }
}

proof fn overlap_is_clash(timetable: Timetable, one: Stay, other: Stay) {
  require are_runs(timetable), is_stay(timetable, one), is_stay(timetable, other)
  require one.train != other.train or one.call != other.call
  require one.platform == other.platform, one.arrive < other.depart, other.arrive < one.depart
  claim has_clash(timetable)

  if one.train == other.train {
    train = timetable.trains[one.train]
    (stop, later) = (min(one.call, other.call), max(one.call, other.call))
    if pass_at(train, later) is some(pass) {
      if stop < pass.hop { stops_are_in_order(train, one.train, stop, pass.hop) }
      if pass.hop + 1 < stop <= train.hops.size {
        stops_are_in_order(train, one.train, pass.hop + 1, stop)
      }
    } else {
      stops_are_in_order(train, one.train, stop, later)
    }
  }
}
