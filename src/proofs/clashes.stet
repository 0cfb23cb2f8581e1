// Why comparing each stay with the next finds a clash just if there is one.
part of clashes

// Among the first `count` stays, each is over before any later one at its platform begins.
spec fn take_turns(stays: [Stay], count: Int) -> Bool {
  every b in 0..min(count, stays.size) {
    every a in 0..b {
      if stays[a].platform == stays[b].platform { stays[a].depart <= stays[b].arrive }
    }
  }
}

proof fn stops_are_in_order(train: Train, id: TrainId, earlier: Size, later: Size) {
  require is_one_run(train.hops, id), earlier < later <= train.hops.size
  claim leaves(train, :stop(earlier)) <= gets_to(train, :stop(later))

  if earlier < later - 1 { stops_are_in_order(train, id, earlier, later - 1) }
}

// A train can't clash with itself.
proof fn calls_take_turns(train: Train, id: TrainId, one: Call, other: Call) {
  require is_one_run(train.hops, id), passes_on_the_way(train), one != other
  require platform_at(train, one) is not none, platform_at(train, other) is not none
  claim if one is :stop(_) {
    leaves(train, one) <= gets_to(train, other) or leaves(train, other) <= gets_to(train, one)
  }

  if one is :stop(stop) {
    match other {
      :stop(at) => stops_are_in_order(train, id, min(stop, at), max(stop, at))

      // A pass is made during one hop, and the stop comes either before that hop or after it.
      :pass(at) => {
        hop = train.passes[at].hop
        if stop < hop { stops_are_in_order(train, id, stop, hop) }
        if hop + 1 < stop { stops_are_in_order(train, id, hop + 1, stop) }
      }
    }
  }
}

proof fn overlap_is_clash(timetable: Timetable, one: Stay, other: Stay) {
  require are_runs(timetable), is_stay(timetable, one), is_stay(timetable, other)
  require one.train != other.train or one.call != other.call
  require one.platform == other.platform, one.arrive < other.depart, other.arrive < one.depart
  claim has_clash(timetable)

  // Two passes are only instants, so they can't overlap, and one of these is a stop.
  if one.train == other.train {
    calls_take_turns(timetable.trains[one.train], one.train, one.call, other.call)
    calls_take_turns(timetable.trains[one.train], one.train, other.call, one.call)
  }
}
