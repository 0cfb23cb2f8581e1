// Works out which trains a platform is warned of, what's said, and when each warning begins.
import ./clock { Time, day_start }
import ./facts { Fact }
import ./line { Platform }
import ./patterns { Pattern, Topic }
import ./sentences { Sentence, say_all, says_all }
import ./stays { Stay, call_count, is_stay, pass_at, platform_at, stays_at }
import ./timetable { Timetable, Train, are_runs }

// How many seconds before a train gets to a platform its warning begins.
pub type Notice = Int where it >= 1

pub data Warning { stay: Stay, fact: Fact, start: Time, script: List<Sentence> }

// A train gets no warning where it starts.
spec fn topic_at(train: Train, call: Int) -> Topic? {
  if pass_at(train, call) is not none { return :passing }
  if call == 0 { none } else if train.hops.get(call) is none { :terminating } else { :approaching }
}

spec fn is_due(train: Train, call: Int, patterns: [Pattern]) -> Bool {
  any pattern in patterns { topic_at(train, call) == pattern.topic }
}

// The fact has the right topic and platform, and is about the train's departure from there, or else
// its last one before.
spec fn is_about(timetable: Timetable, fact: Fact, stay: Stay) -> Bool {
  train = timetable.trains.get(Int(stay.train)) else return false
  hop = pass_at(train, stay.call)?.hop else min(stay.call, train.hops.size - 1)
  topic_at(train, stay.call) == fact.topic
    and fact.warned_at == stay.platform
    and train.hops.get(hop) == fact.departure
}

fn fact_for(timetable: Timetable, stay: Stay) -> Fact? {
  if stay.call == 0 { return none }
  train = timetable.trains[stay.train]
  stops = train.hops.size
  warned_at = stay.platform
  if stay.call < stops {
    Fact { topic: :approaching, departure: train.hops[stay.call], warned_at }
  } else if stay.call == stops {
    Fact { topic: :terminating, departure: train.hops[stops - 1], warned_at }
  } else {
    Fact {
      topic: :passing,
      departure: train.hops[train.passes[stay.call - stops - 1].hop],
      warned_at,
    }
  }
}

// No warning begins until the trains of all those before it have got there.
pub spec fn come_in_turn(warnings: [Warning]) -> Bool {
  every b in 0..warnings.size {
    every a in 0..b { warnings[a].stay.arrive <= warnings[b].start }
  }
}

// The warning begins as early as the notice and the platform's previous train allow.
spec fn begins_on_time(warning: Warning, stays: [Stay], notice: Int) -> Bool {
  any at, stay in stays {
    stay == warning.stay
      and warning.start
        == max(stay.arrive - notice, if at == 0 { day_start } else { stays[at - 1].depart })
  }
}

pub fn has_patterns(patterns: [Pattern]) -> Bool {
  patterns.any(pattern => pattern.topic.is_warning())
}

// Returns the warnings that are due at a platform, in the order that their trains come.
pub fn due_at(
  timetable: Timetable,
  patterns: [Pattern],
  notice: Notice,
  platform: Platform,
) -> List<Warning> {
  proved require are_runs(timetable)

  // No train that stops, ends or runs through here is missed, if its topic has a pattern.
  claim every id, train in timetable.trains {
    every call in 0..call_count(train) {
      if platform_at(train, call) == platform and is_due(train, call, patterns) {
        any each in result { Int(each.stay.train) == id and each.stay.call == call }
      }
    }
  }

  // Each is of a train that does come here, and says all of its topic's patterns about that train.
  claim every each in result {
    is_stay(timetable, each.stay)
      and each.stay.platform == platform
      and is_about(timetable, each.fact, each.stay)
      and says_all(timetable, each.script, patterns, each.fact)
      and each.script.size > 0
  }

  claim every each in result { begins_on_time(each, stays_at(timetable, platform), notice) }
  claim come_in_turn(result)

  if not has_patterns(patterns) { return [] }
  stays = stays_at(timetable, platform)
  var warnings = List<Warning>()
  for at, stay in stays {
    invariant every each in warnings { at > 0 and each.stay.arrive <= stays[at - 1].arrive }
    invariant every done in stays[..at] {
      not is_due(timetable.trains[done.train], done.call, patterns)
        or any each in warnings { each.stay == done }
    }

    fact = fact_for(timetable, stay) else continue
    script = say_all(timetable, patterns, fact)
    if script.is_empty() { continue }
    previous = if at == 0 { day_start } else { stays[at - 1].depart }
    warnings.push(Warning { stay, fact, start: max(previous, stay.arrive - notice), script })
  }

  warnings
}
