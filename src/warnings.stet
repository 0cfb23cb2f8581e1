// Works out which trains a platform is warned of, what's said, and when each warning begins.
import ./clock { Time, day_start }
import ./facts { Fact }
import ./line { Platform }
import ./patterns { Pattern, Topic }
import ./sentences { Sentence, say_all, says_all }
import ./stays { Call, Stay, is_stay, platform_at, stays_at }
import ./timetable { Hop, Timetable, Train, are_runs }

// How many seconds before a train gets to a platform its warning begins.
pub type Notice = Int where it >= 1

pub data Warning { stay: Stay, fact: Fact, start: Time, script: List<Sentence> }

// A train gets no warning where it starts.
spec fn topic_at(train: Train, call: Call) -> Topic? {
  :stop(at) = call else return :passing
  if at == 0 { none } else if train.hops.get(at) is none { :terminating } else { :approaching }
}

spec fn is_due(train: Train, call: Call, patterns: [Pattern]) -> Bool {
  any pattern in patterns { topic_at(train, call) == pattern.topic }
}

// The train's departure from where it makes this call, or else its last one before.
spec fn hop_at(train: Train, call: Call) -> Hop? {
  match call {
    :stop(at) => train.hops.get(min(at, train.hops.size - 1))
    :pass(at) => if train.passes.get(at) is some(pass) { train.hops.get(pass.hop) } else { none }
  }
}

// The fact has the right topic, platform and departure.
spec fn is_about(timetable: Timetable, fact: Fact, stay: Stay) -> Bool {
  train = timetable.trains.get(Int(stay.train)) else return false
  topic_at(train, stay.call) == fact.topic
    and fact.warned_at == stay.platform
    and hop_at(train, stay.call) == fact.departure
}

fn fact_for(timetable: Timetable, stay: Stay) -> Fact? {
  train = timetable.trains[stay.train]
  (topic, hop) = match stay.call {
    :stop(0) => return none
    :stop(at) if at < train.hops.size => (Topic.approaching, at)
    :stop(_) => (Topic.terminating, train.hops.size - 1)
    :pass(at) => (Topic.passing, train.passes[at].hop)
  }

  Fact { topic, departure: train.hops[hop], warned_at: stay.platform }
}

// No warning begins until the trains of all those before it have got there.
pub spec fn come_in_turn(warnings: [Warning]) -> Bool {
  every b in 0..warnings.size {
    every a in 0..b { warnings[a].stay.arrive <= warnings[b].start }
  }
}

// The warning begins as early as the notice and the platform's previous train allow.
spec fn begins_on_time(warning: Warning, stays: [Stay], notice: Int) -> Bool {
  any at, stay in stays {
    stay == warning.stay
      and warning.start
        == max(stay.arrive - notice, if at == 0 { day_start } else { stays[at - 1].depart })
  }
}

pub fn has_patterns(patterns: [Pattern]) -> Bool {
  patterns.any(pattern => pattern.topic.is_warning())
}

// Returns the warnings that are due at a platform, in the order that their trains come.
pub fn due_at(
  timetable: Timetable,
  patterns: [Pattern],
  notice: Notice,
  platform: Platform,
) -> List<Warning> {
  proved require are_runs(timetable)

  // No train that stops, ends or runs through here is missed, if its topic has a pattern.
  claim every id, train in timetable.trains {
    every call: Call {
      if platform_at(train, call) == platform and is_due(train, call, patterns) {
        any each in result { Int(each.stay.train) == id and each.stay.call == call }
      }
    }
  }

  // Each is of a train that does come here, and says all of its topic's patterns about that train.
  claim every each in result {
    is_stay(timetable, each.stay)
      and each.stay.platform == platform
      and is_about(timetable, each.fact, each.stay)
      and says_all(timetable, each.script, patterns, each.fact)
      and each.script.size > 0
  }

  claim every each in result { begins_on_time(each, stays_at(timetable, platform), notice) }
  claim come_in_turn(result)

  if not has_patterns(patterns) { return [] }
  stays = stays_at(timetable, platform)
  var warnings = List<Warning>()
  for at, stay in stays {
    invariant every each in warnings { at > 0 and each.stay.arrive <= stays[at - 1].arrive }
    invariant every done in stays[..at] {
      not is_due(timetable.trains[done.train], done.call, patterns)
        or any each in warnings { each.stay == done }
    }

    fact = fact_for(timetable, stay) else continue
    script = say_all(timetable, patterns, fact)
    if script.is_empty() { continue }
    previous = if at == 0 { day_start } else { stays[at - 1].depart }
    warnings.push(Warning { stay, fact, start: max(previous, stay.arrive - notice), script })
  }

  warnings
}
