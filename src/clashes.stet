// Refuses a timetable that has two trains at one platform at once, which is called a clash.
part proofs/clashes

import ./clock
import ./sheet { Mistake }
import ./stays { Call, Stay, find_stays, gets_to, is_stay, leaves, lists_stays, platform_at }
import ./timetable { Timetable, Train, TrainId, are_runs, is_one_run, passes_on_the_way }

spec fn share_platform(one: Train, its_call: Call, other: Train, other_call: Call) -> Bool {
  platform_at(one, its_call) is not none
    and platform_at(one, its_call) == platform_at(other, other_call)
    and gets_to(one, its_call) < leaves(other, other_call)
    and gets_to(other, other_call) < leaves(one, its_call)
}

pub spec fn has_clash(timetable: Timetable) -> Bool {
  any a, one in timetable.trains {
    any b, other in timetable.trains {
      a != b and any its_call: Call {
        any other_call: Call { share_platform(one, its_call, other, other_call) }
      }
    }
  }
}

// Returns the two stays of a clash, with the one that begins sooner first.
fn find_clash(timetable: Timetable) -> (Stay, Stay)? {
  proved require are_runs(timetable)
  claim (result is not none) == has_clash(timetable)

  // A stay of just an instant comes before a longer one that begins with it, since they only touch.
  // In this order, a platform has no clash if each train has left by the time that the next is
  // there.
  stays = find_stays(timetable, only: none)
    .sorted_by(stay => (stay.platform.station, stay.platform.position, stay.arrive, stay.depart))
  prove lists_stays(timetable, stays, none)
  for at in 1..stays.size {
    invariant take_turns(stays, at)

    (before, next) = (stays[at - 1], stays[at])
    if before.platform == next.platform and next.arrive < before.depart {
      proof overlap_is_clash(timetable, before, next)
      return (before, next)
    }
  }

  none
}

fn describe(timetable: Timetable, stay: Stay) -> Text {
  "{timetable.trains[stay.train].code} (line {stay.line})"
}

// Either row could be the mistyped one, so the message names both.
pub fn check_platforms(timetable: Timetable) {
  proved require are_runs(timetable)
  claim fails == has_clash(timetable)

  (one, other) = find_clash(timetable) else return
  trains = "{describe(timetable, one)} and {describe(timetable, other)}"
  place = "{timetable.line.label(one.platform)} of {timetable.station(one.platform.station).code}"
  fail Mistake {
    file: "timetable.csv",
    line: none,
    message: "trains {trains} are both at platform {place} at {clock.format(other.arrive)}",
  }
}
