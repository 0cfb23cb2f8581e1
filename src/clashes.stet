// Two trains clash if they're at one platform at once.
import ./line { Platform }
import ./timetable { Timetable, Train }

// A train's stops are numbered from 0, where it starts, to `hops.size`, where it ends.
spec fn platform_at(train: Train, stop: Int) -> Platform? {
  if stop == 0 { train.hops.first()?.from } else { train.hops.get(stop - 1)?.to }
}

// Where a train starts, only its departure counts.
spec fn gets_to(train: Train, stop: Int) -> Int {
  (if stop == 0 { train.hops.first()?.depart } else { train.hops.get(stop - 1)?.arrive }) else 0
}

// Where it ends, only its arrival does.
spec fn leaves(train: Train, stop: Int) -> Int {
  train.hops.get(stop)?.depart else gets_to(train, stop)
}

spec fn share_platform(one: Train, its_stop: Int, other: Train, other_stop: Int) -> Bool {
  platform_at(one, its_stop) is not none
    and platform_at(one, its_stop) == platform_at(other, other_stop)
    and gets_to(one, its_stop) < leaves(other, other_stop)
    and gets_to(other, other_stop) < leaves(one, its_stop)
}

pub spec fn has_clash(timetable: Timetable) -> Bool {
  any a, one in timetable.trains {
    any b, other in timetable.trains {
      a != b and any its_stop in 0..=one.hops.size {
        any other_stop in 0..=other.hops.size { share_platform(one, its_stop, other, other_stop) }
      }
    }
  }
}
