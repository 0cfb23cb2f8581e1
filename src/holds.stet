// The times, in milliseconds, when warnings hold a platform and nothing else may be played there.
pub data Hold { from: Int, until: Int }

pub spec fn are_in_order(spans: [Hold]) -> Bool {
  (every hold in spans { hold.from <= hold.until }) and every b in 0..spans.size {
    every a in 0..b { spans[a].until <= spans[b].from }
  }
}

pub type Holds { pub readonly spans: List<Hold> }
  claim are_in_order(@spans)

pub fn Holds.new(take spans: List<Hold>) -> Holds {
  proved require are_in_order(spans)

  Holds { spans }
}

// What's played between these times overlaps no hold, though it may touch one.
pub spec fn is_clear(spans: [Hold], start: Int, end: Int) -> Bool {
  every hold in spans { end <= hold.from or hold.until <= start }
}

// The first time from `ready` on at which something of this length can be played.
pub spec fn soonest(spans: [Hold], ready: Int, length: Int) -> Int {
  claim result >= ready
  claim if are_in_order(spans) { is_clear(spans, result, result + length) }
  claim every start in ready..result { not is_clear(spans, start, start + length) }

  last = spans.last() else return ready
  start = soonest(spans[..spans.size - 1], ready, length)
  if is_clear([last], start, start + length) { start } else { last.until }
}

// Returns when a sentence begins, if it's ready at this time and waits for the holds in its way.
pub fn Holds.wait(self, ready: Int, length: Int) -> Int {
  claim result == soonest(@spans, ready, length)

  var start = ready
  for at in @spans.partition_point(hold => hold.until <= ready)..@spans.size {
    invariant start >= ready and every hold in @spans[..at] { hold.until <= start }
    invariant every hold in @spans[at..] { start <= hold.until }
    invariant start <= soonest(@spans, ready, length)

    if start + length <= @spans[at].from { break }
    start = @spans[at].until
  }

  start
}

// Returns true if anything that's played between these times would overlap a hold.
pub fn Holds.overlap(self, start: Int, end: Int) -> Bool {
  claim result == not is_clear(@spans, start, end)

  // The holds are in order, so only the first that isn't over by `start` needs a look.
  next = @spans.get(@spans.partition_point(hold => hold.until <= start)) else return false
  next.from < end
}

test "a sentence waits for each hold that it would overlap" {
  holds = Holds([Hold { from: 10, until: 20 }, Hold { from: 25, until: 30 }])
  expect holds.wait(5, 5) == 5 and holds.wait(20, 5) == 20 and holds.wait(30, 99) == 30
  expect holds.wait(6, 5) == 20 and holds.wait(19, 1) == 20
  expect holds.wait(5, 6) == 30 and holds.wait(0, 99) == 30
}

test "touching a hold isn't overlapping it" {
  holds = Holds([Hold { from: 10, until: 20 }, Hold { from: 25, until: 30 }])
  expect not holds.overlap(5, 10) and not holds.overlap(20, 25) and not holds.overlap(30, 99)
  expect holds.overlap(5, 11) and holds.overlap(19, 25) and holds.overlap(0, 99)
}
