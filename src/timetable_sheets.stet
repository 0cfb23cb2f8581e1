// Reads types.csv and timetable.csv, and refuses a train that couldn't run as it's written.
import csv
import unicode
import ./clock { Time }
import ./journeys { runs_through }
import ./line { Line, Platform, StationId, read_name }
import ./sheet { Mistake, Origin }
import ./timetable {
  Hop, Kind, KindId, Pass, Timetable, Train, TrainId, are_runs, has_no_long_gap, is_due_soon,
  is_one_run, passes_on_the_way,
}
import ./transfers { Transfers }

data KindRow { code: Text, ja: Text, en: Text }
KindRow is csv.Csv { code as "type" }

pub fn read_kinds(text: Str) -> List<Kind> {
  var kinds = List<Kind>()
  for (origin, row) in sheet.rows<KindRow>("types.csv", text) {
    if kinds.any(kind => kind.code == row.code) {
      fail origin.mistake("type {row.code} is listed twice")
    }

    kinds.push(Kind { code: row.code, name: read_name(origin, row.ja, row.en) })
  }

  kinds
}

data CallRow {
  train: Text,
  kind: Text?,
  station: Text,
  platform: Text,
  arrive: Text?,
  depart: Text?,
}

CallRow is csv.Csv { kind as "type" }

// A train stops at a platform, or runs through beside one, or on a track that has none.
type Track = stop(Platform) | pass(Platform?)

// A row of the timetable, with its names looked up.
data Call {
  origin: Origin,
  kind: KindId?,
  station: StationId,
  track: Track,
  arrive: Time,
  depart: Time,
} where arrive <= depart and (track is :stop(_) or arrive == depart)

fn read_time(origin: Origin, cell: Text?) -> Time {
  text = cell else fail origin.mistake("give a time under arrive or depart")
  clock.parse(text) else fail origin.mistake("'{text}' isn't a time such as 8:05 or 24:10:30")
}

fn read_kind(origin: Origin, timetable: Timetable, code: Str) -> KindId {
  at = timetable.kinds.find_where(kind => kind.code == code)
    else fail origin.mistake("there's no type '{code}' in types.csv")
  KindId.at(timetable.kinds, at)
}

// Returns the label in a cell such as "pass 2".
fn label_passed(cell: Str) -> Str? {
  if cell.starts_with("pass") and unicode.words(cell) is ["pass", label] { label } else { none }
}

fn read_call(origin: Origin, row: CallRow, timetable: Timetable) -> Call {
  if row.train.is_empty() { fail origin.mistake("the row names no train") }
  station = timetable.line.station_in(origin, row.station)
  arrive = read_time(origin, row.arrive else row.depart)
  depart = read_time(origin, row.depart else row.arrive)
  if depart < arrive { fail origin.mistake("the train leaves before it arrives") }
  beside = label_passed(row.platform)
  is_passing = row.platform == "pass" or beside is not none
  if is_passing and arrive != depart { fail origin.mistake("a passing train has just one time") }

  Call {
    origin,
    kind: if row.kind is some(code) { read_kind(origin, timetable, code) } else { none },
    station,
    track: if is_passing {
      :pass(beside.map(label => timetable.line.platform_in(origin, station, label)))
    } else {
      :stop(timetable.line.platform_in(origin, station, row.platform))
    },
    arrive,
    depart,
  }
}

// A longer gap is taken for two runs under one number, or for a slip such as 1:00 for 13:00.
fn check_gap(code: Str, origin: Origin, earlier: Time, later: Time) {
  if later - earlier > 2 * 3600 {
    times = "{clock.format(earlier)} and {clock.format(later)}"
    fail origin.mistake(
      "train {code} has more than two hours between one time and the next, {times}"
    )
  }
}

// Checks that a train keeps to one direction, and that its times never go backward or leap ahead.
// It may stand for any time before it starts or after it ends.
fn check_order(code: Str, calls: [Call]) {
  claim succeeds == every at in 1..calls.size {
    (before, call) = (calls[at - 1], calls[at])
    call.station != before.station
      and (before.station < call.station) == (calls[0].station < calls[1].station)
      and 0 <= call.arrive - before.depart <= 2 * 3600
      and (at == calls.size - 1 or call.depart - call.arrive <= 2 * 3600)
  }

  for at in 1..calls.size {
    before = calls[at - 1]
    call = calls[at]
    is_down = calls[0].station < calls[1].station
    if call.station == before.station or (before.station < call.station) != is_down {
      fail call.origin.mistake("a train's rows have to follow the line in one direction")
    }

    if call.arrive < before.depart {
      fail call.origin.mistake("the train gets here before it leaves the station before")
    }

    check_gap(code, call.origin, before.depart, call.arrive)
    if at < calls.size - 1 { check_gap(code, call.origin, call.arrive, call.depart) }
  }
}

// The last type that these rows give.
spec fn kind_after(calls: [Call]) -> KindId? {
  last = calls.last() else return none
  last.kind else kind_after(calls[..calls.size - 1])
}

// One of the rows has the train leave this platform at this time, as this type.
spec fn has_departure(calls: [Call], from: Platform, depart: Time, kind: KindId) -> Bool {
  any at, call in calls {
    call.track == :stop(from) and call.depart == depart and kind_after(calls[..at + 1]) == kind
  }
}

fn read_train(id: TrainId, code: Str, calls: [Call]) -> Train {
  claim if succeeds { is_one_run(result.hops, id) and passes_on_the_way(result) }
  claim if succeeds { has_no_long_gap(result) }
  claim if succeeds {
    every hop in result.hops { has_departure(calls, hop.from, hop.depart, hop.kind) }
  }

  first = calls[0]
  last = calls[calls.size - 1]
  if calls.size < 2 { fail first.origin.mistake("train {code} has only one row") }
  if last.track is :pass(_) { fail last.origin.mistake("a train has to end at a platform") }
  :stop(start) = first.track else fail first.origin.mistake("a train has to start at a platform")
  var kind = first.kind else fail first.origin.mistake("a train's first row needs its type")
  check_order(code, calls)

  var train = Train { code, hops: [], passes: [], stop_lines: [first.origin.line] }
  var from = start, depart = first.depart, next_kind = kind
  for done, call in calls[1..] {
    invariant if train.hops.last() is some(hop) { hop.to == from and hop.arrive <= depart }
    invariant kind_after(calls[..done + 1]) == next_kind
      and has_departure(calls, from, depart, kind)
    invariant depart <= calls[done].depart
    invariant if calls[done].track is :stop(_) {
      every pass in train.passes { pass.hop < train.hops.size }
    }

    invariant every pass in train.passes {
      if train.hops.get(pass.hop) is some(hop) {
        hop.depart <= pass.time <= hop.arrive
      } else {
        pass.hop == train.hops.size and depart <= pass.time <= calls[done].depart
      }
    }

    // A stop's departure joins the train only with the next hop.
    invariant first.depart == (train.hops.first()?.depart else depart)
    invariant every time in first.depart..calls[done].arrive {
      is_due_soon(train, time) or time < depart <= time + 2 * 3600
    }

    invariant if calls[done].track is :stop(_) { depart == calls[done].depart }

    spec before = train
    next_kind = call.kind else next_kind
    position = train.hops.size
    match call.track {
      :stop(to) => {
        if call.arrive <= depart {
          fail call.origin.mistake(
            "the train takes no time from its last stop, so give seconds too"
          )
        }

        train.hops.push(Hop { train: id, position, kind, from, depart, to, arrive: call.arrive })
        train.stop_lines.push(call.origin.line)
        from = to
        depart = call.depart
        kind = next_kind
      }
      :pass(platform) => train.passes.push(Pass {
        station: call.station,
        platform,
        time: call.depart,
        hop: position,
        line: call.origin.line,
      })
    }

    prove every time: Int {
      if is_due_soon(before, time) { is_due_soon(train, time) }
    }
  }

  train
}

pub fn read_timetable(
  text: Str,
  take line: Line,
  take transfers: Transfers,
  take kinds: List<Kind>,
) -> Timetable {
  claim if succeeds { are_runs(result) }
  claim if succeeds {
    every train in result.trains { has_no_long_gap(train) }
  }

  var timetable = Timetable { line, transfers, kinds, trains: [] }
  var calls_by_train = Map<Text, List<Call>>()
  for (origin, row) in sheet.rows<CallRow>("timetable.csv", text) {
    calls_by_train.get_or_insert(row.train, []).push(read_call(origin, row, timetable))
  }

  // A file that was saved empty would otherwise pass for a quiet day, and silence every platform.
  if calls_by_train.is_empty() {
    fail Mistake { file: "timetable.csv", line: none, message: "it has no trains" }
  }

  for code, calls in calls_by_train {
    timetable.trains.push(read_train(TrainId(timetable.trains.size), code, calls))
  }

  timetable
}

// Each station that a train skips has a row, which says when and where it runs through.
pub spec fn has_every_pass(timetable: Timetable) -> Bool {
  every train in timetable.trains {
    every station: StationId {
      if train.hops.first() is some(first) and runs_through(timetable, first, station) {
        any pass in train.passes { pass.station == station }
      }
    }
  }
}

// Without its row, a train could run past a platform with no warning, and nobody would be told.
pub fn check_passes(timetable: Timetable) {
  claim succeeds == has_every_pass(timetable)

  for train in timetable.trains {
    for station in timetable.skipped(train.hops[0]) {
      if not train.passes.any(pass => pass.station == station) {
        code = timetable.station(station).code
        fail Mistake {
          file: "timetable.csv",
          line: none,
          message: "train {train.code} needs a pass row for {code}, since there's a passing pattern",
        }
      }
    }
  }
}
