// Reads types.csv and timetable.csv, and refuses a train that couldn't run as it's written.
part proofs/timetable_sheets

import csv
import unicode
import ./clock { Time }
import ./journeys { runs_through }
import ./line { Line, Platform, StationId, read_name }
import ./sheet { Mistake, Origin }
import ./timetable {
  Hop, Kind, KindId, Pass, Stop, Timetable, Train, TrainId, are_runs, has_no_long_gap, is_one_run,
  joins_its_stops, passes_on_the_way,
}
import ./transfers { Transfers }

data KindRow { code: Text, ja: Text, en: Text }
KindRow is csv.Csv { code as "type" }

pub fn read_kinds(text: Str) -> List<Kind> {
  var kinds = List<Kind>()
  for (origin, row) in sheet.rows<KindRow>("types.csv", text) {
    if kinds.any(kind => kind.code == row.code) {
      fail origin.mistake("type {row.code} is listed twice")
    }

    kinds.push(Kind { code: row.code, name: read_name(origin, row.ja, row.en) })
  }

  kinds
}

// A row of the timetable, as it's written.
data Cells { train: Text, kind: Text?, station: Text, platform: Text, arrive: Text?, depart: Text? }

Cells is csv.Csv { kind as "type" }

// A train stops at a platform, or runs through beside one, or on a track that has none.
type Track = stop(Platform) | pass(Platform?)

// The same row, with its times read and its names looked up.
data Row {
  origin: Origin,
  kind: KindId?,
  station: StationId,
  track: Track,
  arrive: Time,
  depart: Time,
} where arrive <= depart and (track is :stop(_) or arrive == depart)

fn read_time(origin: Origin, cell: Text?) -> Time {
  text = cell else fail origin.mistake("give a time under arrive or depart")
  clock.parse(text) else fail origin.mistake("'{text}' isn't a time such as 8:05 or 24:10:30")
}

fn read_kind(origin: Origin, timetable: Timetable, code: Str) -> KindId {
  at = timetable.kinds.find_where(kind => kind.code == code)
    else fail origin.mistake("there's no type '{code}' in types.csv")
  KindId.at(timetable.kinds, at)
}

// Returns the label in a cell such as "pass 2".
fn label_passed(cell: Str) -> Str? {
  if cell.starts_with("pass") and unicode.words(cell) is ["pass", label] { label } else { none }
}

fn read_row(origin: Origin, cells: Cells, timetable: Timetable) -> Row {
  if cells.train.is_empty() { fail origin.mistake("the row names no train") }
  station = timetable.line.station_in(origin, cells.station)
  arrive = read_time(origin, cells.arrive else cells.depart)
  depart = read_time(origin, cells.depart else cells.arrive)
  if depart < arrive { fail origin.mistake("the train leaves before it arrives") }
  beside = label_passed(cells.platform)
  is_passing = cells.platform == "pass" or beside is not none
  if is_passing and arrive != depart { fail origin.mistake("a passing train has just one time") }

  Row {
    origin,
    kind: if cells.kind is some(code) { read_kind(origin, timetable, code) } else { none },
    station,
    track: if is_passing {
      :pass(beside.map(label => timetable.line.platform_in(origin, station, label)))
    } else {
      :stop(timetable.line.platform_in(origin, station, cells.platform))
    },
    arrive,
    depart,
  }
}

fn check_ends(code: Str, rows: [Row]) {
  first = rows[0]
  last = rows[rows.size - 1]
  if rows.size < 2 { fail first.origin.mistake("train {code} has only one row") }
  if last.track is :pass(_) { fail last.origin.mistake("a train has to end at a platform") }
  if first.track is :pass(_) {
    fail first.origin.mistake("a train has to start at a platform")
  }
}

// A train keeps to one direction, and its times never go backward.
fn check_order(before: Row, row: Row, is_down: Bool) {
  if row.station == before.station or (before.station < row.station) != is_down {
    fail row.origin.mistake("a train's rows have to follow the line in one direction")
  }

  if row.arrive < before.depart {
    fail row.origin.mistake("the train gets here before it leaves the station before")
  }
}

// In seconds. A longer gap is taken for two runs under one number, or for a slip such as 1:00 for
// 13:00.
const longest_gap = 2 * 3600

fn check_gap(code: Str, origin: Origin, earlier: Time, later: Time) {
  if later - earlier > longest_gap {
    times = "{clock.format(earlier)} and {clock.format(later)}"
    fail origin.mistake(
      "train {code} has more than two hours between one time and the next, {times}"
    )
  }
}

// One mistyped time can cause both a gap and a later row that's out of order, so this makes both
// checks of a row before it goes on to the next.
fn check_order_and_gaps(code: Str, rows: [Row]) {
  claim succeeds == every at in 1..rows.size {
    (before, row) = (rows[at - 1], rows[at])
    row.station != before.station
      and (before.station < row.station) == (rows[0].station < rows[1].station)
      and 0 <= row.arrive - before.depart <= 2 * 3600
      and (at == rows.size - 1 or row.depart - row.arrive <= 2 * 3600)
  }

  for at in 1..rows.size {
    (before, row) = (rows[at - 1], rows[at])
    check_order(before, row, is_down: rows[0].station < rows[1].station)
    check_gap(code, row.origin, before.depart, row.arrive)

    // A train may stand for any time before it starts or after it ends.
    if at < rows.size - 1 { check_gap(code, row.origin, row.arrive, row.depart) }
  }
}

fn check_running_times(rows: [Row]) {
  var left = rows[0].depart
  for row in rows[1..] {
    if row.track is :pass(_) { continue }
    if row.arrive <= left {
      fail row.origin.mistake("the train takes no time from its last stop, so give seconds too")
    }

    left = row.depart
  }
}

fn hop_between(train: TrainId, position: Size, from: Stop, to: Stop) -> Hop {
  Hop {
    train,
    position,
    kind: from.kind,
    from: from.platform,
    depart: from.depart,
    to: to.platform,
    arrive: to.arrive,
  }
}

// Makes a train from rows that have been checked.
fn build_train(id: TrainId, code: Str, first_kind: KindId, rows: [Row]) -> Train {
  proved require are_checked(rows, first_kind)

  var stops = List<Stop>(), passes = List<Pass>(), kind = first_kind
  for done, row in rows {
    invariant follow_rows(stops, passes, rows, done)
    invariant done == 0 or kind_after(rows[..done]) == kind

    kind = row.kind else kind
    Row { station, arrive, depart, .. } = row
    line = row.origin.line
    match row.track {
      :stop(platform) => stops.push(Stop { platform, arrive, depart, kind, line })
      :pass(platform) =>
        passes.push(Pass { station, platform, time: depart, hop: stops.size - 1, line })
    }
  }

  hops = List.filled_by(stops.size - 1, at => hop_between(id, at, stops[at], stops[at + 1]))
  train = Train { code, stops, passes, hops }
  proof hops_leave_no_gap(train)
  train
}

// The last type that these rows give.
spec fn kind_after(rows: [Row]) -> KindId? {
  last = rows.last() else return none
  last.kind else kind_after(rows[..rows.size - 1])
}

// One of the rows has the train leave this platform at this time, as this type.
spec fn has_departure(rows: [Row], from: Platform, depart: Time, kind: KindId) -> Bool {
  any at, row in rows {
    row.track == :stop(from) and row.depart == depart and kind_after(rows[..at + 1]) == kind
  }
}

fn read_train(id: TrainId, code: Str, rows: [Row]) -> Train {
  claim if succeeds {
    is_one_run(result.hops, id) and joins_its_stops(result) and passes_on_the_way(result)
  }

  claim if succeeds { has_no_long_gap(result) }
  claim if succeeds {
    every hop in result.hops { has_departure(rows, hop.from, hop.depart, hop.kind) }
  }

  check_ends(code, rows)
  kind = rows[0].kind else fail rows[0].origin.mistake("a train's first row needs its type")
  check_order_and_gaps(code, rows)
  check_running_times(rows)
  build_train(id, code, kind, rows)
}

pub fn read_timetable(
  text: Str,
  take line: Line,
  take transfers: Transfers,
  take kinds: List<Kind>,
) -> Timetable {
  claim if succeeds { are_runs(result) }
  claim if succeeds {
    every train in result.trains { has_no_long_gap(train) }
  }

  var timetable = Timetable { line, transfers, kinds, trains: [] }
  var rows_by_train = Map<Text, List<Row>>()
  for (origin, cells) in sheet.rows<Cells>("timetable.csv", text) {
    rows_by_train.get_or_insert(cells.train, []).push(read_row(origin, cells, timetable))
  }

  // A file that was saved empty would otherwise pass for a quiet day, and silence every platform.
  if rows_by_train.is_empty() {
    fail Mistake { file: "timetable.csv", line: none, message: "it has no trains" }
  }

  for code, rows in rows_by_train {
    timetable.trains.push(read_train(TrainId(timetable.trains.size), code, rows))
  }

  timetable
}

// Each station that a train skips has a row, which says when and where it runs through.
pub spec fn has_every_pass(timetable: Timetable) -> Bool {
  every train in timetable.trains {
    every station: StationId {
      if train.hops.first() is some(first) and runs_through(timetable, first, station) {
        any pass in train.passes { pass.station == station }
      }
    }
  }
}

// Without its row, a train could run past a platform with no warning, and nobody would be told.
pub fn check_passes(timetable: Timetable) {
  claim succeeds == has_every_pass(timetable)

  for train in timetable.trains {
    for station in timetable.skipped(train.hops[0]) {
      if not train.passes.any(pass => pass.station == station) {
        code = timetable.station(station).code
        fail Mistake {
          file: "timetable.csv",
          line: none,
          message: "train {train.code} needs a pass row for {code}, since there's a passing pattern",
        }
      }
    }
  }
}
