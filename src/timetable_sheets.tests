import ./fixtures { from_rows, from_trains }

fn mistake_in(rows: Str) -> Text {
  _ = from_rows(rows) catch e { return "{e}".trim_prefix("timetable.csv, line ") }
  "no mistake"
}

test "a train keeps its type until a row changes it, and its rows may be among another's" {
  timetable = from_rows(
    "1,X,A,1,,8:00\n2,L,F,1,,8:00\n1,,C,1,,8:03\n2,,E,1,8:02,\n1,L,D,1,,8:05\n1,,E,1,8:07,"
  )
  expect timetable.trains[0].hops.map(hop => timetable.kinds[hop.kind].code) == ["X", "X", "L"]
  expect timetable.trains[1].hops.size == 1
}

test "a type that's given where a train passes applies from its next stop" {
  pass = each("pass", "pass 2")
  timetable = from_rows("1,X,A,1,,8:00\n1,L,B,{pass},,8:02\n1,,C,1,,8:04\n1,,D,1,8:06,")
  expect timetable.trains[0].hops.map(hop => timetable.kinds[hop.kind].code) == ["X", "L"]
}

test "a train may run through beside a platform that the station has" {
  pass = each("pass 2", "pass  2", "pass\u{3000}2")
  train = from_rows("1,X,A,1,,8:00\n1,,B,{pass},,8:02\n1,,C,pass,,8:03\n1,,D,1,8:06,").trains[0]
  expect train.hops.size == 1
  expect train.passes.map(each => each.platform?.position) == [1, none]

  expect mistake_in("1,L,A,pass 3,,8:00") == "2: A has no platform '3' in stations.csv"
  expect mistake_in("1,L,A,pass2,,8:00") == "2: A has no platform 'pass2' in stations.csv"
  expect mistake_in("1,L,A,pass 1 2,,8:00") == "2: A has no platform 'pass 1 2' in stations.csv"
  expect mistake_in("1,L,A,pass 1,8:00,8:01") == "2: a passing train has just one time"
  expect mistake_in("1,L,A,pass 1,,8:00\n1,,B,1,,8:02") == "2: a train has to start at a platform"
  expect mistake_in("1,L,A,1,,8:00\n1,,B,pass 1,,8:02") == "3: a train has to end at a platform"
}

test "a row has to make sense" {
  expect mistake_in(",L,A,1,,8:00") == "2: the row names no train"
  expect mistake_in("1,Z,A,1,,8:00") == "2: there's no type 'Z' in types.csv"
  expect mistake_in("1,L,Z,1,,8:00") == "2: there's no station 'Z' in stations.csv"
  expect mistake_in("1,L,A,3,,8:00") == "2: A has no platform '3' in stations.csv"
  expect mistake_in("1,L,A,1,,") == "2: give a time under arrive or depart"
  expect mistake_in("1,L,A,1,,800") == "2: '800' isn't a time such as 8:05 or 24:10:30"
  expect mistake_in("1,L,A,1,8:01,8:00") == "2: the train leaves before it arrives"
  expect mistake_in("1,L,A,pass,8:00,8:01") == "2: a passing train has just one time"
}

test "a train has to be able to run" {
  start = "1,L,B,1,,8:00\n"
  expect mistake_in(start) == "2: train 1 has only one row"
  expect mistake_in("1,,B,1,,8:00\n1,,C,1,,8:02") == "2: a train's first row needs its type"
  expect mistake_in("1,L,B,pass,,8:00\n1,,C,1,,8:02") == "2: a train has to start at a platform"
  expect mistake_in("{start}1,,C,pass,,8:02") == "3: a train has to end at a platform"
  expect mistake_in("{start}1,,C,1,,7:59")
    == "3: the train gets here before it leaves the station before"
  expect mistake_in("{start}1,,C,1,,8:00")
    == "3: the train takes no time from its last stop, so give seconds too"
  expect mistake_in("{start}1,,D,1,,8:02\n1,,{each("C", "D")},1,,8:04")
    == "4: a train's rows have to follow the line in one direction"
}

table Gap   | seconds: Int {
  short     | 60
  one_hour  | 3600
  two_hours | 7200
  just_over | 7201
}

data SlowRow { is_pass: Bool, run: Gap, wait: Gap }

// The two trains run opposite ways, and their rows are mixed together. A late start can take them
// past midnight.
test "a train is refused just if it has a gap of over two hours, at the later time's line" (
  trains: [[SlowRow; 4]; 2],
  starts_late: Bool,
) {
  var rows = List<Text>(), times = [List<(Time, Int)>(), List<(Time, Int)>()]
  var now = [if starts_late { 12 * 3600 + 3000 } else { 3 * 3600 }; 2]
  for step in 0..4 {
    for train, drawn in trains {
      is_pass = drawn[step].is_pass and 0 < step < 3
      arrive: Time = now[train]
      depart: Time = if is_pass { arrive } else { arrive + drawn[step].wait.seconds }
      now[train] = depart + drawn[step].run.seconds
      place = "{Char(["ABCD", "FEDC"][train][step])},{if is_pass { "pass" } else { "1" }}"
      rows.push("{train},L,{place},{clock.format(arrive)},{clock.format(depart)}")
      if step > 0 { times[train].push((arrive, rows.size + 1)) }
      if step < 3 { times[train].push((depart, rows.size + 1)) }
    }
  }

  var mistakes = List<Text>()
  for train, given in times {
    for at in 1..given.size {
      ((earlier, _), (later, line)) = (given[at - 1], given[at])
      if later - earlier > 7200 {
        mistakes.push(
          "{line}: train {train} has more than two hours between one time and the next, "
            + "{clock.format(earlier)} and {clock.format(later)}"
        )
      }
    }
  }

  expect mistake_in(rows.join("\n")) == (mistakes.first() else "no mistake")
}

test "the stations that need a pass row are those between a train's ends, either way" {
  check_passes(from_trains([
    "X1: B1 8:00, C 8:01, D1 8:02",
    "X2: E1 8:00, D 8:01, C 8:02, B1 8:03",
  ]))
  expect check_passes(from_trains(["X2: F1 8:00, E1 8:01, D 8:02, A1 8:05"])) fails Mistake {
    message: "train X2 needs a pass row for C, since there's a passing pattern",
    ..,
  }
}

test "an empty timetable is refused" { expect mistake_in("") == "timetable.csv: it has no trains" }

test "a type is listed once" {
  expect read_kinds("type,ja,en\nL,普通,Local\nL,各停,Local") fails sheet.Mistake { line: 3, .. }
}
