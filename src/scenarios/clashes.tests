// Timetables that have two trains at one platform at once, and some that come close.
import server/scenarios { CommandResult, read_file, run_command }
import ../clock
import ../fixtures { Few }
import ../main { with_sheets }
import ./results { refusal, summary }
import ./sheets { Sheets, platform_for, sample, short_line }

fn clash(trains: Str, place: Str, time: Str) -> CommandResult {
  refusal("timetable.csv: trains {trains} are both at {place} at {time}")
}

// A local that stands at Bessho's platform 1 from 8:03 to 8:07, and another train's rows.
fn beside_local(other: [Text]) -> Sheets {
  local: List<Text> = ["101,local,aoba,1,,8:00", "101,,bessho,1,8:03,8:07", "101,,chuo,1,8:11,"]
  short_line([platform_for], local + other)
}

test "a platform that's mistyped as another train's is refused" with scenarios {
  timetable = sample.timetable.map(row => row.replace("201,,nakagawa,2", "201,,nakagawa,1"))
  with_sheets(Sheets { ..sample, timetable }, () => {
    expect run_command(each("write in out", "show in", "show in --station wakaba --train 102"))
      == clash("101 (line 5) and 201 (line 11)", "platform 1 of nakagawa", "08:08:30")
    expect read_file("out/left-out.csv") is none
  })
}

test "a train can't stop where another is standing" with scenarios {
  sheets =
    beside_local(["201,express,aoba,2,,8:02", "201,,bessho,1,8:04:30,8:05:30", "201,,chuo,2,8:08,"])
  with_sheets(sheets, () => {
    expect run_command("write in out")
      == clash("101 (line 3) and 201 (line 6)", "platform 1 of bessho", "08:04:30")
  })
}

test "a train can't come the other way where another is standing" with scenarios {
  sheets =
    beside_local(["102,local,chuo,2,,8:03", "102,,bessho,1,8:06:59,8:08", "102,,aoba,2,8:11,"])
  with_sheets(sheets, () => {
    expect run_command("show in")
      == clash("101 (line 3) and 102 (line 6)", "platform 1 of bessho", "08:06:59")
  })
}

test "a train can't end where another is standing" with scenarios {
  with_sheets(beside_local(["103,local,aoba,2,,8:02", "103,,bessho,1,8:05,"]), () => {
    expect run_command("write in out")
      == clash("101 (line 3) and 103 (line 6)", "platform 1 of bessho", "08:05:00")
  })
}

test "a train can't run through beside a platform where another is standing" with scenarios {
  sheets =
    beside_local(["201,express,aoba,2,,8:02", "201,,bessho,pass 1,,8:04:30", "201,,chuo,2,8:07,"])
  with_sheets(sheets, () => {
    expect run_command(each("write in out", "show in"))
      == clash("101 (line 3) and 201 (line 6)", "platform 1 of bessho", "08:04:30")
  })
}

test "trains clash across midnight, however their times are written" with scenarios {
  timetable: List<Text> = [
    "191,local,aoba,1,,23:56",
    "191,,bessho,2,23:59,0:02",
    "191,,chuo,1,0:05,",
    "193,local,bessho,2,,24:00:30",
    "193,,chuo,2,24:03,",
  ]
  with_sheets(short_line([platform_for], timetable), () => {
    expect run_command("show in --station aoba")
      == clash("191 (line 3) and 193 (line 5)", "platform 2 of bessho", "24:00:30")
  })
}

test "a clash names the stop's own line, after a pass and a blank row" with scenarios {
  timetable: List<Text> = [
    "1,express,unabara,2,,8:02",
    "1,,sakuradai,pass,,8:03",
    "",
    "1,,wakaba,1,8:05,",
    "2,local,unabara,1,,8:00",
    "2,,wakaba,1,8:04,8:06",
    "2,,nakagawa,1,8:08,",
  ]
  with_sheets(Sheets { ..sample, timetable }, () => {
    expect run_command("show in")
      == clash("2 (line 7) and 1 (line 5)", "platform 1 of wakaba", "08:05:00")
  })
}

test "a train may arrive just as another leaves" with scenarios {
  sheets = beside_local(["102,local,chuo,2,,8:03", "102,,bessho,1,8:07,8:08", "102,,aoba,2,8:11,"])
  with_sheets(sheets, () => {
    expect run_command("show in --station bessho") == CommandResult {
      stdout: """
        Bessho 08:07:00, platform 1: Local 101 for Chuo
          stops: Chuo
          first to: Chuo
          ja: 1番線、中央行きです。
          en: Platform 1 for Chuo.
        Bessho 08:08:00, platform 1: Local 102 for Aoba
          stops: Aoba
          first to: Aoba
          ja: 1番線、青葉行きです。
          en: Platform 1 for Aoba.

        """,
    }
  })
}

test "a train may turn back under a new number" with scenarios {
  timetable: List<Text> = [
    "101,local,aoba,1,7:55,8:00",
    "101,,bessho,1,8:03,8:09",
    "102,local,bessho,1,8:03,8:09",
    "102,,aoba,1,8:12,",
  ]
  with_sheets(short_line([platform_for], timetable), () => {
    expect run_command("write in out") == CommandResult { stdout: summary("2 of 2") }
  })
}

test "a train may pass one that's standing" with scenarios {
  sheets =
    beside_local(["201,express,aoba,1,,8:03:30", "201,,bessho,pass,,8:05", "201,,chuo,1,8:06:30,"])
  with_sheets(sheets, () => {
    expect run_command("show in --train 101") == CommandResult {
      stdout: """
        Aoba 08:00:00, platform 1: Local 101 for Chuo
          stops: Bessho, Chuo
          first to: Bessho
          overtaken at Bessho by Express 201
          for Chuo: wait for Express 201 (08:03:30, platform 1)
          ja: 1番線、中央行きです。
          en: Platform 1 for Chuo.
        Bessho 08:07:00, platform 1: Local 101 for Chuo
          stops: Chuo
          first to: Chuo
          ja: 1番線、中央行きです。
          en: Platform 1 for Chuo.

        """,
    }
  })
}

data DrawnRow { is_second_platform: Bool, passes: Few, wait: Few, run: Few }
data DrawnRun { is_up: Bool, trim: Few, start: Few, rows: [DrawnRow; 3] }

// A row of the timetable as a person would read it. A plain `pass` is at no platform.
data Visit { train: Int, line: Int, place: Text?, from: Int, until: Int }

// Returns a timetable with its trains' rows mixed together, and what each row means. It begins just
// before midnight, and its times are a few seconds apart, so that they often touch.
fn draw_rows(runs: [DrawnRun]) -> (List<Text>, List<Visit>) {
  var rows = List<Text>(), visits = List<Visit>()
  var times = runs.map(run => 24 * 3600 - 4 + run.start * 2)
  for step in 0..3 {
    for train, run in runs {
      (first, last) = (if run.trim == 1 { 1 } else { 0 }, if run.trim == 2 { 1 } else { 2 })
      if step < first or step > last { continue }
      row = run.rows[step]
      station = ["aoba", "bessho", "chuo"][if run.is_up { 2 - step } else { step }]
      is_pass = row.passes >= 2 and first < step < last
      is_plain_pass = is_pass and row.passes == 3
      platform = if row.is_second_platform { "2" } else { "1" }
      cell = if is_plain_pass { "pass" } else if is_pass { "pass {platform}" } else { platform }
      arrive = times[train]
      depart = if is_pass { arrive } else { arrive + row.wait * 2 }
      times[train] = depart + 1 + row.run
      rows.push("{train},local,{station},{cell},{clock.format(arrive)},{clock.format(depart)}")
      visits.push(Visit {
        train,
        line: rows.size + 1,
        place: if is_plain_pass { none } else { "platform {platform} of {station}" },
        from: if step == first { depart } else { arrive },
        until: if step == last { arrive } else { depart },
      })
    }
  }

  (rows, visits)
}

test "a timetable is refused just if two trains share a platform, and the message names two that do" (
  runs: [DrawnRun; 4],
) with scenarios {
  (rows, visits) = draw_rows(runs)
  var refusals = List<CommandResult>()
  for one in visits {
    place = one.place else continue
    for other in visits.filter(each => each.train != one.train and each.place == place) {
      if one.from < other.until and other.from < one.until {
        trains = "{one.train} (line {one.line}) and {other.train} (line {other.line})"
        refusals.push(clash(trains, place, clock.format(max(one.from, other.from))))
      }
    }
  }

  with_sheets(short_line([platform_for], rows), () => {
    shown = run_command("show in")
    written = run_command("write in out")
    if refusals.is_empty() {
      expect shown.exit_code == 0 and written.stdout.starts_with("Departures announced")
    } else {
      expect refusals.has(shown) and written == shown and read_file("out/left-out.csv") is none
    }
  })
}
