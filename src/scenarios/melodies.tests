// The melody that `--melody` puts before each departure.
import server/scenarios { CommandResult, read_file, run_command }
import ../main { with_sheets }
import ./results { rows_of, summary }
import ./sheets { all_patterns, brief_stops, platform_for, short_line, yellow_line }

const no_warnings: List<Text> = [platform_for, yellow_line]

const one_local: List<Text> = [
  "101,local,aoba,1,,8:00", "101,,bessho,1,8:03,8:05", "101,,chuo,1,8:09,",
]

fn melodies_in(path: Str) -> List<Text> { rows_of(path).filter(row => row.ends_with(",melody")) }

test "a melody is one more row, which ends as the train leaves" with scenarios {
  with_sheets(short_line(no_warnings, one_local), () => {
    expect run_command("write in out --lead 50 --melody 10")
      == CommandResult { stdout: summary("2 of 2", melodies: "2 of 2") }
    expect run_command("write in plain --lead 50").exit_code == 0
    expect rows_of("out/playlists/bessho/1.csv")
      == rows_of("plain/playlists/bessho/1.csv") + ["08:04:50.000,08:05:00.000,101,,melody"]
    expect rows_of("out/playlists/chuo/1.csv").size == 1
    expect rows_of("out/to-record.csv").size == 1
  })
}

test "sentences that are dropped for a melody are counted and listed" with scenarios {
  with_sheets(short_line(no_warnings, one_local), () => {
    expect run_command("write in out --lead 50 --melody 30")
      == CommandResult { stdout: summary("2 of 2", dropped: 2, melodies: "2 of 2") }
    expect rows_of("out/playlists/bessho/1.csv").last_items(2)
      == ["08:04:26.500,08:04:29.500,101,en,Chuo", "08:04:30.000,08:05:00.000,101,,melody"]
    expect rows_of("out/left-out.csv")[2]
      == "bessho,1,08:05:00,101,yes,no time,"
        + "黄色い線の内側でお待ちください。,Please wait behind the yellow line."
  })
}

test "a melody that doesn't fit changes no file" with scenarios {
  with_sheets(short_line(no_warnings, one_local), () => {
    expect run_command("write in out --lead 50 --melody {each(31, Int.max_value())}")
      == CommandResult { stdout: summary("2 of 2", melodies: "0 of 2") }
    expect run_command("write in plain --lead 50").exit_code == 0
    for file in ["playlists/aoba/1.csv", "playlists/bessho/1.csv", "left-out.csv"] {
      expect rows_of("out/{file}") == rows_of("plain/{file}")
    }
  })
}

test "trains that follow closely get no melody" with scenarios {
  followers: List<Text> = [
    "103,local,aoba,1,,8:00:25",
    "103,,bessho,2,8:03:30,",
    "105,local,aoba,1,,8:00:40",
    "105,,bessho,2,8:04,",
  ]
  with_sheets(short_line(no_warnings, one_local + followers), () => {
    expect run_command("write in out --melody 10")
      == CommandResult { exit_code: 1, stdout: summary("3 of 4", dropped: 1, melodies: "2 of 4") }
    expect melodies_in("out/playlists/aoba/1.csv") == ["07:59:50.000,08:00:00.000,101,,melody"]
  })
}

test "a train with an unrecorded required phrase gets no melody" with scenarios {
  other: List<Text> = ["103,local,aoba,2,,8:10", "103,,bessho,2,8:13,"]
  with_sheets(short_line(no_warnings, one_local + other).without_recordings(["en,Bessho"]), () => {
    expect run_command("write in out --melody 10") == CommandResult {
      exit_code: 1,
      stdout: summary("2 of 3", unrecorded: 1, melodies: "2 of 3"),
    }

    expect rows_of("out/playlists/aoba/2.csv").size == 1
  })
}

test "an announcement waits for a warning, and is still over before its melody" with scenarios {
  timetable: List<Text> = [
    "101,local,aoba,1,,8:00",
    "101,,bessho,1,8:04:30,8:05",
    "101,,chuo,1,8:09,",
    "201,express,aoba,2,,8:02",
    "201,,bessho,pass 2,,8:04:45",
    "201,,chuo,2,8:07,",
  ]
  with_sheets(short_line(all_patterns, timetable), () => {
    expect run_command("write in out --lead 70 --melody 21") == CommandResult {
      stdout: summary("3 of 3", dropped: 1, warnings: "4 of 4", melodies: "3 of 3"),
    }

    expect melodies_in("out/playlists/bessho/1.csv") == ["08:04:39.000,08:05:00.000,101,,melody"]
    expect melodies_in("out/playlists/bessho/2.csv") == []
  })
}

test "a melody is never played over a warning" with scenarios {
  // At Bessho, 101's warning is over 25 seconds before it leaves, and 103's 20 seconds before.
  with_sheets(short_line(all_patterns, brief_stops), () => {
    expect run_command("write in out --melody 25")
      == CommandResult { stdout: summary("4 of 4", warnings: "4 of 4", melodies: "3 of 4") }

    expect run_command("write in plain").exit_code == 0
    melody = "08:02:40.000,08:03:05.000,101,,melody"
    expect melodies_in("out/playlists/bessho/1.csv") == [melody]
    expect rows_of("out/playlists/bessho/1.csv").filter(row => row != melody)
      == rows_of("plain/playlists/bessho/1.csv")
  })
}

test "a melody's length is a whole number of at least 1" with scenarios {
  with_sheets(short_line(no_warnings, one_local), () => {
    command = each("write in out", "show in")
    refused = run_command("{command} --melody {each("0", "-1", "1.5", "ten", "")}")
    expect refused.exit_code == 2 and refused.stdout == "" and refused.stderr.contains("--melody")
    expect read_file("out/left-out.csv") is none
  })
}

test "show prints the same with a melody" with scenarios {
  with_sheets(short_line(all_patterns, one_local), () => {
    shown = run_command("show in --station bessho --melody 10")
    expect shown == run_command("show in --station bessho")
    expect shown == CommandResult {
      stdout: """
        Bessho 08:03:00, platform 1: Local 101 approaching, warned from 08:02:30
          ja: 各駅停車が参ります。
          en: The Local is arriving.
        Bessho 08:05:00, platform 1: Local 101 for Chuo
          stops: Chuo
          first to: Chuo
          ja: 1番線、中央行きです。
          ja: 黄色い線の内側でお待ちください。
          en: Platform 1 for Chuo.
          en: Please wait behind the yellow line.

        """,
    }
  })
}
