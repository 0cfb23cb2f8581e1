// Warnings of the trains that are coming in.
import server/scenarios { CommandResult, read_file, run_command }
import ../main { with_sheets }
import ./results { refusal, rows_of, summary }
import ./sheets { Sheets, all_patterns, brief_stops, platform_for, short_line, train_for }

const skipping_express: List<Text> = [
  "101,local,aoba,1,,8:00", "101,,bessho,1,8:03,8:07", "101,,chuo,1,8:11,",
  "201,express,aoba,2,,8:02", "201,,chuo,2,8:07,",
]

test "a passing pattern needs a row for each station that a train skips" with scenarios {
  with_sheets(short_line(all_patterns, skipping_express), () => {
    expect run_command(each("write in out", "show in --station aoba")) == refusal(
      "timetable.csv: train 201 needs a pass row for bessho, since there's a passing pattern"
    )
    expect read_file("out/left-out.csv") is none
  })
}

test "the other warnings need no pass rows" with scenarios {
  patterns: List<Text> = [platform_for, `approaching,required,あ,a`, `terminating,required,あ,a`]
  with_sheets(short_line(patterns, skipping_express), () => {
    expect run_command("show in").exit_code == 0
  })
}

test "a passing pattern can't say a time" with scenarios {
  passing: Text = `passing,required,{time}に通過します。,A train passes at {time}.`
  with_sheets(short_line([platform_for, passing], skipping_express[..3]), () => {
    expect run_command(each("write in out", "show in"))
      == refusal("patterns.csv, line 3: the topic passing has no slot \{time}")
  })
}

const mixed_traffic: List<Text> = [
  "101,local,aoba,1,,8:00",
  "101,,bessho,1,8:03,8:07",
  "101,,chuo,1,8:11,",
  "201,express,aoba,2,,8:02",
  "201,local,bessho,pass 2,,8:04:30",
  "201,,chuo,2,8:07,",
  "203,express,aoba,2,,8:03",
  "203,,bessho,pass,,8:05:30",
  "203,,chuo,2,8:08,",
  "103,local,aoba,1,,8:04",
  "103,express,bessho,1,8:07:20,",
  "102,local,chuo,1,,8:09",
  "102,express,bessho,2,8:12,8:12",
  "102,,aoba,2,8:15,",
]

test "show gives each warning among the station's departures" with scenarios {
  patterns: List<Text> = [
    platform_for,
    `approaching,required,{time}発、{type}、{destination}行きが参ります。,The {time} {type} for {destination} is arriving.`,
    `terminating,required,{platform}番線の{type}は、{here}止まりです。,The {type} at platform {platform} ends at {here}.`,
    `passing,required,{platform}番線を{type}が通過します。,The {type} is passing platform {platform}.`,
    `approaching,required,停車駅は、{stops}です。,It stops at {stops}.`,
  ]
  with_sheets(short_line(patterns, mixed_traffic), () => {
    expect run_command("show in --station bessho") == CommandResult {
      stdout: """
        Bessho 08:03:00, platform 1: Local 101 approaching, warned from 08:02:30
          ja: 8時7分発、各駅停車、中央行きが参ります。
          ja: 停車駅は、中央です。
          en: The 8:07 Local for Chuo is arriving.
          en: It stops at Chuo.
        Bessho 08:04:30, platform 2: Express 201 passing, warned from 08:04:00
          ja: 2番線を急行が通過します。
          en: The Express is passing platform 2.
        Bessho 08:07:00, platform 1: Local 101 for Chuo
          stops: Chuo
          first to: Chuo
          ja: 1番線、中央行きです。
          en: Platform 1 for Chuo.
        Bessho 08:07:20, platform 1: Local 103 terminating, warned from 08:07:00
          ja: 1番線の各駅停車は、別所止まりです。
          en: The Local at platform 1 ends at Bessho.
        Bessho 08:12:00, platform 2: Express 102 approaching, warned from 08:11:30
          ja: 8時12分発、急行、青葉行きが参ります。
          ja: 停車駅は、青葉です。
          en: The 8:12 Express for Aoba is arriving.
          en: It stops at Aoba.
        Bessho 08:12:00, platform 2: Express 102 for Aoba
          stops: Aoba
          first to: Aoba
          ja: 2番線、青葉行きです。
          en: Platform 2 for Aoba.

        """,
    }
  })
}

// Returns the lines of what `show` prints that begin a departure or a warning.
fn headings(command: Str) -> List<Text> {
  run_command(command).stdout
    .lines()
    .filter(line => not line.starts_with(" "))
    .map(line => copy line)
}

test "show's warnings follow --train and --warn" with scenarios {
  with_sheets(short_line(all_patterns, mixed_traffic), () => {
    expect headings("show in --train 201 --warn 45") == [
      "Aoba 08:02:00, platform 2: Express 201 for Chuo",
      "Bessho 08:04:30, platform 2: Express 201 passing, warned from 08:03:45",
      "Chuo 08:07:00, platform 2: Express 201 terminating, warned from 08:06:15",
    ]
    expect headings("show in --train 201 --warn {Int.max_value()}")[1].ends_with("from 03:00:00")
    expect run_command("show in --warn 0").exit_code == 2
  })
}

test "trains that come at one time are shown by platform, and warned of in turn" with scenarios {
  timetable: List<Text> = [
    "1,local,aoba,1,,8:00",
    "2,express,aoba,2,,8:00",
    "3,local,chuo,1,,8:00",
    "3,,bessho,2,8:03,8:04",
    "2,,bessho,pass 2,,8:03",
    "1,,bessho,2,8:03,",
    "2,,chuo,2,8:05,",
    "3,,aoba,1,8:07,",
    "4,local,bessho,1,,8:03",
    "4,,chuo,1,8:06,",
  ]
  with_sheets(short_line(all_patterns, timetable), () => {
    expect headings("show in --station bessho") == [
      "Bessho 08:03:00, platform 1: Local 4 for Chuo",
      "Bessho 08:03:00, platform 2: Express 2 passing, warned from 08:02:30",
      "Bessho 08:03:00, platform 2: Local 1 terminating, warned from 08:03:00",
      "Bessho 08:03:00, platform 2: Local 3 approaching, warned from 08:03:00",
      "Bessho 08:04:00, platform 2: Local 3 for Aoba",
    ]
  })
}

test "a warning that just fits is given, and one that doesn't is listed" with scenarios {
  timetable: List<Text> = [
    "101,local,aoba,1,,8:00",
    "101,,bessho,1,8:03,8:05",
    "101,,chuo,1,8:09,",
    "201,express,aoba,2,,8:02",
    "201,,bessho,pass 1,,8:05:09",
    "201,,chuo,2,8:10,",
    "103,local,aoba,1,,8:03",
    "103,,bessho,1,8:05:19,",
  ]
  with_sheets(short_line(all_patterns, timetable), () => {
    expect run_command("write in out --warn 10")
      == CommandResult { exit_code: 1, stdout: summary("4 of 4", warnings: "4 of 5") }
    expect rows_of("out/left-out.csv")[1..]
      == ["bessho,1,08:05:09,201,no,warning: no time,電車が通過します。,A train is passing."]
    expect rows_of("out/playlists/bessho/1.csv").last_items(3) == [
      "08:04:00.000,08:04:09.500,101,en,Please wait behind the yellow line",
      "08:05:09.000,08:05:13.500,103,ja,当駅止まりです",
      "08:05:14.000,08:05:18.500,103,en,This train ends here",
    ]
  })
}

test "an announcement gives way to its own train's warning" with scenarios {
  with_sheets(short_line(all_patterns, brief_stops), () => {
    expect run_command("write in out --lead 50")
      == CommandResult { stdout: summary("4 of 4", dropped: 1, warnings: "4 of 4") }
    expect rows_of("out/playlists/bessho/1.csv")[1..14] == [
      "08:02:15.000,08:02:16.000,101,ja,1",
      "08:02:16.000,08:02:18.000,101,ja,番線",
      "08:02:18.000,08:02:21.000,101,ja,中央",
      "08:02:21.000,08:02:24.500,101,ja,行きです",
      "08:02:30.000,08:02:32.000,101,ja,各駅停車",
      "08:02:32.000,08:02:34.500,101,ja,が参ります",
      "08:02:35.000,08:02:35.500,101,en,The",
      "08:02:35.500,08:02:37.500,101,en,Local",
      "08:02:37.500,08:02:39.500,101,en,is arriving",
      "08:02:40.000,08:02:43.500,101,en,Platform",
      "08:02:43.500,08:02:44.500,101,en,1",
      "08:02:44.500,08:02:46.500,101,en,for",
      "08:02:46.500,08:02:49.500,101,en,Chuo",
    ]
  })
}

test "a warning with an unrecorded phrase isn't played, and holds nothing" with scenarios {
  with_sheets(short_line(all_patterns, brief_stops).without_recordings(["en,is arriving"]), () => {
    expect run_command("write in out --lead 50") == CommandResult {
      exit_code: 1,
      stdout: summary("4 of 4", unrecorded: 1, warnings: "2 of 4"),
    }

    expect rows_of("out/to-record.csv")[1..] == ["en,is arriving,"]
    expect rows_of("out/left-out.csv")[1]
      == "bessho,1,08:03:00,101,no,warning: a phrase isn't recorded,各駅停車が参ります。,The Local is arriving."
    expect not rows_of("out/playlists/bessho/1.csv").any(row => row.contains("が参ります"))
  })
}

test "a passing train holds the platform until it has passed" with scenarios {
  timetable: List<Text> = [
    "201,express,aoba,2,,8:00",
    "201,,bessho,pass 1,,8:02:50",
    "201,,chuo,2,8:05,",
    "101,local,bessho,1,,8:03:05",
    "101,,chuo,1,8:07,",
  ]
  with_sheets(short_line(all_patterns, timetable), () => {
    expect run_command("write in out --lead 50")
      == CommandResult { exit_code: 1, stdout: summary("1 of 2", warnings: "3 of 3") }
  })
}

test "warnings are counted if there's any pattern, even when none is due" with scenarios {
  with_sheets(short_line([platform_for, `passing,required,あ,a`], brief_stops), () => {
    expect run_command("write in out")
      == CommandResult { stdout: summary("4 of 4", warnings: "0 of 0") }
  })
}

test "a warning is listed after its platform's departures, as unrecorded ahead of late"
    with scenarios {
  patterns: List<Text> = [train_for, `approaching,required,電車が参ります。,A train is arriving.`]
  timetable: List<Text> = [
    "101,local,aoba,1,,8:00",
    "101,,bessho,1,8:03,8:03:05",
    "101,,chuo,1,8:06,",
  ]
  phrases: List<Text> = [
    "ja,中央,1",
    "ja,行きです,1",
    "en,This train is for,1",
    "en,Chuo,1",
    "ja,電車が参ります,2",
  ]
  with_sheets(Sheets { ..short_line(patterns, timetable), phrases }, () => {
    expect run_command("write in out --lead 4 --warn 1 --melody 1") == CommandResult {
      exit_code: 1,
      stdout: summary("0 of 2", unrecorded: 1, warnings: "0 of 1", melodies: "0 of 2"),
    }

    for station in ["aoba", "bessho", "chuo", "daimon"] {
      for platform in [1, 2] {
        expect rows_of("out/playlists/{station}/{platform}.csv").size == 1
      }
    }

    expect rows_of("out/left-out.csv")[1..] == [
      "aoba,1,08:00:00,101,no,no time,中央行きです。,This train is for Chuo.",
      "bessho,1,08:03:05,101,no,no time,中央行きです。,This train is for Chuo.",
      "bessho,1,08:03:00,101,no,warning: a phrase isn't recorded,電車が参ります。,A train is arriving.",
    ]
  })
}
