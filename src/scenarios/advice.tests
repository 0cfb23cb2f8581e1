// What `show` says of first trains, changes and overtakings.
import server/scenarios { CommandResult, run_command }
import ../main { with_sheets }
import ./sheets { Sheets, sample, short_line, train_for }

test "show gives the stops, first arrivals, overtakings, tips and script" with scenarios {
  with_sheets(sample, () => {
    expect run_command("show in --station unabara --train 101") == CommandResult {
      stdout: """
        Unabara 08:00:00, platform 1: Local 101 for Yunosawa
          stops: Sakuradai, Wakaba, Nakagawa, Matsukaze, Midorino, Takamori, Yunosawa
          first to: Sakuradai, Wakaba, Nakagawa, Matsukaze, Midorino
          overtaken at Nakagawa by Express 201
          overtaken at Midorino by Limited Express 301
          for Takamori, Yunosawa: change at Nakagawa to Express 201 (08:09:30, platform 2)
          ja: 1番線の電車は、8時ちょうど発、各駅停車、湯ノ沢行きです。
          ja: 終点まで各駅に止まります。
          ja: 緑野まで、この電車が先に着きます。
          ja: 高森、湯ノ沢へは、中川で、2番線の急行にお乗り換えください。
          ja: 緑野で、特急の通過待ちをいたします。
          ja: 中川では、急行が先に発車します。
          ja: 黄色い線の内側でお待ちください。
          en: The next train from platform 1 is the 8:00 Local for Yunosawa.
          en: It stops at every station.
          en: This train arrives first as far as Midorino.
          en: For Takamori and Yunosawa, change at Nakagawa to the Express on platform 2.
          en: At Midorino this train waits for the Limited Express to pass.
          en: At Nakagawa the Express leaves first.
          en: Please wait behind the yellow line.

        """,
    }
  })
}

test "show names a train to wait for, and an overtaking that has no one place" with scenarios {
  timetable: List<Text> = [
    "1,local,unabara,1,,8:00",
    "1,,wakaba,1,8:09,",
    "2,express,unabara,2,,8:02",
    "2,,wakaba,2,8:06,",
  ]
  with_sheets(Sheets { ..sample, timetable }, () => {
    shown = run_command("show in --train 1").stdout.lines().map(line => copy line)
    expect shown[2..5] == [
      "  first to: none",
      "  overtaken between Unabara and Wakaba by Express 2",
      "  for Wakaba: wait for Express 2 (08:02:00, platform 2)",
    ]
    expect shown.has("  ja: 若葉へは、2番線、8時2分発の急行が先に着きます。")
    expect shown.has("  en: For Wakaba, the 8:02 Express from platform 2 arrives first.")
    expect not shown.any(line => line.contains("as far as"))
  })
}

test "the train that an announcement waits for doesn't count against it" with scenarios {
  timetable: List<Text> = [
    "1,express,unabara,1,,8:00",
    "1,,sakuradai,1,8:02,",
    "1,,nakagawa,2,8:06,",
    "2,local,unabara,1,,8:01",
    "2,,sakuradai,1,8:03,",
    "2,,nakagawa,1,8:12,",
    "3,express,unabara,2,,8:04",
    "3,,nakagawa,2,8:09,",
  ]
  with_sheets(Sheets { ..sample, timetable }, () => {
    shown = run_command("show in --station unabara --train 2").stdout
    expect shown.contains("  first to: Sakuradai\n")
    expect shown.contains("  for Nakagawa: wait for Express 3 (08:04:00, platform 2)\n")
  })
}

const passed: Text = `passed,1,{at}で{other_type}の通過待ちをいたします。,At {at} this train waits for the {other_type} to pass.`

// A local leaves Bessho just as an express leaves Aoba, the station before. These rows end both
// runs.
fn tied_departures(rest: [Text]) -> Sheets {
  start: List<Text> = [
    "101,local,aoba,1,,8:00", "101,,bessho,1,8:02,8:02:30", "201,express,aoba,2,,8:02:30",
  ]
  short_line([train_for, passed], start + rest)
}

test "a train isn't passed at a stop that it leaves as the other leaves an earlier one"
    with scenarios {
  sheets = tied_departures(["101,,chuo,1,,8:05", "101,,daimon,1,8:08,", "201,,daimon,2,8:07,"])
  with_sheets(sheets, () => {
    expect run_command("show in --station aoba --train 101") == CommandResult {
      stdout: """
        Aoba 08:00:00, platform 1: Local 101 for Daimon
          stops: Bessho, Chuo, Daimon
          first to: Bessho, Chuo
          overtaken between Bessho and Daimon by Express 201
          for Daimon: wait for Express 201 (08:02:30, platform 2)
          ja: 大門行きです。
          en: This train is for Daimon.

        """,
    }
  })
}

test "a tie at one stop doesn't hide an overtaking at the next" with scenarios {
  sheets =
    tied_departures(["101,,chuo,1,8:04,8:07", "101,,daimon,1,8:09,", "201,,daimon,2,8:07:30,"])
  with_sheets(sheets, () => {
    expect run_command("show in --station aoba --train 101") == CommandResult {
      stdout: """
        Aoba 08:00:00, platform 1: Local 101 for Daimon
          stops: Bessho, Chuo, Daimon
          first to: Bessho, Chuo
          overtaken at Chuo by Express 201
          for Daimon: wait for Express 201 (08:02:30, platform 2)
          ja: 大門行きです。
          ja: 中央で急行の通過待ちをいたします。
          en: This train is for Daimon.
          en: At Chuo this train waits for the Express to pass.

        """,
    }
  })
}

test "an up train isn't passed at a stop that it reaches as the other reaches a later one"
    with scenarios {
  timetable: List<Text> = [
    "102,local,daimon,1,,8:00", "102,,chuo,1,8:02,8:06", "102,,bessho,1,8:08,8:09",
    "102,,aoba,1,8:11,", "202,express,daimon,2,,8:02", "202,,aoba,2,8:08,",
  ]
  with_sheets(short_line([train_for, passed], timetable), () => {
    expect run_command("show in --station daimon --train 102") == CommandResult {
      stdout: """
        Daimon 08:00:00, platform 1: Local 102 for Aoba
          stops: Chuo, Bessho, Aoba
          first to: Chuo, Bessho
          overtaken at Chuo by Express 202
          for Aoba: wait for Express 202 (08:02:00, platform 2)
          ja: 青葉行きです。
          ja: 中央で急行の通過待ちをいたします。
          en: This train is for Aoba.
          en: At Chuo this train waits for the Express to pass.

        """,
    }
  })
}

test "a train may be passed at the moment that it leaves" with scenarios {
  timetable: List<Text> = [
    "101,local,aoba,1,,8:00", "101,,bessho,1,8:02,8:04", "101,,chuo,1,8:06,8:07",
    "101,,daimon,1,8:09,", "201,express,aoba,2,,8:02", "201,,bessho,pass,,8:04",
    "201,,chuo,pass,,8:05", "201,,daimon,2,8:06,",
  ]
  with_sheets(short_line([train_for, passed], timetable), () => {
    expect run_command("show in --station aoba --train 101") == CommandResult {
      stdout: """
        Aoba 08:00:00, platform 1: Local 101 for Daimon
          stops: Bessho, Chuo, Daimon
          first to: Bessho, Chuo
          overtaken at Bessho by Express 201
          for Daimon: wait for Express 201 (08:02:00, platform 2)
          ja: 大門行きです。
          ja: 別所で急行の通過待ちをいたします。
          en: This train is for Daimon.
          en: At Bessho this train waits for the Express to pass.

        """,
    }
  })
}

// An express leaves Bessho's platform 2 two minutes after a local has arrived at platform 1.
fn close_connection(transfers: [Text]) -> Sheets {
  patterns: List<Text> = [
    train_for,
    `connection,1,{stations}へは、{at}で、{other_time}発の{other_type}にお乗り換えください。,"For {stations}, change at {at} to the {other_time} {other_type}."`,
    `wait_for,1,{stations}へは、{other_time}発の{other_type}が先に着きます。,"For {stations}, the {other_time} {other_type} arrives first."`,
    `overtaken,2,{at}では、{other_platform}番線の{other_type}が先に発車します。,At {at} the {other_type} leaves first from platform {other_platform}.`,
  ]
  timetable: List<Text> = [
    "101,local,aoba,1,,8:00",
    "101,,bessho,1,8:03,8:06",
    "101,,chuo,1,,8:09",
    "101,,daimon,1,8:12,",
    "201,express,aoba,2,,8:02",
    "201,,bessho,2,8:04,8:05",
    "201,,daimon,2,8:09,",
  ]
  Sheets { ..short_line(patterns, timetable), transfers }
}

test "a change may take exactly the time of the way back's row" with scenarios {
  with_sheets(close_connection([",,,30", "bessho,,,300", "bessho,2,1,120"]), () => {
    expect run_command("show in --station aoba --train 101") == CommandResult {
      stdout: """
        Aoba 08:00:00, platform 1: Local 101 for Daimon
          stops: Bessho, Chuo, Daimon
          first to: Bessho, Chuo
          overtaken at Bessho by Express 201
          for Daimon: change at Bessho to Express 201 (08:05:00, platform 2)
          ja: 大門行きです。
          ja: 大門へは、別所で、8時5分発の急行にお乗り換えください。
          ja: 別所では、2番線の急行が先に発車します。
          en: This train is for Daimon.
          en: For Daimon, change at Bessho to the 8:05 Express.
          en: At Bessho the Express leaves first from platform 2.

        """,
    }
  })
}

test "if a change takes a second too long, passengers wait for the other train" with scenarios {
  with_sheets(close_connection([",,,30", "bessho,2,1,120", "bessho,1,2,121"]), () => {
    expect run_command("show in --station aoba --train 101") == CommandResult {
      stdout: """
        Aoba 08:00:00, platform 1: Local 101 for Daimon
          stops: Bessho, Chuo, Daimon
          first to: Bessho, Chuo
          overtaken at Bessho by Express 201
          for Daimon: wait for Express 201 (08:02:00, platform 2)
          ja: 大門行きです。
          ja: 大門へは、8時2分発の急行が先に着きます。
          ja: 別所では、2番線の急行が先に発車します。
          en: This train is for Daimon.
          en: For Daimon, the 8:02 Express arrives first.
          en: At Bessho the Express leaves first from platform 2.

        """,
    }
  })
}

test "an earlier train that's still in the station counts against being first" with scenarios {
  patterns: List<Text> = [
    train_for,
    `first,1,{stations}へ先に着きます。,It is first to {stations}.`,
    `first_as_far_as,2,{at}まで先に着きます。,It is first as far as {at}.`,
  ]
  timetable: List<Text> = [
    "101,local,aoba,1,,8:00",
    "101,,bessho,1,,8:02",
    "101,,chuo,1,,8:05",
    "101,,daimon,1,8:08,",
    "201,express,aoba,2,,7:59",
    "201,,chuo,2,8:03,",
  ]
  with_sheets(short_line(patterns, timetable), () => {
    expect run_command("show in --station aoba --train 101") == CommandResult {
      stdout: """
        Aoba 08:00:00, platform 1: Local 101 for Daimon
          stops: Bessho, Chuo, Daimon
          first to: Bessho, Daimon
          ja: 大門行きです。
          ja: 別所、大門へ先に着きます。
          ja: 別所まで先に着きます。
          en: This train is for Daimon.
          en: It is first to Bessho and Daimon.
          en: It is first as far as Bessho.

        """,
    }
  })
}

test "an up train after midnight is announced as the type that it leaves as" with scenarios {
  patterns: List<Text> = [
    `departure,required,{time}発、{type}、{destination}行きです。,This is the {time} {type} for {destination}.`,
    `every_station,1,各駅に止まります。,It stops at every station.`,
    `skips,required,{stations}には止まりません。,It does not stop at {stations}.`,
  ]
  timetable: List<Text> = [
    "292,express,daimon,2,,0:05",
    "292,local,bessho,2,24:09,24:10",
    "292,,aoba,2,0:13,",
  ]
  with_sheets(short_line(patterns, timetable), () => {
    expect run_command("show in") == CommandResult {
      stdout: """
        Bessho 24:10:00, platform 2: Local 292 for Aoba
          stops: Aoba
          first to: Aoba
          ja: 0時10分発、各駅停車、青葉行きです。
          ja: 各駅に止まります。
          en: This is the 0:10 Local for Aoba.
          en: It stops at every station.
        Daimon 24:05:00, platform 2: Express 292 for Aoba
          stops: Bessho, Aoba
          first to: Bessho, Aoba
          ja: 0時5分発、急行、青葉行きです。
          ja: 中央には止まりません。
          en: This is the 0:05 Express for Aoba.
          en: It does not stop at Chuo.

        """,
    }
  })
}
