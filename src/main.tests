// These tests, and those in scenarios/, run the real main on a simulated machine.
import server/scenarios { CommandResult, read_file, run_command, start_command, write_file }
import ./scenarios/results { refusal }
import ./scenarios/sheets { Sheets, sample }

// Runs a scene with just these sheets, in the folder `in`.
pub fn with_sheets(sheets: Sheets, scene: fn()) {
  scenarios.run(main, autostart: false, () => {
    for (name, text) in sheets.files() { write_file("in/{name}", text) }
    scene()
  })
}

test "show gives the stops, first arrivals, overtakings, tips and script" with scenarios {
  with_sheets(sample, () => {
    expect run_command("show in --station unabara --train 101") == CommandResult {
      stdout: """
        Unabara 08:00:00, platform 1: Local 101 for Yunosawa
          stops: Sakuradai, Wakaba, Nakagawa, Matsukaze, Midorino, Takamori, Yunosawa
          first to: Sakuradai, Wakaba, Nakagawa, Matsukaze, Midorino
          overtaken at Nakagawa by Express 201
          overtaken at Midorino by Limited Express 301
          for Takamori, Yunosawa: change at Nakagawa to Express 201 (08:09:30, platform 2)
          ja: 1番線の電車は、8時ちょうど発、各駅停車、湯ノ沢行きです。
          ja: 終点まで各駅に止まります。
          ja: 緑野まで、この電車が先に着きます。
          ja: 高森、湯ノ沢へは、中川で、2番線の急行にお乗り換えください。
          ja: 緑野で、特急の通過待ちをいたします。
          ja: 中川では、急行が先に発車します。
          ja: 黄色い線の内側でお待ちください。
          en: The next train from platform 1 is the 8:00 Local for Yunosawa.
          en: It stops at every station.
          en: This train arrives first as far as Midorino.
          en: For Takamori and Yunosawa, change at Nakagawa to the Express on platform 2.
          en: At Midorino this train waits for the Limited Express to pass.
          en: At Nakagawa the Express leaves first.
          en: Please wait behind the yellow line.

        """,
    }
  })
}

test "show names a train to wait for, and an overtaking that has no one place" with scenarios {
  with_sheets(sample, () => {
    write_file(
      "in/timetable.csv",
      """
        train,type,station,platform,arrive,depart
        1,local,unabara,1,,8:00
        1,,wakaba,1,8:09,
        2,express,unabara,2,,8:02
        2,,wakaba,2,8:06,
        """,
    )
    shown = run_command("show in --train 1").stdout.lines().map(line => copy line)
    expect shown[2..5] == [
      "  first to: none",
      "  overtaken between Unabara and Wakaba by Express 2",
      "  for Wakaba: wait for Express 2 (08:02:00, platform 2)",
    ]
    expect shown.has("  ja: 若葉へは、2番線、8時2分発の急行が先に着きます。")
    expect shown.has("  en: For Wakaba, the 8:02 Express from platform 2 arrives first.")
    expect not shown.any(line => line.contains("as far as"))
  })
}

test "the train that an announcement waits for doesn't count against it" with scenarios {
  with_sheets(sample, () => {
    write_file(
      "in/timetable.csv",
      """
        train,type,station,platform,arrive,depart
        1,express,unabara,1,,8:00
        1,,sakuradai,1,8:02,
        1,,nakagawa,2,8:06,
        2,local,unabara,1,,8:01
        2,,sakuradai,1,8:03,
        2,,nakagawa,1,8:12,
        3,express,unabara,2,,8:04
        3,,nakagawa,2,8:09,
        """,
    )
    shown = run_command("show in --station unabara --train 2").stdout
    expect shown.contains("  first to: Sakuradai\n")
    expect shown.contains("  for Nakagawa: wait for Express 3 (08:04:00, platform 2)\n")
  })
}

test "input that can't be used is refused" with scenarios {
  with_sheets(sample, () => {
    expect run_command("show in --station x") == refusal("there's no station 'x' in stations.csv")
    expect run_command("show in --train x") == refusal("there's no train 'x' in timetable.csv")
    expect run_command("show x") == refusal("\"x/stations.csv\": no such file or folder")
    expect run_command("show in --lead 0").exit_code == 2

    write_file("in/types.csv", "type,ja,en\nlocal,普通,Local\n")
    expect run_command("show in")
      == refusal("timetable.csv, line 10: there's no type 'express' in types.csv")
    write_file("in/types.csv", [0x8b, 0x7d, 0x8d, 0x73])
    expect run_command("show in")
      == refusal("types.csv: it isn't UTF-8, so save it again as CSV UTF-8")
  })
}

test "a reader that goes away ends the tool with 141" with scenarios {
  with_sheets(sample, () => {
    process = start_command("show in")
    process.close_output()
    expect process.wait_for_exit(1m) == 141
  })
}

// Writes a required departure pattern, and then these.
fn write_patterns(others: [Str]) {
  pattern = `departure,required,{platform}番線、{destination}行きです。,Platform {platform} for {destination}.`
  write_file("in/patterns.csv", "topic,priority,ja,en\n{pattern}\n{others.join("\n")}")
}

// Writes the sheets for a line of three stations, with these rows as its timetable.
fn write_short_line(rows: [Text]) {
  write_file(
    "in/stations.csv",
    "station,ja,en,platforms\naoba,青葉,Aoba,1 2\nbessho,別所,Bessho,1 2\nchuo,中央,Chuo,1 2",
  )
  write_file("in/types.csv", "type,ja,en\nlocal,各駅停車,Local\nexpress,急行,Express")
  write_file("in/transfers.csv", "station,from,to,seconds\n,,,30")
  write_patterns([])
  ja = "1 2 番線 行きです 青葉 別所 中央".words().map(phrase => "ja,{phrase},1\n")
  en = "1 2 Platform for Aoba Bessho Chuo".words().map(phrase => "en,{phrase},1\n")
  write_file("in/phrases.csv", "language,phrase,seconds\n{(ja + en).join("")}")
  write_file("in/timetable.csv", "train,type,station,platform,arrive,depart\n{rows.join("\n")}")
}

// Runs a command on a line of four stations, with a pattern for a train that's passed.
fn run_four_stations(command: Str, rows: [Text]) -> CommandResult {
  write_short_line(rows)
  write_file(
    "in/stations.csv",
    """
      station,ja,en,platforms
      aoba,青葉,Aoba,1 2
      bessho,別所,Bessho,1 2
      chuo,中央,Chuo,1 2
      daimon,大門,Daimon,1 2
      """,
  )
  write_file(
    "in/patterns.csv",
    [
      `topic,priority,ja,en`,
      `departure,required,{destination}行きです。,This train is for {destination}.`,
      `passed,1,{at}で{other_type}の通過待ちをいたします。,At {at} this train waits for the {other_type} to pass.`,
    ].join("\n"),
  )
  run_command(command)
}

fn long_gap(train: Int, line: Int, earlier: Str, later: Str) -> CommandResult {
  refusal(
    "timetable.csv, line {line}: train {train} has more than two hours between one time and the "
      + "next, {earlier} and {later}"
  )
}

test "two runs under one number are refused" with scenarios {
  scenarios.run(main, autostart: false, () => {
    expect run_four_stations("write in out", [
      "103,local,aoba,1,,8:10", "103,,bessho,1,8:12,", "103,local,chuo,1,,17:00",
      "103,,daimon,1,17:03,",
    ]) == long_gap(103, line: 4, "08:12:00", "17:00:00")
    expect read_file("out/left-out.csv") is none
  })
}

test "1:00 that's typed for 13:00 is refused, at its own line" with scenarios {
  scenarios.run(main, autostart: false, () => {
    expect run_four_stations("show in", [
      "101,local,aoba,1,,12:58",
      "101,,bessho,1,1:00,1:00:30",
      "101,,chuo,1,{each("1:03", "13:03")},",
    ]) == long_gap(101, line: 3, "12:58:00", "25:00:00")
  })
}

test "a train that stands for over two hours is refused, whichever train is shown" with scenarios {
  scenarios.run(main, autostart: false, () => {
    expect run_four_stations(each("show in --train 101", "show in --station daimon"), [
      "101,local,aoba,1,,8:00", "101,,bessho,1,8:03,",
      "205,express,aoba,2,,9:00", "205,,bessho,2,9:02,11:02:01", "205,,chuo,2,11:05,",
    ]) == long_gap(205, line: 5, "09:02:00", "11:02:01")
  })
}

test "exactly two hours is allowed, and any time before the start or after the end" with scenarios {
  scenarios.run(main, autostart: false, () => {
    expect run_four_stations("show in --station aoba --train 101", [
      "101,local,aoba,1,4:00,8:00", "101,,bessho,1,10:00,12:00", "101,,chuo,pass,,14:00",
      "101,,daimon,1,16:00,23:00",
    ])
      == CommandResult {
        stdout: """
          Aoba 08:00:00, platform 1: Local 101 for Daimon
            stops: Bessho, Daimon
            first to: Bessho, Daimon
            ja: 大門行きです。
            en: This train is for Daimon.

          """,
      }
  })
}

// A local leaves Bessho just as an express leaves Aoba, the station before.
fn show_tied_departures(local_goes_on: [Text], express_ends: Text) -> CommandResult {
  local: List<Text> = ["101,local,aoba,1,,8:00", "101,,bessho,1,8:02,8:02:30"]
  express: List<Text> = ["201,express,aoba,2,,8:02:30", express_ends]
  run_four_stations("show in --station aoba --train 101", local + local_goes_on + express)
}

test "a train isn't passed at a stop that it leaves as the other leaves an earlier one"
    with scenarios {
  scenarios.run(main, autostart: false, () => {
    expect show_tied_departures(["101,,chuo,1,,8:05", "101,,daimon,1,8:08,"], "201,,daimon,2,8:07,")
      == CommandResult {
        stdout: """
          Aoba 08:00:00, platform 1: Local 101 for Daimon
            stops: Bessho, Chuo, Daimon
            first to: Bessho, Chuo
            overtaken between Bessho and Daimon by Express 201
            for Daimon: wait for Express 201 (08:02:30, platform 2)
            ja: 大門行きです。
            en: This train is for Daimon.

          """,
      }
  })
}

test "a tie at one stop doesn't hide an overtaking at the next" with scenarios {
  scenarios.run(main, autostart: false, () => {
    expect show_tied_departures(
      ["101,,chuo,1,8:04,8:07", "101,,daimon,1,8:09,"],
      "201,,daimon,2,8:07:30,",
    )
      == CommandResult {
        stdout: """
          Aoba 08:00:00, platform 1: Local 101 for Daimon
            stops: Bessho, Chuo, Daimon
            first to: Bessho, Chuo
            overtaken at Chuo by Express 201
            for Daimon: wait for Express 201 (08:02:30, platform 2)
            ja: 大門行きです。
            ja: 中央で急行の通過待ちをいたします。
            en: This train is for Daimon.
            en: At Chuo this train waits for the Express to pass.

          """,
      }
  })
}

test "an up train isn't passed at a stop that it reaches as the other reaches a later one"
    with scenarios {
  scenarios.run(main, autostart: false, () => {
    expect run_four_stations("show in --station daimon --train 102", [
      "102,local,daimon,1,,8:00", "102,,chuo,1,8:02,8:06", "102,,bessho,1,8:08,8:09",
      "102,,aoba,1,8:11,", "202,express,daimon,2,,8:02", "202,,aoba,2,8:08,",
    ])
      == CommandResult {
        stdout: """
          Daimon 08:00:00, platform 1: Local 102 for Aoba
            stops: Chuo, Bessho, Aoba
            first to: Chuo, Bessho
            overtaken at Chuo by Express 202
            for Aoba: wait for Express 202 (08:02:00, platform 2)
            ja: 青葉行きです。
            ja: 中央で急行の通過待ちをいたします。
            en: This train is for Aoba.
            en: At Chuo this train waits for the Express to pass.

          """,
      }
  })
}

test "a train may be passed at the moment that it leaves" with scenarios {
  scenarios.run(main, autostart: false, () => {
    expect run_four_stations("show in --station aoba --train 101", [
      "101,local,aoba,1,,8:00", "101,,bessho,1,8:02,8:04", "101,,chuo,1,8:06,8:07",
      "101,,daimon,1,8:09,", "201,express,aoba,2,,8:02", "201,,bessho,pass,,8:04",
      "201,,chuo,pass,,8:05", "201,,daimon,2,8:06,",
    ])
      == CommandResult {
        stdout: """
          Aoba 08:00:00, platform 1: Local 101 for Daimon
            stops: Bessho, Chuo, Daimon
            first to: Bessho, Chuo
            overtaken at Bessho by Express 201
            for Daimon: wait for Express 201 (08:02:00, platform 2)
            ja: 大門行きです。
            ja: 別所で急行の通過待ちをいたします。
            en: This train is for Daimon.
            en: At Bessho this train waits for the Express to pass.

          """,
      }
  })
}
