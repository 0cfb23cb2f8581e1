// These tests run the real main on a simulated machine, with the sample line in the folder `in`.
import server/scenarios { CommandResult, run_command, start_command, write_file }

const sample = embed "../sample/"

fn with_sample(scene: fn()) {
  scenarios.run(main, autostart: false, () => {
    for (name, bytes) in sample { write_file("in/{name}", bytes) }
    scene()
  })
}

fn refusal(message: Str) -> CommandResult {
  CommandResult { exit_code: 2, stderr: "announce: {message}\n" }
}

test "show gives the stops, first arrivals, overtakings, tips and script" with scenarios {
  with_sample(() => {
    expect run_command("show in --station unabara --train 101") == CommandResult {
      stdout: """
        Unabara 08:00:00, platform 1: Local 101 for Yunosawa
          stops: Sakuradai, Wakaba, Nakagawa, Matsukaze, Midorino, Takamori, Yunosawa
          first to: Sakuradai, Wakaba, Nakagawa, Matsukaze, Midorino
          overtaken at Nakagawa by Express 201
          overtaken at Midorino by Limited Express 301
          for Takamori, Yunosawa: change at Nakagawa to Express 201 (08:09:30, platform 2)
          ja: 1番線の電車は、8時ちょうど発、各駅停車、湯ノ沢行きです。
          ja: 終点まで各駅に止まります。
          ja: 緑野まで、この電車が先に着きます。
          ja: 高森、湯ノ沢へは、中川で、2番線の急行にお乗り換えください。
          ja: 緑野で、特急の通過待ちをいたします。
          ja: 中川では、急行が先に発車します。
          ja: 黄色い線の内側でお待ちください。
          en: The next train from platform 1 is the 8:00 Local for Yunosawa.
          en: It stops at every station.
          en: This train arrives first as far as Midorino.
          en: For Takamori and Yunosawa, change at Nakagawa to the Express on platform 2.
          en: At Midorino this train waits for the Limited Express to pass.
          en: At Nakagawa the Express leaves first.
          en: Please wait behind the yellow line.

        """,
    }
  })
}

test "input that can't be used is refused" with scenarios {
  with_sample(() => {
    expect run_command("show in --station x") == refusal("there's no station 'x' in stations.csv")
    expect run_command("show in --train x") == refusal("there's no train 'x' in timetable.csv")
    expect run_command("show x") == refusal("\"x/stations.csv\": no such file or folder")
    expect run_command("show in --lead 0").exit_code == 2

    write_file("in/types.csv", "type,ja,en\nlocal,普通,Local\n")
    expect run_command("show in")
      == refusal("timetable.csv, line 10: there's no type 'express' in types.csv")
    write_file("in/types.csv", [0x8b, 0x7d, 0x8d, 0x73])
    expect run_command("show in")
      == refusal("types.csv: it isn't UTF-8, so save it again as CSV UTF-8")
  })
}

test "a reader that goes away ends the tool with 141" with scenarios {
  with_sample(() => {
    process = start_command("show in")
    process.close_output()
    expect process.wait_for_exit(1m) == 141
  })
}
