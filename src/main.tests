// These tests, and those in scenarios/, run the real main on a simulated machine.
import server/scenarios { run_command, start_command, write_file }
import ./scenarios/results { refusal }
import ./scenarios/sheets { Sheets, sample, short_line, train_for }

// Runs a scene with just these sheets, in the folder `in`.
pub fn with_sheets(sheets: Sheets, scene: fn()) {
  scenarios.run(main, autostart: false, () => {
    for (name, text) in sheets.files() { write_file("in/{name}", text) }
    scene()
  })
}

test "a command line that can't be used is refused" with scenarios {
  with_sheets(sample, () => {
    expect run_command("show in --station x") == refusal("there's no station 'x' in stations.csv")
    expect run_command("show in --train x") == refusal("there's no train 'x' in timetable.csv")
    expect run_command("show x") == refusal("\"x/stations.csv\": no such file or folder")
    expect run_command("show in --lead 0").exit_code == 2
  })
}

test "a mistake in a sheet is named with its file and line" with scenarios {
  with_sheets(Sheets { ..sample, types: ["local,普通,Local"] }, () => {
    expect run_command("show in")
      == refusal("timetable.csv, line 10: there's no type 'express' in types.csv")
  })
}

test "every pair of platforms needs a transfer time, even where no train goes" with scenarios {
  sheets = Sheets {
    ..short_line([train_for], ["101,local,aoba,1,,8:00", "101,,bessho,1,8:03,"]),
    transfers: ["aoba,,,30", "bessho,,,30", "chuo,1,2,60", "daimon,,,30"],
  }

  with_sheets(sheets, () => {
    expect run_command("show in --station aoba")
      == refusal("transfers.csv: no row gives the time from platform 1 to 1 at chuo")
  })
}

test "a sheet that isn't UTF-8 is refused" with scenarios {
  with_sheets(sample, () => {
    write_file("in/types.csv", [0x8b, 0x7d, 0x8d, 0x73])  // "急行" in Shift JIS
    expect run_command("show in")
      == refusal("types.csv: it isn't UTF-8, so save it again as CSV UTF-8")
  })
}

test "a reader that goes away ends the tool with 141" with scenarios {
  with_sheets(sample, () => {
    process = start_command("show in")
    process.close_output()
    expect process.wait_for_exit(1m) == 141
  })
}
