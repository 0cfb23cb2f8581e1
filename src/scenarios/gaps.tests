// Trains with a long gap between one time and the next.
import server/scenarios { CommandResult, read_file, run_command }
import ../main { with_sheets }
import ./results { refusal }
import ./sheets { short_line, train_for }

fn long_gap(train: Int, line: Int, earlier: Str, later: Str) -> CommandResult {
  refusal(
    "timetable.csv, line {line}: train {train} has more than two hours between one time and the "
      + "next, {earlier} and {later}"
  )
}

test "two runs under one number are refused" with scenarios {
  timetable: List<Text> = [
    "103,local,aoba,1,,8:10", "103,,bessho,1,8:12,", "103,local,chuo,1,,17:00",
    "103,,daimon,1,17:03,",
  ]
  with_sheets(short_line([train_for], timetable), () => {
    expect run_command("write in out") == long_gap(103, line: 4, "08:12:00", "17:00:00")
    expect read_file("out/left-out.csv") is none
  })
}

test "1:00 that's typed for 13:00 is refused, at its own line" with scenarios {
  timetable: List<Text> = [
    "101,local,aoba,1,,12:58",
    "101,,bessho,1,1:00,1:00:30",
    "101,,chuo,1,{each("1:03", "13:03")},",
  ]
  with_sheets(short_line([train_for], timetable), () => {
    expect run_command("show in") == long_gap(101, line: 3, "12:58:00", "25:00:00")
  })
}

test "a train that stands for over two hours is refused, whichever train is shown" with scenarios {
  timetable: List<Text> = [
    "101,local,aoba,1,,8:00", "101,,bessho,1,8:03,",
    "205,express,aoba,2,,9:00", "205,,bessho,2,9:02,11:02:01", "205,,chuo,2,11:05,",
  ]
  with_sheets(short_line([train_for], timetable), () => {
    expect run_command(each("show in --train 101", "show in --station daimon"))
      == long_gap(205, line: 5, "09:02:00", "11:02:01")
  })
}

test "exactly two hours is allowed, and any time before the start or after the end" with scenarios {
  timetable: List<Text> = [
    "101,local,aoba,1,4:00,8:00", "101,,bessho,1,10:00,12:00", "101,,chuo,pass,,14:00",
    "101,,daimon,1,16:00,23:00",
  ]
  with_sheets(short_line([train_for], timetable), () => {
    expect run_command("show in --station aoba --train 101") == CommandResult {
      stdout: """
        Aoba 08:00:00, platform 1: Local 101 for Daimon
          stops: Bessho, Daimon
          first to: Bessho, Daimon
          ja: 大門行きです。
          en: This train is for Daimon.

        """,
    }
  })
}
