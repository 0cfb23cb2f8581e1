// Loads the staff's sheets from their folder.
import io
import ./clashes { check_platforms, has_clash }
import ./line { read_stations }
import ./patterns { Pattern, read_patterns }
import ./recordings { Recordings, read_recordings }
import ./sheet { Mistake }
import ./timetable { Timetable, are_runs, has_no_long_gap }
import ./timetable_sheets { check_passes, has_every_pass, read_kinds, read_timetable }
import ./transfers { read_transfers }

fn read_sheet(folder: Path, file: Str) -> Text {
  // Excel in Japan saves plain "CSV" as Shift JIS.
  io.read_text("{folder}/{file}") catch io.Error { reason: :not_utf8, .. } {
    fail Mistake { file, line: none, message: "it isn't UTF-8, so save it again as CSV UTF-8" }
  }
}

pub fn load_timetable(folder: Path) -> Timetable {
  claim if succeeds { are_runs(result) and not has_clash(result) }
  claim if succeeds {
    every train in result.trains { has_no_long_gap(train) }
  }

  line = read_stations(read_sheet(folder, "stations.csv"))
  transfers = read_transfers(read_sheet(folder, "transfers.csv"), line)
  kinds = read_kinds(read_sheet(folder, "types.csv"))
  timetable = read_timetable(read_sheet(folder, "timetable.csv"), line, transfers, kinds)
  check_platforms(timetable)
  timetable
}

pub fn load_patterns(folder: Path, timetable: Timetable) -> List<Pattern> {
  claim if succeeds and result.any(pattern => pattern.topic is :passing) {
    has_every_pass(timetable)
  }

  patterns = read_patterns(read_sheet(folder, "patterns.csv"))
  if patterns.any(pattern => pattern.topic is :passing) { check_passes(timetable) }
  patterns
}

pub fn load_recordings(folder: Path) -> Recordings {
  read_recordings(read_sheet(folder, "phrases.csv"))
}
