import cli
import file_trees
import io
import system
import ./briefing { Briefing, Lead, Planner }
import ./clashes { has_clash }
import ./clock { Time }
import ./inputs
import ./line { StationId }
import ./outputs
import ./patterns { Pattern, has_required_departure }
import ./playlist { MelodyLength, WarningPlan }
import ./recordings { Recordings }
import ./report
import ./shortfall { Shortfall }
import ./summary { Summary }
import ./timetable { TrainId, are_runs, has_no_long_gap }
import ./warnings { Notice }

// Writes platform announcements from the CSV sheets in a folder.
data Options {
  lead: Lead = 90,        // begin each announcement this long before its train leaves
  warn: Notice = 30,      // begin each warning this long before its train gets there
  melody: MelodyLength?,  // play a melody of this length before each train leaves
  command: Command,
}

type Command =
  | write(sheets: cli.File, out: cli.File)  // write the playlists to a new folder
  | show(sheets: cli.File, Filter)  // print what is worked out for each departure and warning

data Filter {
  station: Text?,  // only this station's departures and warnings
  train: Text?,    // only this train's departures and warnings
}

Options is cli.Cli {
  lead as "--lead SECONDS",
  warn as "--warn SECONDS",
  melody as "--melody SECONDS",
  command as "COMMAND"
}

Filter is cli.Cli { station as "--station CODE", train as "--train CODE" }

// The ways that a run can fail. Each one holds the message for the user.
type Failure = bad_input(Text) | write_failed(Text)

// The shortfall has every silent train, missing warning and unrecorded phrase of the playlists made
// so far.
spec fn reports_all(shortfall: Shortfall, recordings: Recordings) -> Bool {
  (every playlist.for_platform(_, _, _, _, _, _) returned announcements {
    every each in announcements {
      shortfall.reports(recordings, each.script, is_heard: not each.is_silent())
    }
  })
    and every playlist.time_warnings(_, _) returned made {
      every each in made.warnings {
        shortfall.reports(recordings, each.warning.script, is_heard: each.outcome is :given(_, _))
      }
    }
}

// The first `count` platforms of a station have had their playlists made.
spec fn has_playlists(station: Int, count: Int) -> Bool {
  every position in 0..count {
    any playlist.for_platform(_, _, _, platform, _, _) returned _ {
      Int(platform.station) == station and platform.position == position
    }
  }
}

// Writes every platform's playlist, and the two lists of what they lack. It counts the playlists in
// `summary`.
fn add_sheets(
  edit tree: file_trees.TreeWriter,
  edit summary: Summary,
  planner: Planner,
  patterns: [Pattern],
  recordings: Recordings,
  notice: Notice,
  melody: MelodyLength?,
) -> Shortfall {
  proved require are_runs(planner.network.timetable)
  proved require has_required_departure(patterns)
  proved require not has_clash(planner.network.timetable)
  proved require every train in planner.network.timetable.trains { has_no_long_gap(train) }

  claim if succeeds {
    every at, station in planner.network.timetable.line.stations {
      has_playlists(at, station.platforms.size)
    }
  }

  claim if succeeds { reports_all(result, recordings) }

  // Sentences that are only dropped for time are listed too.
  claim after playlist.for_platform(_, _, _, _, _, _) returned made {
    Shortfall.add_announcements(announcements: made) called
  }

  // A platform's announcements give way to just the warnings that are due there.
  claim before playlist.for_platform(_, _, _, platform, holds, _) {
    last warnings.due_at(_, _, _, warned_at) returned due
      and last playlist.time_warnings(given, _) returned made
      and warned_at == platform
      and given == due
      and holds == made.holds
  }

  claim after playlist.time_warnings(_, _) returned made {
    Shortfall.add_warnings(warnings: made.warnings) called
  }

  timetable = planner.network.timetable
  var shortfall = Shortfall()
  for id: StationId, station in timetable.line.stations {
    invariant reports_all(shortfall, recordings)

    for done, platform in timetable.line.platforms_at(id) {
      invariant reports_all(shortfall, recordings) and has_playlists(Int(id), done)

      due = warnings.due_at(timetable, patterns, notice, platform)
      WarningPlan { warnings: timed, holds } = playlist.time_warnings(due, recordings)
      announcements = playlist.for_platform(planner, patterns, recordings, platform, holds, melody)
      proof playlist.holds_are_respected(recordings, timed, holds, announcements)
      shortfall.add_announcements(timetable, recordings, announcements)
      shortfall.add_warnings(timetable, recordings, timed)
      summary.add(timed, announcements)
      name = "playlists/{station.code}/{timetable.line.label(platform)}.csv"
      tree.add_file(name, fill: add => add(outputs.playlist_sheet(timetable, timed, announcements)))
    }
  }

  tree.add_file("to-record.csv", fill: add => add(shortfall.to_record_sheet()))
  tree.add_file("left-out.csv", fill: add => add(shortfall.take_left_out_sheet()))
  shortfall
}

// The folder has to be new, and appears whole or not at all, so that it never mixes the playlists
// of two timetables.
fn write(sheets: Path, out: Path, lead: Lead, notice: Notice, melody: MelodyLength?) -> u8 {
  claim if succeeds {
    last add_sheets returned shortfall and result == if shortfall.needs_attention() { 1 } else { 0 }
  }

  timetable = inputs.load_timetable(sheets) catch e { fail Failure.bad_input("{e}") }
  patterns = inputs.load_patterns(sheets, timetable) catch e { fail Failure.bad_input("{e}") }
  recordings = inputs.load_recordings(sheets) catch e { fail Failure.bad_input("{e}") }
  planner = Planner(timetable, lead)

  var shortfall = Shortfall(), summary = Summary(patterns, melody)
  options = system.TreeOptions {
    max_total_bytes: Size.largest(),
    mode: 0o666,
    allow_empty_target: true,
  }

  file_trees.save_tree_with(out, options, (edit tree) => {
    shortfall = add_sheets(edit tree, edit summary, planner, patterns, recordings, notice, melody)
  }) catch e {
    fail Failure.write_failed("couldn't make the new folder {out}: {e}")
  }

  counts = summary.text(shortfall.unrecorded_phrases())
  io.with_stdout(print => print("{counts}\n")) catch e {
    fail Failure.write_failed("the folder was written, but not its summary: {e}")
  }

  if shortfall.needs_attention() { 1 } else { 0 }
}

// Returns what `show` prints of a station: by time, then by platform, and then with warnings first.
fn describe_station(
  planner: Planner,
  patterns: [Pattern],
  notice: Notice,
  station: StationId,
  train: TrainId?,
) -> List<Text> {
  proved require are_runs(planner.network.timetable)

  timetable = planner.network.timetable
  var entries = List<(Time, Text)>()
  for platform in timetable.line.platforms_at(station) {
    for warning in warnings.due_at(timetable, patterns, notice, platform) {
      if train is some(id) and id != warning.stay.train { continue }
      entries.push((warning.stay.arrive, report.describe_warning(timetable, warning)))
    }

    for briefing in planner.briefings(platform) {
      if train is some(id) and id != briefing.departure.train { continue }
      entries.push((briefing.departure.depart, report.describe(timetable, patterns, briefing)))
    }
  }

  entries.sort_by(entry => entry.0)
  entries.map(entry => entry.1)
}

fn show(sheets: Path, filter: Filter, lead: Lead, notice: Notice) {
  planner = Planner(inputs.load_timetable(sheets), lead) catch e { fail Failure.bad_input("{e}") }
  timetable = planner.network.timetable
  patterns = inputs.load_patterns(sheets, timetable) catch e { fail Failure.bad_input("{e}") }
  if filter.station is some(code) and timetable.line.find_station(code) is none {
    fail Failure.bad_input("there's no station '{code}' in stations.csv")
  }

  train = filter.train.map(code => {
    at = timetable.trains.find_where(each => each.code == code)
      else fail Failure.bad_input("there's no train '{code}' in timetable.csv")
    TrainId.at(timetable.trains, at)
  })

  io.with_stdout(print => {
    for id: StationId, station in timetable.line.stations {
      if filter.station is some(code) and code != station.code { continue }
      for text in describe_station(planner, patterns, notice, id, train) { print(text) }
    }
  }) catch e {
    fail Failure.write_failed("the output is incomplete: {e}")
  }
}

// Prints the message on standard error, with any control characters escaped, and returns the code.
fn report_error(exit_code: u8, message: Str) -> u8 {
  io.report(exit_code, "announce: {system.unquoted_line(message)}")
}

fn run(options: Options) -> u8 {
  match options.command {
    :write(sheets, out) =>
      write(sheets.path(), out.path(), options.lead, options.warn, options.melody)
    :show(sheets, filter) => {
      show(sheets.path(), filter, options.lead, options.warn)
      0
    }
  }
}

fn main() -> u8 {
  options = cli.read<Options>("announce") catch e { return cli.report(e) }
  run(options) catch failure {
    match failure {
      :bad_input(message) => report_error(2, message)
      :write_failed(message) => report_error(3, message)
    }
  }
}
