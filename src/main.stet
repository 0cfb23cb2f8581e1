import cli
import io
import system
import ./briefing { Briefing, Lead, Planner }
import ./inputs
import ./line { StationId }
import ./report

// Writes platform announcements from the CSV sheets in a folder.
data Options {
  lead: Lead = 90,  // begin each announcement this long before its train leaves
  command: Command,
}

type Command =
  | show(sheets: cli.File, Filter)  // print what is worked out for each departure

data Filter {
  station: Text?,  // only departures from this station
  train: Text?,    // only this train's departures
}

Options is cli.Cli { lead as "--lead SECONDS", command as "COMMAND" }
Filter is cli.Cli { station as "--station CODE", train as "--train CODE" }

// The ways that a run can fail. Each one holds the message for the user.
type Failure = bad_input(Text) | write_failed(Text)

fn show(sheets: Path, filter: Filter, lead: Lead) {
  planner = Planner(inputs.load_timetable(sheets), lead) catch e { fail Failure.bad_input("{e}") }
  patterns = inputs.load_patterns(sheets) catch e { fail Failure.bad_input("{e}") }
  timetable = planner.network.timetable
  if filter.station is some(code) and timetable.line.find_station(code) is none {
    fail Failure.bad_input("there's no station '{code}' in stations.csv")
  }

  if filter.train is some(code) and not timetable.trains.any(train => train.code == code) {
    fail Failure.bad_input("there's no train '{code}' in timetable.csv")
  }

  io.with_stdout(print => {
    for id: StationId, station in timetable.line.stations {
      if filter.station is some(code) and code != station.code { continue }
      briefings = timetable.line.platforms_at(id).flat_map(platform => planner.briefings(platform))
      for briefing in briefings.sorted_by(each => each.departure.depart) {
        if filter.train is some(code) and code != timetable.trains[briefing.departure.train].code {
          continue
        }

        print(report.describe(timetable, patterns, briefing))
      }
    }
  }) catch e {
    fail Failure.write_failed("the output is incomplete: {e}")
  }
}

// Prints the message on standard error, with any control characters escaped, and returns the code.
fn report_error(exit_code: u8, message: Str) -> u8 {
  io.report(exit_code, "announce: {system.unquoted_line(message)}")
}

fn run(options: Options) -> u8 {
  match options.command {
    :show(sheets, filter) => show(sheets.path(), filter, options.lead)
  }

  0
}

fn main() -> u8 {
  options = cli.read<Options>("announce") catch e { return cli.report(e) }
  run(options) catch failure {
    match failure {
      :bad_input(message) => report_error(2, message)
      :write_failed(message) => report_error(3, message)
    }
  }
}
