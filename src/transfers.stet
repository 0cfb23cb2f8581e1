// The time that a passenger needs to change trains, for each pair of platforms at a station.
import csv
import ./line { Line, Platform, StationId }
import ./sheet { Mistake, Origin }

// By the platform of arrival, and then the platform of departure.
pub data Transfers { seconds: Map<(Platform, Platform), Size> }

// The changes that a row of the sheet covers.
type Scope = whole_line | station(StationId) | between(Platform, Platform)

data TransferRow { station: Text?, from: Text?, to: Text?, seconds: Size }
TransferRow is csv.Csv

fn TransferRow.scope(self, origin: Origin, line: Line) -> Scope {
  match (@station, @from, @to) {
    (none, none, none) => :whole_line
    (some(code), none, none) => :station(line.station_in(origin, code))
    (some(code), some(from), some(to)) => {
      station = line.station_in(origin, code)
      :between(line.platform_in(origin, station, from), line.platform_in(origin, station, to))
    }
    else => fail origin.mistake("give a station and both platforms, a station alone, or neither")
  }
}

// The narrowest row applies. A walk between two platforms is taken to be as long both ways, unless
// each way has a row, so that a slow bridge never falls back on a short default.
fn required_seconds(given: Map<Scope, Size>, from: Platform, to: Platform) -> Size? {
  given.get(:between(from, to))
    else given.get(:between(to, from))
    else given.get(:station(from.station))
    else given.get(:whole_line)
}

// Every pair has to have a time. Without one, a change could be neither announced nor ruled out.
pub fn read_transfers(text: Str, line: Line) -> Transfers {
  var given = Map<Scope, Size>()
  for (origin, row) in sheet.rows<TransferRow>("transfers.csv", text) {
    scope = row.scope(origin, line)
    if given.has(scope) {
      fail origin.mistake("an earlier row already gives this time")
    }

    given[scope] = row.seconds
  }

  var seconds = Map<(Platform, Platform), Size>()
  for id: StationId, station in line.stations {
    for from in line.platforms_at(id) {
      for to in line.platforms_at(id) {
        seconds[(from, to)] = required_seconds(given, from, to) else {
          pair = "from platform {line.label(from)} to {line.label(to)} at {station.code}"
          fail Mistake {
            file: "transfers.csv",
            line: none,
            message: "no row gives the time {pair}",
          }
        }
      }
    }
  }

  Transfers { seconds }
}
