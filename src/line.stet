// The railway line: its stations in order, and their platforms.
import csv
import unicode
import ./language { Bilingual }
import ./sheet { Origin }

// Stations are numbered along the line, so comparing two ids says which comes first.
pub type StationId = index of Line.stations

pub data Station { code: Text, name: Bilingual<Text>, platforms: List<Text> }
pub data Line { stations: List<Station> }

// `position` is the platform's place in its station's list, and not the number on its sign.
pub data Platform { station: StationId, position: Size }

pub fn Line.find_station(self, code: Str) -> StationId? {
  StationId.at(@stations, try @stations.find_where(station => station.code == code))
}

// Looks up a station that a row names.
pub fn Line.station_in(self, origin: Origin, code: Str) -> StationId {
  @find_station(code) else fail origin.mistake("there's no station '{code}' in stations.csv")
}

// Looks up a platform that a row names.
pub fn Line.platform_in(self, origin: Origin, station: StationId, label: Str) -> Platform {
  position = @stations[station].platforms.find_where(each => each == label)
    else fail origin.mistake("{@stations[station].code} has no platform '{label}' in stations.csv")
  Platform { station, position }
}

pub fn Line.platforms_at(self, station: StationId) -> List<Platform> {
  List.filled_by(@stations[station].platforms.size, position => Platform { station, position })
}

pub fn Line.label(self, platform: Platform) -> Str {
  @stations[platform.station].platforms[platform.position]
}

data StationRow { station: Text, ja: Text, en: Text, platforms: Text }
StationRow is csv.Csv

// Station codes and platform labels become the names of folders and files.
fn is_code(text: Str) -> Bool {
  not text.is_empty()
    and text.chars.all(c => unicode.is_letter(c) or unicode.is_digit(c) or c is '-' | '_')
}

pub fn read_stations(text: Str) -> Line {
  var line = Line { stations: [] }
  for (origin, row) in sheet.rows<StationRow>("stations.csv", text) {
    platforms = unicode.words(row.platforms).map(label => copy label)
    for code in [row.station] + platforms {
      if not is_code(code) {
        fail origin.mistake("'{code}' has to be made of letters, digits, - and _")
      }
    }

    if line.find_station(row.station) is not none {
      fail origin.mistake("station {row.station} is listed twice")
    }

    if platforms.has("pass") {
      fail origin.mistake("'pass' is kept for trains that don't stop")
    }

    if platforms.is_empty() {
      fail origin.mistake("station {row.station} has no platforms")
    }

    if Set.of(platforms).size < platforms.size { fail origin.mistake("a platform is listed twice") }
    line.stations.push(Station {
      code: row.station,
      name: read_name(origin, row.ja, row.en),
      platforms,
    })
  }

  line
}

pub fn read_name(origin: Origin, ja: Str, en: Str) -> Bilingual<Text> {
  name = Bilingual<Text> { ja: unicode.trim(ja), en: unicode.trim(en) }
  if name.ja.is_empty() or name.en.is_empty() {
    fail origin.mistake("a name is needed in both ja and en")
  }

  name
}
