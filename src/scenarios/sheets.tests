// The sheets that the scenarios start from.

// The six sheets, each as its rows below the header.
pub data Sheets {
  stations: List<Text>,
  types: List<Text>,
  transfers: List<Text>,
  patterns: List<Text>,
  phrases: List<Text>,
  timetable: List<Text>,
}

// Returns each sheet's file name and text.
pub fn Sheets.files(self) -> List<(Text, Text)> {
  [
    sheet("stations", "station,ja,en,platforms", @stations),
    sheet("types", "type,ja,en", @types),
    sheet("transfers", "station,from,to,seconds", @transfers),
    sheet("patterns", "topic,priority,ja,en", @patterns),
    sheet("phrases", "language,phrase,seconds", @phrases),
    sheet("timetable", "train,type,station,platform,arrive,depart", @timetable),
  ]
}

fn sheet(name: Str, header: Str, rows: [Text]) -> (Text, Text) {
  ("{name}.csv", "{header}\n{rows.join("\n")}")
}

// Blanks the rows of phrases.csv for phrases such as "en,Wakaba".
pub fn Sheets.without_recordings(self, lost: [Text]) -> Sheets {
  phrases = @phrases.map(row => if lost.has(phrase_in(row)) { copy ",," } else { row })
  Sheets { ..self, phrases }
}

// Returns a row of phrases.csv without its length.
pub fn phrase_in(row: Str) -> Text { row.cut_last(',').0 }

const sample_files = embed "../../sample/"

fn sample_rows(name: Str) -> List<Text> {
  (_, bytes) = sample_files.first_where(file => file.0 == name) else panic("the sample has {name}")
  text = bytes.utf8() else panic("the sample is in UTF-8")
  text.lines()[1..].map(row => copy row)
}

// The line in sample/, which has 21 departures and a recording of every phrase that they need.
pub const sample = Sheets {
  stations: sample_rows("stations.csv"),
  types: sample_rows("types.csv"),
  transfers: sample_rows("transfers.csv"),
  patterns: sample_rows("patterns.csv"),
  phrases: sample_rows("phrases.csv"),
  timetable: sample_rows("timetable.csv"),
}
