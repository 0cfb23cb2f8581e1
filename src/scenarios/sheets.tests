// The sheets that the scenarios start from.

// The six sheets, each as its rows below the header.
pub data Sheets {
  stations: List<Text>,
  types: List<Text>,
  transfers: List<Text>,
  patterns: List<Text>,
  phrases: List<Text>,
  timetable: List<Text>,
}

// Returns each sheet's file name and text.
pub fn Sheets.files(self) -> List<(Text, Text)> {
  [
    sheet("stations", "station,ja,en,platforms", @stations),
    sheet("types", "type,ja,en", @types),
    sheet("transfers", "station,from,to,seconds", @transfers),
    sheet("patterns", "topic,priority,ja,en", @patterns),
    sheet("phrases", "language,phrase,seconds", @phrases),
    sheet("timetable", "train,type,station,platform,arrive,depart", @timetable),
  ]
}

fn sheet(name: Str, header: Str, rows: [Text]) -> (Text, Text) {
  ("{name}.csv", "{header}\n{rows.join("\n")}")
}

// Blanks the rows of phrases.csv for phrases such as "en,Wakaba".
pub fn Sheets.without_recordings(self, lost: [Text]) -> Sheets {
  phrases = @phrases.map(row => if lost.has(phrase_in(row)) { copy ",," } else { row })
  Sheets { ..self, phrases }
}

// Returns a row of phrases.csv without its length.
pub fn phrase_in(row: Str) -> Text { row.cut_last(',').0 }

const sample_files = embed "../../sample/"

fn sample_rows(name: Str) -> List<Text> {
  (_, bytes) = sample_files.first_where(file => file.0 == name) else panic("the sample has {name}")
  text = bytes.utf8() else panic("the sample is in UTF-8")
  text.lines()[1..].map(row => copy row)
}

// The line in sample/, which has 21 departures and a recording of every phrase that they need.
pub const sample = Sheets {
  stations: sample_rows("stations.csv"),
  types: sample_rows("types.csv"),
  transfers: sample_rows("transfers.csv"),
  patterns: sample_rows("patterns.csv"),
  phrases: sample_rows("phrases.csv"),
  timetable: sample_rows("timetable.csv"),
}

// Four stations with two platforms each, where any change takes 30 seconds. It has recordings for
// `all_patterns`, and for every name but Daimon's.
pub fn short_line(patterns: [Text], timetable: [Text]) -> Sheets {
  ja = "1,1;2,1;番線,2;青葉,3;別所,3;中央,3;行きです,3.5;黄色い線の内側でお待ちください,9.5;"
    + "各駅停車,2;急行,2;が参ります,2.5;当駅止まりです,4.5;電車が通過します,4.5"
  en = "Platform,3.5;1,1;2,1;for,2;Aoba,3;Bessho,3;Chuo,3;Please wait behind the yellow line,9.5;"
    + "The,0.5;Local,2;Express,2;is arriving,2;This train ends here,4.5;A train is passing,4.5"
  Sheets {
    stations: [
      "aoba,青葉,Aoba,1 2",
      "bessho,別所,Bessho,1 2",
      "chuo,中央,Chuo,1 2",
      "daimon,大門,Daimon,1 2",
    ],
    types: ["local,各駅停車,Local", "express,急行,Express"],
    transfers: [",,,30"],
    patterns,
    phrases: ja.split(';').map(row => "ja,{row}") + en.split(';').map(row => "en,{row}"),
    timetable,
  }
}

// With its pause, this takes 10 seconds in each language.
pub const platform_for: Text = `departure,required,{platform}番線、{destination}行きです。,Platform {platform} for {destination}.`

// So does this.
pub const yellow_line: Text =
  `departure,1,黄色い線の内側でお待ちください。,Please wait behind the yellow line.`

// Those two, and a warning of each kind, which takes 5 seconds in each language.
pub const all_patterns: List<Text> = [
  platform_for,
  yellow_line,
  `approaching,required,{type}が参ります。,The {type} is arriving.`,
  `terminating,required,当駅止まりです。,This train ends here.`,
  `passing,required,電車が通過します。,A train is passing.`,
]

// Two locals, which stand at Bessho for 5 seconds and for no time at all.
pub const brief_stops: List<Text> = [
  "101,local,aoba,1,,8:00", "101,,bessho,1,8:03,8:03:05", "101,,chuo,1,8:06,",
  "103,local,aoba,1,,8:10", "103,,bessho,1,8:13,8:13", "103,,chuo,1,8:16,",
]

// `short_line` has no recording of this one's English.
pub const train_for: Text =
  `departure,required,{destination}行きです。,This train is for {destination}.`
