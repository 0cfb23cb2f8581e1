// The playlists, the two lists and the folder that `write` makes.
import csv
import server/scenarios {
  CommandResult, check_all_or_nothing, check_concurrent, read_file, run_command, write_file,
}
import ../main { with_sheets }
import ./results { cells_of, rows_of, summary }
import ./sheets { Sheets, phrase_in, sample, short_line, train_for }

test "write makes a playlist for every platform" with scenarios {
  with_sheets(sample, () => {
    expect run_command("write in out") == CommandResult { stdout: summary("21 of 21") }
    expect rows_of("out/playlists/unabara/1.csv")[..3] == [
      "start,end,train,language,phrase",
      "07:58:30.000,07:58:30.370,101,ja,1",
      "07:58:30.370,07:58:31.810,101,ja,番線の電車は",
    ]
    expect rows_of("out/playlists/yunosawa/1.csv") == ["start,end,train,language,phrase"]
    expect rows_of("out/to-record.csv").size == 1 and rows_of("out/left-out.csv").size == 1
  })
}

test "sentences that are dropped for time are listed" with scenarios {
  with_sheets(sample, () => {
    expect run_command("write in out --lead 45")
      == CommandResult { stdout: summary("21 of 21", dropped: 10) }
    expect rows_of("out/left-out.csv").size == 11
    expect rows_of("out/left-out.csv")[2]
      == "unabara,1,08:00:00,101,yes,no time,"
        + "黄色い線の内側でお待ちください。,Please wait behind the yellow line."
  })
}

test "a train that there's no time to announce needs attention" with scenarios {
  with_sheets(sample, () => {
    expect run_command("write in out --lead 5")
      == CommandResult { exit_code: 1, stdout: summary("0 of 21") }
    expect rows_of("out/left-out.csv")[1].starts_with("unabara,1,08:00:00,101,no,no time,")
  })
}

// Does as README.md says: fills in the seconds, and adds the rows to phrases.csv.
fn record_all(out: Str) {
  var recorded = csv.Writer.for_programs(',')
  for row in cells_of("{out}/to-record.csv") { recorded.write_row(row[..2] + ["0.1"] + row[3..]) }

  known = read_file("in/phrases.csv") else panic("the sample has phrases")
  write_file("in/phrases.csv", "{known}\n{recorded.take_text()}")
}

test "recording what to-record.csv lists completes the playlists" with scenarios {
  with_sheets(Sheets { ..sample, phrases: [] }, () => {
    expect run_command("write in first")
      == CommandResult { exit_code: 1, stdout: summary("0 of 21", unrecorded: 99) }
    expect rows_of("first/to-record.csv")[1] == "ja,8時,"

    record_all("first")
    expect run_command("write in second") == CommandResult { stdout: summary("21 of 21") }
  })
}

test "a row of to-record.csv can be added to phrases.csv" with scenarios {
  with_sheets(sample.without_recordings(["en,Wakaba"]), () => {
    expect run_command("write in first").stdout == summary("21 of 21", unrecorded: 1)
    record_all("first")
    expect run_command("write in second") == CommandResult { stdout: summary("21 of 21") }
  })
}

type PhraseRow = Int where 0 <= it < 99
type PhraseRows = List<PhraseRow> where it.size <= 3
type ShortLead = Int where 1 <= it <= 60

test "the files account for every train, sentence and phrase" (lost: PhraseRows, lead: ShortLead)
    with scenarios {
  phrases = sample.phrases.map(row => phrase_in(row))
  unrecorded = lost.map(at => phrases[at])
  with_sheets(sample.without_recordings(unrecorded), () => {
    exit_code = run_command("write in out --lead {lead}").exit_code

    // A pause comes before each English sentence, so the gaps count the ones that are played.
    var announced = Set<(Text, Text)>(), sentences_played = 0
    for station in cells_of("in/stations.csv") {
      for platform in station[3].words() {
        cues = cells_of("out/playlists/{station[0]}/{platform}.csv")
        for at, cue in cues {
          phrase = "{cue[3]},{cue[4]}"
          expect phrases.has(phrase) and not unrecorded.has(phrase)
          announced.add((station[0], cue[2]))
          if cue[3] == "en" and cue[0] != cues[at - 1][1] { sentences_played += 1 }
        }
      }
    }

    left_out = cells_of("out/left-out.csv")
    silent = Set.of(left_out.filter(row => row[4] == "no").map(row => (row[0], row[3])))
    expect announced.size + silent.size == 21 and not announced.has_any(silent)
    expect sentences_played + left_out.size
      == run_command("show in --lead {lead}").stdout.count("\n  en: ")

    // These are the sample's two required patterns.
    expect left_out
      .filter(row => row[6].contains("番線の電車は") or row[6].contains("停車駅は"))
      .all(row => row[4] == "no")
    expect Set.of(cells_of("out/to-record.csv").map(row => "{row[0]},{row[1]}"))
      == Set.of(unrecorded)
    expect exit_code == if silent.is_empty() and unrecorded.is_empty() { 0 } else { 1 }
  })
}

test "whatever is listed, recording it is enough" (lost: PhraseRows, words: Text) with scenarios {
  // A brace outside a slot is refused.
  var wording = copy words
  for brace in "\{}\u{ff5b}\u{ff5d}".chars { wording = wording.replace("{brace}", "") }
  wording = "\{here}{wording}\{platform}"
  var pattern = csv.Writer.for_programs(',')
  pattern.write_row(["departure", "required", wording, wording])

  sheets = Sheets { ..sample, patterns: sample.patterns + [pattern.take_text()] }
  with_sheets(sheets.without_recordings(lost.map(at => phrase_in(sample.phrases[at]))), () => {
    _ = run_command("write in first")
    record_all("first")
    expect run_command("write in second") == CommandResult { stdout: summary("21 of 21") }
  })
}

test "write never replaces a folder's files" with scenarios {
  with_sheets(sample, () => {
    expect run_command("write in in") == CommandResult {
      exit_code: 3,
      stderr: "announce: couldn't make the new folder in: it already exists\n",
    }
  })
}

test "a folder that has a file is left as it was" with scenarios {
  with_sheets(short_line([train_for], ["101,local,aoba,1,,8:00", "101,,bessho,1,8:03,"]), () => {
    write_file("out/yesterday.csv", "kept\n")
    expect run_command("write in out") == CommandResult {
      exit_code: 3,
      stderr: "announce: couldn't make the new folder out: it already exists\n",
    }

    expect read_file("out/yesterday.csv") == "kept\n" and read_file("out/left-out.csv") is none
  })
}

test "whatever fails, the folder is whole or isn't there" with scenarios {
  // Each file adds faults to try, so the line is cut down to two stations.
  sheets = Sheets {
    ..sample,
    stations: ["a,海原,Unabara,1 2", "b,中川,Nakagawa,1"],
    transfers: [",,,60"],
    timetable: ["1,local,a,1,,8:00", "1,,b,1,8:02,"],
  }

  with_sheets(sheets, () => check_all_or_nothing("write in out"))
}

test "of two runs at once, just one makes the folder" with scenarios {
  with_sheets(sample, () => check_concurrent("write in out", "write in out --lead 45", busy: [
    "busy",
  ]))
}

test "a short sentence is kept where a more important one doesn't fit" with scenarios {
  patterns: List<Text> = [
    train_for,
    `every_station,1,各駅に止まります。,It stops at every station.`,
    `departure,2,ご注意ください。,Please take care.`,
    `first,3,{stations}へ先に着きます。,It is first to {stations}.`,
  ]
  timetable: List<Text> = [
    "101,local,aoba,1,,8:00",
    "101,,bessho,1,8:03,",
  ]
  phrases: List<Text> = [
    "ja,別所,1",
    "ja,行きです,1",
    "en,This train is for,1",
    "en,Bessho,1",
    "ja,各駅に止まります,10",
    "en,It stops at every station,10",
    "ja,ご注意ください,2",
    "en,Please take care,2",
    "en,It is first to,1",
  ]
  with_sheets(Sheets { ..short_line(patterns, timetable), phrases }, () => {
    expect run_command("write in out --lead 10")
      == CommandResult { exit_code: 1, stdout: summary("1 of 1", dropped: 1, unrecorded: 1) }
    expect rows_of("out/playlists/aoba/1.csv")[1..] == [
      "07:59:50.000,07:59:51.000,101,ja,別所",
      "07:59:51.000,07:59:52.000,101,ja,行きです",
      "07:59:52.500,07:59:54.500,101,ja,ご注意ください",
      "07:59:55.000,07:59:56.000,101,en,This train is for",
      "07:59:56.000,07:59:57.000,101,en,Bessho",
      "07:59:57.500,07:59:59.500,101,en,Please take care",
    ]
    expect rows_of("out/left-out.csv")[1..] == [
      "aoba,1,08:00:00,101,yes,no time,各駅に止まります。,It stops at every station.",
      "aoba,1,08:00:00,101,yes,a phrase isn't recorded,別所へ先に着きます。,It is first to Bessho.",
    ]
    expect rows_of("out/to-record.csv")[1..] == ["ja,へ先に着きます,"]
  })
}
