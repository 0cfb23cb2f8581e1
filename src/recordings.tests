fn from_rows(rows: Str) -> Recordings { read_recordings("language,phrase,seconds\n{rows}") }

fn mistake_in(rows: Str) -> Text {
  _ = from_rows(rows) catch e { return "{e}".trim_prefix("phrases.csv, line ") }
  "no mistake"
}

fn unslotted(words: [Word]) -> List<Piece> {
  words.map(word => Piece { slot: none, words: [word] })
}

test "each language has its own recordings, and marks need none" {
  recordings = from_rows("ja,1,0.4\nen,1,0.625\nen,2,")
  one = Word { text: "1", role: :phrase }
  stop = Word { text: ".", role: :mark }
  expect recordings.clips(:ja, unslotted([one, stop])) == [Clip { word: one, length: 400 }]
  expect recordings.clips(:en, unslotted([one])) == [Clip { word: one, length: 625 }]
  expect recordings.clips(:en, unslotted([one, Word { text: "2", role: :phrase }])) is none
}

test "a length has to be clear and possible" {
  expect mistake_in("en,a,{each("0", "-1", "86400.001")}")
    == "2: a length has to be above 0, and a day at most"
  expect mistake_in("en,a,1\nen,a,2") == "3: an earlier row already gives this phrase's length"
  expect mistake_in("en,a,0.0005").starts_with("2: seconds: ")
  expect mistake_in("fr,a,1").starts_with("2: language: ")
}
