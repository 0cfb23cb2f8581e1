fn from_rows(rows: Str) -> List<Pattern> { read_patterns("topic,priority,ja,en\n{rows}") }

fn mistake_in(rows: Str) -> Text {
  _ = from_rows(rows) catch e { return "{e}".trim_prefix("patterns.csv, line ") }
  "no mistake"
}

test "a pattern is cut into phrases at its slots" {
  pattern = from_rows(`departure,required,次は、{type}です。,"Next, please: the {type}."`)[0]
  expect pattern.parts.ja
    == [:phrase("次は"), :mark("、"), :slot(:kind), :phrase("です"), :mark("。")]
  expect pattern.parts.en == [:phrase("Next, please: the"), :mark(" "), :slot(:kind), :mark(".")]
}

test "a bracket beside a slot needs no recording" {
  pattern = from_rows(`departure,required,「{destination}」行き,({destination}) & more`)[0]
  expect pattern.parts.ja == [:mark("「"), :slot(:destination), :phrase("」行き")]
  expect pattern.parts.en == [:mark("("), :slot(:destination), :phrase(") & more")]
}

test "both languages need the same slots" {
  expect mistake_in(`departure,required,{stops},Hello`)
    == "2: \{stops} has to be in both languages or in neither"
  expect mistake_in(`connection,1,{at},{at} {stations}`)
    == "2: \{stations} has to be in both languages or in neither"
  expect mistake_in("departure,required,はい,.") == "2: a pattern is needed in both ja and en"
}

test "a slot has to be well written, and belong to the topic" {
  expect mistake_in("first,1,{each(`{stops`, `stops}`, "\u{ff5b}stops\u{ff5d}")},x")
    == "2: write a slot as \{name}"
  expect mistake_in(`first,1,{at},{at}`) == "2: the topic first has no slot \{at}"
  expect mistake_in(`passed,1,{other_time},x`) == "2: the topic passed has no slot \{other_time}"
  expect mistake_in(`first,1,{kind},{kind}`) == "2: the topic first has no slot \{kind}"
}

test "a pattern that calls a train first has to say where" {
  expect mistake_in(`first,1,{stops}へ先着,First to {stops}`)
    == "2: a first pattern needs \{stations}, to say where the train is first"
  expect mistake_in(`first_as_far_as,1,{destination}まで先着,First as far as {destination}`)
    == "2: a first_as_far_as pattern needs \{at}, to say where the train is first"
  expect mistake_in(`wait_for,1,{other_type}が先着,The {other_type} arrives first`)
    == "2: a wait_for pattern needs \{stations}, to say where the train is first"
}

test "topics and priorities are checked" {
  expect mistake_in("first,{each("0", "", "yes")},あ,a")
    == "2: the priority has to be 'required' or a number from 1"
  expect mistake_in("frist,1,あ,a").starts_with("2: topic: must be one of the allowed values (")
  expect mistake_in("departure,1,あ,a") == "patterns.csv: one departure pattern has to be required"
}

test "a warning's patterns have to be required" {
  expect mistake_in("{each("approaching", "terminating", "passing")},1,あ,a")
    == "2: a warning is played whole, so its priority has to be 'required'"
}

test "only an approaching train's warning has a time and stops" {
  topic = each("approaching", "terminating", "passing")
  label = each(Slot.all).label()
  is_offered = ["here", "platform", "type", "destination"].has(label)
    or (topic == "approaching" and ["time", "stops"].has(label))
  expect mistake_in("{topic},required,\{{label}},\{{label}}\ndeparture,required,あ,a")
    == if is_offered { "no mistake" } else { "2: the topic {topic} has no slot \{{label}}" }
}

test "damaged patterns are refused without a crash" (ja: Text, en: Text) {
  _ = mistake_in("connection,1,\{at}{ja},{en}")
}

const fragments: List<Str> = [
  `{here}`,
  `{type}`,
  "行き",
  "for",
  "&",
  " ",
  "\u{3000}",
  "\u{200b}",
  "、",
  "。",
  ",",
  ".",
  ":",
  "：",
  "-",
  "—",
  "…",
  "(",
  ")",
  "（",
  "）",
  "[",
  "]",
  "「",
  "」",
  "【",
  "】",
  "'",
  "\"",
  "“",
  "”",
]

type Fragment = Int where 0 <= it < 31

test "the phrases are the text that has something to say" (drawn: List<Fragment>) {
  pattern = "\{here}{drawn.map(at => fragments[at]).join("")}"
  var written = ""
  for part in read_parts(Origin { file: "", line: 0 }, :departure, pattern) {
    match part {
      :phrase(text) | :mark(text) => {
        expect (part is :phrase(_)) == ["行き", "for", "&"].any(word => text.contains(word))
        written.add(text)
      }
      :slot(slot) => written.add("\{{slot.label()}}")
    }
  }

  expect written == pattern
}
