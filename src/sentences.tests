import ./briefing { Planner }
import ./fixtures { Drawn, departure, from_trains }
import ./patterns { Slot, Topic, read_patterns }

const trains: List<Str> = [
  "L1: A1 8:00, B1 8:02, C1 8:04-8:08, D1 8:10-8:14, E1 8:16, F1 8:18",
  "X1: A2 8:03, C2 8:06-8:07, E1 8:10",
  "X3: A2 8:07, D 8:12, F2 8:15",
  "L3: A1 24:05:30, B1 24:07",
]

// Returns what one pattern, used for both languages, says of a train's departure from A.
fn said(code: Str, topic: Str, pattern: Str, language: Language = :en) -> List<Text> {
  planner = Planner(from_trains(trains), 90)
  timetable = planner.network.timetable
  hop = departure(timetable, code, "A")
  briefing =
    planner.briefings(hop.from).first_where(each => each.departure == hop) else panic("no briefing")
  patterns =
    read_patterns("topic,priority,ja,en\ndeparture,required,あ,a\n{topic},1,{pattern},{pattern}")
  script(timetable, patterns[1..], briefing).map(sentence => sentence.text(language))
}

test "slots are filled in each language's way" {
  pattern = `{here} {platform} {time} {type} {destination}`
  expect said("L1", "departure", pattern) == ["A 1 8:00 Local F"]
  expect said("L1", "departure", pattern, :ja) == ["青葉 1 8時ちょうど 各駅停車 富士"]
  expect said("L3", "departure", `{time}`) == ["0:05"]
  expect said("L3", "departure", `{time}`, :ja) == ["0時5分"]
  expect said("L1", "departure", `{stops}`) == ["B, C, D, E and F"]
  expect said("X1", "departure", `{stops}`, :ja) == ["千歳、恵那"]
}

test "a train either stops at every station or skips some" {
  expect said("L1", "every_station", "yes") == ["yes"] and said("L1", "skips", "yes") == []
  expect said("X1", "every_station", "yes") == []
    and said("X1", "skips", `{stations}`) == ["B and D"]
}

test "first arrivals, overtakings and tips each have their topics" {
  other = `{other_type} {other_destination} {other_time} {other_platform}`
  expect said("L1", "first", `{stations}`) == ["B, C and D"]
  expect said("L1", "first_as_far_as", `{at}`) == ["D"]
  expect said("L1", "overtaken", `{at} {other_type} {other_destination}`) == ["C Express E"]
  expect said("L1", "passed", `{at} {other_type} {other_destination}`) == ["D Express F"]
  expect said("L1", "connection", "\{stations}: \{at} {other}") == ["E: C Express E 8:07 2"]
  expect said("L1", "wait_for", "\{stations}: {other}") == ["F: Express F 8:07 2"]
}

test "a language may move a slot or repeat it, and its stations stay the same" {
  planner = Planner(from_trains(trains), 90)
  timetable = planner.network.timetable
  briefing = planner.briefings(departure(timetable, "X1", "A").from)[0]
  row = `connection,1,{stations}へは{at}、{at}で,At {at} for {stations}`
  patterns = read_patterns("topic,priority,ja,en\ndeparture,required,あ,a\n{row}")
  sentence = script(timetable, patterns, briefing)[1]
  expect sentence.text(:ja) == "大門へは千歳、千歳で"
  expect sentence.text(:en) == "At C for D"
}

test "first as far as a stop means first at every stop on the way" {
  planner =
    Planner(from_trains(["L1: A1 8:00, B1 8:02, C1 8:09, D1 8:11", "X1: A2 8:01, C2 8:04"]), 90)
  timetable = planner.network.timetable
  briefing = planner.briefings(departure(timetable, "L1", "A").from)[0]
  expect briefing.first.size == 2
  expect facts.about(:first_as_far_as, timetable, briefing)[0].value(timetable, :at)
    == :stations([StationId(1)])
}

test "a fact has every slot that its topic offers" (drawn: Drawn) {
  planner = Planner(drawn.timetable(), 90)
  timetable = planner.network.timetable
  for id: StationId, _ in timetable.line.stations {
    for briefing in timetable.line.platforms_at(id)
        .flat_map(platform => planner.briefings(platform)) {
      for topic in Topic.all {
        for fact in facts.about(topic, timetable, briefing) {
          expect Slot.all.all(
            slot => fact.value(timetable, slot) is not none or not topic.offers(slot)
          )
        }
      }
    }
  }
}
