import ./fixtures { Drawn, Few, from_trains }
import ./holds { Hold }
import ./patterns { read_patterns }
import ./recordings { read_recordings }
import ./clock

const pattern_sheet = "topic,priority,ja,en\n"
  + `departure,required,{destination}行き。,For {destination}.`
  + "\n"
  + `departure,2,ご注意。,Take care.`
  + "\n"
  + `departure,1,{stops}。,{stops}.`
  + "\n"
  + `connection,3,{at}、{stations}。,{stations} by {at}.`

// Every phrase takes a second, unless it's left unrecorded.
fn recorded_but(unrecorded: Str) -> Recordings {
  var rows = "language,phrase,seconds\n"
  for phrase in "青葉 別所 千歳 大門 恵那 富士 行き ご注意".split(' ') {
    if phrase != unrecorded { rows.add("ja,{phrase},1\n") }
  }

  for phrase in "A,B,C,D,E,F,For,and,by,Take care".split(',') {
    if phrase != unrecorded { rows.add("en,{phrase},1\n") }
  }

  read_recordings(rows)
}

// Returns the announcement of a train from A at 8:00, which has this many seconds for it.
fn with_gap(
  seconds: Int,
  unrecorded: Str = "",
  held: [Hold] = [],
  melody: MelodyLength? = none,
) -> Announcement {
  before = clock.format(8 * 3600 - seconds)
  timetable = from_trains(["L1: A1 8:00, B1 8:02, C1 8:04", "L3: A1 {before}, B1 8:01"])
  platform = Platform { station: StationId(0), position: 0 }
  for_platform(
    Planner(timetable, 90),
    read_patterns(pattern_sheet),
    recorded_but(unrecorded),
    platform,
    Holds(held),
    melody,
  ).first_where(each => Int(each.departure.train) == 0) else panic("L1 leaves from here")
}

fn heard(announcement: Announcement) -> Text {
  (announcement.cues.ja + announcement.cues.en).map(cue => cue.word.text).join(" ")
}

fn reasons(announcement: Announcement) -> List<Reason> {
  announcement.omissions.map(each => each.reason)
}

test "phrases follow one another from the lead time, with a pause after each sentence" {
  announcement = with_gap(600)
  expect heard(announcement) == "千歳 行き ご注意 別所 千歳 For C Take care B and C"
  start = (8 * 3600 - 90) * 1000
  expect (announcement.cues.ja + announcement.cues.en).map(cue => cue.start - start)
    == [0, 1000, 2500, 4000, 5000, 6500, 7500, 9000, 10500, 11500, 12500]
}

test "a sentence that would overlap a hold waits whole, and the rest follow it" {
  start = (8 * 3600 - 90) * 1000
  held: List<Hold> = [
    Hold { from: start + 4000, until: start + 10_000 },  // The second sentence's pause touches it.
    Hold { from: start + 14_999, until: start + 20_000 },  // Only the fourth's pause runs into it.
  ]
  announcement = with_gap(600, held: held)
  expect heard(announcement) == heard(with_gap(600))
  expect (announcement.cues.ja + announcement.cues.en).map(cue => cue.start - start)
    == [0, 1000, 2500, 10000, 11000, 20000, 21000, 22500, 24000, 25000, 26000]
}

test "a train is silent if a hold leaves no time for its required sentences" {
  leaves = 8 * 3600 * 1000
  expect heard(with_gap(600, held: [Hold { from: 0, until: leaves - 5000 }])) == "千歳 行き For C"
  expect reasons(with_gap(600, held: [Hold { from: 0, until: leaves - 4999 }]))
    == [:no_time, :train_silent, :train_silent]
}

test "a short gap after the previous train drops sentences from both languages" {
  expect reasons(with_gap(14)) == []
  expect heard(with_gap(13)) == "千歳 行き 別所 千歳 For C B and C"
  expect reasons(with_gap(13)) == [:no_time]
  expect heard(with_gap(5)) == "千歳 行き For C"
  expect with_gap(5).cues.ja[0].start == (8 * 3600 - 5) * 1000
}

test "a train is silent if its required sentences don't fit" {
  expect with_gap(4).is_silent() and heard(with_gap(4)) == ""
  expect reasons(with_gap(4)) == [:no_time, :train_silent, :train_silent]
}

test "a phrase that's missing in one language takes its sentence out of both" {
  expect heard(with_gap(600, unrecorded: "B")) == "千歳 行き ご注意 For C Take care"
  expect reasons(with_gap(600, unrecorded: "B")) == [:unrecorded]
  expect heard(with_gap(600, unrecorded: "行き")) == ""
  expect reasons(with_gap(600, unrecorded: "行き")) == [:unrecorded, :train_silent, :train_silent]
}

const eight = 8 * 3600 * 1000

test "a melody ends as the train leaves, and optional sentences make room for it" {
  expect with_gap(24, melody: 10)
    == Announcement { ..with_gap(24), melody: Melody { start: eight - 10_000, end: eight } }
  expect heard(with_gap(24, melody: 11)) == "千歳 行き 別所 千歳 For C B and C"
  expect reasons(with_gap(24, melody: 11)) == [:no_time]
  expect heard(with_gap(24, melody: 19)) == "千歳 行き For C"
  expect with_gap(24, melody: 19).melody == Melody { start: eight - 19_000, end: eight }
}

test "a melody never costs a required sentence" {
  expect with_gap(24, melody: each(20, 24, 25, Int.max_value())) == with_gap(24)
}

test "a train that isn't announced gets no melody" {
  expect with_gap(4, melody: 1) == with_gap(4)
  expect with_gap(600, unrecorded: "行き", melody: 1) == with_gap(600, unrecorded: "行き")
}

test "a melody may touch a hold, but isn't played if it would overlap one" {
  touching: List<Hold> = [
    Hold { from: eight - 12_000, until: eight - 10_000 },
    Hold { from: eight, until: eight + 5000 },
  ]
  expect with_gap(20, held: touching, melody: 10).melody is not none

  (from, until) = each((12_000, 9999), (6000, 4000), (1, 0), (11_000, 0))
  held: List<Hold> = [Hold { from: eight - from, until: eight - until }]
  expect with_gap(20, held: held, melody: 10) == with_gap(20, held: held)
}

test "the waits for holds count against a melody" {
  expect with_gap(600, held: [Hold { from: 0, until: eight - 15_000 }], melody: 10).melody
    is not none
  held: List<Hold> = [Hold { from: 0, until: eight - 14_999 }]
  expect with_gap(600, held: held, melody: 10) == with_gap(600, held: held)
}

test "no announcement begins before the day's service" {
  planner = Planner(from_trains(["L1: A1 3:00:30, B1 3:02"]), 90)
  platform = Platform { station: StationId(0), position: 0 }
  playlist =
    for_platform(planner, read_patterns(pattern_sheet), recorded_but(""), platform, Holds([]), none)
  expect playlist[0].cues.ja[0].start == 3 * 3600 * 1000
}

test "a listener hears one phrase at a time, and the same stations twice" (
  drawn: Drawn,
  lead: Few,
  unrecorded: Few,
) {
  planner = Planner(drawn.timetable(), [6, 15, 90, 9999][lead])
  timetable = planner.network.timetable
  recordings = recorded_but(["", "大門", "C", "and"][unrecorded])
  var announced = 0
  for id: StationId, _ in timetable.line.stations {
    for platform in timetable.line.platforms_at(id) {
      var free_from = 0
      for announcement in for_platform(
        planner,
        read_patterns(pattern_sheet),
        recordings,
        platform,
        Holds([]),
        none,
      ) {
        announced += 1
        for cue in announcement.cues.ja + announcement.cues.en {
          expect free_from <= cue.start and cue.end == cue.start + 1000
          free_from = cue.end
        }

        expect free_from <= announcement.departure.depart * 1000
        free_from = announcement.departure.depart * 1000

        in_japanese = timetable.line.stations.map(
          station => announcement.cues.ja.count(cue => cue.word.text == station.name.ja)
        )
        in_english = timetable.line.stations.map(
          station => announcement.cues.en.count(cue => cue.word.text == station.name.en)
        )
        expect in_japanese == in_english
      }
    }
  }

  expect announced == timetable.trains.sum(train => train.hops.size)
}
