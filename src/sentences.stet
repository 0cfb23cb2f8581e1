// Fills the patterns in. Both languages are made from one fact, and stay together from then on.
import ./briefing { Briefing }
import ./clock { Time }
import ./facts { Fact, Value }
import ./language { Bilingual, Language }
import ./line { StationId }
import ./patterns { Part, Pattern, Priority }
import ./timetable { Timetable }

// A mark is only written. The others are spoken, each from one recording.
pub type Role = mark | phrase | station(StationId)
pub data Word { text: Text, role: Role }

pub spec fn names(words: [Word], station: StationId) -> Bool {
  any word in words { word.role == :station(station) }
}

pub type Sentence { pub readonly priority: Priority, pub readonly words: Bilingual<List<Word>> }
  claim every station: StationId { names(@words.ja, station) == names(@words.en, station) }

pub fn Sentence.text(self, language: Language) -> Text {
  @words.get(language).map(word => word.text).join("")
}

fn phrase(text: Str) -> Word { Word { text, role: :phrase } }
fn mark(text: Str) -> Word { Word { text, role: :mark } }

// The hour and the minute are recorded apart. In English, ":05" is said "oh five".
fn time_words(time: Time, language: Language) -> List<Word> {
  hour = time / 3600 % 24
  minute = time / 60 % 60
  match language {
    :ja => [phrase("{hour}時"), phrase(if minute == 0 { "ちょうど" } else { "{minute}分" })]
    :en => [phrase("{hour}"), phrase(":{minute.zero_pad(2)}")]
  }
}

fn separator(language: Language, is_last: Bool) -> List<Word> {
  match language {
    :ja => [mark("、")]
    :en => if is_last { [mark(" "), phrase("and"), mark(" ")] } else { [mark(", ")] }
  }
}

fn station_words(timetable: Timetable, stations: [StationId], language: Language) -> List<Word> {
  claim every station: StationId { names(result, station) == stations.has(station) }

  var words = List<Word>()
  for at, station in stations {
    if at > 0 {
      words.append(separator(language, is_last: at == stations.size - 1))
    }

    words.push(Word {
      text: timetable.station(station).name.get(language),
      role: :station(station),
    })
  }

  words
}

fn value_words(timetable: Timetable, value: Value, language: Language) -> List<Word> {
  match value {
    :stations(stations) => station_words(timetable, stations, language)
    :platform(platform) => [phrase(timetable.line.label(platform))]
    :time(time) => time_words(time, language)
    :kind(kind) => [phrase(timetable.kinds[kind].name.get(language))]
  }
}

spec fn is_filled_with(timetable: Timetable, part: Part, fact: Fact, station: StationId) -> Bool {
  part is :slot(slot)
    and fact.value(timetable, slot) is some(:stations(stations))
    and stations.has(station)
}

fn part_words(timetable: Timetable, part: Part, fact: Fact, language: Language) -> List<Word> {
  claim every station: StationId {
    names(result, station) == is_filled_with(timetable, part, fact, station)
  }

  match part {
    :phrase(text) => [phrase(text)]
    :mark(text) => [mark(text)]
    :slot(slot) => {
      value = fact.value(timetable, slot) else panic("a fact has every slot that its topic offers")
      value_words(timetable, value, language)
    }
  }
}

fn fill(timetable: Timetable, parts: [Part], fact: Fact, language: Language) -> List<Word> {
  claim every station: StationId {
    names(result, station) == any part in parts { is_filled_with(timetable, part, fact, station) }
  }

  var words = List<Word>()
  for part in parts { words.append(part_words(timetable, part, fact, language)) }

  words
}

fn Sentence.new(timetable: Timetable, pattern: Pattern, fact: Fact) -> Sentence {
  ja = fill(timetable, pattern.parts.ja, fact, :ja)
  en = fill(timetable, pattern.parts.en, fact, :en)
  Sentence { priority: pattern.priority, words: Bilingual { ja, en } }
}

// Returns all that there is to say about a departure, in the order of the patterns.
pub fn script(timetable: Timetable, patterns: [Pattern], briefing: Briefing) -> List<Sentence> {
  patterns.flat_map(
    pattern => facts.about(pattern.topic, timetable, briefing)
      .map(fact => Sentence(timetable, pattern, fact))
  )
}
