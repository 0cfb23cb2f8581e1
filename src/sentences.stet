// Fills the patterns in. Both languages are made from one fact, and stay together from then on.
part proofs/sentences

import ./briefing { Briefing, is_sound }
import ./clock { Time }
import ./facts { Fact, Value, is_due, is_true }
import ./language { Bilingual, Language }
import ./line { StationId }
import ./patterns { Part, Pattern, Priority, Slot }
import ./timetable { Timetable }
import ./wording {
  is_made_from, is_matched, lists, names_the_same, says_part, says_parts, stations_in,
}

// A mark is only written. The others are spoken, each from one recording.
pub type Role = mark | phrase | station(StationId)
pub data Word { text: Text, role: Role }

pub spec fn names(words: [Word], station: StationId) -> Bool {
  any word in words { word.role == :station(station) }
}

// What one part of a pattern became. The pattern's own text has no slot.
pub data Piece { slot: Slot?, words: List<Word> }

pub spec fn words_in(pieces: [Piece]) -> [Word] { pieces.flat_map(piece => piece.words) }

pub spec fn spoken_in(words: [Word]) -> [Word] { words.filter(word => word.role is not :mark) }

pub type Sentence {
  pub readonly priority: Priority,
  pub readonly fact: Fact,
  pub readonly pieces: Bilingual<List<Piece>>,
}
  claim names_the_same(@pieces)
  claim every station: StationId {
    names(words_in(@pieces.ja), station) == names(words_in(@pieces.en), station)
  }

// The phrases that have to be played to say a sentence.
pub spec fn phrases_of(sentence: Sentence, language: Language) -> [Word] {
  spoken_in(words_in(sentence.pieces.get(language)))
}

pub fn Sentence.words(self, language: Language) -> List<Word> {
  claim result == words_in(@pieces.get(language))

  @pieces.get(language).flat_map(piece => piece.words)
}

pub fn Sentence.text(self, language: Language) -> Text {
  @words(language).map(word => word.text).join("")
}

fn phrase(text: Str) -> Word { Word { text, role: :phrase } }
fn mark(text: Str) -> Word { Word { text, role: :mark } }

// The hour and the minute are recorded apart. In English, ":05" is said "oh five".
pub fn time_words(time: Time, language: Language) -> List<Word> {
  claim result.size == 2 and stations_in(result).size == 0

  hour = time / 3600 % 24
  minute = time / 60 % 60
  match language {
    :ja => [phrase("{hour}時"), phrase(if minute == 0 { "ちょうど" } else { "{minute}分" })]
    :en => [phrase("{hour}"), phrase(":{minute.zero_pad(2)}")]
  }
}

fn separator(language: Language, is_last: Bool) -> List<Word> {
  match language {
    :ja => [mark("、")]
    :en => if is_last { [mark(" "), phrase("and"), mark(" ")] } else { [mark(", ")] }
  }
}

fn station_words(timetable: Timetable, stations: [StationId], language: Language) -> List<Word> {
  claim lists(timetable, result, stations, language)

  var words = List<Word>()
  for at, station in stations {
    invariant lists(timetable, words, stations[..at], language)

    if at > 0 {
      words.append(separator(language, is_last: at == stations.size - 1))
    }

    words.push(Word {
      text: timetable.station(station).name.get(language),
      role: :station(station),
    })
  }

  words
}

fn value_words(timetable: Timetable, value: Value, language: Language) -> List<Word> {
  match value {
    :stations(stations) => station_words(timetable, stations, language)
    :platform(platform) => [phrase(timetable.line.label(platform))]
    :time(time) => time_words(time, language)
    :kind(kind) => [phrase(timetable.kinds[kind].name.get(language))]
  }
}

fn fill_part(timetable: Timetable, part: Part, fact: Fact, language: Language) -> Piece {
  claim says_part(timetable, result, fact, part, language)

  match part {
    :phrase(text) => Piece { slot: none, words: [phrase(text)] }
    :mark(text) => Piece { slot: none, words: [mark(text)] }
    :slot(slot) => {
      value = fact.value(timetable, slot) else panic("a fact has every slot that its topic offers")
      Piece { slot, words: value_words(timetable, value, language) }
    }
  }
}

fn fill(timetable: Timetable, parts: [Part], fact: Fact, language: Language) -> List<Piece> {
  claim says_parts(timetable, result, fact, parts, language)

  parts.map(part => fill_part(timetable, part, fact, language))
}

fn Sentence.new(timetable: Timetable, pattern: Pattern, fact: Fact) -> Sentence {
  require fact.topic == pattern.topic
  claim result.fact == fact and is_made_from(timetable, result, pattern)

  pieces = Bilingual {
    ja: fill(timetable, pattern.parts.ja, fact, :ja),
    en: fill(timetable, pattern.parts.en, fact, :en),
  }

  proof fillings_agree(timetable, pattern, fact, pieces)
  Sentence { priority: pattern.priority, fact, pieces }
}

// Returns all that there is to say about a departure, in the order of the patterns.
pub fn script(timetable: Timetable, patterns: [Pattern], briefing: Briefing) -> List<Sentence> {
  claim every sentence in result {
    sentence.fact.departure == briefing.departure
      and any pattern in patterns { is_made_from(timetable, sentence, pattern) }
  }

  claim if is_sound(timetable, briefing) {
    every sentence in result { is_true(timetable, briefing.start, sentence.fact) }
  }

  claim every pattern in patterns {
    if is_sound(timetable, briefing)
        and is_due(timetable, briefing.start, briefing.departure, pattern.topic) {
      any sentence in result { is_made_from(timetable, sentence, pattern) }
    }
  }

  patterns.flat_map(
    pattern => facts.about(pattern.topic, timetable, briefing)
      .map(fact => Sentence(timetable, pattern, fact))
  )
}

// The sentences are all the patterns of this fact's topic, in order, filled in from it.
pub spec fn says_all(
  timetable: Timetable,
  sentences: [Sentence],
  patterns: [Pattern],
  fact: Fact,
) -> Bool {
  wanted = patterns.filter(pattern => pattern.topic == fact.topic)
  sentences.size == wanted.size and every at, sentence in sentences {
    sentence.fact == fact and is_made_from(timetable, sentence, wanted[at])
  }
}

pub fn say_all(timetable: Timetable, patterns: [Pattern], fact: Fact) -> List<Sentence> {
  claim says_all(timetable, result, patterns, fact)

  patterns
    .filter(pattern => pattern.topic == fact.topic)
    .map(pattern => Sentence(timetable, pattern, fact))
}
