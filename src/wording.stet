// What it means for words to say a fact. The claims about what's heard are stated in these terms.
import ./facts { Fact }
import ./journeys { ride }
import ./language { Bilingual, Language }
import ./line { Platform, StationId }
import ./patterns { Part, Pattern, Slot }
import ./sentences { Piece, Sentence, Word, time_words }
import ./timetable { Hop, KindId, Timetable }

// The stations that some words name, in order.
pub spec fn stations_in(words: [Word]) -> [StationId] {
  words.flat_map(word => if word.role is :station(station) { [station] } else { [] })
}

// Each slot of one language is in the other too, with the same stations in the same order. Slots
// are matched by name, since the two languages' grammars put them in different places.
pub spec fn is_matched(ours: [Piece], theirs: [Piece]) -> Bool {
  every one in ours {
    if one.slot is none {
      stations_in(one.words).size == 0
    } else {
      (any other in theirs { other.slot == one.slot }) and every other in theirs {
        if other.slot == one.slot { stations_in(other.words) == stations_in(one.words) }
      }
    }
  }
}

pub spec fn names_the_same(pieces: Bilingual<List<Piece>>) -> Bool {
  opaque
  is_matched(pieces.ja, pieces.en) and is_matched(pieces.en, pieces.ja)
}

// The words are these stations' names, and nothing else is spoken but "and".
pub spec fn lists(
  timetable: Timetable,
  words: [Word],
  stations: [StationId],
  language: Language,
) -> Bool {
  stations_in(words) == stations and every word in words {
    match word.role {
      :station(id) => timetable.line.stations.get(Int(id)) is some(station)
        and word.text == station.name.get(language)
      :phrase => language is :en and word.text == "and"
      :mark => true
    }
  }
}

spec fn is_phrase(words: [Word], text: Str) -> Bool {
  words is [word] and word.role is :phrase and word.text == text
}

spec fn says_platform(timetable: Timetable, words: [Word], platform: Platform) -> Bool {
  timetable.line.stations.get(Int(platform.station)) is some(station)
    and station.platforms.get(platform.position) is some(label)
    and is_phrase(words, label)
}

spec fn says_kind(timetable: Timetable, words: [Word], id: KindId, language: Language) -> Bool {
  timetable.kinds.get(Int(id)) is some(kind) and is_phrase(words, kind.name.get(language))
}

spec fn says_destination(
  timetable: Timetable,
  words: [Word],
  departure: Hop,
  language: Language,
) -> Bool {
  ride(timetable, departure).last() is some(last)
    and lists(timetable, words, [last.to.station], language)
}

// What each slot has to say. This is kept apart from `Fact.value`, so that a slip can't be in both.
pub spec fn says_slot(
  timetable: Timetable,
  words: [Word],
  fact: Fact,
  slot: Slot,
  language: Language,
) -> Bool {
  departure = fact.departure
  here = fact.warned_at else departure.from
  match slot {
    :here => lists(timetable, words, [here.station], language)
    :platform => says_platform(timetable, words, here)
    :time => words == time_words(departure.depart, language)
    :kind => says_kind(timetable, words, departure.kind, language)
    :destination => says_destination(timetable, words, departure, language)
    :stops =>
      lists(timetable, words, ride(timetable, departure).map(hop => hop.to.station), language)
    :stations => fact.stations.size > 0 and lists(timetable, words, fact.stations, language)
    :at => fact.at is some(at) and lists(timetable, words, [at], language)
    :other_platform => fact.other is some(other) and says_platform(timetable, words, other.from)
    :other_time => fact.other is some(other) and words == time_words(other.depart, language)
    :other_kind => fact.other is some(other) and says_kind(timetable, words, other.kind, language)
    :other_destination =>
      fact.other is some(other) and says_destination(timetable, words, other, language)
  }
}

pub spec fn says_part(
  timetable: Timetable,
  piece: Piece,
  fact: Fact,
  part: Part,
  language: Language,
) -> Bool {
  match part {
    :phrase(text) => piece.slot is none and is_phrase(piece.words, text)
    :mark(text) =>
      piece.slot is none and piece.words is [word] and word.role is :mark and word.text == text
    :slot(slot) => piece.slot == slot and says_slot(timetable, piece.words, fact, slot, language)
  }
}

pub spec fn says_parts(
  timetable: Timetable,
  pieces: [Piece],
  fact: Fact,
  parts: [Part],
  language: Language,
) -> Bool {
  opaque
  pieces.size == parts.size
    and every at in 0..parts.size { says_part(timetable, pieces[at], fact, parts[at], language) }
}

// In both languages, the sentence is this pattern with its slots filled from the sentence's fact.
pub spec fn is_made_from(timetable: Timetable, sentence: Sentence, pattern: Pattern) -> Bool {
  opaque
  sentence.fact.topic == pattern.topic
    and sentence.priority == pattern.priority
    and says_parts(timetable, sentence.pieces.ja, sentence.fact, pattern.parts.ja, :ja)
    and says_parts(timetable, sentence.pieces.en, sentence.fact, pattern.parts.en, :en)
}
