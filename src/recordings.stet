// The phrases that have been recorded, and how long each one is.
import csv
import unicode
import ./language { Bilingual, Language }
import ./line { StationId }
import ./sentences { Sentence, Word, names }
import ./sheet

// In milliseconds. Nothing longer than a day could be played in a day's service.
pub type Length = Int where 1 <= it <= 24 * 3600 * 1000

pub data Phrase { language: Language, text: Text }
pub data Recordings { lengths: Bilingual<Map<Text, Length>> }

type Seconds = Decimal(3)

data PhraseRow { language: Language, phrase: Text, seconds: Seconds? }
PhraseRow is csv.Csv

// A row with no length is a phrase that's waiting to be recorded.
pub fn read_recordings(text: Str) -> Recordings {
  var lengths = Bilingual<Map<Text, Length>> { ja: Map(), en: Map() }
  for (origin, row) in sheet.rows<PhraseRow>("phrases.csv", text) {
    seconds = row.seconds else continue
    length = Length.of(seconds.units)
      else fail origin.mistake("a length has to be above 0, and a day at most")
    phrase = unicode.trim(row.phrase)
    edit known = lengths.get(row.language)
    if known.has(phrase) {
      fail origin.mistake("an earlier row already gives this phrase's length")
    }

    known[phrase] = length
  }

  Recordings { lengths }
}

pub fn Recordings.length(self, language: Language, word: Word) -> Length? {
  @lengths.get(language).get(word.text)
}

// Returns the phrases of a sentence that have no recording.
pub fn Recordings.missing(self, sentence: Sentence) -> List<Phrase> {
  Language.all.flat_map(
    language => sentence.words(language)
      .filter(word => word.role is not :mark and @length(language, word) is none)
      .map(word => Phrase { language, text: word.text })
  )
}

// A spoken word, with the length of its recording.
pub data Clip { word: Word, length: Length }

pub spec fn plays_name(clips: [Clip], station: StationId) -> Bool {
  any clip in clips { clip.word.role == :station(station) }
}

// Returns none if any of the words is still to be recorded.
pub fn Recordings.clips(self, language: Language, words: [Word]) -> List<Clip>? {
  claim if result is some(clips) {
    every station: StationId { plays_name(clips, station) == names(words, station) }
  }

  var clips = List<Clip>()
  for word in words {
    if word.role is not :mark {
      clips.push(Clip { word, length: try @length(language, word) })
    }
  }

  clips
}
