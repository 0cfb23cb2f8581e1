// The phrases that have been recorded, and how long each one is.
import csv
import unicode
import ./language { Bilingual, Language }
import ./sentences { Piece, Sentence, Word, phrases_of, spoken_in, words_in }
import ./sheet

// In milliseconds. Nothing longer than a day could be played in a day's service.
pub type Length = Int where 1 <= it <= 24 * 3600 * 1000

pub data Phrase { language: Language, text: Text }
pub data Recordings { lengths: Bilingual<Map<Text, Length>> }

type Seconds = Decimal(3)

data PhraseRow { language: Language, phrase: Text, seconds: Seconds? }
PhraseRow is csv.Csv

// A row with no length is a phrase that's waiting to be recorded.
pub fn read_recordings(text: Str) -> Recordings {
  var lengths = Bilingual<Map<Text, Length>> { ja: Map(), en: Map() }
  for (origin, row) in sheet.rows<PhraseRow>("phrases.csv", text) {
    seconds = row.seconds else continue
    length = Length.of(seconds.units)
      else fail origin.mistake("a length has to be above 0, and a day at most")
    phrase = unicode.trim(row.phrase)
    edit known = lengths.get(row.language)
    if known.has(phrase) {
      fail origin.mistake("an earlier row already gives this phrase's length")
    }

    known[phrase] = length
  }

  Recordings { lengths }
}

// The length that phrases.csv gives a word, in milliseconds.
pub spec fn length_of(recordings: Recordings, language: Language, word: Word) -> Length? {
  match language {
    :ja => recordings.lengths.ja.get(word.text)
    :en => recordings.lengths.en.get(word.text)
  }
}

pub spec fn has_recordings(recordings: Recordings, language: Language, words: [Word]) -> Bool {
  every word in words { length_of(recordings, language, word) is not none }
}

pub spec fn is_recorded(recordings: Recordings, sentence: Sentence) -> Bool {
  has_recordings(recordings, :ja, phrases_of(sentence, :ja))
    and has_recordings(recordings, :en, phrases_of(sentence, :en))
}

pub fn Recordings.length(self, language: Language, word: Word) -> Length? {
  claim result == length_of(self, language, word)

  @lengths.get(language).get(word.text)
}

// The sentence needs this phrase, and there's no recording of it.
pub spec fn lacks(recordings: Recordings, sentence: Sentence, phrase: Phrase) -> Bool {
  any word in phrases_of(sentence, phrase.language) {
    word.text == phrase.text and length_of(recordings, phrase.language, word) is none
  }
}

// Returns the phrases of a sentence that have no recording.
pub fn Recordings.missing(self, sentence: Sentence) -> List<Phrase> {
  claim every phrase: Phrase { result.has(phrase) == lacks(self, sentence, phrase) }

  Language.all.flat_map(
    language => sentence.words(language)
      .filter(word => word.role is not :mark and @length(language, word) is none)
      .map(word => Phrase { language, text: word.text })
  )
}

// A spoken word, with the length of its recording.
pub data Clip { word: Word, length: Length }

// The clips are these words' recordings, in order.
pub spec fn are_clips_of(
  recordings: Recordings,
  language: Language,
  clips: [Clip],
  words: [Word],
) -> Bool {
  clips.map(clip => clip.word) == words
    and every clip in clips { length_of(recordings, language, clip.word) == clip.length }
}

// Returns none if any of the words is still to be recorded.
pub fn Recordings.clips(self, language: Language, pieces: [Piece]) -> List<Clip>? {
  claim (result is not none) == has_recordings(self, language, spoken_in(words_in(pieces)))
  claim if result is some(clips) {
    are_clips_of(self, language, clips, spoken_in(words_in(pieces)))
  }

  var clips = List<Clip>()
  for done, piece in pieces {
    invariant are_clips_of(self, language, clips, spoken_in(words_in(pieces[..done])))

    for at, word in piece.words {
      invariant are_clips_of(
        self,
        language,
        clips,
        spoken_in(words_in(pieces[..done])) + spoken_in(piece.words[..at]),
      )

      if word.role is not :mark {
        clips.push(Clip { word, length: try @length(language, word) })
      }
    }
  }

  clips
}
