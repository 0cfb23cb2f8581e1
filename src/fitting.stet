// Chooses the sentences that there's time for.
import ./language { Bilingual, Language }
import ./patterns { Priority }
import ./recordings { Clip, Recordings, are_clips_of, is_recorded, length_of }
import ./sentences { Sentence, phrases_of }

// The silence after each sentence, in milliseconds.
pub const pause = 500

// A sentence that can be played in both languages. `position` is its place in the script.
pub type Spoken {
  pub readonly position: Size,
  pub readonly priority: Priority,
  pub readonly clips: Bilingual<List<Clip>>,
}

pub spec fn is_recording_of(recordings: Recordings, spoken: Spoken, sentence: Sentence) -> Bool {
  spoken.priority == sentence.priority
    and are_clips_of(recordings, :ja, spoken.clips.ja, phrases_of(sentence, :ja))
    and are_clips_of(recordings, :en, spoken.clips.en, phrases_of(sentence, :en))
}

spec fn time_in(recordings: Recordings, sentence: Sentence, language: Language) -> Int {
  phrases_of(sentence, language).sum(word => length_of(recordings, language, word) else 0) + pause
}

// How long a recorded sentence takes in both languages, going by phrases.csv.
pub spec fn time_to_say(recordings: Recordings, sentence: Sentence) -> Int {
  time_in(recordings, sentence, :ja) + time_in(recordings, sentence, :en)
}

pub fn Spoken.new(recordings: Recordings, sentence: Sentence, position: Size) -> Spoken? {
  claim (result is not none) == is_recorded(recordings, sentence)
  claim if result is some(spoken) { time_for_both(spoken) == time_to_say(recordings, sentence) }
  claim if result is some(spoken) {
    spoken.position == position and is_recording_of(recordings, spoken, sentence)
  }

  ja = try recordings.clips(:ja, sentence.pieces.ja)
  en = try recordings.clips(:en, sentence.pieces.en)
  Spoken { position, priority: sentence.priority, clips: Bilingual { ja, en } }
}

pub spec fn time_for(clips: [Clip]) -> Int { clips.sum(clip => clip.length) + pause }

pub spec fn time_for_both(spoken: Spoken) -> Int {
  time_for(spoken.clips.ja) + time_for(spoken.clips.en)
}

pub spec fn time_for_all(sentences: [Spoken]) -> Int {
  sentences.sum(spoken => time_for_both(spoken))
}

fn Spoken.length(self) -> Int {
  claim result == time_for_both(self) and result > 0

  @clips.ja.sum(clip => clip.length) + @clips.en.sum(clip => clip.length) + 2 * pause
}

fn Spoken.rank(self) -> Int {
  match @priority {
    :required => 0
    :optional(rank) => rank
  }
}

pub spec fn is_in_script_order(sentences: [Spoken]) -> Bool {
  every a in 0..sentences.size {
    every b in a + 1..sentences.size { sentences[a].position < sentences[b].position }
  }
}

spec fn are_distinct(sentences: [Spoken]) -> Bool {
  every a in 0..sentences.size {
    every b in 0..sentences.size { a == b or sentences[a].position != sentences[b].position }
  }
}

// Returns the sentences to play in `room` milliseconds, in the script's order, or none if the
// required ones don't fit. Optional ones are tried by rank, and each is kept if it still fits.
pub fn choose(sentences: [Spoken], room: Int) -> List<Spoken>? {
  claim (result is none)
    == (time_for_all(sentences.filter(each => each.priority is :required)) > room)
  claim if result is some(kept) { time_for_all(kept) <= room }
  claim if result is some(kept) {
    every each in kept { sentences.has(each) }
  }

  claim if result is some(kept) and is_in_script_order(sentences) { is_in_script_order(kept) }

  // A sentence is dropped only if it's optional, and there's really no time for it.
  claim if result is some(kept) {
    every each in sentences {
      kept.has(each)
        or (each.priority is :optional(_) and time_for_all(kept) + time_for_both(each) > room)
    }
  }

  var kept = sentences.filter(each => each.priority is :required), used = 0
  for at, each in kept {
    invariant used == time_for_all(kept[..at])

    used += each.length()
  }

  if used > room { return none }

  optional = sentences.filter(each => each.priority is :optional(_)).sorted_by(each => each.rank())
  prove if is_in_script_order(sentences) { are_distinct(optional) }
  for at, each in optional {
    invariant if is_in_script_order(sentences) { are_distinct(kept) }
    invariant every one in kept { one.priority is :required or optional[..at].has(one) }
    invariant used == time_for_all(kept) and used <= room
    invariant every one in kept { sentences.has(one) }
    invariant every one in sentences { one.priority is :optional(_) or kept.has(one) }
    invariant every one in optional[..at] { kept.has(one) or used + time_for_both(one) > room }

    if each.length() <= room - used {
      used += each.length()
      kept.push(each)
    }
  }

  kept.sort_by(each => each.position)
  prove if is_in_script_order(sentences) { are_distinct(kept) }
  kept
}
