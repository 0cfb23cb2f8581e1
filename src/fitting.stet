// Chooses the sentences that there's time for.
part proofs/fitting

import ./holds { Holds, soonest }
import ./language { Bilingual, Language }
import ./patterns { Priority }
import ./recordings { Clip, Recordings, are_clips_of, is_recorded, length_of }
import ./sentences { Sentence, phrases_of }

// The silence after each sentence, in milliseconds.
pub const pause = 500

// A sentence that can be played in both languages. `position` is its place in the script.
pub type Spoken {
  pub readonly position: Size,
  pub readonly priority: Priority,
  pub readonly clips: Bilingual<List<Clip>>,
}

pub spec fn is_recording_of(recordings: Recordings, spoken: Spoken, sentence: Sentence) -> Bool {
  spoken.priority == sentence.priority
    and are_clips_of(recordings, :ja, spoken.clips.ja, phrases_of(sentence, :ja))
    and are_clips_of(recordings, :en, spoken.clips.en, phrases_of(sentence, :en))
}

// How long a recorded sentence takes in one language, going by phrases.csv.
pub spec fn time_in(recordings: Recordings, sentence: Sentence, language: Language) -> Int {
  phrases_of(sentence, language).sum(word => length_of(recordings, language, word) else 0) + pause
}

pub fn Spoken.new(recordings: Recordings, sentence: Sentence, position: Size) -> Spoken? {
  claim (result is not none) == is_recorded(recordings, sentence)
  claim if result is some(spoken) {
    time_for(spoken.clips.ja) == time_in(recordings, sentence, :ja)
      and time_for(spoken.clips.en) == time_in(recordings, sentence, :en)
  }

  claim if result is some(spoken) {
    spoken.position == position and is_recording_of(recordings, spoken, sentence)
  }

  ja = try recordings.clips(:ja, sentence.pieces.ja)
  en = try recordings.clips(:en, sentence.pieces.en)
  Spoken { position, priority: sentence.priority, clips: Bilingual { ja, en } }
}

pub spec fn time_for(clips: [Clip]) -> Int { clips.sum(clip => clip.length) + pause }

pub fn length_with_pause(clips: [Clip]) -> Int {
  claim result == time_for(clips) and result > 0

  clips.sum(clip => clip.length) + pause
}

// When one language's half is over, if each sentence follows the last as soon as the holds allow.
pub spec fn half_ends(holds: Holds, sentences: [Spoken], language: Language, start: Int) -> Int {
  claim result >= start
  claim if holds.spans.size == 0 {
    result == start + sentences.sum(each => time_for(each.clips.get(language)))
  }

  last = sentences.last() else return start
  ready = half_ends(holds, sentences[..sentences.size - 1], language, start)
  soonest(holds.spans, ready, time_for(last.clips.get(language)))
    + time_for(last.clips.get(language))
}

pub spec fn both_end(holds: Holds, sentences: [Spoken], start: Int) -> Int {
  half_ends(holds, sentences, :en, half_ends(holds, sentences, :ja, start))
}

// The required sentences, and those at these positions.
pub spec fn picked(sentences: [Spoken], positions: [Size]) -> [Spoken] {
  sentences.filter(each => each.priority is :required or positions.has(each.position))
}

fn end_of_half(
  holds: Holds,
  sentences: [Spoken],
  positions: [Size],
  language: Language,
  start: Int,
) -> Int {
  claim result == half_ends(holds, picked(sentences, positions), language, start)

  var end = start
  for each in sentences {
    if each.priority is :required or positions.has(each.position) {
      length = length_with_pause(each.clips.get(language))
      end = holds.wait(end, length) + length
    }
  }

  end
}

// Returns when the announcement would be over, with the optional sentences at these positions.
pub fn end_with(holds: Holds, sentences: [Spoken], positions: [Size], start: Int) -> Int {
  claim result == both_end(holds, picked(sentences, positions), start)

  end_of_half(
    holds,
    sentences,
    positions,
    :en,
    end_of_half(holds, sentences, positions, :ja, start),
  )
}

fn Spoken.rank(self) -> Int {
  match @priority {
    :required => 0
    :optional(rank) => rank
  }
}

pub spec fn is_in_script_order(sentences: [Spoken]) -> Bool {
  every a in 0..sentences.size {
    every b in a + 1..sentences.size { sentences[a].position < sentences[b].position }
  }
}

// Returns the sentences to play between `start` and `end`, in the script's order, or none if the
// required ones don't fit. Optional ones are tried by rank, and each is kept if it still fits. One
// sentence can make the others wait for a hold, so each try times the whole announcement.
pub fn choose(sentences: [Spoken], holds: Holds, start: Int, end: Int) -> List<Spoken>? {
  claim (result is none) == (both_end(holds, picked(sentences, []), start) > end)
  claim if result is some(kept) { both_end(holds, kept, start) <= end }
  claim if result is some(kept) {
    every each in kept { sentences.has(each) }
  }

  claim if result is some(kept) and is_in_script_order(sentences) { is_in_script_order(kept) }

  // A sentence is dropped only if it's optional, and there's really no time for it.
  claim if result is some(kept) {
    every each in sentences {
      kept.has(each)
        or (each.priority is :optional(_)
          and both_end(
            holds,
            picked(sentences, kept.map(one => one.position) + [each.position]),
            start,
          ) > end)
    }
  }

  var chosen = List<Size>()
  if end_with(holds, sentences, chosen, start) > end { return none }

  optional = sentences.filter(each => each.priority is :optional(_)).sorted_by(each => each.rank())
  for at, each in optional {
    invariant both_end(holds, picked(sentences, chosen), start) <= end
    invariant every one in optional[..at] {
      chosen.has(one.position)
        or both_end(holds, picked(sentences, chosen + [one.position]), start) > end
    }

    spec before = chosen
    chosen.push(each.position)
    if end_with(holds, sentences, chosen, start) > end { _ = chosen.pop() }
    prove every one in optional[..at] {
      chosen.has(one.position)
        or both_end(holds, picked(sentences, chosen + [one.position]), start) > end
    } by {
      more_ends_later(holds, sentences, before + [one.position], chosen + [one.position], start)
    }
  }

  kept = sentences.filter(each => each.priority is :required or chosen.has(each.position))
  spec played = kept.map(each => each.position)
  prove every each in sentences {
    kept.has(each) or both_end(holds, picked(sentences, played + [each.position]), start) > end
  } by {
    more_ends_later(holds, sentences, chosen + [each.position], played + [each.position], start)
  }

  kept
}
