// Lays each platform's announcements out in time, in milliseconds since midnight. The timetable's
// times are in seconds, and `to_instant` converts each one as it comes in.
part playlist_terms, playlist_warnings, proofs/playlist

import ./briefing { Briefing, Planner }
import ./clock { Instant, Time, day_start, to_instant }
import ./facts { is_due, is_true }
import ./fitting {
  Spoken, both_end, half_ends, is_in_script_order, is_recording_of, length_with_pause, pause,
  picked, time_for, time_in,
}
import ./holds { Hold, Holds, are_in_order, is_clear, soonest }
import ./language { Bilingual, Language }
import ./line { Platform, StationId }
import ./patterns { Pattern, has_required_departure }
import ./recordings { Clip, Recordings, are_clips_of, is_recorded, length_of }
import ./sentences { Sentence, Word, names, phrases_of }
import ./timetable { Hop, leaving }
import ./warnings { Warning, come_in_turn }
import ./wording { is_made_from }

pub data Cue { start: Int, end: Int, word: Word }

// The cues play just these clips, each for its whole length.
spec fn plays(cues: [Cue], clips: [Clip]) -> Bool {
  cues.size == clips.size and every at, cue in cues {
    cue.word == clips[at].word and cue.end - cue.start == clips[at].length
  }
}

spec fn clips_in(sentences: [Spoken], language: Language) -> [Clip] {
  sentences.flat_map(each => each.clips.get(language))
}

// One language's half of an announcement. It ends after the pause that follows its last sentence.
data Half { cues: List<Cue>, end: Int }

fn Half.add_sentence(edit self, clips: [Clip], from: ProofOnly<Int>) {
  proved require plays_within(@cues, from, @end) and from <= @end
  claim (old @cues).is_prefix_of(@cues) and plays(@cues[(old @cues).size..], clips)
  claim every cue in @cues[(old @cues).size..] { cue.start >= old @end and cue.end + pause <= @end }
  claim plays_within(@cues, from, @end) and @end == old @end + time_for(clips) and @end >= old @end

  for clip in clips {
    @cues.push(Cue { start: @end, end: @end + clip.length, word: clip.word })
    @end += clip.length
  }

  @end += pause
}

fn Half.new(sentences: [Spoken], holds: Holds, language: Language, start: Int) -> Half {
  claim plays(result.cues, clips_in(sentences, language))
  claim plays_within(result.cues, start, result.end) and start <= result.end
  claim result.end == half_ends(holds, sentences, language, start)
  claim keeps_clear(holds, result.cues)
  claim every cue in result.cues { cue.end + pause <= result.end }

  var half = Half { cues: [], end: start }
  for sentence in sentences {
    clips = sentence.clips.get(language)
    half.end = holds.wait(half.end, length_with_pause(clips))
    half.add_sentence(clips, proof_only(start))
  }

  half
}

// The whole announcement is played in Japanese, and then in English.
fn lay_out(sentences: [Spoken], holds: Holds, start: Int) -> Bilingual<List<Cue>> {
  claim plays(result.ja, clips_in(sentences, :ja)) and plays(result.en, clips_in(sentences, :en))
  claim plays_within(result.ja + result.en, start, both_end(holds, sentences, start))
  claim keeps_clear(holds, result.ja + result.en)
  claim every cue in result.ja + result.en { cue.end + pause <= both_end(holds, sentences, start) }

  ja = Half(sentences, holds, :ja, start)
  en = Half(sentences, holds, :en, ja.end)
  Bilingual { ja: ja.cues, en: en.cues }
}

// Why a sentence isn't played. The last is never a warning's reason.
pub table Reason | text: Str {
  unrecorded     | "a phrase isn't recorded"
  no_time        | "no time"
  train_silent   | "the train isn't announced"
}

// A sentence that isn't played, by its position in the script.
pub data Omission { position: Size, reason: Reason }

// How many seconds the melody before each departure lasts.
pub type MelodyLength = Int where it >= 1

pub data Melody { start: Int, end: Int }

pub data Announcement {
  departure: Hop,
  start: Instant,
  script: List<Sentence>,  // all that there is to say
  played: List<Size>,      // the positions in the script of what's said
  cues: Bilingual<List<Cue>>,
  omissions: List<Omission>,
  melody: Melody?,
}

// A train isn't announced at all if one of its required sentences can't be.
pub fn Announcement.is_silent(self) -> Bool { @played.is_empty() }

// `is_rushed` says that there's no time for the required sentences that are recorded.
fn omissions(
  script: [Sentence],
  recorded: [Spoken],
  kept: [Spoken],
  is_rushed: Bool,
) -> List<Omission> {
  claim result.map(each => each.position)
    == range_list(0, script.size).filter(at => not kept.any(each => each.position == at))
  claim every one in result {
    one.position < script.size
      and (one.reason is :unrecorded) == not recorded.any(each => each.position == one.position)
  }

  is_silent = kept.is_empty()
  var found = List<Omission>()
  for position, sentence in script {
    if kept.any(each => each.position == position) { continue }
    reason: Reason = if not recorded.any(each => each.position == position) {
      :unrecorded
    } else if not is_silent or (is_rushed and sentence.priority is :required) {
      :no_time
    } else {
      :train_silent
    }

    found.push(Omission { position, reason })
  }

  found
}

// The sentences that can be played in both languages, and whether all the required ones can.
data Recorded { sentences: List<Spoken>, is_complete: Bool }

fn Recorded.new(script: [Sentence], recordings: Recordings) -> Recorded {
  claim is_in_script_order(result.sentences)
    and are_all_recorded(recordings, result.sentences, script)
  claim result.is_complete == has_required_recordings(recordings, script)

  var found = List<Spoken>(), is_complete = true
  for position, sentence in script {
    if Spoken(recordings, sentence, position) is some(spoken) {
      found.push(spoken)
    } else if sentence.priority is :required {
      is_complete = false
    }
  }

  Recorded { sentences: found, is_complete }
}

// Returns none if the melody would overlap a hold, or begin before the required sentences are over.
fn place_melody(
  briefing: Briefing,
  recorded: [Spoken],
  holds: Holds,
  length: MelodyLength,
) -> Melody? {
  depart = briefing.departure.depart
  if length > depart - briefing.start { return none }
  (start, end) = (to_instant(depart - length), to_instant(depart))
  if fitting.end_with(holds, recorded, [], to_instant(briefing.start)) > start { return none }
  if holds.overlap(start, end) { return none }
  Melody { start, end }
}

fn announce(
  briefing: Briefing,
  take script: List<Sentence>,
  recordings: Recordings,
  holds: Holds,
  melody_length: MelodyLength?,
) -> Announcement {
  claim result.departure == briefing.departure and result.start == in_milliseconds(briefing.start)
  claim result.script == script
  claim every language: Language {
    is_heard(result, language) and is_playable(recordings, result, language)
  }

  claim if can_be_announced(recordings, holds, result) {
    plays_all_it_can(recordings, holds, result)
  } else {
    result.played.is_empty()
  }

  claim owns_up(recordings, result)
  claim has_same_stations(result)
  claim plays_within(all_cues(result), result.start, leaves_at(result))
  claim keeps_clear(holds, all_cues(result))
  claim has_right_melody(recordings, holds, result, melody_length)
  claim melody_is_heard_alone(holds, result)

  Recorded { sentences: recorded, is_complete } = Recorded(script, recordings)
  melody: Melody? = if is_complete and melody_length is some(length) {
    place_melody(briefing, recorded, holds, length)
  } else {
    none
  }

  start = to_instant(briefing.start)
  end = melody?.start else to_instant(briefing.departure.depart)
  chosen = fitting.choose(recorded, holds, start, end)
  is_rushed = chosen is none
  kept: List<Spoken> = if is_complete and take chosen is some(fitted) { fitted } else { [] }

  announcement = Announcement {
    departure: briefing.departure,
    start,
    cues: lay_out(kept, holds, start),
    omissions: omissions(script, recorded, kept, is_rushed),
    played: kept.map(each => each.position),
    script,
    melody,
  }

  proof cues_follow_script(recordings, announcement, kept, :ja)
  proof cues_follow_script(recordings, announcement, kept, :en)
  proof halves_agree(announcement)
  proof omissions_own_up(recordings, announcement, recorded, kept)
  prove can_be_announced(recordings, holds, announcement) == (is_complete and not is_rushed) by {
    if is_complete {
      timing_follows_script(recordings, holds, announcement, recorded, [])
    }
  }

  prove if can_be_announced(recordings, holds, announcement) {
    plays_all_it_can(recordings, holds, announcement)
  } by {
    fitting_keeps_all_it_can(recordings, holds, announcement, recorded, kept)
  }

  announcement
}

// Asking for a melody silences no train, and changes nothing for one that doesn't get it.
pub proof fn melody_costs_no_announcement(
  briefing: Briefing,
  script: List<Sentence>,
  recordings: Recordings,
  holds: Holds,
  length: MelodyLength,
) {
  require script.any(each => each.priority is :required)
  claim announce(briefing, script, recordings, holds, length).is_silent()
    == announce(briefing, script, recordings, holds, none).is_silent()
  claim if announce(briefing, script, recordings, holds, length).melody is none {
    announce(briefing, script, recordings, holds, length)
      == announce(briefing, script, recordings, holds, none)
  }
}

// Returns an announcement for each of the platform's departures, in order of time. They give way to
// its warnings' holds. If there's a `melody_length`, each is followed by a melody where that fits.
pub fn for_platform(
  planner: Planner,
  patterns: [Pattern],
  recordings: Recordings,
  platform: Platform,
  holds: Holds,
  melody_length: MelodyLength?,
) -> List<Announcement> {
  proved require has_required_departure(patterns)

  // No train is missed or announced twice.
  claim is_permutation(
    result.map(each => each.departure),
    leaving(planner.network.timetable, platform),
  )

  // Each has all the time that the lead and the previous train allow.
  claim every at, each in result {
    previous = if at == 0 { day_start } else { result[at - 1].departure.depart }
    each.start == in_milliseconds(max(each.departure.depart - planner.lead, previous))
  }

  // One phrase plays at a time, and each announcement is over by the time that its train leaves.
  claim every each in result { plays_within(all_cues(each), each.start, leaves_at(each)) }

  claim every a in 0..result.size {
    every b in a + 1..result.size {
      every earlier in all_cues(result[a]) {
        every later in all_cues(result[b]) { earlier.end <= later.start }
      }
    }
  }

  claim every each in result { keeps_clear(holds, all_cues(each)) }
  claim every each in result { has_same_stations(each) }

  // Both languages play the same sentences, and only from recordings that exist.
  claim every each in result {
    every language: Language {
      is_heard(each, language) and is_playable(recordings, each, language)
    }
  }

  // Each sentence is one of the patterns, filled in from a true fact about that departure.
  claim every each in result {
    every sentence in each.script {
      sentence.fact.departure == each.departure
        and is_true(planner.network.timetable, start_time(each), sentence.fact)
        and any pattern in patterns { is_made_from(planner.network.timetable, sentence, pattern) }
    }
  }

  // The script has each pattern about the departure, its stops and where it's first.
  claim every each in result {
    every pattern in patterns {
      if is_due(planner.network.timetable, start_time(each), each.departure, pattern.topic) {
        any sentence in each.script { is_made_from(planner.network.timetable, sentence, pattern) }
      }
    }
  }

  // A train is silent only if it can't be announced. Otherwise every required sentence is played.
  claim every each in result {
    each.is_silent() == not can_be_announced(recordings, holds, each)
  }

  claim every each in result {
    each.is_silent() or plays_all_it_can(recordings, holds, each)
  }

  claim every each in result { owns_up(recordings, each) }

  // A train has its whole melody, ending as it leaves, unless that can't be played.
  claim every each in result { has_right_melody(recordings, holds, each, melody_length) }
  claim every each in result { each.melody is none or not each.is_silent() }

  // Nothing is heard over a melody: not its own announcement, a warning or any other train's.
  claim every each in result { melody_is_heard_alone(holds, each) }
  claim every at, each in result {
    if each.melody is some(melody) {
      every other_at, other in result {
        other_at == at or is_quiet_between(other, melody.start, melody.end)
      }
    }
  }

  planner.briefings(platform).map(
    briefing => announce(
      briefing,
      sentences.script(planner.network.timetable, patterns, briefing),
      recordings,
      holds,
      melody_length,
    )
  )
}
