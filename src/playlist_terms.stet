// What it means for an announcement to be heard, complete and on time. The claims about a playlist
// are stated in these terms.
part of playlist

spec fn in_milliseconds(seconds: Int) -> Int { seconds * 1000 }

spec fn leaves_at(announcement: Announcement) -> Int {
  in_milliseconds(announcement.departure.depart)
}

// When the announcement begins, in the timetable's seconds.
spec fn start_time(announcement: Announcement) -> Time { announcement.start / 1000 }

// The cues play one at a time, in order, and within these times.
pub spec fn plays_within(cues: [Cue], from: Int, until: Int) -> Bool {
  (every cue in cues { from <= cue.start < cue.end <= until }) and every a in 0..cues.size {
    every b in a + 1..cues.size { cues[a].end <= cues[b].start }
  }
}

pub spec fn announces(cues: [Cue], station: StationId) -> Bool {
  any cue in cues { cue.word.role == :station(station) }
}

pub spec fn all_cues(announcement: Announcement) -> [Cue] {
  announcement.cues.ja + announcement.cues.en
}

pub spec fn has_same_stations(announcement: Announcement) -> Bool {
  every station: StationId {
    announces(announcement.cues.ja, station) == announces(announcement.cues.en, station)
  }
}

spec fn phrases_at(script: [Sentence], position: Int, language: Language) -> [Word] {
  if script.get(position) is some(sentence) { phrases_of(sentence, language) } else { [] }
}

// What's heard in a language is the played sentences, whole, in the script's order, and nothing
// else.
pub spec fn is_heard(announcement: Announcement, language: Language) -> Bool {
  played = announcement.played
  (every at in played { at < announcement.script.size })
    and (every at in 1..played.size { played[at - 1] < played[at] })
    and announcement.cues.get(language).map(cue => cue.word)
      == played.flat_map(at => phrases_at(announcement.script, at, language))
}

// Each cue has a recording, and lasts just as long.
pub spec fn is_playable(
  recordings: Recordings,
  announcement: Announcement,
  language: Language,
) -> Bool {
  every cue in announcement.cues.get(language) {
    length_of(recordings, language, cue.word) is some(length) and cue.end - cue.start == length
  }
}

// Nothing is heard during a hold.
pub spec fn keeps_clear(holds: Holds, cues: [Cue]) -> Bool {
  every cue in cues { is_clear(holds.spans, cue.start, cue.end) }
}

// When one language's half is over, if it has the required sentences and those at these positions,
// and each waits for any hold that it would overlap.
spec fn script_ends(
  recordings: Recordings,
  holds: Holds,
  script: [Sentence],
  positions: [Size],
  language: Language,
  start: Int,
) -> Int {
  last = script.last() else return start
  ready = script_ends(recordings, holds, script[..script.size - 1], positions, language, start)
  if last.priority is :optional(_) and not positions.any(at => at == script.size - 1) {
    return ready
  }

  length = time_in(recordings, last, language)
  soonest(holds.spans, ready, length) + length
}

// Both languages would be over by `end`, with their last pause.
spec fn has_time_for(
  recordings: Recordings,
  holds: Holds,
  announcement: Announcement,
  positions: [Size],
  end: Int,
) -> Bool {
  ja = script_ends(recordings, holds, announcement.script, positions, :ja, announcement.start)
  script_ends(recordings, holds, announcement.script, positions, :en, ja) <= end
}

// An announcement has to be over when its melody begins, or else when its train leaves.
spec fn deadline(announcement: Announcement) -> Int {
  announcement.melody?.start else leaves_at(announcement)
}

spec fn has_required_recordings(recordings: Recordings, script: [Sentence]) -> Bool {
  every each in script {
    each.priority is :optional(_) or is_recorded(recordings, each)
  }
}

// The required sentences are all recorded, and there's time for them before the train leaves. A
// melody makes no difference to this.
pub spec fn can_be_announced(
  recordings: Recordings,
  holds: Holds,
  announcement: Announcement,
) -> Bool {
  has_required_recordings(recordings, announcement.script)
    and has_time_for(recordings, holds, announcement, [], leaves_at(announcement))
}

// A sentence that isn't played is optional, and is either unrecorded or too long for what's left.
pub spec fn plays_all_it_can(
  recordings: Recordings,
  holds: Holds,
  announcement: Announcement,
) -> Bool {
  every at, sentence in announcement.script {
    announcement.played.has(at)
      or (sentence.priority is :optional(_)
        and (not is_recorded(recordings, sentence)
          or not has_time_for(
            recordings,
            holds,
            announcement,
            announcement.played + [at],
            deadline(announcement),
          )))
  }
}

// There's a melody just if one is asked for, the required sentences can be over when it begins and
// it overlaps no hold. It has its whole length, and ends as the train leaves.
pub spec fn has_right_melody(
  recordings: Recordings,
  holds: Holds,
  announcement: Announcement,
  length: MelodyLength?,
) -> Bool {
  seconds = length else return announcement.melody is none
  end = leaves_at(announcement)
  start = end - in_milliseconds(seconds)
  can_play = has_required_recordings(recordings, announcement.script)
    and has_time_for(recordings, holds, announcement, [], start)
    and is_clear(holds.spans, start, end)
  melody = announcement.melody else return not can_play
  can_play and melody.start == start and melody.end == end
}

// A melody follows an announcement that's over, with its last pause, and no hold overlaps it.
pub spec fn melody_is_heard_alone(holds: Holds, announcement: Announcement) -> Bool {
  melody = announcement.melody else return true
  announcement.start <= melody.start
    and (every cue in all_cues(announcement) { cue.end + pause <= melody.start })
    and is_clear(holds.spans, melody.start, melody.end)
}

// Neither the announcement nor its melody is heard between these times.
pub spec fn is_quiet_between(announcement: Announcement, from: Int, until: Int) -> Bool {
  (every cue in all_cues(announcement) { cue.end <= from or until <= cue.start })
    and if announcement.melody is some(melody) { melody.end <= from or until <= melody.start }
}

// The omissions are just the sentences that aren't played, and say which of them lack a recording.
pub spec fn owns_up(recordings: Recordings, announcement: Announcement) -> Bool {
  (every at, sentence in announcement.script {
    is_recorded(recordings, sentence) or not announcement.played.has(at)
  })
    and announcement.omissions.map(each => each.position)
      == range_list(0, announcement.script.size).filter(at => not announcement.played.has(at))
    and every each in announcement.omissions {
      announcement.script.get(each.position) is some(sentence)
        and (each.reason is :unrecorded) == not is_recorded(recordings, sentence)
    }
}
