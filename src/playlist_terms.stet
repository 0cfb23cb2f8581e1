// What it means for an announcement to be heard, complete and on time. The claims about a playlist
// are stated in these terms.
part of playlist

// The cues play one at a time, in order, and within these times.
pub spec fn plays_within(cues: [Cue], from: Int, until: Int) -> Bool {
  (every cue in cues { from <= cue.start < cue.end <= until }) and every a in 0..cues.size {
    every b in a + 1..cues.size { cues[a].end <= cues[b].start }
  }
}

pub spec fn announces(cues: [Cue], station: StationId) -> Bool {
  any cue in cues { cue.word.role == :station(station) }
}

pub spec fn all_cues(announcement: Announcement) -> [Cue] {
  announcement.cues.ja + announcement.cues.en
}

pub spec fn has_same_stations(announcement: Announcement) -> Bool {
  every station: StationId {
    announces(announcement.cues.ja, station) == announces(announcement.cues.en, station)
  }
}

spec fn phrases_at(script: [Sentence], position: Int, language: Language) -> [Word] {
  if script.get(position) is some(sentence) { phrases_of(sentence, language) } else { [] }
}

// What's heard in a language is the played sentences, whole, in the script's order, and nothing
// else.
pub spec fn is_heard(announcement: Announcement, language: Language) -> Bool {
  played = announcement.played
  (every at in played { at < announcement.script.size })
    and (every at in 1..played.size { played[at - 1] < played[at] })
    and announcement.cues.get(language).map(cue => cue.word)
      == played.flat_map(at => phrases_at(announcement.script, at, language))
}

// Each cue has a recording, and lasts just as long.
pub spec fn is_playable(
  recordings: Recordings,
  announcement: Announcement,
  language: Language,
) -> Bool {
  every cue in announcement.cues.get(language) {
    length_of(recordings, language, cue.word) is some(length) and cue.end - cue.start == length
  }
}

spec fn room_for(announcement: Announcement) -> Int {
  (announcement.departure.depart - announcement.start) * 1000
}

spec fn time_at(recordings: Recordings, script: [Sentence], position: Int) -> Int {
  if script.get(position) is some(sentence) { time_to_say(recordings, sentence) } else { 0 }
}

spec fn required_time(recordings: Recordings, script: [Sentence]) -> Int {
  script.filter(each => each.priority is :required).sum(each => time_to_say(recordings, each))
}

spec fn has_required_recordings(recordings: Recordings, script: [Sentence]) -> Bool {
  every each in script {
    each.priority is :optional(_) or is_recorded(recordings, each)
  }
}

// The required sentences are all recorded, and there's time for them before the train leaves.
pub spec fn can_be_announced(recordings: Recordings, announcement: Announcement) -> Bool {
  has_required_recordings(recordings, announcement.script)
    and required_time(recordings, announcement.script) <= room_for(announcement)
}

// A sentence that isn't played is optional, and is either unrecorded or too long for what's left.
pub spec fn plays_all_it_can(recordings: Recordings, announcement: Announcement) -> Bool {
  spare = room_for(announcement)
    - announcement.played.sum(at => time_at(recordings, announcement.script, at))
  every at, sentence in announcement.script {
    announcement.played.has(at)
      or (sentence.priority is :optional(_)
        and (not is_recorded(recordings, sentence) or time_to_say(recordings, sentence) > spare))
  }
}

// The omissions are just the sentences that aren't played, and say which of them lack a recording.
pub spec fn owns_up(recordings: Recordings, announcement: Announcement) -> Bool {
  (every at, sentence in announcement.script {
    is_recorded(recordings, sentence) or not announcement.played.has(at)
  })
    and announcement.omissions.map(each => each.position)
      == range_list(0, announcement.script.size).filter(at => not announcement.played.has(at))
    and every each in announcement.omissions {
      announcement.script.get(each.position) is some(sentence)
        and (each.reason is :unrecorded) == not is_recorded(recordings, sentence)
    }
}
