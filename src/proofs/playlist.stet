// Why an announcement's cues say what its script does.
part of playlist

spec fn are_from(recordings: Recordings, sentences: [Spoken], script: [Sentence]) -> Bool {
  every each in sentences {
    each.position < script.size and is_recording_of(recordings, each, script[each.position])
  }
}

proof fn clips_follow_script(
  recordings: Recordings,
  script: [Sentence],
  kept: [Spoken],
  language: Language,
) {
  require are_from(recordings, kept, script)
  claim clips_in(kept, language).map(clip => clip.word)
    == kept.map(each => each.position).flat_map(at => phrases_at(script, at, language))
  claim every clip in clips_in(kept, language) {
    length_of(recordings, language, clip.word) == clip.length
  }

  decreases kept.size

  if kept.size > 0 {
    clips_follow_script(recordings, script, kept[..kept.size - 1], language)
  }
}

proof fn cues_follow_script(
  recordings: Recordings,
  announcement: Announcement,
  kept: [Spoken],
  language: Language,
) {
  require are_from(recordings, kept, announcement.script), is_in_script_order(kept)
  require announcement.played == kept.map(each => each.position)
  require plays(announcement.cues.get(language), clips_in(kept, language))
  claim is_heard(announcement, language) and is_playable(recordings, announcement, language)

  clips_follow_script(recordings, announcement.script, kept, language)
  prove announcement.cues.get(language).map(cue => cue.word)
    == clips_in(kept, language).map(clip => clip.word)
}

proof fn heard_stations(announcement: Announcement, language: Language, station: StationId) {
  require is_heard(announcement, language)
  claim announces(announcement.cues.get(language), station) == any at in announcement.played {
    names(phrases_at(announcement.script, at, language), station)
  }

  prove announces(announcement.cues.get(language), station)
    == names(announcement.cues.get(language).map(cue => cue.word), station)
}

proof fn halves_agree(announcement: Announcement) {
  require is_heard(announcement, :ja), is_heard(announcement, :en)
  claim has_same_stations(announcement)

  prove every station: StationId {
    announces(announcement.cues.ja, station) == announces(announcement.cues.en, station)
  } by {
    heard_stations(announcement, :ja, station)
    heard_stations(announcement, :en, station)
    prove every at in announcement.played {
      names(phrases_at(announcement.script, at, :ja), station)
        == names(phrases_at(announcement.script, at, :en), station)
    }
  }
}
