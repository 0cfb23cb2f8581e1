// Why an announcement's cues say what its script does.
part of playlist

spec fn are_from(recordings: Recordings, sentences: [Spoken], script: [Sentence]) -> Bool {
  every each in sentences {
    each.position < script.size and is_recording_of(recordings, each, script[each.position])
  }
}

// These are all of the script's recorded sentences.
spec fn are_all_recorded(recordings: Recordings, sentences: [Spoken], script: [Sentence]) -> Bool {
  are_from(recordings, sentences, script)
    and (every each in sentences {
      time_for(each.clips.ja) == time_in(recordings, script[each.position], :ja)
        and time_for(each.clips.en) == time_in(recordings, script[each.position], :en)
    })
    and every at, sentence in script {
      is_recorded(recordings, sentence) == sentences.any(each => each.position == at)
    }
}

proof fn clips_follow_script(
  recordings: Recordings,
  script: [Sentence],
  kept: [Spoken],
  language: Language,
) {
  require are_from(recordings, kept, script)
  claim clips_in(kept, language).map(clip => clip.word)
    == kept.map(each => each.position).flat_map(at => phrases_at(script, at, language))
  claim every clip in clips_in(kept, language) {
    length_of(recordings, language, clip.word) == clip.length
  }

  decreases kept.size

  if kept.size > 0 {
    clips_follow_script(recordings, script, kept[..kept.size - 1], language)
  }
}

proof fn cues_follow_script(
  recordings: Recordings,
  announcement: Announcement,
  kept: [Spoken],
  language: Language,
) {
  require are_from(recordings, kept, announcement.script), is_in_script_order(kept)
  require announcement.played == kept.map(each => each.position)
  require plays(announcement.cues.get(language), clips_in(kept, language))
  claim is_heard(announcement, language) and is_playable(recordings, announcement, language)

  clips_follow_script(recordings, announcement.script, kept, language)
}

proof fn heard_stations(announcement: Announcement, language: Language, station: StationId) {
  require is_heard(announcement, language)
  claim announces(announcement.cues.get(language), station) == any at in announcement.played {
    names(phrases_at(announcement.script, at, language), station)
  }
}

proof fn halves_agree(announcement: Announcement) {
  require is_heard(announcement, :ja), is_heard(announcement, :en)
  claim has_same_stations(announcement)

  prove every station: StationId {
    announces(announcement.cues.ja, station) == announces(announcement.cues.en, station)
  } by {
    heard_stations(announcement, :ja, station)
    heard_stations(announcement, :en, station)
    prove every at in announcement.played {
      names(phrases_at(announcement.script, at, :ja), station)
        == names(phrases_at(announcement.script, at, :en), station)
    }
  }
}

// Leaving out the unrecorded sentences changes no timing, if none of them was to be played.
proof fn half_follows_script(
  recordings: Recordings,
  holds: Holds,
  script: [Sentence],
  recorded: [Spoken],
  positions: [Size],
  language: Language,
  start: Int,
) {
  require are_timed_from(recordings, recorded, script, language), is_in_script_order(recorded)
  require every at, sentence in script {
    if sentence.priority is :required or positions.has(at) {
      recorded.any(each => each.position == at)
    }
  }

  claim script_ends(recordings, holds, script, positions, language, start)
    == half_ends(holds, picked(recorded, positions), language, start)
  decreases script.size

  if script.size > 0 {
    earlier = script[..script.size - 1]
    if recorded.last()?.position == earlier.size {
      half_follows_script(
        recordings,
        holds,
        earlier,
        recorded[..recorded.size - 1],
        positions,
        language,
        start,
      )
    } else {
      half_follows_script(recordings, holds, earlier, recorded, positions, language, start)
    }
  }
}

spec fn are_timed_from(
  recordings: Recordings,
  sentences: [Spoken],
  script: [Sentence],
  language: Language,
) -> Bool {
  every each in sentences {
    each.position < script.size
      and each.priority == script[each.position].priority
      and time_for(each.clips.get(language)) == time_in(recordings, script[each.position], language)
  }
}

proof fn timing_follows_script(
  recordings: Recordings,
  holds: Holds,
  announcement: Announcement,
  recorded: [Spoken],
  positions: [Size],
) {
  require are_all_recorded(recordings, recorded, announcement.script), is_in_script_order(recorded)
  require has_required_recordings(recordings, announcement.script)
  require every at in positions { recorded.any(each => each.position == at) }
  claim every end: Int {
    has_time_for(recordings, holds, announcement, positions, end)
      == (both_end(holds, picked(recorded, positions), announcement.start) <= end)
  }

  start = announcement.start
  half_follows_script(recordings, holds, announcement.script, recorded, positions, :ja, start)
  ja_end = half_ends(holds, picked(recorded, positions), :ja, start)
  half_follows_script(recordings, holds, announcement.script, recorded, positions, :en, ja_end)
}

proof fn fitting_keeps_all_it_can(
  recordings: Recordings,
  holds: Holds,
  announcement: Announcement,
  recorded: [Spoken],
  kept: [Spoken],
) {
  require are_all_recorded(recordings, recorded, announcement.script), is_in_script_order(recorded)
  require has_required_recordings(recordings, announcement.script)
  require announcement.played == kept.map(each => each.position)
  require every each in kept { recorded.has(each) }
  require every each in recorded {
    kept.has(each)
      or (each.priority is :optional(_)
        and both_end(
          holds,
          picked(recorded, announcement.played + [each.position]),
          announcement.start,
        ) > deadline(announcement))
  }

  claim plays_all_it_can(recordings, holds, announcement)

  prove every each in recorded {
    kept.has(each)
      or not has_time_for(
        recordings,
        holds,
        announcement,
        announcement.played + [each.position],
        deadline(announcement),
      )
  } by {
    timing_follows_script(
      recordings,
      holds,
      announcement,
      recorded,
      announcement.played + [each.position],
    )
  }
}

proof fn omissions_own_up(
  recordings: Recordings,
  announcement: Announcement,
  recorded: [Spoken],
  kept: [Spoken],
) {
  require are_all_recorded(recordings, recorded, announcement.script)
  require announcement.played == kept.map(each => each.position)
  require every each in kept { recorded.has(each) }
  require announcement.omissions.map(each => each.position)
    == range_list(0, announcement.script.size)
      .filter(at => not kept.any(each => each.position == at))
  require every one in announcement.omissions {
    one.position < announcement.script.size
      and (one.reason is :unrecorded) == not recorded.any(each => each.position == one.position)
  }

  claim owns_up(recordings, announcement)

  filter_same(
    range_list(0, announcement.script.size),
    at => not kept.any(each => each.position == at),
    at => not announcement.played.has(at),
  )
}
