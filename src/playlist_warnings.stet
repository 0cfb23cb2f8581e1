// Lays a platform's warnings out in time. Each is played whole, or not at all.
part of playlist

pub type Outcome = given(cues: Bilingual<List<Cue>>, hold: Hold) | left_out(Reason)
pub data TimedWarning { warning: Warning, outcome: Outcome }

// When a warning would be over in both languages, going by phrases.csv.
spec fn warning_ends(recordings: Recordings, warning: Warning) -> Int {
  in_milliseconds(warning.start)
    + warning.script.sum(each => time_in(recordings, each, :ja))
    + warning.script.sum(each => time_in(recordings, each, :en))
}

// The cues are all of the script's phrases, in order, and each lasts as long as its recording.
spec fn says_whole(
  recordings: Recordings,
  script: [Sentence],
  cues: [Cue],
  language: Language,
) -> Bool {
  cues.map(cue => cue.word) == script.flat_map(each => phrases_of(each, language))
    and every cue in cues {
      length_of(recordings, language, cue.word) is some(length) and cue.end - cue.start == length
    }
}

// A warning is heard whole, within its hold and before its train gets there, unless it can't be.
pub spec fn is_rightly_timed(recordings: Recordings, timed: TimedWarning) -> Bool {
  warning = timed.warning
  (end, arrive) = (warning_ends(recordings, warning), in_milliseconds(warning.stay.arrive))
  is_complete = every each in warning.script { is_recorded(recordings, each) }
  match timed.outcome {
    :left_out(:unrecorded) => not is_complete
    :left_out(:no_time) => is_complete and end > arrive
    :left_out(:train_silent) => false
    :given(cues, hold) => is_complete
      and says_whole(recordings, warning.script, cues.ja, :ja)
      and says_whole(recordings, warning.script, cues.en, :en)
      and plays_within(cues.ja + cues.en, hold.from, end)
      and hold.from == in_milliseconds(warning.start)
      and hold.from <= end <= arrive
      and hold.until == if warning.fact.topic is :approaching { end } else { arrive }
  }
}

spec fn are_spoken_whole(
  recordings: Recordings,
  spoken: [Spoken],
  script: [Sentence],
  language: Language,
) -> Bool {
  are_clips_of(
    recordings,
    language,
    clips_in(spoken, language),
    script.flat_map(each => phrases_of(each, language)),
  )
    and spoken.sum(each => time_for(each.clips.get(language)))
      == script.sum(each => time_in(recordings, each, language))
}

fn outcome_of(warning: Warning, recordings: Recordings) -> Outcome {
  claim is_rightly_timed(recordings, TimedWarning { warning, outcome: result })

  (start, arrive) = (to_instant(warning.start), to_instant(warning.stay.arrive))
  var spoken = List<Spoken>(), end: Int = start
  for position, sentence in warning.script {
    invariant are_spoken_whole(recordings, spoken, warning.script[..position], :ja)
    invariant are_spoken_whole(recordings, spoken, warning.script[..position], :en)
    invariant end
      == start
        + spoken.sum(each => time_for(each.clips.ja))
        + spoken.sum(each => time_for(each.clips.en))

    each = Spoken(recordings, sentence, position) else return :left_out(:unrecorded)
    end += length_with_pause(each.clips.ja) + length_with_pause(each.clips.en)
    spoken.push(each)
  }

  if end > arrive { return :left_out(:no_time) }
  until = if warning.fact.topic is :approaching { end } else { arrive }
  :given(lay_out(spoken, Holds([]), start), Hold { from: start, until })
}

spec fn spans_of(warnings: [TimedWarning]) -> [Hold] {
  warnings.flat_map(each => if each.outcome is :given(_, hold) { [hold] } else { [] })
}

// What becomes of each of a platform's warnings, and the holds of just those that are given.
pub data WarningPlan { warnings: List<TimedWarning>, holds: Holds }

pub fn time_warnings(warnings: [Warning], recordings: Recordings) -> WarningPlan {
  proved require come_in_turn(warnings)
  claim result.warnings.map(each => each.warning) == warnings
  claim every each in result.warnings { is_rightly_timed(recordings, each) }
  claim result.holds.spans == spans_of(result.warnings)

  var timed = List<TimedWarning>(), spans = List<Hold>()
  for at, warning in warnings {
    invariant every hold in spans {
      every later in warnings[at..] { hold.until <= in_milliseconds(later.start) }
    }

    outcome = outcome_of(warning, recordings)
    if outcome is :given(_, hold) { spans.push(hold) }
    timed.push(TimedWarning { warning, outcome })
  }

  WarningPlan { warnings: timed, holds: Holds(spans) }
}

// No other warning, announcement or melody is heard while a warning holds the platform.
pub spec fn respects_holds(warnings: [TimedWarning], announcements: [Announcement]) -> Bool {
  opaque
  every at, holder in warnings {
    if holder.outcome is :given(_, hold) {
      (every each in announcements { is_quiet_between(each, hold.from, hold.until) })
        and every other_at, other in warnings {
          if other_at != at and other.outcome is :given(cues, _) {
            stays_out_of(hold, cues.ja + cues.en)
          }
        }
    }
  }
}

spec fn stays_out_of(hold: Hold, cues: [Cue]) -> Bool {
  every cue in cues { cue.end <= hold.from or hold.until <= cue.start }
}

pub proof fn holds_are_respected(
  recordings: Recordings,
  warnings: [TimedWarning],
  holds: Holds,
  announcements: [Announcement],
) {
  require come_in_turn(warnings.map(each => each.warning)), holds.spans == spans_of(warnings)
  require every each in warnings { is_rightly_timed(recordings, each) }
  require every each in announcements { keeps_clear(holds, all_cues(each)) }
  require every each in announcements { melody_is_heard_alone(holds, each) }
  claim respects_holds(warnings, announcements)

  prove every each in warnings {
    if each.outcome is :given(_, hold) { holds.spans.has(hold) }
  }
}
