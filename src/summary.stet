// The counts that the write command prints.
import ./patterns { Pattern }
import ./playlist { Announcement, MelodyLength, TimedWarning }
import ./warnings

// How many were played, of all that might have been.
data Score { played: Int = 0, total: Int = 0 }

fn Score.add(edit self, played: Int, total: Int) {
  @played += played
  @total += total
}

fn Score.text(self) -> Text { "{@played} of {@total}" }

pub type Summary {
  departures: Score = Score {},
  dropped_for_time: Int = 0,
  warnings: Score?,  // none if there's no pattern for one
  melodies: Score?,  // none if they weren't asked for
}

pub fn Summary.new(patterns: [Pattern], melody: MelodyLength?) -> Summary {
  Summary {
    warnings: if warnings.has_patterns(patterns) { Score {} } else { none },
    melodies: if melody is not none { Score {} } else { none },
  }
}

// Counts one platform's playlist.
pub fn Summary.add(edit self, timed: [TimedWarning], announcements: [Announcement]) {
  @departures.add(announcements.count(each => not each.is_silent()), announcements.size)
  for announcement in announcements {
    if not announcement.is_silent() {
      @dropped_for_time += announcement.omissions.count(each => each.reason is :no_time)
    }
  }

  if edit @warnings is some(score) {
    score.add(timed.count(each => each.outcome is :given(_, _)), timed.size)
  }

  if edit @melodies is some(score) {
    score.add(announcements.count(each => each.melody is not none), announcements.size)
  }
}

pub fn Summary.text(self, unrecorded_phrases: Int) -> Text {
  var lines = """
    Departures announced: {@departures.text()}
    Optional sentences dropped for time: {@dropped_for_time}
    Phrases still to be recorded: {unrecorded_phrases}
    """
  if @warnings is some(score) { lines.add("\nWarnings given: {score.text()}") }
  if @melodies is some(score) { lines.add("\nMelodies played: {score.text()}") }
  lines
}
