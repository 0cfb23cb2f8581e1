// Lists what the playlists lack, in left-out.csv and to-record.csv.
import csv
import ./clock
import ./line { Platform }
import ./playlist { Announcement, Reason, TimedWarning, is_rightly_timed, owns_up }
import ./recordings { Phrase, Recordings, lacks }
import ./sentences { Sentence }
import ./stays { Stay }
import ./timetable { Hop, Timetable, TrainId }

// Excel needs this to show Japanese in a UTF-8 file.
const byte_order_mark = "\u{feff}"

// What the playlists lack, gathered one platform at a time.
pub type Shortfall {
  left_out: csv.Writer,
  uses: Map<Phrase, Int> = Map(),          // how many sentences need each unrecorded phrase
  pub readonly has_unheard: Bool = false,  // a train isn't announced, or a warning isn't given
}

pub spec fn Shortfall.lists(self, phrase: Phrase) -> Bool { @uses.has(phrase) }

pub spec fn needs(recordings: Recordings, script: [Sentence], phrase: Phrase) -> Bool {
  any sentence in script { lacks(recordings, sentence, phrase) }
}

// The staff are told if an announcement or a warning isn't heard, and of each phrase that it needs.
pub spec fn Shortfall.reports(
  self,
  recordings: Recordings,
  script: [Sentence],
  is_heard: Bool,
) -> Bool {
  (@has_unheard or is_heard)
    and every phrase: Phrase { @lists(phrase) or not needs(recordings, script, phrase) }
}

pub fn Shortfall.new() -> Shortfall {
  claim not result.has_unheard and every phrase: Phrase { not result.lists(phrase) }

  var left_out = csv.Writer.for_people(',')
  left_out.write_row(["station", "platform", "depart", "train", "announced", "reason", "ja", "en"])
  Shortfall { left_out }
}

// What a sentence is left out of, and how its row shows that.
table Source       | announced: Str | before_reason: Str {
  announcement     | "yes"          | ""
  silent_departure | "no"           | ""
  warning          | "no"           | "warning: "
}

// Where and when it would have been heard. The time is formatted once, for all of its rows.
data Occasion { source: Source, platform: Platform, time: Text, train: TrainId }

// Gives a sentence its row of left-out.csv, and counts the phrases of it that aren't recorded.
fn Shortfall.leave_out(
  edit self,
  timetable: Timetable,
  recordings: Recordings,
  occasion: Occasion,
  sentence: Sentence,
  reason: Reason,
) {
  claim csv.Writer.write_row.calls.size == 1
  claim every phrase: Phrase {
    @lists(phrase) == ((old self).lists(phrase) or lacks(recordings, sentence, phrase))
  }

  for phrase in Set.of(recordings.missing(sentence)) { @uses.increment(phrase) }
  @left_out.write_row([
    timetable.station(occasion.platform.station).code,
    timetable.line.label(occasion.platform),
    occasion.time,
    timetable.trains[occasion.train].code,
    occasion.source.announced,
    "{occasion.source.before_reason}{reason.text}",
    sentence.text(:ja),
    sentence.text(:en),
  ])
}

fn Shortfall.add_announcement(
  edit self,
  timetable: Timetable,
  recordings: Recordings,
  announcement: Announcement,
) {
  proved require owns_up(recordings, announcement)
  claim @has_unheard == (old @has_unheard or announcement.is_silent())
  claim every phrase: Phrase {
    @lists(phrase) == ((old self).lists(phrase) or needs(recordings, announcement.script, phrase))
  }

  // Each omission gets a row, which says what the sentence is and whether the train is announced.
  claim csv.Writer.write_row.calls.size == announcement.omissions.size
  claim before csv.Writer.write_row(_, cells) {
    omission = announcement.omissions[csv.Writer.write_row.calls.size]
    sentence = announcement.script[omission.position]
    cells is [_, _, _, train, announced, reason, ja, en]
      and train == timetable.trains[announcement.departure.train].code
      and (announced == "no") == announcement.is_silent()
      and reason == omission.reason.text
      and ja == sentence.text(:ja)
      and en == sentence.text(:en)
  }

  if announcement.is_silent() { @has_unheard = true }
  if announcement.omissions.is_empty() { return }

  Hop { from, depart, train, .. } = announcement.departure
  source: Source = if announcement.is_silent() { :silent_departure } else { :announcement }
  occasion = Occasion { source, platform: from, time: clock.format(depart), train }
  for at, omission in announcement.omissions {
    invariant csv.Writer.write_row.calls.size == at
    invariant every phrase: Phrase {
      @lists(phrase)
        == ((old self).lists(phrase) or any each in announcement.omissions[..at] {
          lacks(recordings, announcement.script[each.position], phrase)
        })
    }

    sentence = announcement.script[omission.position]
    @leave_out(timetable, recordings, occasion, sentence, omission.reason)
  }
}

pub fn Shortfall.add_announcements(
  edit self,
  timetable: Timetable,
  recordings: Recordings,
  announcements: [Announcement],
) {
  proved require every each in announcements { owns_up(recordings, each) }
  claim csv.Writer.write_row.calls.size == announcements.sum(each => each.omissions.size)
  claim @has_unheard == (old @has_unheard or announcements.any(each => each.is_silent()))
  claim every phrase: Phrase {
    @lists(phrase)
      == ((old self).lists(phrase)
        or any each in announcements { needs(recordings, each.script, phrase) })
  }

  for at, announcement in announcements {
    invariant csv.Writer.write_row.calls.size
      == announcements[..at].sum(each => each.omissions.size)

    @add_announcement(timetable, recordings, announcement)
  }
}

fn Shortfall.add_warning(
  edit self,
  timetable: Timetable,
  recordings: Recordings,
  timed: TimedWarning,
) {
  proved require is_rightly_timed(recordings, timed)
  claim @has_unheard == (old @has_unheard or timed.outcome is :left_out(_))
  claim every phrase: Phrase {
    @lists(phrase) == ((old self).lists(phrase) or needs(recordings, timed.warning.script, phrase))
  }

  // If it's left out, each of its sentences gets a row.
  claim csv.Writer.write_row.calls.size
    == if timed.outcome is :left_out(_) { timed.warning.script.size } else { 0 }
  claim before csv.Writer.write_row(_, cells) {
    sentence = timed.warning.script[csv.Writer.write_row.calls.size]
    cells is [_, _, _, train, announced, reason, ja, en]
      and train == timetable.trains[timed.warning.stay.train].code
      and announced == "no"
      and timed.outcome is :left_out(cause)
      and reason == "warning: {cause.text}"
      and ja == sentence.text(:ja)
      and en == sentence.text(:en)
  }

  :left_out(reason) = timed.outcome else return
  Stay { platform, arrive, train, .. } = timed.warning.stay
  occasion = Occasion { source: :warning, platform, time: clock.format(arrive), train }
  @has_unheard = true
  for sentence in timed.warning.script {
    @leave_out(timetable, recordings, occasion, sentence, reason)
  }
}

pub fn Shortfall.add_warnings(
  edit self,
  timetable: Timetable,
  recordings: Recordings,
  warnings: [TimedWarning],
) {
  proved require every each in warnings { is_rightly_timed(recordings, each) }
  claim csv.Writer.write_row.calls.size
    == warnings.sum(each => if each.outcome is :left_out(_) { each.warning.script.size } else { 0 })
  claim @has_unheard == (old @has_unheard or warnings.any(each => each.outcome is :left_out(_)))
  claim every phrase: Phrase {
    @lists(phrase)
      == ((old self).lists(phrase)
        or any each in warnings { needs(recordings, each.warning.script, phrase) })
  }

  for timed in warnings { @add_warning(timetable, recordings, timed) }
}

pub fn Shortfall.needs_attention(self) -> Bool {
  claim result == (@has_unheard or any phrase: Phrase { @lists(phrase) })

  @has_unheard or not @uses.is_empty()
}

pub fn Shortfall.unrecorded_phrases(self) -> Size { @uses.size }

pub fn Shortfall.take_left_out_sheet(edit self) -> Text {
  "{byte_order_mark}{@left_out.take_text()}"
}

// It has just the columns of phrases.csv, so that its rows can be added there as they're recorded.
pub fn Shortfall.to_record_sheet(self) -> Text {
  claim every phrase, _ in @uses {
    any csv.Writer.write_row(_, cells) returned _ {
      cells is [language, text, _] and language == phrase.language.name and text == phrase.text
    }
  }

  var sheet = csv.Writer.for_people(',')
  sheet.write_row(["language", "phrase", "seconds"])
  for entry in @uses.entry_list().sorted_by(entry => (Int(entry.key.language), -entry.value)) {
    sheet.write_row([entry.key.language.name, entry.key.text, ""])
  }

  "{byte_order_mark}{sheet.take_text()}"
}
