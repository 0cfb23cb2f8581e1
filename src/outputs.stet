// The sheets that the write command makes.
import csv
import ./clashes { has_clash }
import ./clock
import ./language { Bilingual, Language }
import ./playlist {
  Announcement, Cue, Melody, TimedWarning, is_rightly_timed, owns_up, respects_holds,
}
import ./recordings { Phrase, Recordings, lacks }
import ./timetable { Timetable, TrainId }
import ./sentences { Sentence }

// Excel needs this to show Japanese in a UTF-8 file.
const byte_order_mark = "\u{feff}"

fn cue_time(milliseconds: Int) -> Text {
  "{clock.format(milliseconds / 1000)}.{(milliseconds % 1000).zero_pad(3)}"
}

// A row of a playlist.
data Entry { start: Int, end: Int, train: TrainId, language: Language?, phrase: Str }

fn add_entries(edit entries: List<Entry>, train: TrainId, cues: Bilingual<List<Cue>>) {
  from cues

  for language in Language.all {
    for cue in cues.get(language) {
      entries.push(Entry { start: cue.start, end: cue.end, train, language, phrase: cue.word.text })
    }
  }
}

// This one is for the machine that plays it, so its cells are exactly the phrases.
pub fn playlist_sheet(
  timetable: Timetable,
  warnings: [TimedWarning],
  announcements: [Announcement],
) -> Text {
  proved require not has_clash(timetable)
  proved require respects_holds(warnings, announcements)

  var entries = List<Entry>()
  for each in announcements {
    train = each.departure.train
    add_entries(edit entries, train, each.cues)
    if each.melody is some(Melody { start, end }) {
      entries.push(Entry { start, end, train, language: none, phrase: "melody" })
    }
  }

  for each in warnings {
    if each.outcome is :given(cues, _) { add_entries(edit entries, each.warning.stay.train, cues) }
  }

  entries.sort_by(entry => entry.start)

  var sheet = csv.Writer.for_programs(',', line_ending: :lf)
  sheet.write_row(["start", "end", "train", "language", "phrase"])
  for Entry { start, end, train, language, phrase } in entries {
    sheet.write_row([
      cue_time(start),
      cue_time(end),
      timetable.trains[train].code,
      language?.name else "",
      phrase,
    ])
  }

  sheet.take_text()
}

// What the playlists lack, gathered one platform at a time.
pub type Shortfall {
  left_out: csv.Writer,
  uses: Map<Phrase, Int> = Map(),          // how many sentences need each unrecorded phrase
  pub readonly has_unheard: Bool = false,  // a train isn't announced, or a warning isn't given
}

pub spec fn Shortfall.lists(self, phrase: Phrase) -> Bool { @uses.has(phrase) }

pub spec fn needs(recordings: Recordings, announcement: Announcement, phrase: Phrase) -> Bool {
  any sentence in announcement.script { lacks(recordings, sentence, phrase) }
}

pub spec fn Shortfall.reports(self, recordings: Recordings, announcement: Announcement) -> Bool {
  (@has_unheard or not announcement.is_silent()) and every phrase: Phrase {
    @lists(phrase) or not needs(recordings, announcement, phrase)
  }
}

pub spec fn warning_needs(recordings: Recordings, timed: TimedWarning, phrase: Phrase) -> Bool {
  any sentence in timed.warning.script { lacks(recordings, sentence, phrase) }
}

pub spec fn Shortfall.reports_warning(self, recordings: Recordings, timed: TimedWarning) -> Bool {
  (@has_unheard or timed.outcome is :given(_, _)) and every phrase: Phrase {
    @lists(phrase) or not warning_needs(recordings, timed, phrase)
  }
}

pub fn Shortfall.new() -> Shortfall {
  claim not result.has_unheard and every phrase: Phrase { not result.lists(phrase) }

  var left_out = csv.Writer.for_people(',')
  left_out.write_row(["station", "platform", "depart", "train", "announced", "reason", "ja", "en"])
  Shortfall { left_out }
}

fn count_missing(edit counts: Map<Phrase, Int>, recordings: Recordings, sentence: Sentence) {
  claim every phrase: Phrase {
    counts.has(phrase) == ((old counts).has(phrase) or lacks(recordings, sentence, phrase))
  }

  for phrase in Set.of(recordings.missing(sentence)) { counts.increment(phrase) }
}

fn Shortfall.add(
  edit self,
  timetable: Timetable,
  recordings: Recordings,
  announcement: Announcement,
) {
  proved require owns_up(recordings, announcement)
  claim @has_unheard == (old @has_unheard or announcement.is_silent())
  claim every phrase: Phrase {
    @lists(phrase) == ((old self).lists(phrase) or needs(recordings, announcement, phrase))
  }

  // Each omission gets a row, which says what the sentence is and whether the train is announced.
  claim csv.Writer.write_row.calls.size == announcement.omissions.size
  claim before csv.Writer.write_row(_, cells) {
    omission = announcement.omissions[csv.Writer.write_row.calls.size]
    sentence = announcement.script[omission.position]
    cells is [_, _, _, train, announced, reason, ja, en]
      and train == timetable.trains[announcement.departure.train].code
      and (announced == "no") == announcement.is_silent()
      and reason == omission.reason.text
      and ja == sentence.text(:ja)
      and en == sentence.text(:en)
  }

  departure = announcement.departure
  if announcement.is_silent() { @has_unheard = true }
  for at, omission in announcement.omissions {
    invariant csv.Writer.write_row.calls.size == at
    invariant every phrase: Phrase {
      @lists(phrase)
        == ((old self).lists(phrase) or any each in announcement.omissions[..at] {
          lacks(recordings, announcement.script[each.position], phrase)
        })
    }

    sentence = announcement.script[omission.position]
    count_missing(edit @uses, recordings, sentence)
    @left_out.write_row([
      timetable.station(departure.from.station).code,
      timetable.line.label(departure.from),
      clock.format(departure.depart),
      timetable.trains[departure.train].code,
      if announcement.is_silent() { "no" } else { "yes" },
      omission.reason.text,
      sentence.text(:ja),
      sentence.text(:en),
    ])
  }
}

pub fn Shortfall.add_all(
  edit self,
  timetable: Timetable,
  recordings: Recordings,
  announcements: [Announcement],
) {
  proved require every each in announcements { owns_up(recordings, each) }
  claim csv.Writer.write_row.calls.size == announcements.sum(each => each.omissions.size)
  claim @has_unheard == (old @has_unheard or announcements.any(each => each.is_silent()))
  claim every phrase: Phrase {
    @lists(phrase)
      == ((old self).lists(phrase) or any each in announcements { needs(recordings, each, phrase) })
  }

  for announcement in announcements { @add(timetable, recordings, announcement) }
}

fn Shortfall.add_warning(
  edit self,
  timetable: Timetable,
  recordings: Recordings,
  timed: TimedWarning,
) {
  proved require is_rightly_timed(recordings, timed)
  claim @has_unheard == (old @has_unheard or timed.outcome is :left_out(_))
  claim every phrase: Phrase {
    @lists(phrase) == ((old self).lists(phrase) or warning_needs(recordings, timed, phrase))
  }

  // If it's left out, each of its sentences gets a row.
  claim csv.Writer.write_row.calls.size
    == if timed.outcome is :left_out(_) { timed.warning.script.size } else { 0 }
  claim before csv.Writer.write_row(_, cells) {
    sentence = timed.warning.script[csv.Writer.write_row.calls.size]
    cells is [_, _, _, train, announced, reason, ja, en]
      and train == timetable.trains[timed.warning.stay.train].code
      and announced == "no"
      and timed.outcome is :left_out(obstacle)
      and reason == obstacle.text
      and ja == sentence.text(:ja)
      and en == sentence.text(:en)
  }

  :left_out(obstacle) = timed.outcome else return
  @has_unheard = true
  stay = timed.warning.stay
  for sentence in timed.warning.script {
    count_missing(edit @uses, recordings, sentence)
    @left_out.write_row([
      timetable.station(stay.platform.station).code,
      timetable.line.label(stay.platform),
      clock.format(stay.arrive),
      timetable.trains[stay.train].code,
      "no",
      obstacle.text,
      sentence.text(:ja),
      sentence.text(:en),
    ])
  }
}

pub fn Shortfall.add_warnings(
  edit self,
  timetable: Timetable,
  recordings: Recordings,
  warnings: [TimedWarning],
) {
  proved require every each in warnings { is_rightly_timed(recordings, each) }
  claim csv.Writer.write_row.calls.size
    == warnings.sum(each => if each.outcome is :left_out(_) { each.warning.script.size } else { 0 })
  claim @has_unheard == (old @has_unheard or warnings.any(each => each.outcome is :left_out(_)))
  claim every phrase: Phrase {
    @lists(phrase)
      == ((old self).lists(phrase)
        or any each in warnings { warning_needs(recordings, each, phrase) })
  }

  for timed in warnings { @add_warning(timetable, recordings, timed) }
}

pub fn Shortfall.needs_attention(self) -> Bool {
  claim result == (@has_unheard or any phrase: Phrase { @lists(phrase) })

  @has_unheard or not @uses.is_empty()
}

pub fn Shortfall.unrecorded_phrases(self) -> Size { @uses.size }

pub fn Shortfall.take_left_out_sheet(edit self) -> Text {
  "{byte_order_mark}{@left_out.take_text()}"
}

// It has just the columns of phrases.csv, so that its rows can be added there as they're recorded.
pub fn Shortfall.to_record_sheet(self) -> Text {
  claim every phrase, _ in @uses {
    any csv.Writer.write_row(_, cells) returned _ {
      cells is [language, text, _] and language == phrase.language.name and text == phrase.text
    }
  }

  var sheet = csv.Writer.for_people(',')
  sheet.write_row(["language", "phrase", "seconds"])
  for entry in @uses.entry_list().sorted_by(entry => (Int(entry.key.language), -entry.value)) {
    sheet.write_row([entry.key.language.name, entry.key.text, ""])
  }

  "{byte_order_mark}{sheet.take_text()}"
}
