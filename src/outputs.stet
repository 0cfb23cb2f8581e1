// Writes a platform's playlist as a sheet.
import csv
import ./clashes { has_clash }
import ./clock
import ./language { Bilingual, Language }
import ./playlist { Announcement, Cue, Melody, TimedWarning, respects_holds }
import ./timetable { Timetable, TrainId }

// A row of a playlist.
data Entry { start: Int, end: Int, train: TrainId, language: Language?, phrase: Str }

fn add_entries(edit entries: List<Entry>, train: TrainId, cues: Bilingual<List<Cue>>) {
  from cues

  for language in Language.all {
    for cue in cues.get(language) {
      entries.push(Entry { start: cue.start, end: cue.end, train, language, phrase: cue.word.text })
    }
  }
}

// This one is for the machine that plays it, so its cells are exactly the phrases.
pub fn playlist_sheet(
  timetable: Timetable,
  warnings: [TimedWarning],
  announcements: [Announcement],
) -> Text {
  proved require not has_clash(timetable)
  proved require respects_holds(warnings, announcements)

  var entries = List<Entry>()
  for each in announcements {
    train = each.departure.train
    add_entries(edit entries, train, each.cues)
    if each.melody is some(Melody { start, end }) {
      entries.push(Entry { start, end, train, language: none, phrase: "melody" })
    }
  }

  for each in warnings {
    if each.outcome is :given(cues, _) { add_entries(edit entries, each.warning.stay.train, cues) }
  }

  entries.sort_by(entry => entry.start)

  var sheet = csv.Writer.for_programs(',', line_ending: :lf)
  sheet.write_row(["start", "end", "train", "language", "phrase"])
  for Entry { start, end, train, language, phrase } in entries {
    sheet.write_row([
      clock.format_instant(start),
      clock.format_instant(end),
      timetable.trains[train].code,
      language?.name else "",
      phrase,
    ])
  }

  sheet.take_text()
}
