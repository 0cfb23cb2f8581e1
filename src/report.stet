// Describes a departure or a warning for the staff, so that they can check it against the
// timetable.
import ./briefing { Briefing }
import ./clock
import ./language { Language }
import ./line { StationId }
import ./patterns { Pattern }
import ./sentences { Sentence }
import ./timetable { Hop, Timetable }
import ./warnings { Warning }

fn names(timetable: Timetable, stations: [StationId]) -> Text {
  if stations.is_empty() { return "none" }
  stations.map(station => timetable.station(station).name.en).join(", ")
}

fn train_name(timetable: Timetable, hop: Hop) -> Text {
  "{timetable.kinds[hop.kind].name.en} {timetable.trains[hop.train].code}"
}

fn time_and_platform(timetable: Timetable, departure: Hop) -> Text {
  "{clock.format(departure.depart)}, platform {timetable.line.label(departure.from)}"
}

fn add_script(edit text: Text, script: [Sentence]) {
  for language in Language.all {
    for sentence in script { text.add("  {language.name}: {sentence.text(language)}\n") }
  }
}

pub fn describe(timetable: Timetable, patterns: [Pattern], briefing: Briefing) -> Text {
  departure = briefing.departure
  here = names(timetable, [departure.from.station])
  destination = names(timetable, [timetable.destination(departure)])
  var text = "{here} {time_and_platform(timetable, departure)}: "
  text.add("{train_name(timetable, departure)} for {destination}\n")
  text.add("  stops: {names(timetable, timetable.stops(departure))}\n")
  text.add("  first to: {names(timetable, briefing.first_stops())}\n")

  for overtaking in briefing.overtakings {
    place = match overtaking.place {
      :at(station) => "at {names(timetable, [station])}"
      :between(from, to) => "between {names(timetable, [from])} and {names(timetable, [to])}"
    }

    text.add("  overtaken {place} by {train_name(timetable, overtaking.by)}\n")
  }

  for way, stations in briefing.ways() {
    (action, other) = match way {
      :change(connection) =>
        ("change at {names(timetable, [connection.off.to.station])} to", connection.on)
      :wait_for(later) => (copy "wait for", later)
    }

    text.add("  for {names(timetable, stations)}: {action} {train_name(timetable, other)}")
    text.add(" ({time_and_platform(timetable, other)})\n")
  }

  add_script(edit text, sentences.script(timetable, patterns, briefing))
  text
}

pub fn describe_warning(timetable: Timetable, warning: Warning) -> Text {
  platform = warning.stay.platform
  var text = "{names(timetable, [platform.station])} {clock.format(warning.stay.arrive)}, "
  text.add(
    "platform {timetable.line.label(platform)}: {train_name(timetable, warning.fact.departure)} "
  )
  text.add("{warning.fact.topic.name}, warned from {clock.format(warning.start)}\n")
  add_script(edit text, warning.script)
  text
}
