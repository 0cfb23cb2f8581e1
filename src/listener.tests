// Listens to whole playlists, and judges the words that are played by the timetable alone.
import ./briefing { Planner }
import ./fixtures { Drawn, Few, model_arrivals, model_can_change }
import ./holds { Holds }
import ./line { StationId }
import ./patterns { Pattern, read_patterns }
import ./playlist { Announcement, for_platform }
import ./recordings { Recordings, read_recordings }
import ./timetable { Hop, Timetable }

// Each sentence begins with its topic, and one pattern serves for both languages.
const wordings: List<Str> = [
  `departure {stops}`,
  `every_station`,
  `skips {stations}`,
  `first {stations}`,
  `first_as_far_as {at}`,
  `connection {at} {other_platform} {other_time} {stations}`,
  `wait_for {other_platform} {other_time} {stations}`,
]

fn required_patterns() -> List<Pattern> {
  rows = wordings.map(wording => "{wording.cut(' ').0},required,{wording},{wording}\n")
  read_patterns("topic,priority,ja,en\n{rows.join("")}")
}

fn quick_recordings() -> Recordings {
  var rows = "language,phrase,seconds\n"
  common = "departure every_station skips first first_as_far_as connection wait_for 1 2"
  for phrase in "{common} 青葉 別所 千歳 大門 恵那 富士 8時".words() {
    rows.add("ja,{phrase},0.01\n")
  }

  for phrase in "{common} A B C D E F 8 and".words() { rows.add("en,{phrase},0.01\n") }
  for minute in 10..60 { rows.add("ja,{minute}分,0.01\nen,:{minute},0.01\n") }
  read_recordings(rows)
}

// Returns the phrases of each English sentence, apart from "and". A pause ends a sentence.
fn sentences_heard(announcement: Announcement) -> List<List<Text>> {
  var heard = List<List<Text>>(), last_end = 0
  for cue in announcement.cues.en {
    if cue.start > last_end { heard.push([]) }
    if cue.word.text != "and" { heard[heard.size - 1].push(cue.word.text) }
    last_end = cue.end
  }

  heard
}

// Someone who hears a departure's announcement, and could take any train from `since` on.
data Listener { timetable: read Timetable, departure: Hop, since: Int }

fn Listener.name(self, station: StationId) -> Text { @timetable.station(station).name.en }
fn Listener.stop_names(self, hops: [Hop]) -> List<Text> { hops.map(hop => @name(hop.to.station)) }

fn Listener.ride(self, from: Hop) -> List<Hop> {
  @timetable.trains[from.train].hops.filter(hop => hop.depart >= from.depart)
}

// Returns the arrivals of the train that makes `from` which nothing from `since` on would beat.
fn Listener.quickest(self, from: Hop, since: Int) -> List<Hop> {
  soonest = model_arrivals(@timetable, @departure.from.station, since)
  @ride(from).filter(hop => soonest.get(hop.to.station) == hop.arrive)
}

// Returns all that should be said about the train itself.
fn Listener.expected(self) -> List<List<Text>> {
  ride = @ride(@departure)
  skipped = ride.flat_map(hop => {
    (from, to) = (Int(hop.from.station), Int(hop.to.station))
    List.filled_by(
      (to - from).abs() - 1,
      n => @name(StationId(from + (n + 1) * (to - from).sign())),
    )
  })

  var expected: List<List<Text>> = [["departure"] + @stop_names(ride)]
  expected.push(if skipped.is_empty() { ["every_station"] } else { ["skips"] + skipped })
  first = @quickest(@departure, @since)
  if not first.is_empty() { expected.push(["first"] + @stop_names(first)) }
  if ride.last_where(last => ride.all(hop => hop.depart > last.depart or first.has(hop)))
      is some(last) {
    expected.push(["first_as_far_as", @name(last.to.station)])
  }

  expected
}

// Returns the departures that a platform and a time could mean.
fn Listener.trains_called(self, station: StationId, words: [Text]) -> List<Hop> {
  @timetable.trains
    .flat_map(train => train.hops)
    .filter(
      hop => hop.from.station == station
        and words == [@timetable.line.label(hop.from), "8", ":{hop.depart / 60 % 60}"]
    )
}

fn Listener.is_quickest_to(self, stations: [Text], on: Hop, since: Int) -> Bool {
  reached = @stop_names(@quickest(on, since))
  not stations.is_empty() and reached.filter(name => stations.has(name)) == stations
}

fn Listener.can_wait_for(self, on: Hop) -> Bool {
  @timetable.transfers.seconds.get((@departure.from, on.from)) is some(needed)
    and @departure.depart + needed <= on.depart
}

// Returns the stations ahead for which it would be quickest to let this train go.
fn Listener.worth_waiting_for(self) -> List<Text> {
  first = @stop_names(@quickest(@departure, @since))
  @timetable.trains
    .flat_map(train => train.hops)
    .filter(on => @can_wait_for(on) and on.is_down() == @departure.is_down())
    .flat_map(on => @stop_names(@quickest(on, @since)))
    .filter(name => not first.has(name))
}

fn Listener.can_follow(self, advice: [Text]) -> Bool {
  if advice[0] == "connection" {
    off = @ride(@departure).first_where(hop => @name(hop.to.station) == advice[1]) else return false
    return @trains_called(off.to.station, advice[2..5]).any(
      on => model_can_change(@timetable, off, on)
        and @is_quickest_to(advice[5..], on, @departure.depart)
    )
  }

  advice[0] == "wait_for"
    and @trains_called(@departure.from.station, advice[1..4])
      .any(on => @can_wait_for(on) and @is_quickest_to(advice[4..], on, @since))
}

test "a listener is told all about the train, and can follow the advice" (drawn: Drawn, lead: Few) {
  planner = Planner(drawn.timetable(), [30, 60, 90, 9999][lead])
  timetable = planner.network.timetable
  patterns = required_patterns()
  recordings = quick_recordings()
  for id: StationId, _ in timetable.line.stations {
    for platform in timetable.line.platforms_at(id) {
      var previous = 0
      briefings = planner.briefings(platform)
      for at, announcement in for_platform(
        planner,
        patterns,
        recordings,
        platform,
        Holds([]),
        none,
      ) {
        departure = announcement.departure
        start = max(previous, departure.depart - planner.lead)
        previous = departure.depart

        // Two trains that leave one platform together leave no time for the second's.
        expect announcement.is_silent() == (start == departure.depart)
        if announcement.is_silent() { continue }

        // Nobody can hear an announcement and take a train that leaves as it begins.
        listener = Listener { timetable, departure, since: start + 1 }
        (heard, expected) = (sentences_heard(announcement), listener.expected())
        expect announcement.cues.ja[0].start == start * 1000
        expect heard.first_items(expected.size) == expected

        // Whether the briefing has every tip is tested in advice.tests.
        advice = heard[expected.size..]
        expect advice.filter(each => not listener.can_follow(each)) == []
        advised = advice.flat_map(each => copy each[if each[0] == "connection" { 5 } else { 4 }..])
        expect advised.sorted()
          == briefings[at].tips.map(tip => listener.name(tip.station)).sorted()
        expect listener.worth_waiting_for().filter(name => not advised.has(name)) == []
      }
    }
  }
}
