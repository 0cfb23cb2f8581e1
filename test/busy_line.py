#!/usr/bin/env python3
"""Runs the built program on a whole day of a long, busy line, and checks what passengers hear.

The checks read only the playlists and the timetable, so they cover the code between the proved
functions and the files.
"""
import bisect, collections, functools, itertools, os, random, subprocess, sys

sys.dont_write_bytecode = True
from sheets import clock, read_sheet, write_sheet

STATIONS = 60
SAME_ISLAND, OTHER_ISLAND = 30, 150
Stop = collections.namedtuple("Stop", "train station platform arrive depart")

# Each topic's priority and slots.
PATTERNS = {
    "departure": ("required", ["type", "destination"]),
    "first": (1, ["stations"]),
    "first_as_far_as": (2, ["at"]),
    "connection": (3, ["at", "other_platform", "other_time", "stations"]),
    "wait_for": (4, ["other_platform", "other_time", "stations"]),
    "overtaken": (5, ["at"]),
}


@functools.lru_cache(1)  # A phrase usually starts when the one before ends.
def seconds(text):
    hours, minutes, rest = text.split(":")
    return int(hours) * 3600 + int(minutes) * 60 + float(rest)


def transfer(start, end):
    return SAME_ISLAND if start == end or {start, end} == {1, 2} else OTHER_ISLAND


def make_trains():
    """Two locals and an express every 6 minutes, each way. Some locals end halfway."""
    rng, trains = random.Random(1), {}
    for route, platform in (range(STATIONS), 1), (range(STATIONS)[::-1], 3):
        for start in range(4 * 3600, 23 * 3600, 120):
            is_express = start % 360 == 0
            name, time = f"{'X' if is_express else 'L'}{len(trains)}", start
            calls = route[::6] if is_express else route[: rng.choice([STATIONS, STATIONS // 2])]
            trains[name] = []
            for station in calls:
                wait = 20 if is_express or station not in route[::6] else 100
                trains[name].append(Stop(name, station, platform + is_express, time, time + wait))
                time += wait + (330 if is_express else 75)
    return trains


def pattern(topic, slots):
    """A label is spoken before each slot, so that a listener can tell what each name is for."""
    return " ".join(f"{topic}/{slot} {{{slot}}}" for slot in slots)


def write_inputs(trains):
    os.mkdir("in")
    write_sheet("in/stations.csv", "station,ja,en,platforms",
                ((n, f"駅{n}", f"S{n}", "1 2 3 4") for n in range(STATIONS)))
    write_sheet("in/types.csv", "type,ja,en", [("L", "各駅停車", "Local"), ("X", "急行", "Express")])
    write_sheet("in/transfers.csv", "station,from,to,seconds",
                ((n, a, b, transfer(a, b))
                 for n in range(STATIONS) for a in range(1, 5) for b in range(1, 5)))
    write_sheet("in/timetable.csv", "train,type,station,platform,arrive,depart",
                ((s.train, s.train[0], s.station, s.platform, clock(s.arrive), clock(s.depart))
                 for stops in trains.values() for s in stops))
    # The two languages have their slots in opposite orders.
    write_sheet("in/patterns.csv", "topic,priority,ja,en",
                ((topic, priority, pattern(topic, slots[::-1]), pattern(topic, slots))
                 for topic, (priority, slots) in PATTERNS.items()))
    write_sheet("in/phrases.csv", "language,phrase,seconds", [])


def soonest_arrivals(hops, origin, since):
    """Scans the hops forward in time, where the program works backward from each destination.

    It stops after two hours, which is longer than any train takes.
    """
    soonest, boarded = {}, set()
    ready = {(origin, platform): since for platform in range(1, 5)}
    first, end = (bisect.bisect_left(hops, time, key=lambda hop: hop[0].depart)
                  for time in (since, since + 7200))
    for here, there in hops[first:end]:
        if here.train in boarded or ready.get((here.station, here.platform), 1e9) <= here.depart:
            boarded.add(here.train)
            soonest[there.station] = min(soonest.get(there.station, 1e9), there.arrive)
            for platform in range(1, 5):
                time = there.arrive + transfer(there.platform, platform)
                ready[there.station, platform] = min(ready.get((there.station, platform), 1e9), time)
    return soonest


def meaning(slot, phrases, language):
    """Returns what a slot's phrases say, in a form that's the same for both languages."""
    if slot == "type":
        [name] = phrases
        return {("ja", "各駅停車"): "L", ("ja", "急行"): "X",
                ("en", "Local"): "L", ("en", "Express"): "X"}[language, name]
    if slot == "other_platform":
        [number] = phrases
        return int(number)
    if slot == "other_time":
        hour, minute = (int(phrase.replace("ちょうど", "0").strip("時分:")) for phrase in phrases)
        return hour * 60 + minute
    if language == "en" and len(phrases) > 1:
        assert phrases.pop(-2) == "and", phrases
    prefix = {"ja": "駅", "en": "S"}[language]
    assert all(phrase[0] == prefix for phrase in phrases), phrases
    return [int(phrase[1:]) for phrase in phrases]


def sentences_in(cues, language):
    """Returns each sentence's topic and slots. A pause is what ends a sentence."""
    sentences, last_end = [], None
    for cue in (cue for cue in cues if cue.language == language):
        if "/" in cue.phrase:
            topic, slot = cue.phrase.split("/")
            if cue.start != last_end:
                sentences.append((topic, {}))
            sentences[-1][1][slot] = []
        else:
            sentences[-1][1][slot].append(cue.phrase)
        last_end = cue.end
    return [(topic, {slot: meaning(slot, phrases, language) for slot, phrases in slots.items()})
            for topic, slots in sentences]


class Day:
    """The timetable, as a passenger would look things up in it."""

    def __init__(self, trains):
        self.trains = trains
        self.stop_of = {(s.train, s.station): s for stops in trains.values() for s in stops}
        self.hops = sorted((hop for stops in trains.values() for hop in zip(stops, stops[1:])),
                           key=lambda hop: hop[0].depart)
        self.boards = collections.defaultdict(list)
        for here, _ in self.hops:
            self.boards[here.station, here.platform, here.depart // 60 % 1440].append(here)

    def other_train(self, station, slots):
        [on] = self.boards[station, slots["other_platform"], slots["other_time"]]
        return on

    def check_sentence(self, here, topic, slots):
        """Returns the stops at which the sentence says that nothing arrives sooner."""
        if topic == "departure":
            end = self.trains[here.train][-1].station
            assert slots == {"type": here.train[0], "destination": [end]}
            return []
        if topic == "overtaken":
            assert self.stop_of[here.train, slots["at"][0]].arrive > here.depart
            return []
        if topic == "first_as_far_as":
            last = self.stop_of[here.train, slots["at"][0]]
            assert last.arrive > here.depart
            return [s for s in self.trains[here.train] if here.depart < s.arrive <= last.arrive]

        on = here
        if topic == "connection":
            off = self.stop_of[here.train, slots["at"][0]]
            on = self.other_train(off.station, slots)
            assert here.depart < off.arrive <= on.depart - transfer(off.platform, on.platform)
        if topic == "wait_for":
            on = self.other_train(here.station, slots)
            assert here.depart + transfer(here.platform, on.platform) <= on.depart
        stops = [self.stop_of[on.train, n] for n in slots["stations"]]
        times = [on.depart] + [stop.arrive for stop in stops]
        assert all(a < b for a, b in zip(times, times[1:]))
        return stops

    def check_quickest(self, here, start, topic, stops):
        # A change is for those who are on the train, and the rest for all who hear it begin.
        since = here.depart if topic == "connection" else start + 1
        soonest = self.soonest_arrivals(here.station, since)
        assert all(stop.arrive == soonest[stop.station] for stop in stops)

    @functools.lru_cache(2)
    def soonest_arrivals(self, origin, since):
        return soonest_arrivals(self.hops, origin, since)


def announcements(day):
    """Yields each announced departure with its cues, which have to play one at a time."""
    for station, platform in itertools.product(range(STATIONS), range(1, 5)):
        free_from = 0
        playlist = read_sheet(f"out/playlists/{station}/{platform}.csv")
        for train, cues in itertools.groupby(playlist, lambda cue: cue.train):
            here, cues = day.stop_of[train, station], list(cues)
            assert here.platform == platform, cues
            for cue in cues:
                start, end = seconds(cue.start), seconds(cue.end)
                assert free_from <= start < end <= here.depart, cue
                free_from = end
            free_from = here.depart
            yield here, cues


def check_playlists(day):
    seen, compared, announced = collections.Counter(), collections.Counter(), []
    for here, cues in announcements(day):
        announced.append(here)
        try:
            sentences = sentences_in(cues, "en")
            assert sentences_in(cues, "ja") == sentences and sentences[0][0] == "departure"
            for topic, slots in sentences:
                seen[topic] += 1
                stops = day.check_sentence(here, topic, slots)
                # The search is slow, so it's run for one departure in 47.
                if stops and len(announced) % 47 == 0:
                    day.check_quickest(here, seconds(cues[0].start), topic, stops)
                    compared[topic] += 1
        except Exception as error:
            raise AssertionError(f"{here} is announced as {[c.phrase for c in cues]}") from error

    assert sorted(announced) == sorted(here for here, _ in day.hops)
    assert seen["departure"] == len(day.hops) and all(seen[topic] > 1000 for topic in PATTERNS), seen
    assert len(compared) == 4 and min(compared.values()) > 20, compared
    print(f"{len(day.trains)} trains: heard {dict(seen)}, compared with a search {dict(compared)}")


def run(out):
    return subprocess.run([os.environ["PROGRAM"], "write", "in", out]).returncode


trains = make_trains()
write_inputs(trains)
assert run("unrecorded") == 1
write_sheet("in/phrases.csv", "language,phrase,seconds",
            ((row.language, row.phrase, 0.2 if "/" in row.phrase else 0.7)
             for row in read_sheet("unrecorded/to-record.csv")))
assert run("out") == 0
check_playlists(Day(trains))
