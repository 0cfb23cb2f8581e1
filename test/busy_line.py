#!/usr/bin/env python3
"""Runs the built program on a whole day of a long, busy line, and checks what passengers hear.

The checks read only the playlists and the timetable, so they cover the code between the proved
functions and the files.
"""
import collections, csv, os, random, subprocess

STATIONS = 60
SAME_ISLAND, OTHER_ISLAND = 30, 150
Stop = collections.namedtuple("Stop", "train station platform arrive depart")


def clock(seconds):
    return f"{seconds // 3600}:{seconds // 60 % 60:02}:{seconds % 60:02}"


def seconds(text):
    hours, minutes, rest = text.split(":")
    return int(hours) * 3600 + int(minutes) * 60 + float(rest)


def transfer(start, end):
    return SAME_ISLAND if start == end or {start, end} == {1, 2} else OTHER_ISLAND


def write_sheet(name, header, rows):
    with open(f"in/{name}.csv", "w", encoding="utf-8", newline="") as file:
        csv.writer(file).writerows([header.split(",")] + list(rows))


def read_sheet(path):
    with open(path, encoding="utf-8-sig", newline="") as file:
        return list(csv.DictReader(file))


def make_trains():
    """Two locals and an express every 6 minutes, each way. Some locals end halfway."""
    rng, trains = random.Random(1), {}
    for route, platform in (range(STATIONS), 1), (range(STATIONS)[::-1], 3):
        for start in range(4 * 3600, 23 * 3600, 120):
            is_express = start % 360 == 0
            name, time = f"{'X' if is_express else 'L'}{len(trains)}", start
            calls = route[::6] if is_express else route[: rng.choice([STATIONS, STATIONS // 2])]
            trains[name] = []
            for station in calls:
                wait = 20 if is_express or station not in route[::6] else 100
                trains[name].append(Stop(name, station, platform + is_express, time, time + wait))
                time += wait + (330 if is_express else 75)
    return trains


def write_inputs(trains):
    os.mkdir("in")
    write_sheet("stations", "station,ja,en,platforms",
                ((n, f"駅{n}", f"S{n}", "1 2 3 4") for n in range(STATIONS)))
    write_sheet("types", "type,ja,en", [("L", "各駅停車", "Local"), ("X", "急行", "Express")])
    write_sheet("transfers", "station,from,to,seconds",
                ((n, a, b, transfer(a, b))
                 for n in range(STATIONS) for a in range(1, 5) for b in range(1, 5)))
    write_sheet("timetable", "train,type,station,platform,arrive,depart",
                ((s.train, s.train[0], s.station, s.platform, clock(s.arrive), clock(s.depart))
                 for stops in trains.values() for s in stops))
    write_sheet("patterns", "topic,priority,ja,en", [
        ("departure", "required", "{type}、{destination}行き。", "TRAIN {type} {destination}."),
        ("first", 1, "{stations}へ先着。", "FIRST {stations}."),
        ("connection", 2, "{stations}へは{at}で{other_platform}番線{other_time}発。",
         "CHANGE {at} {other_platform} {other_time} {stations}."),
        ("overtaken", 3, "{at}で待避。", "OVERTAKEN {at}."),
    ])
    write_sheet("phrases", "language,phrase,seconds", [])


def soonest_arrivals(hops, origin, since):
    """Scans the hops forward in time, where the program works backward from each destination."""
    soonest, boarded = {}, set()
    ready = {(origin, platform): since for platform in range(1, 5)}
    for here, there in hops:
        if here.depart < since:
            continue
        if here.train in boarded or ready.get((here.station, here.platform), 1e9) <= here.depart:
            boarded.add(here.train)
            soonest[there.station] = min(soonest.get(there.station, 1e9), there.arrive)
            for platform in range(1, 5):
                time = there.arrive + transfer(there.platform, platform)
                ready[there.station, platform] = min(ready.get((there.station, platform), 1e9), time)
    return soonest


def english_sentences(cues):
    sentences = []
    for phrase in (cue["phrase"] for cue in cues if cue["language"] == "en"):
        if phrase in ("TRAIN", "FIRST", "CHANGE", "OVERTAKEN"):
            sentences.append([])
        sentences[-1].append(phrase)
    return sentences


def stations_in(phrases, prefix):
    return [int(phrase[1:]) for phrase in phrases if phrase[0] == prefix]


def check_playlists(trains):
    stop_of = {(s.train, s.station): s for stops in trains.values() for s in stops}
    hops = sorted((hop for stops in trains.values() for hop in zip(stops, stops[1:])),
                  key=lambda hop: hop[0].depart)
    boards = collections.defaultdict(list)
    for here, _ in hops:
        boards[here.station, here.platform, here.depart // 60 % 1440].append(here)

    seen = collections.Counter()
    for station in range(STATIONS):
        for platform in range(1, 5):
            free_from, by_train = 0, collections.defaultdict(list)
            for cue in read_sheet(f"out/playlists/{station}/{platform}.csv"):
                start, end = seconds(cue["start"]), seconds(cue["end"])
                assert free_from <= start < end <= stop_of[cue["train"], station].depart, cue
                free_from = end
                by_train[cue["train"]].append(cue)

            for train, cues in by_train.items():
                phrases = [cue["phrase"] for cue in cues]
                assert sorted(stations_in(phrases, "駅")) == sorted(stations_in(phrases, "S")), cues
                for keyword, *words in english_sentences(cues):
                    seen[keyword] += 1
                    named = stations_in(words, "S")
                    if keyword == "FIRST" and seen[keyword] % 500 == 0:
                        soonest = soonest_arrivals(hops, station, seconds(cues[0]["start"]))
                        assert all(stop_of[train, n].arrive == soonest[n] for n in named), cues
                    if keyword == "CHANGE":
                        off = stop_of[train, named[0]]
                        minute = int(words[2]) * 60 + int(words[3][1:])
                        [on] = boards[off.station, int(words[1]), minute]
                        assert off.arrive + transfer(off.platform, on.platform) <= on.depart, cues
                        assert all(stop_of[on.train, n].arrive > on.depart for n in named[1:]), cues

    assert seen["TRAIN"] == len(hops), seen
    assert min(seen["FIRST"], seen["CHANGE"], seen["OVERTAKEN"]) > 1000, seen
    print(f"{len(trains)} trains: {dict(seen)}")


def run(out):
    return subprocess.run([os.environ["PROGRAM"], "write", "in", out]).returncode


trains = make_trains()
write_inputs(trains)
assert run("unrecorded") == 1
write_sheet("phrases", "language,phrase,seconds",
            ((row["language"], row["phrase"], 0.7) for row in read_sheet("unrecorded/to-record.csv")))
assert run("out") == 0
check_playlists(trains)
