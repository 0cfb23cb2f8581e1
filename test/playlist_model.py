"""A slow model of README.md's rules for warnings and melodies, and the days to compare it on.

There are many small timetables whose times often touch, and a whole day of a long, busy line.
warnings_match_model.py and melodies_match_model.py run them through the built program.
Times are in seconds in a timetable, and in milliseconds in a playlist.
"""
import collections, itertools, os, random, shutil, subprocess

from sheets import clock, read_sheet, write_sheet

DAY_START, PAUSE = 3 * 3600, 500
LANGUAGES = "ja", "en"
TOPICS = "approaching", "terminating", "passing"

# A row of the timetable. Its `topic` is None where the train starts, and its `platform` is None for
# a plain pass. `ahead` is the stops still to come.
Row = collections.namedtuple("Row", "train kind station platform arrive depart topic ahead")
Sheets = collections.namedtuple("Sheets", "stations platforms rows patterns lengths lead warn melody",
                                defaults=[None])

# A pattern is a topic, a priority and words, which serve for both languages.
DEPARTURES = [("departure", 2, "care"), ("departure", "required", "next {destination}"),
              ("departure", 1, "kind {type}"), ("departure", "required", "board"),
              ("departure", 2, "doors")]
WARNINGS = [("approaching", "required", "coming {type} {destination}"),
            ("terminating", "required", "ends {here} {type}"),
            ("passing", "required", "passes {platform} {type} {destination}"),
            ("approaching", "required", "back {here} {platform}")]


def cue_time(milliseconds):
    return f"{clock(milliseconds // 1000)}.{milliseconds % 1000:03}"


def phrases(pattern, row):
    return pattern[2].format(here=f"S{row.station}", platform=row.platform, type=row.kind,
                             destination=f"S{row.ahead[-1] if row.ahead else row.station}").split()


def time_at_platform(row):
    return (row.arrive if row.topic else row.depart,
            row.arrive if row.topic == "terminating" else row.depart)


class Model:
    """What the two commands should give, worked out one platform at a time."""

    def __init__(self, sheets):
        self.sheets, self.counts = sheets, collections.Counter()
        self.playlists, self.left_out, self.unrecorded, self.headings = {}, [], set(), []
        by_place = collections.defaultdict(list)
        for row in sheets.rows:
            by_place[row.station, row.platform].append(row)
        for place in itertools.product(range(sheets.stations), sheets.platforms):
            cues, holds = self.warn(by_place[place])
            self.playlists[place] = sorted(cues + self.announce(by_place[place], holds))

    def lacks(self, pattern, row):
        missing = {key for key in itertools.product(LANGUAGES, phrases(pattern, row))
                   if key not in self.sheets.lengths}
        self.unrecorded |= missing
        return bool(missing)

    def play(self, script, row, time, holds):
        """Returns the cues, and when the last pause ends."""
        cues = []
        for language, pattern in itertools.product(LANGUAGES, script):
            said = [(word, self.sheets.lengths[language, word]) for word in phrases(pattern, row)]
            whole = sum(length for _, length in said) + PAUSE
            while ends := [until for since, until in holds if since < time + whole and time < until]:
                time = ends[0]
            for word, length in said:
                cues.append((time, time + length, row.train, language, word))
                time += length
            time += PAUSE
        return cues, time

    def leave_out(self, patterns, row, time, announced, is_warning):
        self.left_out += [(str(row.station), str(row.platform), clock(time), row.train, announced,
                           is_warning, " ".join(phrases(each, row))) for each in patterns]

    def warn(self, rows):
        cues, holds, free_from = [], [], DAY_START
        for row in sorted(rows, key=time_at_platform):
            start = max(row.arrive - self.sheets.warn, free_from)
            free_from = time_at_platform(row)[1]
            script = [pattern for pattern in self.sheets.patterns if pattern[0] == row.topic]
            if not script:
                continue
            self.counts["due"] += 1
            self.headings.append(f"S{row.station} {clock(row.arrive)}, platform {row.platform}: "
                                 f"{row.kind} {row.train} {row.topic}, warned from {clock(start)}")
            if not any([self.lacks(pattern, row) for pattern in script]):
                played, end = self.play(script, row, start * 1000, [])
                if end <= row.arrive * 1000:
                    cues += played
                    holds.append((start * 1000, end if row.topic == "approaching" else row.arrive * 1000))
                    self.counts["given"] += 1
                    self.counts["just in time"] += end == row.arrive * 1000
                    continue
            self.leave_out(script, row, row.arrive, "no", True)
        return cues, holds

    def announce(self, rows, all_holds):
        cues, free_from = [], DAY_START
        script = [pattern for pattern in self.sheets.patterns if pattern[0] == "departure"]
        departures = [row for row in rows if row.topic in (None, "approaching")]
        for row in sorted(departures, key=lambda row: (row.depart, row.train)):
            start, end = max(row.depart - self.sheets.lead, free_from) * 1000, row.depart * 1000
            free_from = row.depart
            holds = [hold for hold in all_holds if start < hold[1] and hold[0] < end]

            def timed(chosen, holds=holds):
                return self.play([each for each in script if each in chosen], row, start, holds)

            recorded = [each for each in script if not self.lacks(each, row)]
            kept = [each for each in script if each[1] == "required"]
            if all(each in recorded for each in kept) and timed(kept)[1] <= end:
                if self.sheets.melody:
                    begins = end - self.sheets.melody * 1000
                    if timed(kept)[1] > begins:
                        self.counts["no time for a melody"] += 1
                    elif any(since < end and begins < until for since, until in all_holds):
                        self.counts["melody over a hold"] += 1
                    else:
                        cues.append((begins, end, row.train, "", "melody"))
                        self.counts["melodies"] += 1
                        self.counts["melody touches a hold"] += any(until == begins for _, until in holds)
                        self.counts["melody just in time"] += timed(kept)[1] == begins
                        end = begins
                for each in sorted((each for each in recorded if each not in kept), key=lambda p: p[1]):
                    if timed(kept + [each])[1] <= end:
                        kept.append(each)
                self.counts.update(announced=1, dropped=len(recorded) - len(kept))
            else:
                kept = []
            played, over = timed(kept)
            cues += played
            self.counts.update(departures=1, waited=over > timed(kept, [])[1])
            self.leave_out([each for each in script if each not in kept], row, row.depart,
                           "yes" if kept else "no", False)
        return cues

    def summary(self):
        counts = self.counts
        lines = [f"Departures announced: {counts['announced']} of {counts['departures']}",
                 f"Optional sentences dropped for time: {counts['dropped']}",
                 f"Phrases still to be recorded: {len(self.unrecorded)}"]
        if any(pattern[0] in TOPICS for pattern in self.sheets.patterns):
            lines.append(f"Warnings given: {counts['given']} of {counts['due']}")
        if self.sheets.melody:
            lines.append(f"Melodies played: {counts['melodies']} of {counts['departures']}")
        is_well = (counts["announced"], counts["given"]) == (counts["departures"], counts["due"])
        return 0 if is_well and not self.unrecorded else 1, lines


def write_inputs(sheets):
    os.makedirs("in", exist_ok=True)
    write_sheet("in/stations.csv", "station,ja,en,platforms",
                ((n, f"S{n}", f"S{n}", " ".join(map(str, sheets.platforms))) for n in range(sheets.stations)))
    write_sheet("in/types.csv", "type,ja,en", ["LLL", "XXX"])
    write_sheet("in/transfers.csv", "station,from,to,seconds", [("", "", "", 30)])
    write_sheet("in/timetable.csv", "train,type,station,platform,arrive,depart",
                ((row.train, row.kind, row.station,
                  f"pass {row.platform or ''}" if row.topic == "passing" else row.platform,
                  clock(row.arrive), clock(row.depart)) for row in sheets.rows))
    write_sheet("in/patterns.csv", "topic,priority,ja,en", (each + each[2:] for each in sheets.patterns))
    write_sheet("in/phrases.csv", "language,phrase,seconds",
                (key + (length / 1000,) for key, length in sheets.lengths.items()))


def run(sheets, *args):
    options = ["--lead", str(sheets.lead), "--warn", str(sheets.warn)]
    if sheets.melody:
        options += ["--melody", str(sheets.melody)]
    done = subprocess.run([os.environ["PROGRAM"], *args, *options], stdout=subprocess.PIPE, text=True)
    return done.returncode, done.stdout.splitlines()


def compare(sheets):
    write_inputs(sheets)
    shutil.rmtree("out", ignore_errors=True)
    model = Model(sheets)
    assert run(sheets, "write", "in", "out") == model.summary(), model.summary()
    for (station, platform), cues in model.playlists.items():
        assert all(one[1] <= following[0] for one, following in zip(cues, cues[1:]))
        assert read_sheet(f"out/playlists/{station}/{platform}.csv") == [
            (cue_time(start), cue_time(end), *rest) for start, end, *rest in cues], (station, platform)
    assert {row[:2] for row in read_sheet("out/to-record.csv")} == model.unrecorded
    assert sorted(model.left_out) == sorted(
        (*row[:5], row[5].startswith("warning:"), row[7]) for row in read_sheet("out/left-out.csv"))
    assert sorted(model.headings) == sorted(
        line for line in run(sheets, "show", "in")[1] if "warned from" in line)
    return model.counts


def make_train(name, kind, calls, time, rng=None):
    """Each call is a station, a platform, a wait or None to pass, and the seconds to the next."""
    rows = []
    for at, (station, platform, wait, onward) in enumerate(calls):
        ahead = [call[0] for call in calls[at + 1:] if call[2] is not None]
        topic = "passing" if wait is None else None if at == 0 else "approaching" if ahead else "terminating"
        if rng and topic == "approaching":
            kind = rng.choice("LX")
        rows.append(Row(name, kind, station, platform, time, time + (wait or 0), topic, ahead))
        time += (wait or 0) + onward
    return rows


def recordings(stations, length):
    words = [word for each in DEPARTURES + WARNINGS for word in each[2].split() if "{" not in word]
    words += [f"S{n}" for n in range(stations)] + list("LX1234")
    return {key: length() for key in itertools.product(LANGUAGES, words)}


def clash(one, other):
    (a, b), (c, d) = time_at_platform(one), time_at_platform(other)
    return one.platform and (one.station, one.platform) == (other.station, other.platform) and a < d and c < b


def small_day(rng):
    trains, step = [], rng.choice([1, 5, 10])
    opening = rng.choice([DAY_START, 24 * 3600 - 60, 27 * 3600 - 500])
    for number in range(8):
        route = rng.choice([[0, 1, 2, 3], [3, 2, 1, 0]])[rng.randrange(2):][:rng.randint(2, 4)]
        calls = [(station, rng.choice([1, 2]), step * rng.randrange(4), step * rng.randint(1, 4))
                 if station in (route[0], route[-1]) or rng.randrange(2)
                 else (station, rng.choice([1, 2, None]), None, step) for station in route]
        train = make_train(f"T{number}", rng.choice("LX"), calls, opening + step * rng.randrange(20), rng)
        if not any(clash(one, other) for one in train for each in trains for other in each):
            trains.append(train)

    # Each train's first row is in the order of the names, and the rest are mixed together.
    rows = [train.pop(0) for train in trains]
    while trains := [train for train in trains if train]:
        rows.append(rng.choice(trains).pop(0))
    lengths = recordings(4, lambda: rng.choice([250, 500, 1000]))
    for key in rng.sample(list(lengths), rng.choice([0, 0, 1, 2])):
        del lengths[key]
    return Sheets(4, [1, 2], rows, DEPARTURES + [each for each in WARNINGS if rng.randrange(5)],
                  lengths, rng.choice([10, 20, 40, 9999]), rng.choice([1, 5, 6, 10, 30, 9999]))


def busy_day():
    """Two locals and an express every 6 minutes, each way, on a line of 60 stations."""
    rows = []
    for route, platform in (range(60), 1), (range(60)[::-1], 3):
        for start in range(4 * 3600, 23 * 3600, 120):
            if start % 360 == 0:
                kind, calls = "X", [(n, platform + 1, 20 if n in route[::6] else None, 55) for n in route[:55]]
            else:
                kind, calls = "L", [(n, platform, 100 if n in route[::6] else 20, 75) for n in route]
            rows += make_train(f"T{len(rows):05}", kind, calls, start)
    rng = random.Random(1)
    return Sheets(60, [1, 2, 3, 4], rows, DEPARTURES + WARNINGS,
                  recordings(60, lambda: rng.randrange(800, 2000)), 55, 30)
