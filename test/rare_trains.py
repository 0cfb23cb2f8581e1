#!/usr/bin/env python3
"""Checks that a busy line takes no longer to work out when some of its stations are rarely served.

Each day is timed against the same day with its rare trains running hourly.
"""
import functools, os, random, resource, shutil, subprocess, sys

sys.dont_write_bytecode = True
from sheets import clock, write_sheet

SAMPLE = os.path.join(os.path.dirname(__file__), "../sample")
HOURLY = range(5, 24)


def write_day(folder, trains):
    """A train is its stops, its platform and its start. It takes two minutes for each station."""
    shutil.rmtree(folder, ignore_errors=True)
    shutil.copytree(SAMPLE, folder)
    rows = []
    for name, (stops, platform, start) in enumerate(trains):
        for stop in stops:
            time = start + 120 * abs(stop - stops[0])
            rows.append((name, "local", f"s{stop}", platform, clock(time), clock(time + 30)))
    stations = range(1 + max(max(stops) for stops, _, _ in trains))
    write_sheet(f"{folder}/timetable.csv", "train,type,station,platform,arrive,depart", rows)
    write_sheet(f"{folder}/transfers.csv", "station,from,to,seconds", [("", "", "", 60)])
    write_sheet(f"{folder}/stations.csv", "station,ja,en,platforms",
                ((f"s{n}", f"駅{n}", f"S{n}", "1 2 3 4") for n in stations))


def seconds_for(command, folder):
    """Returns the processor time, which other scripts that run beside this one barely change."""
    shutil.rmtree("out", ignore_errors=True)
    operands, exit_code = {"write": ([folder, "out"], 1), "show": ([folder], 0)}[command]
    before = resource.getrusage(resource.RUSAGE_CHILDREN)
    run = subprocess.run([os.environ["PROGRAM"], command] + operands, stdout=subprocess.DEVNULL)
    after = resource.getrusage(resource.RUSAGE_CHILDREN)
    assert run.returncode == exit_code, run  # The stations' names aren't recorded.
    return after.ru_utime + after.ru_stime - before.ru_utime - before.ru_stime


def compare(name, trains_at, schedules, commands):
    """`trains_at` gives the day's trains, from the hours at which the rare ones run."""
    write_day("hourly", trains_at(HOURLY))
    for command in commands:
        usual = seconds_for(command, "hourly")
        for hours in schedules:
            write_day("rare", trains_at(hours))
            taken = seconds_for(command, "rare")
            if taken > 2 * usual:  # The machine may have slowed down, so time both once more.
                usual, taken = seconds_for(command, "hourly"), seconds_for(command, "rare")
            report = f"{name} at {hours}: {command} took {taken:.1f} s, and {usual:.1f} s if hourly"
            assert taken <= 2 * usual, report
            print(report)


def shuttle_day(hours, town=40, country=20):
    """Most trains turn back five stations early, and a shuttle serves the stations beyond."""
    trains = []
    for n, start in enumerate(range(5 * 3600, 23 * 3600, 120)):
        end = town - 5 if n % 4 else town
        trains += [(range(end), 1, start), (range(end)[::-1], 2, start + 120 * (town - end))]
    beyond = range(town - 1, town + country)
    for hour in hours:
        trains += [(beyond, 3, hour * 3600), (beyond[::-1], 3, hour * 3600 + 120 * country + 300)]
    return trains


def drawn_day(seed, hours, stations=48):
    """The busy trains miss some stations, at either end or on the way, which only rare ones serve.

    Those may be shuttles, or run the whole line.
    """
    rng = random.Random(seed)
    first = rng.choice([0, 8, 16])
    end = first + stations - 16
    missed = rng.sample(range(first + 1, end - 1), rng.choice([0, 6]))
    busy = [n for n in range(first, end) if n not in missed]
    split = rng.choice([first + 1, stations // 2, stations - 1])
    routes = rng.choice([[range(stations)], [range(split + 1), range(split - 1, stations)]])
    trains = []
    for n, start in enumerate(range(5 * 3600, 23 * 3600, 120)):
        stops = busy[3:-3] if n % 4 else busy
        trains += [(stops, 1, start + 120 * (stops[0] - first)),
                   (stops[::-1], 2, start + 120 * (end - stops[-1]))]
    for hour in hours:
        for n, route in enumerate(routes):
            start = hour * 3600 + 300 * n
            trains += [(route, 3, start + 120 * route[0]),
                       (route[::-1], 4, start + 120 * (stations - route[-1]))]
    return trains


compare("a shuttle", shuttle_day, [[7, 19], [19]], ["write", "show"])
for seed in range(6):
    compare(f"drawn day {seed}", functools.partial(drawn_day, seed), [[6, 22]], ["write"])
