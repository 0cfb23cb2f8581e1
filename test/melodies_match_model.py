#!/usr/bin/env python3
"""Compares the built program's melodies with the slow model in playlist_model.py, on its days."""
import collections, random, sys

sys.dont_write_bytecode = True
from playlist_model import busy_day, compare, small_day

CASES = ("melodies", "no time for a melody", "melody over a hold", "melody touches a hold",
         "melody just in time")

seen = collections.Counter()
for seed in range(300):
    rng = random.Random(seed)
    day = small_day(rng)
    for melody in 5, 10, rng.choice([1, 2, 15, 30]):
        try:
            seen += compare(day._replace(melody=melody))
        except AssertionError as error:
            raise AssertionError(f"small day {seed} differs with a melody of {melody}") from error
assert min(seen[case] for case in CASES) > 20, seen
print(f"small days: {dict(seen)}")
print(f"busy day: {dict(compare(busy_day()._replace(lead=72, melody=31)))}")
