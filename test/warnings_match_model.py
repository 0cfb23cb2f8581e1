#!/usr/bin/env python3
"""Compares the built program's warnings with the slow model in playlist_model.py, on its days."""
import collections, random, sys

sys.dont_write_bytecode = True
from playlist_model import busy_day, compare, small_day

seen = collections.Counter()
for seed in range(300):
    try:
        seen += compare(small_day(random.Random(seed)))
    except AssertionError as error:
        raise AssertionError(f"small day {seed} differs") from error
assert min(seen["just in time"], seen["waited"], seen["dropped"], seen["due"] - seen["given"]) > 20, seen
print(f"small days: {dict(seen)}")
print(f"busy day: {dict(compare(busy_day()))}")
