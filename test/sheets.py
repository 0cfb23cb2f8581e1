"""Writes and reads CSV sheets for the scripts beside it."""
import collections, csv


def clock(seconds):
    return f"{seconds // 3600:02}:{seconds // 60 % 60:02}:{seconds % 60:02}"


def write_sheet(path, header, rows):
    with open(path, "w", encoding="utf-8", newline="") as file:
        csv.writer(file).writerows([header.split(",")] + list(rows))


def read_sheet(path):
    """Returns the rows below the header, as tuples whose fields are named after the columns."""
    with open(path, encoding="utf-8-sig", newline="") as file:
        rows = csv.reader(file)
        return list(map(collections.namedtuple("Row", next(rows))._make, rows))
