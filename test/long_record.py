#!/usr/bin/env python3
# Runs the built program on a long record of many regions, by month, season and year against a
# baseline, and compares every figure with one that's worked out in exact fractions.
import calendar
import csv
import functools
import hashlib
import json
import math
import struct
from fractions import Fraction

import archive_server
import program

YEARS, BASELINE, REGIONS, FILL_VALUE = range(1899, 2027), range(1991, 2021), 40, -9999
MONTHS = [(year, month) for year in YEARS for month in range(1, 13)]
SEASONS = {"DJF": [12, 1, 2], "MAM": [3, 4, 5], "JJA": [6, 7, 8], "SON": [9, 10, 11]}
PARTS = {
    "month": {f"-{month:02}": [month] for month in range(1, 13)},
    "season": {f"-{name}": months for name, months in SEASONS.items()},
    "year": {"": range(1, 13)},
}


def cell(year, month, region):
    """Each region has one cell, and the later ones are missing more often."""
    noise = int.from_bytes(hashlib.sha256(f"{year} {month} {region}".encode()).digest()[:4], "big")
    return FILL_VALUE if noise % 200 < region else 250 + noise % 4001 / 64


TILES = {
    f"{year}-{month:02}": struct.pack(f"<{REGIONS}f", *(cell(year, month, at) for at in range(REGIONS)))
    for year, month in MONTHS
}
INDEX = {
    "latitudes": [0],
    "longitudes": list(range(REGIONS)),
    "tile_rows": 1,
    "tile_columns": REGIONS,
    "block_size": 4 * REGIONS,
    "fill_value": FILL_VALUE,
    "months": {month: [[hashlib.sha256(tile).hexdigest()]] for month, tile in TILES.items()},
}
requested = []


class Archive(archive_server.Handler):
    def do_GET(self):
        name = self.path.split("/")[2]
        requested.append(name)
        if name == "index.json":
            self.reply(200, {}, json.dumps(INDEX).encode())
        else:
            self.reply(200, {}, TILES[name])


@functools.cache
def mean_of(region, unit, year, part):
    total = days = 0
    for month in PARTS[unit][part]:
        its_year = year - 1 if (part, month) == ("-DJF", 12) else year
        value, length = cell(its_year, month, region), calendar.monthrange(its_year, month)[1]
        if value == FILL_VALUE:
            return None
        total, days = total + length * Fraction(value), days + length
    return total / days


@functools.cache
def normal_of(region, unit, part):
    means = [mean for year in BASELINE if (mean := mean_of(region, unit, year, part)) is not None]
    return (sum(means) / len(means) if len(means) >= 24 else None), len(means)


def shows(text, figure):
    return text == "" if figure is None else math.isclose(float(text), figure, rel_tol=2e-7)


archive_server.start(Archive, program.PORT)
boxes = [f"{at}=0,0,{at},{at}" for at in range(REGIONS)]
words = program.arguments(boxes, "--baseline", "1991-2020", first="1899-12", last="2026-12", per="1ms")

for unit, parts in PARTS.items():
    table = program.table([*words, "--by", unit], timeout=300)
    header, *rows = csv.reader(table.splitlines())
    assert header == ["region", unit, "mean", "cells", "baseline", "years", "anomaly"]

    periods = [(1899, "-12")] * (unit == "month") + [(year, part) for year in YEARS[1:] for part in parts]
    expected = [(region, *period) for region in range(REGIONS) for period in periods]
    for row, (region, year, part) in zip(rows, expected, strict=True):
        mean, (normal, years) = mean_of(region, unit, year, part), normal_of(region, unit, part)
        anomaly = None if mean is None or normal is None else mean - normal
        if row[2] == row[4] != "":
            anomaly = 0
        assert row[:2] == [str(region), f"{year}{part}"], row
        assert (int(row[3]), int(row[5])) == (mean is not None, years), row
        assert shows(row[2], mean) and shows(row[4], normal) and shows(row[6], anomaly), row

# Each run reads the index once, and only the first fetches any tile.
assert requested == ["index.json", *list(TILES)[11:], "index.json", "index.json"]
