#!/usr/bin/env python3
# Runs the built program over a real socket, on a year of quarter-degree grids. The first run is
# killed in the middle of a tile, and the second is throttled.
import csv
import math
import pathlib
import threading
import time

import archive_server
import demo_archive
import program
from demo_archive import BLOCK_SIZE, LATITUDES, LONGITUDES, YEAR_2020, row_of, tile_of

LIMIT = 20  # requests a second
REGIONS = {
    "globe": (-90, 90, -180, 180),
    "europe": (35, 70, -10, 40),
    "pacific": (-5, 5, 160, -150),
    "north pole": (90, 90, 0, 360),
    "south pole": (-90, -85, 0, 360),
}

times, ranges = [], []
killed = threading.Event()


class Archive(demo_archive.Archive):
    """Stalls in the second tile, and throttles the fifth request."""

    def do_GET(self):
        times.append(time.monotonic())
        ranges.append((self.path, self.headers["Range"]))
        self.number = len(times)
        if self.number == 5:
            self.reply(429, {"Retry-After": 2}, b"")
        else:
            super().do_GET()

    def send_body(self, body):
        if self.number == 3:
            self.wfile.write(body[: 3 * BLOCK_SIZE + 100])
            killed.wait(60)
        else:
            self.wfile.write(body)


def plain_mean(month, south, north, west, east):
    end = east if east >= west else east + 360
    columns = [at for at, x in enumerate(LONGITUDES) if west <= x <= end or west <= x - 360 <= end]
    weighted = weights = count = 0
    for latitude in LATITUDES:
        if south <= latitude <= north:
            row = row_of(month, latitude)
            values = [row[at] for at in columns if row[at] < 1e36]
            weighted += math.cos(math.radians(latitude)) * math.fsum(values)
            weights += math.cos(math.radians(latitude)) * len(values)
            count += len(values)
    return (weighted / weights if count else None), count


archive_server.start(Archive, program.PORT)
boxes = [f"{name}={','.join(map(str, box))}" for name, box in REGIONS.items()]
words = program.arguments(boxes, last="2020-12", limit=LIMIT)
folder = pathlib.Path("tiles", program.ARCHIVE_FOLDER)

first = program.start(words)
try:
    partial, deadline = folder / "2020-01/1.f32", time.monotonic() + 60
    while not (partial.exists() and partial.stat().st_size == 3 * BLOCK_SIZE):
        assert first.poll() is None and time.monotonic() < deadline, "the first run didn't get there"
        time.sleep(0.01)
finally:
    first.kill()
    first.wait()
    killed.set()

table = program.table(words)

# The second run asks for the rest of that tile, once more after the throttle, and then for the others.
rest = ("/t2m/2020-01/1.f32", f"bytes={3 * BLOCK_SIZE}-{len(tile_of('2020-01', 1)) - 1}")
assert ranges[4:6] == [rest, rest] and len(ranges) == 6 + 46, ranges
assert times[5] - times[4] >= 2, "the retry delay wasn't obeyed"
assert all(later - earlier > 1 for earlier, later in zip(times, times[LIMIT:])), "over the limit"

for month in YEAR_2020:
    for number in range(4):
        saved = (folder / f"{month}/{number}.f32").read_bytes()
        assert saved == tile_of(month, number), (month, number)

rows = list(csv.DictReader(table.splitlines()))
expected_rows = [(name, month) for name in REGIONS for month in YEAR_2020]
assert [(row["region"], row["month"]) for row in rows] == expected_rows
for row in rows:
    mean, count = plain_mean(row["month"], *REGIONS[row["region"]])
    assert int(row["cells"]) == count, (row, count)
    if mean is None:
        assert row["mean"] == "", row
    else:
        assert math.isclose(float(row["mean"]), mean, rel_tol=2e-7), (row, mean)
