"""A made-up archive of 2 m temperatures on a quarter-degree grid, for 2020 and the winters from 2018.

    python3 test/demo_archive.py PORT    # serves it on this machine for ten minutes
"""
import array
import functools
import hashlib
import json
import math
import sys
import time

import archive_server

LATITUDES = [90 - row / 4 for row in range(721)]
LONGITUDES = [column / 4 for column in range(1440)]
TILE_ROWS, TILE_COLUMNS, BLOCK_SIZE = 361, 720, 65536
FILL_VALUE = 9.96921e36
YEAR_2020 = [f"2020-{month:02}" for month in range(1, 13)]
MONTHS = ["2017-12", "2018-01", "2018-02", "2018-12", "2019-01", "2019-02", "2019-12"] + YEAR_2020


@functools.cache
def row_of(month, latitude):
    """Returns a row of the grid. There's no data south of 80 S, nor along every tenth meridian."""
    season = -15 * math.cos((int(month[5:]) - 1) * math.pi / 6) * latitude / 90
    warming = 1.3 * (int(month[:4]) - 2020)
    zonal = 250 + 50 * math.cos(math.radians(latitude)) + season + warming
    cells = [
        FILL_VALUE if latitude < -80 or longitude % 10 == 0 else zonal + longitude / 100
        for longitude in LONGITUDES
    ]
    return array.array("f", cells)


@functools.cache
def tile_of(month, number):
    top, left = number // 2 * TILE_ROWS, number % 2 * TILE_COLUMNS
    rows = [row_of(month, latitude) for latitude in LATITUDES[top : top + TILE_ROWS]]
    return b"".join(row[left : left + TILE_COLUMNS].tobytes() for row in rows)


def checksums_of(tile):
    starts = range(0, len(tile), BLOCK_SIZE)
    return [hashlib.sha256(tile[start : start + BLOCK_SIZE]).hexdigest() for start in starts]


INDEX = {
    "latitudes": LATITUDES,
    "longitudes": LONGITUDES,
    "tile_rows": TILE_ROWS,
    "tile_columns": TILE_COLUMNS,
    "block_size": BLOCK_SIZE,
    "fill_value": FILL_VALUE,
    "months": {
        month: [checksums_of(tile_of(month, number)) for number in range(4)] for month in MONTHS
    },
}


class Archive(archive_server.Handler):
    def do_GET(self):
        match self.path.split("/"):
            case ["", "t2m", "index.json"]:
                self.reply(200, {}, json.dumps(INDEX).encode())
            case ["", "t2m", month, file]:
                tile = tile_of(month, int(file.removesuffix(".f32")))
                first, last = map(int, self.headers["Range"].removeprefix("bytes=").split("-"))
                content_range = f"bytes {first}-{last}/{len(tile)}"
                self.reply(206, {"Content-Range": content_range}, tile[first : last + 1])
            case _:
                self.reply(404, {}, b"")


if __name__ == "__main__":
    archive_server.start(Archive, int(sys.argv[1]))
    print("ready", flush=True)
    time.sleep(600)
