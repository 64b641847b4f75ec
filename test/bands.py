#!/usr/bin/env python3
# Runs the built program on the globe's 2,592 boxes of 5 degrees, with the quarter-degree grid cut into
# tiles in several ways, all of them cached. It's timed by CPU, so that other work doesn't disturb it.
import json
import os
import pathlib
import resource
import shutil

import archive_server
import demo_archive
import program
from demo_archive import LATITUDES, LONGITUDES, checksums_of, row_of

GLOBE = ["globe=-90,90,0,360"]
BOXES = [f"r{s}_{w}={s},{s + 4.75},{w},{w + 4.75}" for s in range(-90, 90, 5) for w in range(0, 360, 5)]
ROWS = [row_of("2020-01", latitude).tobytes() for latitude in LATITUDES]
index = dict(demo_archive.INDEX)


class Archive(archive_server.Handler):
    def do_GET(self):
        assert self.path == "/t2m/index.json", "every tile is in the cache"
        self.reply(200, {}, json.dumps(index).encode())


def fill_cache(height, width, months):
    tiles = [
        b"".join(row[4 * left : 4 * (left + width)] for row in ROWS[top : top + height])
        for top in range(0, len(LATITUDES), height)
        for left in range(0, len(LONGITUDES), width)
    ]
    checksums = [checksums_of(tile) for tile in tiles]
    index.update(tile_rows=height, tile_columns=width, months={month: checksums for month in months})

    shutil.rmtree("tiles", ignore_errors=True)
    first, *others = [pathlib.Path("tiles", program.ARCHIVE_FOLDER, month) for month in months]
    first.mkdir(parents=True)
    for number, tile in enumerate(tiles):
        (first / f"{number}.f32").write_bytes(tile)
    for folder in others:
        shutil.copytree(first, folder, copy_function=os.link)


def run(regions, months):
    """Returns the table, and the seconds of CPU that it took."""
    before = sum(resource.getrusage(resource.RUSAGE_CHILDREN)[:2])
    table = program.table(program.arguments(regions, first=months[0], last=months[-1]), timeout=300)
    return table, sum(resource.getrusage(resource.RUSAGE_CHILDREN)[:2]) - before


def expect_quick(regions, months, shapes):
    """No cell is in two regions, so a run should cost little more than the globe does in the same tiles,
    plus what these regions do in four large ones."""
    fill_cache(361, 720, months)
    expected, in_large_tiles = run(regions, months)
    for shape in shapes:
        fill_cache(*shape, months)
        (_, globe), (table, seconds) = run(GLOBE, months), run(regions, months)
        print(f"{shape}: {seconds:.2f} s, globe {globe:.2f} s, large tiles {in_large_tiles:.2f} s")
        assert table == expected and seconds < 3 * (globe + in_large_tiles), shape


archive_server.start(Archive, program.PORT)
MONTHS = [f"{year}-{month:02}" for year in (1991, 1992) for month in range(1, 13)]
expect_quick(BOXES, MONTHS, [(10, 1440), (1, 1440)])

# The same goes for tiles of any shape, and for those that no region has a cell in.
SHAPES = [(1, 720), (2, 1439), (30, 30), (721, 4), (721, 1440)]
expect_quick(BOXES, MONTHS[:6], SHAPES)
expect_quick([box for box in BOXES if int(box.split(",")[2]) >= 180], MONTHS[:6], SHAPES)
