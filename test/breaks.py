#!/usr/bin/env python3
# Runs the built program over a real socket, on a block of a megabyte whose connection keeps breaking.
import pathlib

import archive_server
import program
import small_archive

TILE = small_archive.tile_of(range(260_000))
ranges = []


class Archive(archive_server.Handler):
    def do_GET(self):
        if self.path.endswith("index.json"):
            return self.reply(200, {}, small_archive.index_of(TILE))
        ranges.append(self.headers["Range"])
        first = int(ranges[-1].removeprefix("bytes=").split("-")[0])
        self.reply(206, {"Content-Range": f"bytes {first}-{len(TILE) - 1}/{len(TILE)}"}, TILE[first:])

    def send_body(self, body):
        self.wfile.write(body[:100_000] if ranges else body)


archive_server.start(Archive, program.PORT)
run = program.run(program.arguments(small_archive.ALL_CELLS))
assert run.stdout == small_archive.table_of("129999.5,260000"), run
assert ranges == [f"bytes={first}-1039999" for first in range(0, 1_040_000, 100_000)], ranges
assert [path.read_bytes() for path in pathlib.Path("tiles").rglob("*.f32")] == [TILE]
