#!/usr/bin/env python3
# Runs the built program with each kind of link at each place in the cache that it looks at. Only the
# built program has the runtime's advice to programmers, which it prints if a link out is ever tried.
import itertools
import os
import pathlib
import tempfile

import archive_server
import program
import small_archive

TILE = small_archive.tile_of([1, 3])
tiles_sent = []


class Archive(archive_server.Handler):
    def do_GET(self):
        if self.path.endswith("index.json"):
            return self.reply(200, {}, small_archive.index_of(TILE))
        tiles_sent.append(self.path)
        self.reply(200, {}, TILE)


def places_in(folder, depth):
    """Returns the last few names on the way to the folder's tile, each with the rest of the way."""
    names = f"{folder}/2020-01/0.f32".split("/")
    return [("/".join(names[:at]), "/".join(names[at:])) for at in range(len(names), 0, -1)][:depth]


OWN_PLACES = places_in(program.ARCHIVE_FOLDER, 4)
STRAY_PLACES = places_in("t2m/other", 3) + places_in("t2m", 2)

# UP leads from the link to the top of the cache, whose real path is REAL, and which the user calls GIVEN.
# HERE is the working folder. Each `copy` has the tile, and `hop` is a link to the one outside.
TARGETS = {
    "out": ["UP/../copy", "HERE/copy", "UP/hop", "REAL/../copy", "REAL2/copy", "UP/..", "/not/mounted"],
    "nowhere": ["absent", "NAME", "UP/file/below", "REAL/absent", "x" * 300],
    "in": ["UP/copy", "REAL/copy", "GIVEN/copy", "./UP//t2m/../copy", "UP/alias"],
}


def make_file(path):
    path.parent.mkdir(parents=True, exist_ok=True)
    path.write_bytes(TILE)


def run(given, is_linked, place, rest, target):
    """Sets up the link in a new working folder. If `is_linked`, the whole cache is a link too."""
    here = pathlib.Path(tempfile.mkdtemp(dir=START))
    os.chdir(here)
    os.environ["PWD"] = str(here)
    given = given.replace("HERE", str(here))
    real = here / ("disk" if is_linked else "tiles")
    for folder in here, real, pathlib.Path(f"{real}2"):
        make_file(folder / "copy" / rest)
    make_file(real / "file")
    (real / "hop").symlink_to("../copy")
    (real / "alias").symlink_to("copy")
    if is_linked:
        (here / "tiles").symlink_to(real)

    link = real / place
    link.parent.mkdir(parents=True, exist_ok=True)
    words = {"UP": os.path.relpath(real, link.parent), "NAME": link.name}
    words.update(REAL=real, GIVEN=here / "tiles", HERE=here)
    for word, meaning in words.items():
        target = target.replace(word, str(meaning))
    os.symlink(target, link)

    tiles_sent.clear()
    ended = program.run(program.arguments(small_archive.ALL_CELLS, "--cache", given))
    assert "package.stet" not in ended.stderr and "any_links" not in ended.stderr, (place, target, ended)
    return ended


START = os.getcwd()
archive_server.start(Archive, program.PORT)
CACHES = [("tiles", False), ("./tiles", True), ("HERE/tiles", True)]
for cache, (place, rest), leads in itertools.product(CACHES, STRAY_PLACES + OWN_PLACES, TARGETS):
    is_own = (place, rest) in OWN_PLACES
    for target in TARGETS[leads]:
        if place == "t2m" and "t2m" in target:
            continue  # That would be a loop.
        ended = run(*cache, place, rest, target)
        case = (place, target, ended)
        if is_own and leads == "out":
            assert (ended.returncode, ended.stdout, tiles_sent) == (3, "", []), case
            assert f"tiles/{place} is a link" in ended.stderr and "whole cache" in ended.stderr, case
        elif is_own and leads == "nowhere":
            assert "whole cache" not in ended.stderr, case
        else:
            assert ended.stdout == small_archive.table_of("2,2"), case
            assert len(tiles_sent) == (0 if leads == "in" else 1), case
