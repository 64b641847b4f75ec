"""The files of an archive that has one tile, of one block, for 2020-01. Its cells are on the equator."""
import hashlib
import json
import os
import struct
import subprocess


def tile_of(cells):
    return struct.pack(f"<{len(cells)}f", *cells)


def index_of(tile):
    width = len(tile) // 4
    index = {
        "latitudes": [0],
        "longitudes": [column / 1000 for column in range(width)],
        "tile_rows": 1,
        "tile_columns": width,
        "block_size": len(tile),
        "fill_value": -9999,
        "months": {"2020-01": [[hashlib.sha256(tile).hexdigest()]]},
    }
    return json.dumps(index).encode()


def run(address, *options):
    """Asks for the mean of all the cells."""
    command = [os.environ["PROGRAM"], "--archive", address, "--limit", "1000", "--per", "1s"]
    command += ["--variable", "t2m", "--from", "2020-01", "--to", "2020-01", "--region", "a=0,0,0,360"]
    settings = {**os.environ, "XDG_STATE_HOME": os.path.abspath("state")}
    return subprocess.run([*command, *options], env=settings, capture_output=True, text=True, timeout=150)


def table_of(figures):
    return f"region,month,mean,cells\na,2020-01,{figures}\n"
