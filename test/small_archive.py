"""The files of an archive that has one tile, of one block, for 2020-01. Its cells are on the equator."""
import hashlib
import json
import struct

ALL_CELLS = ["a=0,0,0,360"]


def tile_of(cells):
    return struct.pack(f"<{len(cells)}f", *cells)


def index_of(tile):
    width = len(tile) // 4
    index = {
        "latitudes": [0],
        "longitudes": [column / 1000 for column in range(width)],
        "tile_rows": 1,
        "tile_columns": width,
        "block_size": len(tile),
        "fill_value": -9999,
        "months": {"2020-01": [[hashlib.sha256(tile).hexdigest()]]},
    }
    return json.dumps(index).encode()


def table_of(figures):
    """The table for ALL_CELLS, given its mean and count."""
    return f"region,month,mean,cells\na,2020-01,{figures}\n"
