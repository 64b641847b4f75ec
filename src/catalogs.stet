// A variable's index.json, which describes its grid and lists the checksums of every month's tiles.
import json { Json }
import time { YearMonth }
import ./angles { Degrees, Latitude, Longitude }
import ./blocks { Blocks, Checksum, Count }
import ./tiles { Tile }

data Index is Json {
  latitudes: List<F64>,
  longitudes: List<F64>,
  tile_rows: Count,
  tile_columns: Count,
  block_size: Count,
  fill_value: F32,
  months: Map<YearMonth, List<List<Checksum>>>,
}

// A tile's number is its position in `tiles`, and in each month's list.
pub data Catalog { fill_value: F32, tiles: List<Tile>, months: Map<YearMonth, List<Blocks>> }

pub data InvalidIndex { reason: Text }

// Coordinates were often computed in floats, as 0.30000000000000004 was, so they're rounded.
fn to_degrees(coordinate: F64) -> Degrees? { Degrees.from_float(coordinate, :half_even) }

// A row that came twice would be counted twice.
fn read_latitudes(coordinates: [F64]) -> List<Latitude> {
  latitudes = coordinates.filter_map(coordinate => Latitude.of(try to_degrees(coordinate)))
  if latitudes.is_empty() or Set.of(latitudes).size < coordinates.size {
    fail InvalidIndex { reason: "it needs latitudes from -90 to 90, none of them twice" }
  }

  latitudes
}

// So would a column that came as both 0 and 360.
fn read_longitudes(coordinates: [F64]) -> List<Longitude> {
  longitudes = coordinates.filter_map(coordinate => Longitude.of(try to_degrees(coordinate)))
  meridians = Set.of(longitudes.map(longitude => angles.eastward(0, longitude)))
  if longitudes.is_empty() or meridians.size < coordinates.size {
    fail InvalidIndex { reason: "it needs longitudes from -180 to 360, no two on one meridian" }
  }

  longitudes
}

// The tiles go across the grid and then down it. Those on its last edges may be smaller.
fn Index.tiles(self) -> List<Tile> {
  latitudes = read_latitudes(@latitudes)
  longitudes = read_longitudes(@longitudes)

  // This is checked first, so that a small index can't describe more tiles than memory holds.
  count = latitudes.size.ceil_div(@tile_rows) * longitudes.size.ceil_div(@tile_columns)
  if @months.is_empty() { fail InvalidIndex { reason: "it lists no months" } }
  for month, listed in @months {
    if listed.size != count {
      fail InvalidIndex { reason: "{month} should list {count.with_noun("tile", "tiles")}" }
    }
  }

  var grid = List<Tile>()
  for rows in latitudes.chunks(@tile_rows) {
    for columns in longitudes.chunks(@tile_columns) {
      grid.push(Tile { latitudes: rows, longitudes: columns })
    }
  }

  grid
}

pub fn parse(text: [u8]) -> Catalog {
  index = json.decode<Index>(text) catch e { fail InvalidIndex { reason: "{e}" } }
  grid = index.tiles()

  var months = Map<YearMonth, List<Blocks>>()
  for month, listed in index.months {
    for number, checksums in listed {
      size = grid[number].size()
      if checksums.size != size.ceil_div(index.block_size) {
        fail InvalidIndex {
          reason: "tile {number} of {month} should have one checksum for each block",
        }
      }

      months.get_or_insert(month, []).push(Blocks { size, block_size: index.block_size, checksums })
    }
  }

  Catalog { fill_value: index.fill_value, tiles: grid, months }
}
