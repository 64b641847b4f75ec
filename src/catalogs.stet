// A variable's index.json, which describes its grid and lists the checksums of every month's tiles.
import json { Json }
import time { YearMonth }
import ./angles { Degrees, Latitude, Longitude }
import ./blocks { Blocks, Checksum, Count }
import ./tiles { Tile }

data Index is Json {
  latitudes: List<F64>,
  longitudes: List<F64>,
  tile_rows: Count,
  tile_columns: Count,
  block_size: Count,
  fill_value: json.RawJson,
  months: Map<YearMonth, List<List<Checksum>>>,
}

// A tile's number is its position in `tiles`, and in each month's list.
pub data Catalog { fill_value: F32, tiles: List<Tile>, months: Map<YearMonth, List<Blocks>> }

pub data InvalidIndex { reason: Text }

// A 32-bit float moves a longitude by up to 0.000015 of a degree.
const max_drift: Degrees = 0.00002

// Coordinates were often computed in floats, as 0.30000000000000004 was, or kept in 32 bits, which
// turns 45.1 into 45.099998. So they're rounded.
fn to_degrees(coordinate: F64) -> Degrees? {
  // One that's within 20 millionths of a whole thousandth is that thousandth, and no other moves.
  claim if result is some(degrees) {
    Degrees.from_float(coordinate, :half_even) is some(rounded)
      and if 20 < rounded.units.floor_mod(1000) < 980 {
        degrees == rounded
      } else {
        degrees.units % 1000 == 0 and (degrees.units - rounded.units).abs() <= 20
      }
  }

  nearest = try Degrees.from_float(coordinate, :half_even)
  thousandth = try nearest.round(3, :half_up)
  if (nearest - thousandth).abs() <= max_drift { thousandth } else { nearest }
}

// A row that came twice would be counted twice.
fn read_latitudes(coordinates: [F64]) -> List<Latitude> {
  claim if succeeds {
    result.size == coordinates.size
      and every at, latitude in result { to_degrees(coordinates[at]) == latitude }
  }

  claim if succeeds {
    every later in 0..result.size {
      every at in 0..later { result[at] != result[later] }
    }
  }

  latitudes = coordinates.filter_map(coordinate => Latitude.of(try to_degrees(coordinate)))
  if latitudes.is_empty() or Set.of(latitudes).size < coordinates.size {
    fail InvalidIndex { reason: "it needs latitudes from -90 to 90, none of them twice" }
  }

  latitudes
}

// So would a column that came as both 0 and 360.
fn read_longitudes(coordinates: [F64]) -> List<Longitude> {
  claim if succeeds {
    result.size == coordinates.size
      and every at, longitude in result { to_degrees(coordinates[at]) == longitude }
  }

  claim if succeeds {
    every later in 0..result.size {
      every at in 0..later { angles.eastward(result[at], result[later]) != 0 }
    }
  }

  longitudes = coordinates.filter_map(coordinate => Longitude.of(try to_degrees(coordinate)))
  meridians = Set.of(longitudes.map(longitude => angles.eastward(0, longitude)))
  if longitudes.is_empty() or meridians.size < coordinates.size {
    fail InvalidIndex { reason: "it needs longitudes from -180 to 360, no two on one meridian" }
  }

  longitudes
}

// True if the tiles have a cell at each point as often as these rows and columns cross there.
spec fn has_same_cells(grid: [Tile], latitudes: [Latitude], longitudes: [Longitude]) -> Bool {
  every point: (Latitude, Longitude) {
    grid.sum(tile => tile.latitudes.count_of(point.0) * tile.longitudes.count_of(point.1))
      == latitudes.count_of(point.0) * longitudes.count_of(point.1)
  }
}

// True if `part` is piece `number` of `whole`, when that's cut into pieces of `size`.
spec fn is_piece<T: Exact>(part: [T], whole: [T], number: Int, size: Int) -> Bool {
  0 <= number * size < whole.size
    and size > 0
    and part == whole[number * size..min((number + 1) * size, whole.size)]
}

// True if the tiles go across the grid and then down it, each with its rows and columns in order.
spec fn is_in_order(
  grid: [Tile],
  latitudes: [Latitude],
  longitudes: [Longitude],
  height: Count,
  width: Count,
) -> Bool {
  across = longitudes.size.ceil_div(width)
  every number, tile in grid {
    across > 0
      and is_piece(tile.latitudes, latitudes, number / across, height)
      and is_piece(tile.longitudes, longitudes, number % across, width)
  }
}

fn cut_band(latitudes: [Latitude], longitudes: [Longitude], width: Count) -> List<Tile> {
  claim has_same_cells(result, latitudes, longitudes)
  claim result.size == longitudes.size.ceil_div(width)
  claim every number, tile in result {
    tile.latitudes == latitudes and is_piece(tile.longitudes, longitudes, number, width)
  }

  var band = List<Tile>(), left = 0
  while left < longitudes.size {
    right = min(left + width, longitudes.size)
    band.push(Tile { latitudes, longitudes: longitudes[left..right] })
    left = right
  }

  band
}

// The tiles go across the grid and then down it. Those on its last edges may be smaller.
fn cut_grid(
  latitudes: [Latitude],
  longitudes: [Longitude],
  height: Count,
  width: Count,
) -> List<Tile> {
  // No cell is lost or repeated, or taken for another.
  claim has_same_cells(result, latitudes, longitudes)
  claim is_in_order(result, latitudes, longitudes, height, width)

  var grid = List<Tile>(), top = 0
  spec var bands = 0
  while top < latitudes.size {
    invariant bands >= 0 and top == min(bands * height, latitudes.size)
    invariant grid.size == bands * longitudes.size.ceil_div(width)

    bottom = min(top + height, latitudes.size)
    grid.append(cut_band(latitudes[top..bottom], longitudes, width))
    top = bottom
    spec bands += 1
  }

  grid
}

fn Index.tiles(self) -> List<Tile> {
  claim if succeeds {
    last read_latitudes(rows) returned latitudes
      and identical(rows, @latitudes)
      and last read_longitudes(columns) returned longitudes
      and identical(columns, @longitudes)
      and has_same_cells(result, latitudes, longitudes)
      and is_in_order(result, latitudes, longitudes, @tile_rows, @tile_columns)
  }

  latitudes = read_latitudes(@latitudes)
  longitudes = read_longitudes(@longitudes)

  // This is checked first, so that a small index can't describe more tiles than memory holds.
  count = latitudes.size.ceil_div(@tile_rows) * longitudes.size.ceil_div(@tile_columns)
  if @months.is_empty() { fail InvalidIndex { reason: "it lists no months" } }
  for month, listed in @months {
    if listed.size != count {
      fail InvalidIndex { reason: "{month} should list {count.with_noun("tile", "tiles")}" }
    }
  }

  cut_grid(latitudes, longitudes, @tile_rows, @tile_columns)
}

// The lowest float may be printed as -3.403e+38, which is too low to be one. That's read as an
// infinity, which stands for the same cells. Any other isn't read as an F64, or it'd round twice.
fn Index.read_fill_value(self) -> F32 {
  @fill_value.decode<F32>() catch _ {
    F32(@fill_value.decode<F64>()) catch e { fail InvalidIndex { reason: "fill_value: {e}" } }
  }
}

pub fn parse(text: [u8]) -> Catalog {
  claim if succeeds {
    last Index.tiles(read) returned grid
      and result.tiles == grid
      and last Index.read_fill_value(same) returned fill_value
      and identical(same, read)
      and identical(result.fill_value, fill_value)
  }

  index = json.decode<Index>(text) catch e { fail InvalidIndex { reason: "{e}" } }
  fill_value = index.read_fill_value()
  grid = index.tiles()

  var months = Map<YearMonth, List<Blocks>>()
  for month, listed in index.months {
    for number, checksums in listed {
      size = grid[number].size()
      if checksums.size != size.ceil_div(index.block_size) {
        fail InvalidIndex {
          reason: "tile {number} of {month} should have one checksum for each block",
        }
      }

      months.get_or_insert(month, []).push(Blocks { size, block_size: index.block_size, checksums })
    }
  }

  Catalog { fill_value, tiles: grid, months }
}
