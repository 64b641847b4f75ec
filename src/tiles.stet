// A tile is a rectangle of the grid. Its cells are little-endian 32-bit floats, a row at a time.
part proofs/tiles

import ./angles { Latitude, Longitude }
import ./blocks { ByteRange }
import ./cache { CachedTile }
import ./means { Sum, Term, Weight }
import ./regions { Region }

const cell_size = 4

// The latitudes and longitudes are those of the cells' centers.
pub data Tile { latitudes: List<Latitude>, longitudes: List<Longitude> }

fn Tile.row_size(self) -> Size { @longitudes.size * cell_size }

pub fn Tile.size(self) -> Size { @latitudes.size * @row_size() }

pub fn Tile.has_row_in(self, region: Region) -> Bool {
  @latitudes.any(latitude => region.has_latitude(latitude))
}

pub spec fn Tile.overlaps(self, region: Region) -> Bool {
  (any latitude in @latitudes { region.has_latitude(latitude) })
    and any longitude in @longitudes { region.has_longitude(longitude) }
}

// The value of cell number `at`. There's no such cell if the bytes end first.
spec fn value_at(bytes: [u8], at: Int) -> F32 {
  if not 0 <= 4 * at <= bytes.size - 4 { return 0.0 }
  F32.from_bits(u32(little_endian(bytes[4 * at..4 * at + 4])))
}

spec fn Tile.cell_terms(
  self,
  row: Int,
  column: Int,
  region: Region,
  fill_value: F32,
  bytes: [u8],
) -> [Term] {
  latitude = @latitudes.get(row) else return []
  longitude = @longitudes.get(column) else return []
  if not region.contains(latitude, longitude) { return [] }
  means.terms_of(
    value_at(bytes, row * @longitudes.size + column),
    fill_value,
    means.weight_at(latitude),
  )
}

spec fn Tile.row_terms(self, row: Int, region: Region, fill_value: F32, bytes: [u8]) -> [Term] {
  range_list(0, @longitudes.size)
    .flat_map(column => @cell_terms(row, column, region, fill_value, bytes))
}

// A term for each cell that's in the region and isn't missing, if the tile holds `bytes`.
pub spec fn Tile.terms(self, region: Region, fill_value: F32, bytes: [u8]) -> [Term] {
  range_list(0, @latitudes.size).flat_map(row => @row_terms(row, region, fill_value, bytes))
}

// True if there's such a column, and it's between the region's west and east edges.
spec fn is_column_in(longitudes: [Longitude], column: Int, region: Region) -> Bool {
  longitudes.get(column) is some(longitude) and region.has_longitude(longitude)
}

// What the claims take a region's columns to be. `columns_in_region` is the code that finds them.
spec fn expected_columns(longitudes: [Longitude], region: Region) -> [Int] {
  range_list(0, longitudes.size).filter(column => is_column_in(longitudes, column, region))
}

fn columns_in_region(longitudes: [Longitude], region: Region) -> List<Size> {
  claim result == expected_columns(longitudes, region)

  var columns = List<Size>()
  for column, longitude in longitudes {
    if region.has_longitude(longitude) { columns.push(column) }
  }

  columns
}

// The columns that each region has in a tile, by the region's position. One with none is left out.
pub type ColumnsByRegion = Map<Size, List<Size>>

pub spec fn has_expected_columns(
  by_region: ColumnsByRegion,
  longitudes: [Longitude],
  regions: [Region],
) -> Bool {
  (every at, columns in by_region {
    at < regions.size and columns == expected_columns(longitudes, regions[at])
  })
    and every at, region in regions {
      by_region.has(at) == any longitude in longitudes { region.has_longitude(longitude) }
    }
}

fn columns_by_region(longitudes: [Longitude], regions: [Region]) -> ColumnsByRegion {
  claim has_expected_columns(result, longitudes, regions)

  var by_region = ColumnsByRegion()
  for at, region in regions {
    columns = columns_in_region(longitudes, region)
    if not columns.is_empty() { by_region[at] = columns }
  }

  by_region
}

// Returns the regions' columns in each tile. Tiles that lie above one another share them, so the
// search is made once for the width of the grid, however many bands it's cut into.
pub fn columns_by_tile(grid: [Tile], regions: [Region]) -> List<Frozen<ColumnsByRegion>> {
  claim result.size == grid.size
  claim every number, tile in grid {
    has_expected_columns(result[number].value, tile.longitudes, regions)
  }

  var known = Map<List<Longitude>, Frozen<ColumnsByRegion>>()
  var by_tile = List<Frozen<ColumnsByRegion>>()
  for number, tile in grid {
    invariant every longitudes, by_region in known {
      has_expected_columns(by_region.value, longitudes, regions)
    }

    invariant by_tile.size == number
    invariant every done in 0..number {
      has_expected_columns(by_tile[done].value, grid[done].longitudes, regions)
    }

    by_tile.push(known.get_or_insert_by(tile.longitudes, () => {
      Frozen.of(columns_by_region(tile.longitudes, regions))
    }))
  }

  by_tile
}

spec fn column_terms(cells: [u8], columns: [Int], fill_value: F32, weight: F64) -> [Term] {
  columns.flat_map(column => means.terms_of(value_at(cells, column), fill_value, weight))
}

fn add_row(cells: [u8], columns: [Size], fill_value: F32, weight: Weight, edit sum: Sum) {
  claim identical(sum.terms, old sum.terms + column_terms(cells, columns, fill_value, weight))

  for column in columns {
    value = F32.from_bits(cells.load_le32(column * cell_size))
    prove identical(value, value_at(cells, column))
    sum.add(value, fill_value, weight)
  }
}

// Adds the tile's cells that lie in the region to `sum`. Only one row is in memory at a time.
pub fn Tile.add_cells(
  self,
  region: Region,
  columns: [Size],
  fill_value: F32,
  edit sum: Sum,
  cached: CachedTile,
) {
  proved require columns == expected_columns(@longitudes, region)

  claim every contents: List<List<u8>> {
    if succeeds and cache.holds(contents) and contents.get(cached.number) is some(bytes) {
      identical(sum.terms, old sum.terms + @terms(region, fill_value, bytes))
    }
  }

  for row, latitude in @latitudes {
    invariant every contents: List<List<u8>> {
      if cache.holds(contents) and contents.get(cached.number) is some(bytes) {
        identical(
          sum.terms,
          old sum.terms
            + range_list(0, row).flat_map(done => @row_terms(done, region, fill_value, bytes)),
        )
      }
    }

    if not region.has_latitude(latitude) {
      prove every bytes: List<u8> { @row_terms(row, region, fill_value, bytes).size == 0 } by {
        no_terms_in_row(self, row, region, fill_value, bytes)
      }

      continue
    }

    weight = means.weight_at(latitude)
    cells = cached.read(ByteRange { start: row * @row_size(), end: (row + 1) * @row_size() })
    prove every bytes: List<u8> {
      if @has_row(bytes, row, cells) {
        identical(
          column_terms(cells, columns, fill_value, weight),
          @row_terms(row, region, fill_value, bytes),
        )
      }
    } by {
      columns_make_row(self, row, region, fill_value, bytes, cells, columns)
    }

    add_row(cells, columns, fill_value, weight, edit sum)
  }
}
