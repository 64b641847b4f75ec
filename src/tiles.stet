// A tile is a rectangle of the grid. Its cells are little-endian 32-bit floats, a row at a time.
part proofs/tiles

import ./angles { Latitude, Longitude }
import ./blocks { ByteRange }
import ./cache { CachedTile }
import ./means { Sum, Term, Weight }
import ./regions { Region }

const cell_size = 4

// The latitudes and longitudes are those of the cells' centers.
pub data Tile { latitudes: List<Latitude>, longitudes: List<Longitude> }

fn Tile.row_size(self) -> Size { @longitudes.size * cell_size }

pub fn Tile.size(self) -> Size { @latitudes.size * @row_size() }

pub fn Tile.overlaps(self, region: Region) -> Bool {
  @latitudes.any(latitude => region.has_latitude(latitude))
    and @longitudes.any(longitude => region.has_longitude(longitude))
}

// The value of cell number `at`. There's no such cell if the bytes end first.
spec fn value_at(bytes: [u8], at: Int) -> F32 {
  if not 0 <= 4 * at <= bytes.size - 4 { return 0.0 }
  F32.from_bits(u32(little_endian(bytes[4 * at..4 * at + 4])))
}

spec fn Tile.cell_terms(
  self,
  row: Int,
  column: Int,
  region: Region,
  fill_value: F32,
  bytes: [u8],
) -> [Term] {
  latitude = @latitudes.get(row) else return []
  longitude = @longitudes.get(column) else return []
  if not region.contains(latitude, longitude) { return [] }
  means.terms_of(
    value_at(bytes, row * @longitudes.size + column),
    fill_value,
    means.weight_at(latitude),
  )
}

spec fn Tile.row_terms(self, row: Int, region: Region, fill_value: F32, bytes: [u8]) -> [Term] {
  range_list(0, @longitudes.size)
    .flat_map(column => @cell_terms(row, column, region, fill_value, bytes))
}

// A term for each cell that's in the region and isn't missing, if the tile holds `bytes`.
pub spec fn Tile.terms(self, region: Region, fill_value: F32, bytes: [u8]) -> [Term] {
  range_list(0, @latitudes.size).flat_map(row => @row_terms(row, region, fill_value, bytes))
}

// True if the tile has this column, and it's between the region's west and east edges.
spec fn Tile.has_column_in(self, column: Int, region: Region) -> Bool {
  @longitudes.get(column) is some(longitude) and region.has_longitude(longitude)
}

fn Tile.columns_in(self, region: Region) -> List<Size> {
  claim result == range_list(0, @longitudes.size).filter(column => @has_column_in(column, region))

  var columns = List<Size>()
  for column, longitude in @longitudes {
    if region.has_longitude(longitude) { columns.push(column) }
  }

  columns
}

spec fn column_terms(cells: [u8], columns: [Int], fill_value: F32, weight: F64) -> [Term] {
  columns.flat_map(column => means.terms_of(value_at(cells, column), fill_value, weight))
}

fn add_row(cells: [u8], columns: [Size], fill_value: F32, weight: Weight, edit sum: Sum) {
  claim identical(sum.terms, old sum.terms + column_terms(cells, columns, fill_value, weight))

  for column in columns {
    value = F32.from_bits(cells.load_le32(column * cell_size))
    prove identical(value, value_at(cells, column))
    sum.add(value, fill_value, weight)
  }
}

// Adds the tile's cells that lie in the region to `sum`. Only one row is in memory at a time.
pub fn Tile.add_cells(self, region: Region, fill_value: F32, edit sum: Sum, cached: CachedTile) {
  claim every contents: List<List<u8>> {
    if succeeds and cache.holds(contents) and contents.get(cached.number) is some(bytes) {
      identical(sum.terms, old sum.terms + @terms(region, fill_value, bytes))
    }
  }

  columns = @columns_in(region)
  if columns.is_empty() {
    prove every bytes: List<u8> { @terms(region, fill_value, bytes).size == 0 } by {
      no_terms_outside(self, region, fill_value, bytes)
    }

    return
  }

  for row, latitude in @latitudes {
    invariant every contents: List<List<u8>> {
      if cache.holds(contents) and contents.get(cached.number) is some(bytes) {
        identical(
          sum.terms,
          old sum.terms
            + range_list(0, row).flat_map(done => @row_terms(done, region, fill_value, bytes)),
        )
      }
    }

    if not region.has_latitude(latitude) {
      prove every bytes: List<u8> { @row_terms(row, region, fill_value, bytes).size == 0 } by {
        no_terms_in_row(self, row, region, fill_value, bytes)
      }

      continue
    }

    weight = means.weight_at(latitude)
    cells = cached.read(ByteRange { start: row * @row_size(), end: (row + 1) * @row_size() })
    prove every bytes: List<u8> {
      if @has_row(bytes, row, cells) {
        identical(
          column_terms(cells, columns, fill_value, weight),
          @row_terms(row, region, fill_value, bytes),
        )
      }
    } by {
      columns_make_row(self, row, region, fill_value, bytes, cells, columns)
    }

    add_row(cells, columns, fill_value, weight, edit sum)
  }
}
