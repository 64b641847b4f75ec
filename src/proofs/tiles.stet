// Why passing over the tiles, rows and columns outside a region loses none of its cells.
part of tiles

// True if `cells` is that row of the tile's `bytes`.
spec fn Tile.has_row(self, bytes: [u8], row: Int, cells: [u8]) -> Bool {
  size = @longitudes.size * 4
  0 <= row * size <= (row + 1) * size <= bytes.size and cells == bytes[row * size..(row + 1) * size]
}

proof fn no_terms_in_row(tile: Tile, row: Int, region: Region, fill_value: F32, bytes: [u8]) {
  require 0 <= row < tile.latitudes.size
  require not region.has_latitude(tile.latitudes[row])
    or every longitude in tile.longitudes { not region.has_longitude(longitude) }

  claim tile.row_terms(row, region, fill_value, bytes).size == 0
}

pub proof fn no_terms_outside(tile: Tile, region: Region, fill_value: F32, bytes: [u8]) {
  about tile.terms(region, fill_value, bytes)

  require not tile.overlaps(region)

  claim tile.terms(region, fill_value, bytes).size == 0

  prove every row in 0..tile.latitudes.size {
    tile.row_terms(row, region, fill_value, bytes).size == 0
  } by {
    no_terms_in_row(tile, row, region, fill_value, bytes)
  }
}

proof fn columns_make_row(
  tile: Tile,
  row: Int,
  region: Region,
  fill_value: F32,
  bytes: [u8],
  cells: [u8],
  columns: [Int],
) {
  require 0 <= row < tile.latitudes.size and region.has_latitude(tile.latitudes[row])
  require tile.has_row(bytes, row, cells)
  require columns == expected_columns(tile.longitudes, region)

  claim identical(
    column_terms(cells, columns, fill_value, means.weight_at(tile.latitudes[row])),
    tile.row_terms(row, region, fill_value, bytes),
  )

  weight = means.weight_at(tile.latitudes[row])

  filter_flat_map(
    range_list(0, tile.longitudes.size),
    column => is_column_in(tile.longitudes, column, region),
    column => tile.cell_terms(row, column, region, fill_value, bytes),
  )
  flat_map_same(
    columns,
    column => means.terms_of(value_at(cells, column), fill_value, weight),
    columns,
    column => tile.cell_terms(row, column, region, fill_value, bytes),
  )
}
