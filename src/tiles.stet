// A tile is a rectangle of the grid. Its cells are little-endian 32-bit floats, a row at a time.
import ./angles { Latitude, Longitude }
import ./blocks { ByteRange }
import ./means { Sum }
import ./regions { Region }

const cell_size = 4

// The latitudes and longitudes are those of the cells' centers.
pub data Tile { latitudes: List<Latitude>, longitudes: List<Longitude> }

fn Tile.row_size(self) -> Size { @longitudes.size * cell_size }

pub fn Tile.size(self) -> Size { @latitudes.size * @row_size() }

pub fn Tile.overlaps(self, region: Region) -> Bool {
  @latitudes.any(latitude => region.has_latitude(latitude))
    and @longitudes.any(longitude => region.has_longitude(longitude))
}

// Adds the tile's cells that lie in the region to `sum`. Only one row is in memory at a time.
pub fn Tile.add_cells<E>(
  self,
  region: Region,
  fill_value: F32,
  edit sum: Sum,
  read_bytes: fn(ByteRange) -> List<u8> fails E,
) {
  var columns = List<Size>()
  for column, longitude in @longitudes {
    if region.has_longitude(longitude) { columns.push(column) }
  }

  if columns.is_empty() { return }
  for row, latitude in @latitudes {
    if not region.has_latitude(latitude) { continue }
    weight = means.weight_at(latitude)
    cells = read_bytes(ByteRange { start: row * @row_size(), end: (row + 1) * @row_size() })
    for column in columns {
      sum.add(F32.from_bits(cells.load_le32(column * cell_size)), fill_value, weight)
    }
  }
}
