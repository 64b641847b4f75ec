import system { FakeDisk }

with Fs, Disk, FileInfo, FileControl = FakeDisk.new()

pub fn encode_cells(cells: [F32]) -> List<u8> {
  var bytes = List<u8>()
  for cell in cells { bytes.put_le32(cell.bits()) }
  bytes
}

fn sample() -> Tile { Tile { latitudes: [60, 0], longitudes: [0, 120, 240] } }

fn region(text: Str) -> Region { Region.read(text) else panic("that's a region") }

fn sum_in(box: Str) -> Sum {
  bytes = encode_cells([40.0, 1000.0, -1.0, 4.0, 2000.0, 16.0])
  var sum = Sum.new()
  columns = columns_in_region(sample().longitudes, region(box))
  cache.with_cached(
    bytes,
    cached => sample().add_cells(region(box), columns, -1.0, edit sum, cached),
  )
  sum
}

test "a region has a tile's rows and columns only if their centers are in it" {
  regions = ["a=60,70,-120,-110", "b=1,59,0,360", "c=-90,90,1,119"].map(text => region(text))
  expect regions.map(box => sample().has_row_in(box)) == [true, false, true]

  by_region = columns_by_region(sample().longitudes, regions)
  expect by_region.keys() == [0, 1] and by_region.values() == [[2], [0, 1, 2]]
}

test "only the region's cells are added, each at its row's weight" {
  sum = sum_in("a=0,60,-120,0")
  expect sum.cells == 3
  expect sum.mean() is some(mean) and (mean - (0.5 * 40.0 + 4.0 + 16.0) / 2.5).abs() < 1e-12
  expect sum_in("a=0,0,120,120").mean() == 2000.0
  expect sum_in("a=60,60,240,240").mean() is none
}
