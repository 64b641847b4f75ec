// Each region's mean for a month.
import server/scenarios { Peers }
import ../main { Command, long_run, with_archive }
import ./fake_archive { FakeArchive, Grid, Layout, fill, month_name, stock_archive }

with scenarios
with Peers = FakeArchive {}

test "it prints a row for each region and month" {
  with_archive(() => {
    run = Command {
      to: "2020-02",
      regions: ["west=0,60,-90,0", "gap=0,60,180,180", "pole=90,90,0,360", "between=10,20,10,20"],
    }.run()

    expect run.exit_code == 0
    expect run.stdout == """
      region,month,mean,cells
      west,2020-01,175,4
      west,2020-02,350,4
      gap,2020-01,,0
      gap,2020-02,0,2
      pole,2020-01,2.5,4
      pole,2020-02,5,4
      between,2020-01,,0
      between,2020-02,,0

      """
  })
}

// ## Coordinates

// Tenths of a degree, as they are once they've been kept as 32-bit floats.
fn narrowed_tenths(first: Int, count: Size) -> List<F64> {
  List.filled_by(count, at => F64(F32(F64(first + at) / 10.0)))
}

test "a region keeps its edge cells if the grid's coordinates were once 32-bit floats" {
  run_as_written()  // Shorter tests try this command with damaged input.
  Peers.layout = Layout {
    latitudes: narrowed_tenths(450, 34),
    longitudes: narrowed_tenths(50, 116),
    tile_rows: 34,
    tile_columns: 116,
  }

  Peers.grids = [List.filled(34 * 116, 1)]
  with_archive(() => {
    command = Command { regions: ["alps=45.1,47.9,5.1,16.2", "point=48.2,48.2,16.4,16.4"] }
    expect command.run().stdout == """
      region,month,mean,cells
      alps,2020-01,1,3248
      point,2020-01,1,1

      """
  })
}

test "a coordinate is rounded to six places, and then to a thousandth if that's very near" {
  Peers.layout = Layout {
    latitudes: [45.099998474121094],
    longitudes: [0.28124999999999994, 10.0, 16.40002, 20.400021, 359.8999938964844],
  }

  Peers.grids = [[1, 2, 3, 4, 5]]
  with_archive(() => {
    regions: List<Text> = [
      "a=45.1,45.1,0.28125,0.28125",
      "b=45.1,45.1,1,9.999999",
      "c=45.1,45.1,16.4,16.4",
      "d=45.1,45.1,20.4,20.4",
      "e=45.1,45.1,-0.1,-0.1",
    ]
    expect Command { regions }.run().stdout == """
      region,month,mean,cells
      a,2020-01,1,1
      b,2020-01,,0
      c,2020-01,3,1
      d,2020-01,,0
      e,2020-01,5,1

      """
  })
}

// ## Fill values

const highest = F32.max_value()
const lowest = -highest

// Returns the mean and the count that are printed for these cells.
fn figures_with_fill(fill_value: Str, cells: [F32]) -> Text {
  stock_archive([("2020-01", copy cells)])
  Peers.fill_value = fill_value

  var table = ""
  with_archive(() => {
    table = Command { ..long_run, regions: ["a=0,0,0,360"] }.run().stdout
  })

  table.trim_prefix("region,month,mean,cells\na,2020-01,").trim()
}

test "a fill value beyond 3e38 stands for the cells beyond it on the same side" {
  (fill_value, cells, figures): (Str, [F32; 3], Str) = each(
    ("-3.402823e+38", [1.0, 3.0, lowest], "2,2"),
    ("-3.40282e+38", [1.0, 3.0, lowest], "2,2"),
    ("-3.4e+38", [1.0, 3.0, lowest], "2,2"),
    ("3.402823e+38", [1.0, 3.0, highest], "2,2"),
    ("-3.402823e+38", [lowest; 3], ",0"),
    ("-3.402823e+38", [highest; 3], "3.4028235e+38,3"),
    ("-2.9e+38", [lowest; 3], "-3.4028235e+38,3"),
    ("-3e38", [-3e38, -3e38, lowest], "-3.4028235e+38,1"),
    ("3.4e38", [3e38, 3.0000002e38, highest], "3e+38,1"),
    ("-9999", [-9999.0, -9999.0, -9998.999], "-9998.999,1"),
  )
  expect figures_with_fill(fill_value, cells) == figures
}

test "the lowest or highest float is missing, with however many digits the index prints it" {
  (sign, cell) = each(("-", lowest), ("", highest))
  digits = (F64(highest) / 1e38).to_fixed(each(1..=16))
  expect figures_with_fill("{sign}{digits}e+38", [1.0, 3.0, cell]) == "2,2"
}

// ## A plain model of the means

pub type Value = Int where -300 <= it <= 300
type Parallel = Int where -3 <= it <= 3
type Meridian = Int where -4 <= it <= 8

pub fn cell_of(value: Value?) -> F32 { value.map(number => F32(number)) else fill }

pub data Area { south: Int, north: Int, west: Int, east: Int }

// Works out a row of the table from the whole grid, knowing nothing of tiles.
pub fn expect_plain_mean(row: [Str], layout: Layout, grid: Grid, area: Area) {
  var end = area.east
  while end < area.west { end += 360 }

  var weighted = 0.0, weights = 0.0, count = 0
  for at, value in grid {
    latitude = layout.latitudes[at / layout.longitudes.size]
    longitude = layout.longitudes[at % layout.longitudes.size]
    is_inside = F64(area.south) <= latitude <= F64(area.north)
      and [-360, 0, 360, 720].any(turn => F64(area.west) <= longitude + F64(turn) <= F64(end))
    if is_inside and value != fill {
      weighted += latitude.to_radians().cos() * F64(value)
      weights += latitude.to_radians().cos()
      count += 1
    }
  }

  expect row[3] == "{count}"
  if count == 0 {
    expect row[2] == ""
  } else {
    expect row[2].to_float() is some(mean) and (mean - weighted / weights).abs() < 2e-5
  }
}

// Asks about every month that the archive has, and compares each row with the model's.
fn expect_plain_means(areas: [Area]) {
  (layout, grids) = (Peers.layout, Peers.grids)
  var command = Command { to: month_name(grids.size - 1), regions: [] }
  for at, area in areas {
    command.regions.push("r{at}={area.south},{area.north},{area.west},{area.east}")
  }

  with_archive(() => {
    run = command.run()
    lines = run.stdout.lines()
    expect lines.size == 1 + areas.size * grids.size
    for number, line in lines[1..] {
      (at, index, row) = (number / grids.size, number % grids.size, line.split(',').list())
      expect row[0] == "r{at}" and row[1] == month_name(index)
      expect_plain_mean(row, layout, grids[index], areas[at])
    }

    // A second run finds every tile on disk, and only reads the index.
    requests = Peers.requests.size
    expect command.run().stdout == run.stdout and Peers.requests.size == requests + 1
  })
}

type Edges = (Parallel, Parallel, Meridian, Meridian)
type TileSide = Int where 1 <= it <= 6

test "it matches a simple model" (
  cells: [Value?; 20],
  first: Edges,
  others: [Edges?; 5],
  sides: (TileSide, TileSide),
) {
  Peers.layout = Layout { tile_rows: sides.0, tile_columns: sides.1 }
  Peers.grids = [cells.map(cell => cell_of(cell))]
  expect_plain_means(([first] + others.filter_map(edges => edges)).map(edges => Area {
    south: min(edges.0, edges.1) * 30,
    north: max(edges.0, edges.1) * 30,
    west: edges.2 * 45,
    east: edges.3 * 45,
  }))
}

test "each of many regions gets its own tile, and each of many months its own grid" {
  (longitudes, months) = each((List.filled_by(60, column => column * 6 - 180), 1), ([0, 120], 14))
  Peers.layout = Layout {
    latitudes: [-75.0, -40.0, -5.0, 30.0, 65.0, 90.0],
    longitudes: longitudes.map(longitude => F64(longitude)),
    tile_columns: 1,
  }

  Peers.grids = List.filled_by(months, month => List.filled_by(6 * longitudes.size, at => {
    if (at + month) % 7 == 0 { fill } else { F32((at * 31 + month * 17) % 300) }
  }))

  expect_plain_means(longitudes.flat_map(longitude => [
    Area { south: -90, north: -1, west: longitude, east: longitude },
    Area { south: 0, north: 90, west: longitude, east: longitude },
  ]))
  expect Peers.requests.size == 2 + months * longitudes.size * 2
}
