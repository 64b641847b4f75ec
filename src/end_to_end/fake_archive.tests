// The archive that the end-to-end tests run against. It fails a test that breaks its limit or a
// delay.
import json
import server/scenarios { FakeResponse, PeerRequest, Peers }
import ../blocks { Checksum, checksums_of }
import ../pace
import ../tiles { encode_cells }

// Unless a test changes it, the grid has five rows and four columns. It's cut into four tiles: 3x3,
// 3x1, 2x3 and 2x1.
pub data Layout {
  latitudes: List<F64> = [90.0, 60.0, 0.0, -60.0, -90.0],
  longitudes: List<F64> = [0.0, 90.0, 180.0, 270.0],
  tile_rows: Int = 3,
  tile_columns: Int = 3,
}

pub const fill: F32 = -9999.0
pub const block_size = 10  // A cell can straddle two blocks.

pub type Grid = List<F32>

pub const january: Grid = [
  1,
  2,
  3,
  4,
  10,
  20,
  fill,
  40,
  100,
  200,
  fill,
  400,
  7,
  7,
  7,
  7,
  8,
  8,
  8,
  8,
]

fn Layout.number_at(self, at: Int) -> Int {
  (row, column) = (at / @longitudes.size, at % @longitudes.size)
  row / @tile_rows * @longitudes.size.ceil_div(@tile_columns) + column / @tile_columns
}

pub fn tile_of(grid: Grid, number: Int, layout: Layout = Layout {}) -> List<u8> {
  var cells = List<F32>()
  for at, value in grid {
    if layout.number_at(at) == number { cells.push(value) }
  }

  encode_cells(cells)
}

// The name of the month that comes `index` months after January 2020.
pub fn month_name(index: Int) -> Text { "{2020 + index / 12}-{(index % 12 + 1).zero_pad(2)}" }

// `grids` has a grid for each of `months`, or else for each month from January 2020. An address in
// `others` serves its own.
pub shared type FakeArchive {
  pub layout: Layout = Layout {},
  pub block_size: Size = block_size,
  pub fill_value: Text = "{fill}",
  pub grids: List<Grid> = [
    january,
    january.map(value => if value == fill { 0 } else { value * 2 }),
  ],
  pub months: List<Text>? = none,
  pub others: Map<Text, List<Grid>> = Map(),
  pub limit: Int = 3,  // requests a minute, as a `Command` says by default
  pub requests: List<Text> = [],
  pub times: List<Duration> = [],
  pub next_delay: Duration? = none,  // if it's set, the next request is throttled for this long
  // if it's set, the next request is throttled with this Retry-After, and nothing is enforced
  pub next_retry_after: Text? = none,
  pub paused_until: Moment = Moment.epoch(),
  // the status and the Location for each path that has moved
  pub moves: Map<Text, (Int, Text)> = Map(),
  pub queries: List<Text> = [],
  pub peers_heard: Set<Text> = Set(),
}

fn FakeArchive.month_names(self, count: Size) -> List<Text> {
  @months else List.filled_by(count, month_name)
}

fn FakeArchive.index(self, grids: [Grid]) -> Text {
  names = @month_names(grids.size)
  var months = Map<Text, List<List<Checksum>>>()
  for index, grid in grids {
    months[names[index]] = List.filled_by(
      @layout.number_at(grid.size - 1) + 1,
      number => checksums_of(tile_of(grid, number, @layout), @block_size),
    )
  }

  """
    \{"latitudes": {@layout.latitudes}, "longitudes": {@layout.longitudes},
    "tile_rows": {@layout.tile_rows}, "tile_columns": {@layout.tile_columns},
    "block_size": {@block_size}, "fill_value": {@fill_value}, "months": {json.encode(months)}\}
    """
}

pub FakeArchive is Peers {
  fn respond(edit self, request: PeerRequest) -> FakeResponse {
    range = request.header("range") else ""
    @requests.push("{request.route[1..].join("/")} {range}".trim())
    @times.push(request.at - Moment.epoch())
    query = request.query.map((name, value) => "?{name}={value}").join("")
    @queries.push(query)
    @peers_heard.add(request.peer)

    // No window ever has more requests than the limit.
    expect pace.busiest_window(@times, 1m) <= @limit

    expect request.at >= @paused_until
    if @next_delay.take() is some(delay) {
      @paused_until = request.at + delay
      headers: List<(Text, Text)> = [("retry-after", "{delay.seconds()}")]
      return FakeResponse { status: 429, headers, delay_ms: 2000 }
    }

    if @next_retry_after.take() is some(value) {
      return FakeResponse { status: 429, headers: [("retry-after", value)] }
    }

    expect request.route[0] == "GET"
    if @moves.get("/{request.route[1..].join("/")}") is some((status, location)) {
      return FakeResponse { status, headers: [("location", location)] }
    }

    variable_at = request.route.find("t2m") else return FakeResponse { status: 404 }
    address =
      "http://{request.header("host") else ""}/{request.route[1..variable_at].join("/")}" + query
    grids = @others.get(address) else @grids
    match request.route[variable_at + 1..] {
      ["index.json"] => FakeResponse { body: @index(grids) }
      [month, file] => {
        index = @month_names(grids.size).find(month) else panic("that's no month")
        number = file.trim_suffix(".f32").to_int() else panic("that's no tile")
        tile = tile_of(grids[index], number, @layout)
        [some(first), some(last)] = range.trim_prefix("bytes=").split('-').map(end => end.to_int())
          else panic("a tile is asked for by range")
        FakeResponse {
          status: 206,
          headers: [("content-range", "bytes {first}-{last}/{tile.size}")],
          binary_body: copy tile[first..last + 1],
        }
      }
      else => FakeResponse { status: 404 }
    }
  }
}

with Peers = FakeArchive {}

// Gives the archive these months. Their cells are on the equator at 0, 1, 2 … degrees, in one tile.
pub fn stock_archive(months: [(Text, Grid)]) {
  width = months[0].1.size
  Peers.limit = 1000
  Peers.layout = Layout {
    latitudes: [0.0],
    longitudes: List.filled_by(width, at => F64(at)),
    tile_columns: width,
  }

  Peers.months = months.map(month => month.0)
  Peers.grids = months.map(month => month.1)
}

pub fn stock_two_cells() {
  stock_archive([("2020-01", [1, 3])])
  Peers.block_size = 4
}

// The month of each tile that has been requested.
pub fn months_requested() -> List<Text> {
  Peers.requests.filter(request => request.contains("bytes=")).map(request => copy request[4..11])
}
