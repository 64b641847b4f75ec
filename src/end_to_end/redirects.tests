// Archives that have moved.
import io
import tasks
import server/scenarios {
  CommandResult, Peers, main_host, peer_address, read_file_bytes, write_file,
}
import ../main {
  Command, archive_at, archive_folder, index_file, tile_file, two_cells, two_cells_table,
  with_archive,
}
import ../redirects { Redirects }
import ./fake_archive { FakeArchive, stock_archive, stock_two_cells }
import ./means { Value, cell_of }

with scenarios
with Peers = FakeArchive {}

fn move_latest_to_v2(query: Str = "") {
  for file in [index_file, tile_file] { Peers.moves["/latest/{file}"] = (302, "/v2/{file}{query}") }
}

fn latest() -> Command { Command { ..two_cells, archive: archive_at("/latest") } }

fn expect_failure(run: CommandResult, names: [Str]) {
  expect run.exit_code == 1 and run.stdout == ""
  for name in names { expect run.stderr.contains(name) }
}

test "the index and a tile are followed, and the tile is resumed in the given address's folder" {
  stock_two_cells()
  move_latest_to_v2()
  with_archive(() => {
    expect latest().run().stdout == two_cells_table
    expect Peers.requests == [
      "latest/t2m/index.json",
      "v2/t2m/index.json",
      "latest/t2m/2020-01/0.f32 bytes=0-7",
      "v2/t2m/2020-01/0.f32 bytes=0-7",
    ]

    folder = archive_folder("tiles", "/latest")
    expect main_host().run_function(() => io.list_names("tiles/t2m")).size == 1
    tile = read_file_bytes("{folder}/2020-01/0.f32") else panic("the tile is kept")
    write_file("{folder}/2020-01/0.f32", tile[..4])
    expect latest().run().stdout == two_cells_table
    expect Peers.requests[4..] == [
      "latest/t2m/index.json",
      "v2/t2m/index.json",
      "latest/t2m/2020-01/0.f32 bytes=4-7",
      "v2/t2m/2020-01/0.f32 bytes=4-7",
    ]

    expect_failure(Command { ..latest(), redirects: "0" }.run(), [index_file, "--redirects"])
    expect Peers.requests.size == 9
  })
}

test "a relative redirect and an absolute one are two in a row" {
  stock_two_cells()
  Peers.moves["/latest/{index_file}"] = (301, "../../old/{index_file}")
  Peers.moves["/old/{index_file}"] = (308, archive_at("/v2/{index_file}"))
  with_archive(() => {
    expect_failure(Command { ..latest(), redirects: "1" }.run(), [index_file, "--redirects"])
    expect Peers.requests == ["latest/t2m/index.json", "old/t2m/index.json"]

    expect Command { ..latest(), redirects: "2" }.run().stdout == two_cells_table
    expect Peers.requests[4..] == ["v2/t2m/index.json", "latest/t2m/2020-01/0.f32 bytes=0-7"]
  })
}

test "a loop of redirects ends" {
  (command, requests) = each((latest(), 6), (Command { ..latest(), redirects: "10" }, 11))
  file = each(index_file, tile_file)
  stock_two_cells()
  Peers.moves["/latest/{file}"] = (307, archive_at("/latest/{file}"))
  with_archive(() => {
    expect_failure(command.run(), [file, "--redirects"])
    expect Peers.requests.count(request => request.contains(file)) == requests
  })
}

test "a redirect to another server is named without its query, and that server hears nothing" {
  file = each(index_file, tile_file)
  elsewhere = "{peer_address("other")}/v2/{file}"
  stock_two_cells()
  Peers.moves["/latest/{file}"] = (302, "{elsewhere}?key=hush")
  with_archive(() => {
    run = latest().run()
    expect_failure(run, [elsewhere])
    expect not run.stderr.contains("hush") and Peers.peers_heard.keys() == ["archive"]
  })
}

test "a redirect that can't be read names the file" {
  file = each(index_file, tile_file)
  stock_two_cells()
  Peers.moves["/latest/{file}"] = (302, "http://[")
  with_archive(() => expect_failure(latest().run(), ["{file}: a redirect has no Location"]))
}

test "a redirect that the HTTP library won't send names the file" {
  (host, path) = each(("localhost", "/a%00b"), ("localhost.", "//v2/{index_file}"))
  stock_two_cells()
  Peers.moves["/{index_file}"] = (302, archive_at(path, host))
  with_archive(() => {
    expect_failure(Command { ..two_cells, archive: archive_at(host: host) }.run(), [index_file])
    expect Peers.requests == [index_file]
  })
}

test "a redirect is followed however it and --archive spell the host" {
  spellings: [Str] = ["localhost", "LocalHost."]
  (given, pointed) = (each(spellings), each(spellings))
  stock_two_cells()
  Peers.moves["/{index_file}"] = (301, archive_at("/v2/{index_file}", "ann:pw@{pointed}"))
  with_archive(() => {
    command = Command { archive: archive_at(host: given), regions: two_cells.regions }
    expect command.run().stdout == two_cells_table
  })
}

test "the query of --archive isn't sent to where a redirect points" {
  query = each("", "?key=theirs", "?key=mine", "?sign=1")
  stock_two_cells()
  move_latest_to_v2(query)
  with_archive(() => {
    command = Command { ..two_cells, archive: archive_at("/latest?key=mine") }
    expect command.run().stdout == two_cells_table
    expect Peers.queries == ["?key=mine", query, "?key=mine", query]
  })
}

table Redirect       | status: Int {
  moved_permanently  | 301
  found              | 302
  see_other          | 303
  temporary_redirect | 307
  permanent_redirect | 308
}

type Form = absolute | without_scheme | from_root | relative
type Ending = served | looping | other_port | other_host | other_scheme | unreadable
data Chain { hops: [(Redirect, Form)?; 11], ending: Ending }

// Sends `file` from /0 to /1 and so on, and returns how many redirects come before the ending.
fn lay_chain(file: Str, chain: Chain) -> Int {
  (server, hops) = (peer_address("archive"), chain.hops.filter_map(hop => hop))
  for at, (redirect, form) in hops {
    start = match form {
      :absolute => "{server}/"
      :without_scheme => "{server.trim_prefix("http:")}/"
      :from_root => "/"
      :relative => "../".repeat(file.count("/") + 1)
    }

    Peers.moves["/{at}/{file}"] = (redirect.status, "{start}{at + 1}/{file}?key=hush")
  }

  last: Text = match chain.ending {
    :served => return hops.size
    :looping => server
    :other_port => peer_address("other")
    :other_host => archive_at(host: "localhost")
    :other_scheme => server.replace("http:", "https:")
    :unreadable => "http://["
  }

  Peers.moves["/{hops.size}/{file}"] = (302, "{last}/{hops.size}/{file}?key=hush")
  hops.size
}

test "any chain of redirects gives the new address's own table, or ends with none" (
  chain: Chain,
  is_for_tile: Bool,
  most: Redirects,
  cells: [Value?; 2],
) {
  stock_archive([("2020-01", cells.map(cell => cell_of(cell)))])
  file = if is_for_tile { tile_file } else { index_file }
  hops = lay_chain(file, chain)
  with_archive(() => {
    run = Command { ..two_cells, archive: archive_at("/0"), redirects: "{most}" }.run()

    requests = 1 + if chain.ending is :looping { most } else { min(hops, most) }
    range = if is_for_tile { " bytes=0-7" } else { "" }
    expect Peers.requests.filter(request => request.contains(file))
      == List.filled_by(requests, at => "{min(at, hops)}/{file}{range}")
    expect Peers.peers_heard.keys() == ["archive"] and not run.stderr.contains("hush")

    if chain.ending is :served and hops <= most {
      direct = Command { ..two_cells, archive: archive_at("/{hops}"), cache: "direct" }.run()
      expect direct.exit_code == 0 and run.stdout == direct.stdout
    } else {
      expect_failure(run, [file])
      is_too_many = chain.ending is :looping or hops >= most
      expect run.stderr.contains("--redirects") == is_too_many
    }
  })
}

test "when /latest moves on to another release, the table is the new release's" {
  stock_two_cells()
  move_latest_to_v2()
  Peers.others[archive_at("/v3")] = [[1, 7]]
  with_archive(() => {
    expect latest().run().stdout == two_cells_table

    // While only the index has moved, the old release's cells aren't used with it.
    Peers.moves["/latest/{index_file}"] = (302, "/v3/{index_file}")
    expect_failure(latest().run(), [tile_file, "checksum"])

    Peers.moves["/latest/{tile_file}"] = (302, "/v3/{tile_file}")
    expect latest().run().stdout == "region,month,mean,cells\na,2020-01,4,2\n"
    expect Peers.requests.last() == "v3/t2m/2020-01/0.f32 bytes=4-7"
  })
}

test "a release that /latest has moved on from is downloaded again" {
  stock_two_cells()
  move_latest_to_v2()
  Peers.others[archive_at("/v3")] = [[5, 7]]
  with_archive(() => {
    expect latest().run().stdout == two_cells_table
    for file in [index_file, tile_file] { Peers.moves["/latest/{file}"] = (302, "/v3/{file}") }
    expect latest().run().stdout == "region,month,mean,cells\na,2020-01,6,2\n"

    earlier = Peers.requests.size
    expect Command { ..two_cells, archive: archive_at("/v2") }.run().stdout == two_cells_table
    expect Peers.requests[earlier..] == ["v2/{index_file}", "v2/{tile_file} bytes=0-7"]
  })
}

// Returns a command that's redirected for each file, and so needs more than a minute's requests.
fn stock_moved_archive() -> Command {
  stock_two_cells()
  Peers.limit = 3
  for file in [index_file, tile_file] { Peers.moves["/{file}"] = (302, "/v2/{file}?key=hush") }
  Command { ..two_cells, limit: "3", per: "1m" }
}

test "whatever fails, redirects are paced like any other request, and their queries aren't shown" {
  command = stock_moved_archive()
  with_archive(() => {
    first = simulate(() => command.run())
    expect first.stdout == two_cells_table or first.exit_code != 0 and first.stdout == ""
    expect not first.stderr.contains("hush")
    expect command.run().stdout == two_cells_table
  })
}

test "runs at the same time share the limit through their redirects" {
  command = stock_moved_archive()
  with_archive(() => {
    runs = tasks.map_index(3, _ => command.run())
    expect runs.all(run => run.stdout == two_cells_table) and Peers.requests.size == 8
  })
}
