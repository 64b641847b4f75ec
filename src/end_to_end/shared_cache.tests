// What the cache saves from being fetched again.
import io
import server/scenarios { CommandResult, Peers, main_host, peer_address, write_file }
import ../main { Command, archive_at, kept_tile, north, north_table, with_archive }
import ./fake_archive { FakeArchive, Grid, Layout, block_size, january, month_name, tile_of }
import ./means { Area, expect_plain_mean }

with scenarios
with Peers = FakeArchive {}

test "only the tiles that are needed are fetched, and only once" {
  with_archive(() => {
    command = Command { regions: ["a=-60,0,270,270", "b=0,0,270,280"], cache: "kept" }
    first = command.run()

    // The first run has used up the minute's requests.
    waiting = "tilefetch: waiting 61s until the archive allows another request\n"
    expect command.run() == CommandResult { stdout: first.stdout, stderr: waiting }
    expect Peers.requests == [
      "t2m/index.json",
      "t2m/2020-01/1.f32 bytes=0-11",
      "t2m/2020-01/3.f32 bytes=0-7",
      "t2m/index.json",
    ]
    expect kept_tile("kept", 1) == tile_of(january, 1)
  })
}

test "when the archive revises a tile, the block that changed is fetched again" {
  with_archive(() => {
    command = Command { regions: ["a=60,60,0,0"] }
    expect command.run().stdout.ends_with("a,2020-01,10,1\n")
    Peers.grids[0][4] = 11
    expect command.run().stdout.ends_with("a,2020-01,11,1\n")
    expect Peers.requests.last() == "t2m/2020-01/0.f32 bytes=10-19"
  })
}

// ## Several archives in one cache

// Each cell has its own value, and no block is the same for two values of `base`.
fn numbered_grid(base: Int) -> Grid { List.filled_by(20, at => F32(base * 100 + at + 1)) }

// Leaves a month's tiles where the program kept them before each archive had a folder.
fn write_old_tiles(grid: Grid, month: Int = 0) {
  for number in 0..4 {
    write_file("tiles/t2m/{month_name(month)}/{number}.f32", tile_of(grid, number))
  }
}

// Expects a run to print this archive's own means, and returns its requests for tiles.
fn tile_requests(address: Str) -> List<Text> {
  grids = Peers.others.get(address) else panic("that's no archive")
  earlier = Peers.requests.size
  run = Command {
    archive: address,
    limit: "{Peers.limit}",
    to: month_name(grids.size - 1),
    regions: ["all=-90,90,0,360"],
  }.run()

  lines = run.stdout.lines()
  expect lines.size == 1 + grids.size
  for index, grid in grids {
    globe = Area { south: -90, north: 90, west: 0, east: 360 }
    expect_plain_mean(lines[1 + index].split(',').list(), Peers.layout, grid, globe)
  }

  Peers.requests[earlier..].filter(request => request.contains("bytes="))
}

test "two archives and a mirror share a cache, and nothing is fetched twice" {
  run_as_written()  // Shorter tests try this command with damaged input.
  Peers.limit = 100
  (a, b) = (archive_at("/a"), archive_at("/b"))
  mirror = "{peer_address("mirror")}/a"
  grids: List<Grid> = [numbered_grid(0), numbered_grid(-1)]
  Peers.others =
    Map.of_pairs([(a, grids), (mirror, grids), (b, [numbered_grid(1), numbered_grid(-2)])])

  with_archive(() => {
    for month, grid in grids { write_old_tiles(grid, month) }
    expect tile_requests(b).size == 8
    for address in [a, b, mirror, a] { expect tile_requests(address) == [] }

    var revised = grids
    revised[0][4] = 77
    Peers.others[a] = revised
    expect tile_requests(a) == ["a/t2m/2020-01/0.f32 bytes=10-19"]
    for address in [mirror, b] { expect tile_requests(address) == [] }
  })
}

test "an archive has one folder however its address is spelled" {
  spelling = each(archive_at("/a/", "localhost"), archive_at("/a", "LocalHost."))
  with_archive(() => {
    for address in [archive_at("/a", "localhost"), spelling] {
      expect Command { ..north, archive: address }.run().stdout == north_table
    }

    expect main_host().run_function(() => io.list_names("tiles/t2m")).size == 1
  })
}

// Each differs from the first in just one way.
pub fn addresses() -> List<Text> {
  [
    archive_at("/a"),
    archive_at("/a", "localhost"),
    "{peer_address("mirror")}/a",
    archive_at("/A"),
    archive_at("/a/b"),
    archive_at("/a?dataset=b"),
  ]
}

// Each third of a grid comes in three versions, so that archives often share some blocks.
type Version = Int where 0 <= it <= 2
type Edition = [Version; 3]
type AddressNumber = Int where 0 <= it <= 5

fn grid_of(edition: Edition) -> Grid {
  List.filled_by(20, at => F32(edition[at / 7] * 100 + at + 1))
}

// The tile and the offset of each block that these requests asked for.
fn blocks_asked(requests: [Text]) -> List<(Int, Int)> {
  var asked = List<(Int, Int)>()
  for request in requests {
    numbers = (request.cut_last('/').1 else "").replace(".f32 bytes=", "-")
    [some(number), some(first), some(last)] =
      numbers.split('-').map(part => part.to_int()) else panic("a tile is asked for by range")
    for at in first..=last by block_size { asked.push((number, at)) }
  }

  asked
}

test "no run asks for a block that the cache was left with, whichever archives came between" (
  old_edition: Edition?,
  runs: [(AddressNumber, Edition); 6],
) {
  Peers.limit = 100
  archives = addresses()
  with_archive(() => {
    // What was last verified for each archive. One that's revised may lose its own old blocks.
    var verified = Map<Text, Grid>()
    if old_edition is some(edition) {
      write_old_tiles(grid_of(edition))
      verified["an earlier version of the program"] = grid_of(edition)
    }

    for (choice, edition) in runs {
      (address, grid) = (archives[choice], grid_of(edition))
      Peers.others[address] = [grid]
      for (number, at) in blocks_asked(tile_requests(address)) {
        block = copy tile_of(grid, number)[at..].first_items(block_size)
        expect not verified.any((_, kept) => tile_of(kept, number)[at..].starts_with(block))
      }

      verified[address] = grid
    }

    for address in archives {
      if verified.has(address) { expect tile_requests(address) == [] }
    }
  })
}

test "whatever fails while another archive's tiles are copied, none is spoiled or fetched again" {
  Peers.limit = 100
  (first, second) = (archive_at("/a"), archive_at("/b"))
  Peers.layout = Layout { tile_rows: 5, tile_columns: 4 }
  Peers.others = Map.of_pairs([(first, [grid_of([0, 0, 0])]), (second, [grid_of([0, 1, 0])])])
  with_archive(() => {
    _ = tile_requests(first)
    _ = simulate(() => Command { ..north, archive: second }.run())
    _ = tile_requests(second)
    expect tile_requests(first) == []

    // Only the blocks that have cells of the middle third differ.
    asked = blocks_asked(Peers.requests.filter(request => request.starts_with("b/t2m/2020")))
    expect asked.all(((_, at)) => 20 <= at < 60)
  })
}
