// These tests run the real main against a fake archive, on a simulated disk, network and clock.
import codec
import file_details
import io
import json
import sha256
import sim
import system
import tasks
import server/scenarios {
  CommandResult, Peers, main_host, peer_address, read_file, read_file_bytes, run_command,
  set_disk_fault, set_peer, start_command, wait, write_file,
}
import ./end_to_end/fake_archive {
  FakeArchive, Grid, Layout, block_size, january, month_name, months_requested, stock_archive,
  stock_two_cells, tile_of,
}
import ./end_to_end/means { Area, expect_plain_mean }

with scenarios
with Peers = FakeArchive {}

pub fn with_archive(scene: fn()) {
  _ = peer_address("archive")  // This creates the fake.
  scenarios.run(main, autostart: false, settings: ["XDG_STATE_HOME=/state"], scene)
}

// An address of the fake archive. `host` is how it spells this machine.
pub fn archive_at(path: Str = "", host: Str = "127.0.0.1") -> Text {
  "http://{host}:{peer_address("archive").cut_last(':').1 else panic("a peer has a port")}{path}"
}

// A command line. The options are text, so that a test can get them wrong.
pub data Command {
  archive: Text? = none,  // the fake archive, if it's none
  limit: Text = "3",
  per: Text = "1m",
  variable: Text = "t2m",
  from: Text = "2020-01",
  to: Text = "2020-01",
  regions: List<Text> = ["a=0,0,0,0"],
  unit: Text? = none,
  baseline: Text? = none,
  cache: Text? = none,
  redirects: Text? = none,
  environment: Text = "",  // NAME=value words
}

fn option(name: Str, value: Str?) -> Text { value.map(text => " {name} {text}") else "" }

pub fn Command.line(self) -> Text {
  "{@environment} --archive {@archive else archive_at()} --limit {@limit} --per {@per}"
    + " --variable {@variable} --from {@from} --to {@to}"
    + @regions.map(region => option("--region", region)).join("")
    + option("--by", @unit)
    + option("--baseline", @baseline)
    + option("--cache", @cache)
    + option("--redirects", @redirects)
}

pub fn Command.run(self) -> CommandResult { run_command(@line()) }

// This needs two tiles of the usual grid, and so the whole of a minute's requests.
pub const north = Command { regions: ["north=0,60,-90,0"] }
pub const north_table: Str = "region,month,mean,cells\nnorth,2020-01,175,4\n"

// This has room for all the months of an archive from `stock_archive`.
pub const long_run = Command { limit: "1000" }

// This is for the archive from `stock_two_cells`.
pub const two_cells = Command { limit: "1000", per: "1s", regions: ["a=0,0,0,1"] }
pub const two_cells_table: Str = "region,month,mean,cells\na,2020-01,2,2\n"

pub const index_file: Str = "t2m/index.json"
pub const tile_file: Str = "t2m/2020-01/0.f32"

// Where the fake archive's tiles are kept, as README.md describes it.
pub fn archive_folder(cache: Str, path: Str = "") -> Text {
  server = peer_address("archive").trim_prefix("http://")
  hash = codec.hex(sha256.sha256("{server}{path}"))[..16]
  "{cache}/t2m/{server.replace(":", "_")}_{hash}"
}

pub fn kept_tile(cache: Str, number: Int) -> List<u8>? {
  read_file_bytes("{archive_folder(cache)}/2020-01/{number}.f32")
}

test "only the tiles that are needed are fetched, and only once" {
  with_archive(() => {
    command = Command { regions: ["a=-60,0,270,270", "b=0,0,270,280"], cache: "kept" }
    first = command.run()

    // The first run has used up the minute's requests.
    waiting = "tilefetch: waiting 61s until the archive allows another request\n"
    expect command.run() == CommandResult { stdout: first.stdout, stderr: waiting }
    expect Peers.requests == [
      "t2m/index.json",
      "t2m/2020-01/1.f32 bytes=0-11",
      "t2m/2020-01/3.f32 bytes=0-7",
      "t2m/index.json",
    ]
    expect kept_tile("kept", 1) == tile_of(january, 1)
  })
}

test "when the archive revises a tile, the block that changed is fetched again" {
  with_archive(() => {
    command = Command { regions: ["a=60,60,0,0"] }
    expect command.run().stdout.ends_with("a,2020-01,10,1\n")
    Peers.grids[0][4] = 11
    expect command.run().stdout.ends_with("a,2020-01,11,1\n")
    expect Peers.requests.last() == "t2m/2020-01/0.f32 bytes=10-19"
  })
}

test "a month or a variable that the archive lacks is reported before any tile is fetched" {
  with_archive(() => {
    expect Command { to: "2020-03" }.run() == CommandResult {
      exit_code: 1,
      stderr: "tilefetch: t2m/index.json: the archive has no data for 2020-03\n",
    }

    run = Command { variable: "snow" }.run()
    expect run.exit_code == 1
      and run.stderr.contains("snow/index.json")
      and run.stderr.contains("404")
    expect Peers.requests == ["t2m/index.json", "snow/index.json"]
  })
}

// A ring of 72 boxes around the globe.
fn many_regions() -> List<Text> {
  List.filled_by(72, at => "r0_{at * 5}=0,4.75,{at * 5},{at * 5 + 4}.75")
}

test "a mistake on the command line sends nothing" {
  many = Command { archive: "https://localhost:9/latest", regions: many_regions() }
  (command, message) = each(
    (Command { to: "2019-12" }, "--from is after --to"),
    (Command { regions: [] }, "--region"),
    (Command { regions: ["a=0,0,0,0", "a=1,1,1,1"] }, "the same name"),
    (Command { ..many, regions: many.regions + ["r0_0=5,9.75,0,4.75"] }, "the same name"),
    (Command { regions: ["a=1,0,0,0"] }, "NAME=SOUTH,NORTH,WEST,EAST"),
    (Command { regions: ["alps=45.099998474,47.9,5.1,16.2"] }, "--region"),
    (Command { regions: ["arctic=80,90.00001,0,360"] }, "--region"),
    (Command { variable: ".." }, "--variable"),
    (Command { to: "2020-04", unit: "season" }, "--by"),
    (Command { from: "2020-02", to: "2021-11", unit: "year" }, "--by"),
    (Command { to: "2020-12", unit: "week" }, "--by"),
    (Command { from: "2024-07", to: "2024-07", baseline: "2020-1991" }, "--baseline"),
    (Command { baseline: "2020" }, "--baseline"),
    (Command { limit: "0" }, "--limit"),
    (Command { per: "0s" }, "--per"),
    (Command { redirects: each("11", "all", "-1", "1.5") }, "--redirects"),
    (Command { archive: "ftp:{archive_at().trim_prefix("http:")}" }, "--archive"),
    (Command { archive: archive_at("/../../era5") }, "--archive"),
  )
  with_archive(() => {
    run = command.run()
    expect run.exit_code == 2 and run.stderr.contains(message) and run.stdout == ""
    expect Peers.requests.is_empty()
  })
}

test "a file that's in the cache's way is named before anything is sent" {
  alps = Command { archive: "http://127.0.0.1:9", regions: ["alps=45.1,47.9,5.1,16.2"] }
  notes = Command { cache: "notes.txt" }
  winter = Command {
    ..notes,
    regions: alps.regions,
    from: "2019-12",
    to: "2020-02",
    unit: "season",
  }

  (file, command) = each(
    ("tiles", Command {}),
    ("tiles/t2m", alps),
    ("tiles/t2m/127.0.0.1_9_eda671af302bb083", alps),
    ("notes.txt", notes),
    ("notes.txt", Command { ..notes, redirects: "0" }),
    ("notes.txt", Command { ..notes, redirects: "10" }),
    (
      "notes.txt",
      Command { ..notes, archive: "https://localhost:9/latest", regions: many_regions() },
    ),
    ("notes.txt", Command { ..winter, baseline: "2025-2025" }),
  )
  with_archive(() => {
    write_file(file, "not a folder\n")
    if file.starts_with("tiles/t2m/") { write_file("tiles/t2m/README", "my tiles\n") }
    run = command.run()
    expect run.exit_code == 3 and run.stderr.contains(file) and run.stdout == ""
    expect Peers.requests.is_empty()
  })
}

// ## Several archives in one cache

// Each cell has its own value, and no block is the same for two values of `base`.
fn numbered_grid(base: Int) -> Grid { List.filled_by(20, at => F32(base * 100 + at + 1)) }

// Leaves a month's tiles where the program kept them before each archive had a folder.
fn write_old_tiles(grid: Grid, month: Int = 0) {
  for number in 0..4 {
    write_file("tiles/t2m/{month_name(month)}/{number}.f32", tile_of(grid, number))
  }
}

// Expects a run to print this archive's own means, and returns its requests for tiles.
fn tile_requests(address: Str) -> List<Text> {
  grids = Peers.others.get(address) else panic("that's no archive")
  earlier = Peers.requests.size
  run = Command {
    archive: address,
    limit: "{Peers.limit}",
    to: month_name(grids.size - 1),
    regions: ["all=-90,90,0,360"],
  }.run()

  lines = run.stdout.lines()
  expect lines.size == 1 + grids.size
  for index, grid in grids {
    globe = Area { south: -90, north: 90, west: 0, east: 360 }
    expect_plain_mean(lines[1 + index].split(',').list(), Peers.layout, grid, globe)
  }

  Peers.requests[earlier..].filter(request => request.contains("bytes="))
}

test "two archives and a mirror share a cache, and nothing is fetched twice" {
  run_as_written()  // Shorter tests try this command with damaged input.
  Peers.limit = 100
  (a, b) = (archive_at("/a"), archive_at("/b"))
  mirror = "{peer_address("mirror")}/a"
  grids: List<Grid> = [numbered_grid(0), numbered_grid(-1)]
  Peers.others =
    Map.of_pairs([(a, grids), (mirror, grids), (b, [numbered_grid(1), numbered_grid(-2)])])

  with_archive(() => {
    for month, grid in grids { write_old_tiles(grid, month) }
    expect tile_requests(b).size == 8
    for address in [a, b, mirror, a] { expect tile_requests(address) == [] }

    var revised = grids
    revised[0][4] = 77
    Peers.others[a] = revised
    expect tile_requests(a) == ["a/t2m/2020-01/0.f32 bytes=10-19"]
    for address in [mirror, b] { expect tile_requests(address) == [] }
  })
}

test "an archive has one folder however its address is spelled" {
  spelling = each(archive_at("/a/", "localhost"), archive_at("/a", "LocalHost."))
  with_archive(() => {
    for address in [archive_at("/a", "localhost"), spelling] {
      expect Command { ..north, archive: address }.run().stdout == north_table
    }

    expect main_host().run_function(() => io.list_names("tiles/t2m")).size == 1
  })
}

// Each differs from the first in just one way.
fn addresses() -> List<Text> {
  [
    archive_at("/a"),
    archive_at("/a", "localhost"),
    "{peer_address("mirror")}/a",
    archive_at("/A"),
    archive_at("/a/b"),
    archive_at("/a?dataset=b"),
  ]
}

// Each third of a grid comes in three versions, so that archives often share some blocks.
type Version = Int where 0 <= it <= 2
type Edition = [Version; 3]
type AddressNumber = Int where 0 <= it <= 5

fn grid_of(edition: Edition) -> Grid {
  List.filled_by(20, at => F32(edition[at / 7] * 100 + at + 1))
}

// The tile and the offset of each block that these requests asked for.
fn blocks_asked(requests: [Text]) -> List<(Int, Int)> {
  var asked = List<(Int, Int)>()
  for request in requests {
    numbers = (request.cut_last('/').1 else "").replace(".f32 bytes=", "-")
    [some(number), some(first), some(last)] =
      numbers.split('-').map(part => part.to_int()) else panic("a tile is asked for by range")
    for at in first..=last by block_size { asked.push((number, at)) }
  }

  asked
}

test "no run asks for a block that the cache was left with, whichever archives came between" (
  old_edition: Edition?,
  runs: [(AddressNumber, Edition); 6],
) {
  Peers.limit = 100
  archives = addresses()
  with_archive(() => {
    // What was last verified for each archive. One that's revised may lose its own old blocks.
    var verified = Map<Text, Grid>()
    if old_edition is some(edition) {
      write_old_tiles(grid_of(edition))
      verified["an earlier version of the program"] = grid_of(edition)
    }

    for (choice, edition) in runs {
      (address, grid) = (archives[choice], grid_of(edition))
      Peers.others[address] = [grid]
      for (number, at) in blocks_asked(tile_requests(address)) {
        block = copy tile_of(grid, number)[at..].first_items(block_size)
        expect not verified.any((_, kept) => tile_of(kept, number)[at..].starts_with(block))
      }

      verified[address] = grid
    }

    for address in archives {
      if verified.has(address) { expect tile_requests(address) == [] }
    }
  })
}

fn link(at: Str, target: Str) {
  main_host().run_function(() => {
    io.make_folders(system.any_path(at.cut_last('/').0))
    file_details.make_symlink(system.any_path(target), system.any_path(at))
  })
}

fn two_cells_downloaded() -> CommandResult {
  CommandResult {
    stdout: two_cells_table,
    stderr: "tilefetch: downloading {tile_file}, 2 of 2 blocks\n",
  }
}

fn refusal_of(link_path: Str) -> CommandResult {
  advice = "Only the whole cache can be linked to another disk"
  CommandResult {
    exit_code: 3,
    stderr: "tilefetch: {link_path} is a link that leads out of the cache. {advice}\n",
  }
}

test "a stray link out of the cache is passed over" {
  stock_two_cells()
  with_archive(() => {
    write_file("outside/README", "my tiles\n")
    link("tiles/t2m/README", each("../../outside/README", "../../outside", "/unmounted/disk"))
    expect two_cells.run() == two_cells_downloaded()
  })
}

test "an archive's folder that's moved out and linked back stops that archive, and no other" {
  stock_two_cells()
  with_archive(() => {
    expect two_cells.run() == two_cells_downloaded()
    folder = archive_folder("tiles")
    main_host().run_function(() => io.rename(system.any_path(folder), "moved"))
    link(folder, "/here/moved")

    expect two_cells.run() == refusal_of(folder)
    expect Command { ..two_cells, archive: peer_address("mirror") }.run() == two_cells_downloaded()
    expect months_requested().size == 2
  })
}

// ## Interruptions

fn expect_north_to_finish() {
  expect north.run().stdout == north_table
  for number in 0..2 {
    expect kept_tile("tiles", number) == tile_of(january, number)
  }
}

test "whatever fails, the next run ends with the same tiles and means, within the limit" {
  with_archive(() => {
    first = simulate(() => north.run())
    expect first.exit_code != 0 or first.stdout == north_table

    // After a disk error or a kill, the simulation cuts the power once the next run has ended. That
    // loses a tile that could be neither synced nor removed, and it takes another run to restore
    // it.
    if first.exit_code is 3 | 137 { expect north.run().stdout == north_table }
    expect_north_to_finish()
  })
}

test "whatever fails, a baseline's tiles are resumed and paced like any others" {
  stock_archive([("2018-07", [1, 2, 3]), ("2019-07", [2, 4, 6]), ("2020-07", [5, 5, 5])])
  Peers.limit = 3
  with_archive(() => {
    command = Command {
      from: "2020-07",
      to: "2020-07",
      baseline: "2018-2019",
      regions: ["a=0,0,0,2"],
    }

    table = "region,month,mean,cells,baseline,years,anomaly\na,2020-07,5,3,3,2,2\n"
    first = simulate(() => command.run())
    expect first.stdout == table or first.exit_code != 0 and first.stdout == ""
    expect command.run().stdout == table
  })
}

test "whatever fails while another archive's tiles are copied, none is spoiled or fetched again" {
  Peers.limit = 100
  (first, second) = (archive_at("/a"), archive_at("/b"))
  Peers.layout = Layout { tile_rows: 5, tile_columns: 4 }
  Peers.others = Map.of_pairs([(first, [grid_of([0, 0, 0])]), (second, [grid_of([0, 1, 0])])])
  with_archive(() => {
    _ = tile_requests(first)
    _ = simulate(() => Command { ..north, archive: second }.run())
    _ = tile_requests(second)
    expect tile_requests(first) == []

    // Only the blocks that have cells of the middle third differ.
    asked = blocks_asked(Peers.requests.filter(request => request.starts_with("b/t2m/2020")))
    expect asked.all(((_, at)) => 20 <= at < 60)
  })
}

test "after one kill or failed sync, the next run's tiles survive a power cut" {
  (faults, message) = each(
    (
      "crash(Disk.sync_yielding, 25), power_loss(end_of_command, 1)",
      "downloading t2m/2020-01/1.f32",
    ),
    (
      "error(Disk.sync_yielding, 3, failed(other)), late_power_loss(after_failed_sync, 1)",
      "tiles:",
    ),
    (
      "error(Disk.sync_yielding, 25, failed(other)), late_power_loss(after_failed_sync, 1)",
      "1.f32:",
    ),
  )
  with_archive(() => {
    first = simulate(replay: faults, () => north.run())
    expect first.exit_code != 0 and first.stderr.contains(message)
    expect_north_to_finish()
  })
}

test "runs at the same time share the limit and the tiles" {
  with_archive(() => {
    runs = simulate(only: [], () => tasks.map_index(3, _ => north.run()))
    expect runs.all(run => run.stdout == north_table)
    expect Peers.requests.count(request => request.contains("bytes=")) == 2
  })
}

test "runs at the same time against an archive and its mirrors fetch each tile once" {
  Peers.limit = 9
  archives = addresses()
  with_archive(() => {
    runs = simulate(only: [], () => tasks.map_index(3, number => {
      environment = "XDG_STATE_HOME=/state{number}"
      Command { ..north, archive: archives[number], environment }.run()
    }))

    expect runs.all(run => run.stdout == north_table)
    expect Peers.requests.count(request => request.contains("bytes=")) == 2
  })
}

test "runs that keep their tiles apart still share the limit" {
  with_archive(() => {
    runs = tasks.map_index(3, number => Command { ..north, cache: "tiles{number}" }.run())
    expect runs.all(run => run.stdout == north_table) and Peers.requests.size == 9
  })
}

test "runs with their own state folders don't fetch the same tile twice" {
  Peers.limit = 9
  with_archive(() => {
    runs = tasks.map_index(3, number => {
      Command { ..north, environment: "XDG_STATE_HOME=/state{number}" }.run()
    })

    expect runs.all(run => run.stdout == north_table)
    expect Peers.requests.count(request => request.contains("bytes=")) == 2
  })
}

test "a run that shares only the cache can't change a tile between its check and its use" {
  run_as_written()  // Shorter tests try this command with damaged input.
  Peers.limit = 9
  with_archive(() => {
    expect_north_to_finish()

    // The first run stalls, and meanwhile the archive revises both tiles and another run starts.
    // The stall is shorter than the 30 s after which a save of the history would be given up.
    operation = each(1..=100)
    (first, second) = sim.pause_at_file_operation(
      operation,
      10s,
      () => north.run(),
      _ => {
        Peers.grids[0] = Peers.grids[1]
        Command { ..north, environment: "XDG_STATE_HOME=/other" }.run()
      },
    )

    if operation == 100 { expect second is none }  // So no operation was left out.
    revised_table = north_table.replace("175", "350")
    expect first.stdout == north_table or first.stdout == revised_table
    if second is some(run) { expect run.stdout == revised_table }
  })
}

test "a run waits if earlier ones have nearly used up a daily limit" {
  with_archive(() => {
    start = Clock.now()
    history = pace.History { requests: List.filled(9_998, start - 20h) }
    write_file("/state/tilefetch/127.0.0.1.json", json.encode(history))
    run = Command { ..north, limit: "10000", per: "24h" }.run()
    expect run.stdout == north_table
    expect Peers.times.map(time => (Moment.epoch() + time - start) / 1h) == [0, 0, 4]
  })
}

test "the limit is shared however the host's name is spelled" {
  spelling = each("LocalHost", "localhost.")
  with_archive(() => {
    for host in ["localhost", spelling] {
      expect Command { ..north, archive: archive_at(host: host) }.run().stdout == north_table
    }

    expect Peers.requests.size == 4
  })
}

test "the limit is shared however the host's address is spelled" {
  (one, other) = each(
    ("[::1]", "[0:0::0001]"),
    ("[::ffff:127.0.0.1]", "[::FFFF:7f00:1]"),
    ("127.0.0.1", "[::ffff:127.0.0.1]"),
  )
  with_archive(() => {
    // The fake doesn't listen on IPv6, but a request counts even if it's refused.
    hourly = Command { ..north, limit: "1", per: "1h" }
    first = start_command(Command { ..hourly, archive: archive_at(host: one) }.line())
    wait(1m)
    first.signal(:kill)

    second = start_command(Command { ..hourly, archive: archive_at(host: other) }.line())
    wait(1m)
    second.signal(:kill)
    expect second.stderr() == "tilefetch: waiting 3542s until the archive allows another request\n"
  })
}

test "without XDG_STATE_HOME the history is in the home folder, and damage to it stops the run" {
  with_archive(() => {
    command = Command { ..north, environment: "XDG_STATE_HOME= HOME=/home/ann" }
    expect command.run().stdout == north_table
    write_file("/home/ann/.local/state/tilefetch/127.0.0.1.json", "\{")
    run = command.run()
    expect run.exit_code == 3 and run.stderr.contains("is damaged") and Peers.requests.size == 3
  })
}

test "a run that's killed during a retry delay leaves the rest of it to the next" {
  Peers.next_delay = each(10m, 100h)
  with_archive(() => {
    first = start_command(north.line())
    wait(1m)
    first.signal(:kill)
    expect Peers.requests.size == 1

    // `run_command` would give up after a day.
    second = start_command(north.line())
    expect second.wait_for_exit(101h) == 0 and second.stdout() == north_table
  })
}

test "a mistaken delay is cleared as README.md says, and its request still counts" {
  Peers.next_delay = 100_000h
  with_archive(() => {
    first = start_command(north.line())
    wait(10s)
    first.signal(:kill)
    Peers.paused_until = Moment.epoch()

    file = "/state/tilefetch/127.0.0.1.json"
    history = read_file(file) else panic("the delay is saved")
    end = json.decode<pace.History>(history).paused_until else panic("the delay is saved")
    write_file(file, history.replace("\"paused_until\":\"{end}\"", `"paused_until":null`))

    expect north.run().stdout == north_table
    expect Peers.times.map(time => (time - Peers.times[0]) / 1m) == [0, 0, 0, 1]
  })
}

test "a day's delay that can't be saved holds back a run that starts at once" {
  run_as_written()  // Shorter tests try this command with damaged input.
  Peers.next_delay = 24h
  with_archive(() => {
    // The disk fills up while the throttle is on its way.
    first = start_command(north.line())
    wait(1s)
    set_disk_fault(:full)
    wait(2s)
    set_disk_fault(:ok)
    expect first.stderr().contains("can't be saved")

    second = start_command(north.line())
    wait(25h)
    expect first.exit_code() == 3 and second.stdout() == north_table
    expect Peers.times[1] - Peers.times[0] >= 24h
  })
}

test "an archive that's down is reported, and no table is printed" {
  with_archive(() => {
    set_peer("archive", each(:down, :stall, :drop))
    run = north.run()
    expect run.exit_code == 1 and run.stdout == "" and run.stderr.contains("after 8 attempts")
  })
}
