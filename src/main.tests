// These tests run the real main against a fake archive, on a simulated disk, network and clock.
import codec
import json
import sha256
import sim
import tasks
import server/scenarios {
  CommandResult, Peers, peer_address, read_file, read_file_bytes, run_command, set_disk_fault,
  set_peer, start_command, wait, write_file,
}
import ./end_to_end/fake_archive { FakeArchive, january, stock_archive, tile_of }
import ./end_to_end/shared_cache { addresses }

with scenarios
with Peers = FakeArchive {}

pub fn with_archive(scene: fn()) {
  _ = peer_address("archive")  // This creates the fake.
  scenarios.run(main, autostart: false, settings: ["XDG_STATE_HOME=/state"], scene)
}

// An address of the fake archive. `host` is how it spells this machine.
pub fn archive_at(path: Str = "", host: Str = "127.0.0.1") -> Text {
  "http://{host}:{peer_address("archive").cut_last(':').1 else panic("a peer has a port")}{path}"
}

// A command line. The options are text, so that a test can get them wrong.
pub data Command {
  archive: Text? = none,  // the fake archive, if it's none
  limit: Text = "3",
  per: Text = "1m",
  variable: Text = "t2m",
  from: Text = "2020-01",
  to: Text = "2020-01",
  regions: List<Text> = ["a=0,0,0,0"],
  unit: Text? = none,
  baseline: Text? = none,
  cache: Text? = none,
  redirects: Text? = none,
  environment: Text = "",  // NAME=value words
}

fn option(name: Str, value: Str?) -> Text { value.map(text => " {name} {text}") else "" }

pub fn Command.line(self) -> Text {
  "{@environment} --archive {@archive else archive_at()} --limit {@limit} --per {@per}"
    + " --variable {@variable} --from {@from} --to {@to}"
    + @regions.map(region => option("--region", region)).join("")
    + option("--by", @unit)
    + option("--baseline", @baseline)
    + option("--cache", @cache)
    + option("--redirects", @redirects)
}

pub fn Command.run(self) -> CommandResult { run_command(@line()) }

// This needs two tiles of the usual grid, and so the whole of a minute's requests.
pub const north = Command { regions: ["north=0,60,-90,0"] }
pub const north_table: Str = "region,month,mean,cells\nnorth,2020-01,175,4\n"

// This has room for all the months of an archive from `stock_archive`.
pub const long_run = Command { limit: "1000" }

// This is for the archive from `stock_two_cells`.
pub const two_cells = Command { limit: "1000", per: "1s", regions: ["a=0,0,0,1"] }
pub const two_cells_table: Str = "region,month,mean,cells\na,2020-01,2,2\n"

pub const index_file: Str = "t2m/index.json"
pub const tile_file: Str = "t2m/2020-01/0.f32"

// Where the fake archive's tiles are kept, as README.md describes it.
pub fn archive_folder(cache: Str, path: Str = "") -> Text {
  server = peer_address("archive").trim_prefix("http://")
  hash = codec.hex(sha256.sha256("{server}{path}"))[..16]
  "{cache}/t2m/{server.replace(":", "_")}_{hash}"
}

pub fn kept_tile(cache: Str, number: Int) -> List<u8>? {
  read_file_bytes("{archive_folder(cache)}/2020-01/{number}.f32")
}

test "a month or a variable that the archive lacks is reported before any tile is fetched" {
  with_archive(() => {
    expect Command { to: "2020-03" }.run() == CommandResult {
      exit_code: 1,
      stderr: "tilefetch: t2m/index.json: the archive has no data for 2020-03\n",
    }

    run = Command { variable: "snow" }.run()
    expect run.exit_code == 1
      and run.stderr.contains("snow/index.json")
      and run.stderr.contains("404")
    expect Peers.requests == ["t2m/index.json", "snow/index.json"]
  })
}

// A ring of 72 boxes around the globe.
fn many_regions() -> List<Text> {
  List.filled_by(72, at => "r0_{at * 5}=0,4.75,{at * 5},{at * 5 + 4}.75")
}

test "a mistake on the command line sends nothing" {
  many = Command { archive: "https://localhost:9/latest", regions: many_regions() }
  (command, message) = each(
    (Command { to: "2019-12" }, "--from is after --to"),
    (Command { regions: [] }, "--region"),
    (Command { regions: ["a=0,0,0,0", "a=1,1,1,1"] }, "the same name"),
    (Command { ..many, regions: many.regions + ["r0_0=5,9.75,0,4.75"] }, "the same name"),
    (Command { regions: ["a=1,0,0,0"] }, "NAME=SOUTH,NORTH,WEST,EAST"),
    (Command { regions: ["alps=45.099998474,47.9,5.1,16.2"] }, "--region"),
    (Command { regions: ["arctic=80,90.00001,0,360"] }, "--region"),
    (Command { variable: ".." }, "--variable"),
    (Command { to: "2020-04", unit: "season" }, "--by"),
    (Command { from: "2020-02", to: "2021-11", unit: "year" }, "--by"),
    (Command { to: "2020-12", unit: "week" }, "--by"),
    (Command { from: "2024-07", to: "2024-07", baseline: "2020-1991" }, "--baseline"),
    (Command { baseline: "2020" }, "--baseline"),
    (Command { limit: "0" }, "--limit"),
    (Command { per: "0s" }, "--per"),
    (Command { redirects: each("11", "all", "-1", "1.5") }, "--redirects"),
    (Command { archive: "ftp:{archive_at().trim_prefix("http:")}" }, "--archive"),
    (Command { archive: archive_at("/../../era5") }, "--archive"),
  )
  with_archive(() => {
    run = command.run()
    expect run.exit_code == 2 and run.stderr.contains(message) and run.stdout == ""
    expect Peers.requests.is_empty()
  })
}

test "a file that's in the cache's way is named before anything is sent" {
  alps = Command { archive: "http://127.0.0.1:9", regions: ["alps=45.1,47.9,5.1,16.2"] }
  notes = Command { cache: "notes.txt" }
  winter = Command {
    ..notes,
    regions: alps.regions,
    from: "2019-12",
    to: "2020-02",
    unit: "season",
  }

  (file, command) = each(
    ("tiles", Command {}),
    ("tiles/t2m", alps),
    ("tiles/t2m/127.0.0.1_9_eda671af302bb083", alps),
    ("notes.txt", notes),
    ("notes.txt", Command { ..notes, redirects: "0" }),
    ("notes.txt", Command { ..notes, redirects: "10" }),
    (
      "notes.txt",
      Command { ..notes, archive: "https://localhost:9/latest", regions: many_regions() },
    ),
    ("notes.txt", Command { ..winter, baseline: "2025-2025" }),
  )
  with_archive(() => {
    write_file(file, "not a folder\n")
    if file.starts_with("tiles/t2m/") { write_file("tiles/t2m/README", "my tiles\n") }
    run = command.run()
    expect run.exit_code == 3 and run.stderr.contains(file) and run.stdout == ""
    expect Peers.requests.is_empty()
  })
}

// ## Interruptions

fn expect_north_to_finish() {
  expect north.run().stdout == north_table
  for number in 0..2 {
    expect kept_tile("tiles", number) == tile_of(january, number)
  }
}

test "whatever fails, the next run ends with the same tiles and means, within the limit" {
  with_archive(() => {
    first = simulate(() => north.run())
    expect first.exit_code != 0 or first.stdout == north_table

    // After a disk error or a kill, the simulation cuts the power once the next run has ended. That
    // loses a tile that could be neither synced nor removed, and it takes another run to restore
    // it.
    if first.exit_code is 3 | 137 { expect north.run().stdout == north_table }
    expect_north_to_finish()
  })
}

test "whatever fails, a baseline's tiles are resumed and paced like any others" {
  stock_archive([("2018-07", [1, 2, 3]), ("2019-07", [2, 4, 6]), ("2020-07", [5, 5, 5])])
  Peers.limit = 3
  with_archive(() => {
    command = Command {
      from: "2020-07",
      to: "2020-07",
      baseline: "2018-2019",
      regions: ["a=0,0,0,2"],
    }

    table = "region,month,mean,cells,baseline,years,anomaly\na,2020-07,5,3,3,2,2\n"
    first = simulate(() => command.run())
    expect first.stdout == table or first.exit_code != 0 and first.stdout == ""
    expect command.run().stdout == table
  })
}

test "after one kill or failed sync, the next run's tiles survive a power cut" {
  (faults, message) = each(
    (
      "crash(Disk.sync_yielding, 25), power_loss(end_of_command, 1)",
      "downloading t2m/2020-01/1.f32",
    ),
    (
      "error(Disk.sync_yielding, 3, failed(other)), late_power_loss(after_failed_sync, 1)",
      "tiles:",
    ),
    (
      "error(Disk.sync_yielding, 25, failed(other)), late_power_loss(after_failed_sync, 1)",
      "1.f32:",
    ),
  )
  with_archive(() => {
    first = simulate(replay: faults, () => north.run())
    expect first.exit_code != 0 and first.stderr.contains(message)
    expect_north_to_finish()
  })
}

test "runs at the same time share the limit and the tiles" {
  with_archive(() => {
    runs = simulate(only: [], () => tasks.map_index(3, _ => north.run()))
    expect runs.all(run => run.stdout == north_table)
    expect Peers.requests.count(request => request.contains("bytes=")) == 2
  })
}

test "runs at the same time against an archive and its mirrors fetch each tile once" {
  Peers.limit = 9
  archives = addresses()
  with_archive(() => {
    runs = simulate(only: [], () => tasks.map_index(3, number => {
      environment = "XDG_STATE_HOME=/state{number}"
      Command { ..north, archive: archives[number], environment }.run()
    }))

    expect runs.all(run => run.stdout == north_table)
    expect Peers.requests.count(request => request.contains("bytes=")) == 2
  })
}

test "runs that keep their tiles apart still share the limit" {
  with_archive(() => {
    runs = tasks.map_index(3, number => Command { ..north, cache: "tiles{number}" }.run())
    expect runs.all(run => run.stdout == north_table) and Peers.requests.size == 9
  })
}

test "runs with their own state folders don't fetch the same tile twice" {
  Peers.limit = 9
  with_archive(() => {
    runs = tasks.map_index(3, number => {
      Command { ..north, environment: "XDG_STATE_HOME=/state{number}" }.run()
    })

    expect runs.all(run => run.stdout == north_table)
    expect Peers.requests.count(request => request.contains("bytes=")) == 2
  })
}

test "a run that shares only the cache can't change a tile between its check and its use" {
  run_as_written()  // Shorter tests try this command with damaged input.
  Peers.limit = 9
  with_archive(() => {
    expect_north_to_finish()

    // The first run stalls, and meanwhile the archive revises both tiles and another run starts.
    // The stall is shorter than the 30 s after which a save of the history would be given up.
    operation = each(1..=100)
    (first, second) = sim.pause_at_file_operation(
      operation,
      10s,
      () => north.run(),
      _ => {
        Peers.grids[0] = Peers.grids[1]
        Command { ..north, environment: "XDG_STATE_HOME=/other" }.run()
      },
    )

    if operation == 100 { expect second is none }  // So no operation was left out.
    revised_table = north_table.replace("175", "350")
    expect first.stdout == north_table or first.stdout == revised_table
    if second is some(run) { expect run.stdout == revised_table }
  })
}

test "a run waits if earlier ones have nearly used up a daily limit" {
  with_archive(() => {
    start = Clock.now()
    history = pace.History { requests: List.filled(9_998, start - 20h) }
    write_file("/state/tilefetch/127.0.0.1.json", json.encode(history))
    run = Command { ..north, limit: "10000", per: "24h" }.run()
    expect run.stdout == north_table
    expect Peers.times.map(time => (Moment.epoch() + time - start) / 1h) == [0, 0, 4]
  })
}

test "the limit is shared however the host's name is spelled" {
  spelling = each("LocalHost", "localhost.")
  with_archive(() => {
    for host in ["localhost", spelling] {
      expect Command { ..north, archive: archive_at(host: host) }.run().stdout == north_table
    }

    expect Peers.requests.size == 4
  })
}

test "the limit is shared however the host's address is spelled" {
  (one, other) = each(
    ("[::1]", "[0:0::0001]"),
    ("[::ffff:127.0.0.1]", "[::FFFF:7f00:1]"),
    ("127.0.0.1", "[::ffff:127.0.0.1]"),
  )
  with_archive(() => {
    // The fake doesn't listen on IPv6, but a request counts even if it's refused.
    hourly = Command { ..north, limit: "1", per: "1h" }
    first = start_command(Command { ..hourly, archive: archive_at(host: one) }.line())
    wait(1m)
    first.signal(:kill)

    second = start_command(Command { ..hourly, archive: archive_at(host: other) }.line())
    wait(1m)
    second.signal(:kill)
    expect second.stderr() == "tilefetch: waiting 3542s until the archive allows another request\n"
  })
}

test "without XDG_STATE_HOME the history is in the home folder, and damage to it stops the run" {
  with_archive(() => {
    command = Command { ..north, environment: "XDG_STATE_HOME= HOME=/home/ann" }
    expect command.run().stdout == north_table
    write_file("/home/ann/.local/state/tilefetch/127.0.0.1.json", "\{")
    run = command.run()
    expect run.exit_code == 3 and run.stderr.contains("is damaged") and Peers.requests.size == 3
  })
}

test "a run that's killed during a retry delay leaves the rest of it to the next" {
  Peers.next_delay = each(10m, 100h)
  with_archive(() => {
    first = start_command(north.line())
    wait(1m)
    first.signal(:kill)
    expect Peers.requests.size == 1

    // `run_command` would give up after a day.
    second = start_command(north.line())
    expect second.wait_for_exit(101h) == 0 and second.stdout() == north_table
  })
}

test "a mistaken delay is cleared as README.md says, and its request still counts" {
  Peers.next_delay = 100_000h
  with_archive(() => {
    first = start_command(north.line())
    wait(10s)
    first.signal(:kill)
    Peers.paused_until = Moment.epoch()

    file = "/state/tilefetch/127.0.0.1.json"
    history = read_file(file) else panic("the delay is saved")
    end = json.decode<pace.History>(history).paused_until else panic("the delay is saved")
    write_file(file, history.replace("\"paused_until\":\"{end}\"", `"paused_until":null`))

    expect north.run().stdout == north_table
    expect Peers.times.map(time => (time - Peers.times[0]) / 1m) == [0, 0, 0, 1]
  })
}

test "a day's delay that can't be saved holds back a run that starts at once" {
  run_as_written()  // Shorter tests try this command with damaged input.
  Peers.next_delay = 24h
  with_archive(() => {
    // The disk fills up while the throttle is on its way.
    first = start_command(north.line())
    wait(1s)
    set_disk_fault(:full)
    wait(2s)
    set_disk_fault(:ok)
    expect first.stderr().contains("can't be saved")

    second = start_command(north.line())
    wait(25h)
    expect first.exit_code() == 3 and second.stdout() == north_table
    expect Peers.times[1] - Peers.times[0] >= 24h
  })
}

test "an archive that's down is reported, and no table is printed" {
  with_archive(() => {
    set_peer("archive", each(:down, :stall, :drop))
    run = north.run()
    expect run.exit_code == 1 and run.stdout == "" and run.stderr.contains("after 8 attempts")
  })
}
