// Runs the real main against a fake archive, on a simulated disk, network and clock. The tests here
// are of the mistakes that stop a run early, and end_to_end/ has a file for each other subject.
import codec
import sha256
import server/scenarios {
  CommandResult, Peers, peer_address, read_file_bytes, run_command, write_file,
}
import ./end_to_end/fake_archive { FakeArchive, january, tile_of }

with scenarios
with Peers = FakeArchive {}

// ## Running the tool

pub fn with_archive(scene: fn()) {
  _ = peer_address("archive")  // This creates the fake.
  scenarios.run(main, autostart: false, settings: ["XDG_STATE_HOME=/state"], scene)
}

// An address of the fake archive. `host` is how it spells this machine.
pub fn archive_at(path: Str = "", host: Str = "127.0.0.1") -> Text {
  "http://{host}:{peer_address("archive").cut_last(':').1 else panic("a peer has a port")}{path}"
}

// A command line. The options are text, so that a test can get them wrong.
pub data Command {
  archive: Text? = none,  // the fake archive, if it's none
  limit: Text = "3",
  per: Text = "1m",
  variable: Text = "t2m",
  from: Text = "2020-01",
  to: Text = "2020-01",
  regions: List<Text> = ["a=0,0,0,0"],
  unit: Text? = none,
  baseline: Text? = none,
  cache: Text? = none,
  redirects: Text? = none,
  environment: Text = "",  // NAME=value words
}

fn option(name: Str, value: Str?) -> Text { value.map(text => " {name} {text}") else "" }

pub fn Command.line(self) -> Text {
  "{@environment} --archive {@archive else archive_at()} --limit {@limit} --per {@per}"
    + " --variable {@variable} --from {@from} --to {@to}"
    + @regions.map(region => option("--region", region)).join("")
    + option("--by", @unit)
    + option("--baseline", @baseline)
    + option("--cache", @cache)
    + option("--redirects", @redirects)
}

pub fn Command.run(self) -> CommandResult { run_command(@line()) }

// This needs two tiles of the usual grid, and so the whole of a minute's requests.
pub const north = Command { regions: ["north=0,60,-90,0"] }
pub const north_table: Str = "region,month,mean,cells\nnorth,2020-01,175,4\n"

// This has room for all the months of an archive from `stock_archive`.
pub const long_run = Command { limit: "1000" }

// This is for the archive from `stock_two_cells`.
pub const two_cells = Command { limit: "1000", per: "1s", regions: ["a=0,0,0,1"] }
pub const two_cells_table: Str = "region,month,mean,cells\na,2020-01,2,2\n"

pub const index_file: Str = "t2m/index.json"
pub const tile_file: Str = "t2m/2020-01/0.f32"

// Where the fake archive's tiles are kept, as README.md describes it.
pub fn archive_folder(cache: Str, path: Str = "") -> Text {
  server = peer_address("archive").trim_prefix("http://")
  hash = codec.hex(sha256.sha256("{server}{path}"))[..16]
  "{cache}/t2m/{server.replace(":", "_")}_{hash}"
}

pub fn kept_tile(cache: Str, number: Int) -> List<u8>? {
  read_file_bytes("{archive_folder(cache)}/2020-01/{number}.f32")
}

pub fn expect_north_to_finish() {
  expect north.run().stdout == north_table
  for number in 0..2 {
    expect kept_tile("tiles", number) == tile_of(january, number)
  }
}

// ## Mistakes

// Nothing listens at this archive's address.
const alps = Command { archive: "http://127.0.0.1:9", regions: ["alps=45.1,47.9,5.1,16.2"] }

test "a month or a variable that the archive lacks is reported before any tile is fetched" {
  with_archive(() => {
    expect Command { to: "2020-03" }.run() == CommandResult {
      exit_code: 1,
      stderr: "tilefetch: t2m/index.json: the archive has no data for 2020-03\n",
    }

    run = Command { variable: "snow" }.run()
    expect run.exit_code == 1
      and run.stderr.contains("snow/index.json")
      and run.stderr.contains("404")
    expect Peers.requests == ["t2m/index.json", "snow/index.json"]
  })
}

// A ring of 72 boxes around the globe.
fn many_regions() -> List<Text> {
  List.filled_by(72, at => "r0_{at * 5}=0,4.75,{at * 5},{at * 5 + 4}.75")
}

test "a mistake on the command line sends nothing" {
  many = Command { archive: "https://localhost:9/latest", regions: many_regions() }
  (command, message) = each(
    (Command { to: "2019-12" }, "--from is after --to"),
    (Command { regions: [] }, "--region"),
    (Command { regions: ["a=0,0,0,0", "a=1,1,1,1"] }, "the same name"),
    (Command { ..many, regions: many.regions + ["r0_0=5,9.75,0,4.75"] }, "the same name"),
    (Command { regions: ["a=1,0,0,0"] }, "NAME=SOUTH,NORTH,WEST,EAST"),
    (Command { regions: ["alps=45.099998474,47.9,5.1,16.2"] }, "--region"),
    (Command { regions: ["arctic=80,90.00001,0,360"] }, "--region"),
    (Command { variable: ".." }, "--variable"),
    (Command { to: "2020-04", unit: "season" }, "--by"),
    (Command { from: "2020-02", to: "2021-11", unit: "year" }, "--by"),
    (Command { to: "2020-12", unit: "week" }, "--by"),
    (Command { from: "2024-07", to: "2024-07", baseline: "2020-1991" }, "--baseline"),
    (Command { baseline: "2020" }, "--baseline"),
    (Command { limit: "0" }, "--limit"),
    (Command { per: "0s" }, "--per"),
    (Command { per: "8761h" }, "--per"),
    (Command { redirects: each("11", "all", "-1", "1.5") }, "--redirects"),
    (Command { archive: "ftp:{archive_at().trim_prefix("http:")}" }, "--archive"),
    (Command { archive: archive_at("/../../era5") }, "--archive"),
  )
  with_archive(() => {
    run = command.run()
    expect run.exit_code == 2 and run.stderr.contains(message) and run.stdout == ""
    expect Peers.requests.is_empty()
  })
}

test "a file that's in the cache's way is named before anything is sent" {
  notes = Command { ..alps, archive: archive_at(), cache: "notes.txt" }
  winter = Command { ..notes, from: "2019-12", to: "2020-02", unit: "season" }
  secure = Command { ..alps, archive: "https://LocalHost./era5/?dataset=b" }
  (file, command) = each(
    ("tiles", Command {}),
    ("tiles/t2m", alps),
    ("tiles/t2m/127.0.0.1_9_eda671af302bb083", alps),
    ("tiles/t2m/localhost_443_f3d8c31d70302210", secure),
    ("notes.txt", notes),
    ("notes.txt", Command { ..notes, limit: "2147483647", per: "8760h" }),
    ("notes.txt", Command { ..notes, redirects: "0" }),
    ("notes.txt", Command { ..notes, redirects: "10" }),
    (
      "notes.txt",
      Command { ..notes, archive: "https://localhost:9/latest", regions: many_regions() },
    ),
    ("notes.txt", Command { ..winter, baseline: "2025-2025" }),
  )
  with_archive(() => {
    write_file(file, "not a folder\n")
    if file.starts_with("tiles/t2m/") { write_file("tiles/t2m/README", "my tiles\n") }
    run = command.run()
    expect run.exit_code == 3 and run.stderr.contains(file) and run.stdout == ""
    expect Peers.requests.is_empty()
  })
}

test "the months left over are named before the cache is opened" {
  winter = Command { ..alps, from: "2019-12", to: "2020-03", unit: "season", cache: "notes.txt" }
  with_archive(() => {
    write_file("notes.txt", "not a folder\n")
    run = winter.run()
    expect run.exit_code == 3 and run.stderr.contains("2020-03") and run.stdout == ""
  })
}

test "a baseline with the winter of 0000 is refused even if the archive is down" {
  winter = Command { ..alps, from: "2023-12", to: "2024-02", unit: "season", baseline: "0000-1991" }
  with_archive(() => {
    run = winter.run()
    expect run.exit_code == 1 and run.stderr.contains("-0001-12") and run.stdout == ""
  })
}
