import client
import fake_net
import system { FakeDisk }
import test_peers { Step }
import time { YearMonth }
import ./blocks { blocks_of }
import ./retries { Unavailable }
import ./scripted_archive { Heard, cut_reply, play, reply }

with fake_net, Http = client.new_pool(quiet: true), Fs, Disk, FileInfo, FileControl = FakeDisk.new()

// Its blocks are abcd, efgh, ijkl, mnop and qr.
const tile: Str = "abcdefghijklmnopqr"

fn own_path() -> Path { "tiles/t2m/archive/2020-01/3.f32" }

fn put_on_disk(contents: [u8]) {
  io.make_folders("tiles/t2m/archive/2020-01")
  io.save(own_path(), contents)
}

// Lends a tile that holds `contents`, with no archive behind it.
pub fn with_cached(contents: [u8], use: fn(CachedTile)) {
  put_on_disk(contents)
  kept = Cache.open("tiles", "t2m", "archive")
  use(CachedTile { number: 3, file: io.open(own_path()), lock: kept.lock })
}

fn tile_name() -> TileName {
  TileName { variable: "t2m", month: YearMonth { year: 2020, month: 1 }, number: 3 }
}

fn fetch_tile(edit source: Archive, contents: Str = tile) {
  _ = Cache.open("tiles", "t2m", "archive").fetch(edit source, tile_name(), blocks_of(contents, 4))
}

fn part(start: Size, body: Str, sent: Size? = none, of: Str = tile) -> List<Step> {
  header = "content-range: bytes {start}-{start + body.size - 1}/{of.size}"
  cut_reply(206, [header], body, sent else body.size)
}

// Fetches the tile, expects it to end up whole, and returns the ranges that were asked for.
fn ranges_asked(replies: [List<Step>], contents: Str = tile) -> Text {
  heard = play(replies, source => fetch_tile(edit source, contents))
  expect heard.all(request => request.path == "/t2m/2020-01/3.f32")
  expect io.read_text(own_path()) == contents
  heard.map(request => Text(request.range?.strip_prefix("bytes=") else "all")).join(" ")
}

test "a fresh tile takes one request, and a whole one none" {
  expect ranges_asked([part(0, tile)]) == "0-17"
  expect ranges_asked([]) == ""
}

test "only blocks that are absent or damaged are asked for" {
  put_on_disk("abcdeXghijklmn")
  expect ranges_asked([part(4, "efgh"), part(12, "mnopqr")]) == "4-7 12-17"
}

test "blocks are copied from every other folder, and those are left as they were" {
  others: [(Str, Str)] = [
    ("tiles/t2m/2020-01/3.f32", "XXXXefghXXXXXXXXXXXXXXXX"),
    ("tiles/t2m/first/2020-01/3.f32", "XXXXXXXXijklmn"),
    ("tiles/t2m/second/2020-01/3.f32", "XXXXXXXXXXXXXXXXqrst"),
    ("tiles/t2m/third/2020-02/3.f32", ""),
    ("tiles/t2m/.DS_Store", ""),
  ]
  for (path, contents) in others { Fs.write_file(path, contents) }
  put_on_disk("abcdX")

  expect ranges_asked([part(12, "mnop")]) == "12-15"
  for (path, contents) in others { expect Fs.files.get(path) == contents.bytes }
}

test "another folder's tile that can't be read is reported, but only if a block is missing" {
  other = "tiles/t2m/other/2020-01/3.f32"
  Fs.write_file(other, tile)
  Fs.denied.push(other)
  _ = play([], source => {
    expect fetch_tile(edit source) fails io.Error { reason: :denied, .. }
  })

  put_on_disk(tile)
  expect ranges_asked([]) == ""
}

// It has 1,100 blocks, no two alike, and the last is short.
fn large_tile() -> Text {
  List.filled_by(1100, block => block.zero_pad(4)).join("")[..4398]
}

test "damage is found wherever it is in a large tile" {
  large = large_tile()
  var on_disk = copy large.bytes
  for at in [0, 130, 1027, 4097, 4397] { on_disk[at] ^= 1 }
  put_on_disk(on_disk)

  replies = [0, 128, 1024, 4096, 4396].map(at => part(at, large[at..].first_bytes(4), of: large))
  expect ranges_asked(replies, large) == "0-3 128-131 1024-1027 4096-4099 4396-4397"
}

test "a large tile is resumed from wherever it was cut" {
  (large, size) = (large_tile(), each(0, 131, 1024, 4099, 4397))
  put_on_disk(large[..size])
  start = size - size % 4
  expect ranges_asked([part(start, large[start..], of: large)], large) == "{start}-4397"
}

test "a tile that's cut after its check can't be read" {
  put_on_disk(tile)
  _ = play([], source => {
    kept = Cache.open("tiles", "t2m", "archive")
    cached = kept.fetch(edit source, tile_name(), blocks_of(tile, 4))
    expect cached.read(ByteRange { start: 2, end: 6 }) == "cdef".bytes
    io.open_to_write(own_path()).resize(5)
    expect cached.read(ByteRange { start: 2, end: 6 }) fails io.Error { reason: :changed, .. }
  })
}

test "a file that's too long is cut" {
  put_on_disk("{tile}stu")
  expect ranges_asked([]) == ""
}

test "short answers, broken ones and throttles are carried on from" {
  throttle = reply(429, ["retry-after: 20"], "")
  replies = [part(0, "abc"), part(3, tile[3..], sent: 6), throttle, part(9, tile[9..])]
  expect ranges_asked(replies) == "0-17 3-17 9-17 9-17"
}

test "a download is never given up while it's getting somewhere" {
  expect ranges_asked(List.filled_by(18, at => part(at, tile[at..], sent: 1))).ends_with(" 17-17")
}

const one_block: Str = "abcdefghijkl"

// Expects the fetch to use all of the replies, whether it then finishes or gives up.
fn try_fetch(expected: Blocks, replies: [List<Step>]) -> List<Heard> {
  play(replies, source => {
    kept = Cache.open("tiles", "t2m", "archive")
    _ = kept.fetch(edit source, tile_name(), expected) catch Unavailable { .. } {}
  })
}

// Returns whether a tile of one block was finished, and the ranges that were asked for.
fn fetch_one_block(replies: [List<Step>]) -> (Bool, List<Text?>) {
  heard = try_fetch(blocks_of(one_block, 12), replies)
  (io.read_text(own_path()) == one_block, heard.map(request => request.range))
}

// Each reply announces the rest of `contents`, and breaks after one byte of it.
fn byte_by_byte(contents: Str) -> List<List<Step>> {
  List.filled_by(12, at => part(at, contents[at..], sent: 1, of: contents))
}

test "a block is finished however often its connection breaks" {
  (is_finished, ranges) = fetch_one_block(byte_by_byte(one_block))
  expect is_finished and ranges.size == 12
  for at, range in ranges { expect range == "bytes={at}-11" }
}

test "a block is given up after eight breaks that bring nothing new, or eight wrong checksums" {
  replies = each(
    List.filled(8, part(0, one_block, sent: 0, of: one_block)),
    List.filled(9, cut_reply(200, [], one_block, 1)),
    List.filled(8, byte_by_byte(one_block.upper_ascii())).flatten(),
  )
  (is_finished, ranges) = fetch_one_block(replies)
  expect not is_finished and ranges.size == replies.size
}

type Ending = as_announced | closed | reset | silent
type Few = Int where 0 <= it <= 6
type BlockSize = Int where 1 <= it <= 18
data Answer { size: Few, ignores_range: Bool, is_wrong: Bool, ending: Ending }

fn Answer.steps(self, start: Size, end: Size) -> List<Step> {
  contents = if @is_wrong { tile.upper_ascii() } else { Text(tile) }
  announced = if @ending is :as_announced { contents[start..end] } else { contents[start..] }
  steps = if @ignores_range {
    cut_reply(200, [], announced, end)
  } else {
    part(start, announced, sent: end - start)
  }

  match @ending {
    :as_announced | :closed => steps
    :reset => [steps[0], Step { after_ms: 10, action: :reset }]
    :silent => [steps[0]]
  }
}

test "however answers end, a failure is one that brings nothing new or a wrong block" (
  answers: [Answer; 30],
  size: BlockSize,
) {
  var replies = List<List<Step>>(), ranges = List<Text?>(), were_failures = List<Bool>()
  var at = 0, is_spoiled = false, failures = 0
  whole = Answer { size: 6, ignores_range: false, is_wrong: false, ending: :as_announced }
  while at < tile.size and failures < 8 {
    answer = answers.get(replies.size) else whole
    start = if answer.ignores_range { 0 } else { at }
    end = min(start + answer.size, tile.size)
    replies.push(answer.steps(start, end))
    ranges.push("bytes={at}-17")

    var is_failure = end <= at
    while at < end and not is_failure {
      at += 1
      is_spoiled = is_spoiled or answer.is_wrong
      if at % size != 0 and at != tile.size { continue }
      if is_spoiled {
        (at, is_spoiled, is_failure) = ((at - 1) / size * size, false, true)
      } else {
        failures = 0
      }
    }

    if is_failure { failures += 1 }
    were_failures.push(is_failure)
  }

  heard = try_fetch(blocks_of(tile, size), replies)
  expect heard.map(request => request.range) == ranges
  expect io.read_text(own_path()) == if at == tile.size { tile } else { tile[..at - at % size] }

  // Only a failure is followed by a pause, beyond the minute that it takes to notice a silence.
  for number in 1..heard.size {
    pause = (heard[number].at - heard[number - 1].at).ms() % 60_000
    expect were_failures[number - 1] or pause < 100
  }
}

test "a block that's damaged on the way is asked for again" {
  expect ranges_asked([part(0, "abcdefghiXklmnopqr"), part(8, tile[8..])]) == "0-17 8-17"
}

test "a server that ignores ranges fills every gap at once" {
  put_on_disk("abcdeXghijklmn")
  expect ranges_asked([reply(200, [], tile)]) == "4-7"
}

test "a range's unit may be written in any case" {
  put_on_disk("abcd")
  unit = each("Bytes", "BYTES")
  expect ranges_asked([reply(206, ["content-range: {unit} 4-17/18"], tile[4..])]) == "4-17"
}

test "an answer for other bytes is of no use" {
  put_on_disk("abcd")
  wrong = each(part(8, "ijkl"), part(0, "abcd"), reply(206, [], tile), reply(204, [], ""))
  expect ranges_asked([wrong, part(4, tile[4..])]) == "4-17 4-17"
}

test "a block that never matches is never written, and the next run keeps those before it" {
  replies = [part(0, "abcdXfgh")] + List.filled(7, part(4, "Xfgh"))
  _ = play(replies, source => { expect fetch_tile(edit source) fails Unavailable { .. } })
  expect io.read_text(own_path()) == "abcd"
  expect ranges_asked([part(4, tile[4..])]) == "4-17"
}

test "each attempt at a tile begins at the given address, and asks there for the same bytes" {
  put_on_disk("abcd")
  moved = reply(307, ["location: /v2"], "")
  heard = play(
    [moved, part(4, tile[4..], sent: 5), moved, part(9, tile[9..])],
    source => fetch_tile(edit source),
  )
  expect heard.map(request => "{request.path} {request.range else ""}") == [
    "/t2m/2020-01/3.f32 bytes=4-17",
    "/v2 bytes=4-17",
    "/t2m/2020-01/3.f32 bytes=9-17",
    "/v2 bytes=9-17",
  ]
  expect io.read_text(own_path()) == tile
}
