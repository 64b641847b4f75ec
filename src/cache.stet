// Keeps tiles on disk. No record is kept of what a file holds: each run checks its blocks against
// the archive's checksums. So a kill, a power cut, a damaged disk and a tile that the archive has
// revised all come to the same thing, which is some blocks to fetch.
import backoff { Backoff }
import io
import ./archive { Archive, Setback, TileName }
import ./blocks { Blocks, ByteRange }
import ./downloads { Download }
import ./turns

// One variable's tiles. Someone else may share the folder, and mustn't change a tile between its
// check and its use, so they're kept out for as long as this exists.
pub unique type Cache { folder: Path, pub readonly variable: Text, lock: io.Lock }

pub fn Cache.open(folder: Path, variable: Str) -> Cache {
  // If an earlier run made these but couldn't sync them, each call makes up for only its deepest.
  io.make_folders(folder)
  io.make_folders("{folder}/{variable}")
  Cache { folder: "{folder}/{variable}", variable, lock: turns.lock("{folder}/{variable}/") }
}

// A tile whose every block has been verified. It borrows the lock, so it can't outlast it.
pub type CachedTile { pub readonly number: Size, file: io.File, lock: read io.Lock }

pub fn CachedTile.read(self, range: ByteRange) -> List<u8> {
  require range.start < range.end

  claim every contents: List<u8> {
    if succeeds and io.holds(@file.name, contents) {
      range.end <= contents.size and result == contents[range.start..range.end]
    }
  }

  @file.read_exact(range.start, range.end - range.start) else fail @file.error(:changed)
}

// True if every read so far has agreed with `contents`, which has each tile's bytes by its number.
pub spec fn holds(contents: [List<u8>]) -> Bool {
  every CachedTile.read(tile, range) returned bytes {
    contents.get(tile.number) is some(whole)
      and range.start <= range.end <= whole.size
      and bytes == whole[range.start..range.end]
  }
}

fn check_blocks(file: io.File, expected: Blocks) -> List<Bool> {
  claim never uses files except [files.read]
  claim if succeeds { result.size == expected.count() }

  // No damaged block is trusted, and no intact one is fetched again.
  claim every contents: List<u8> {
    if succeeds and io.holds(file.name, contents) {
      every block, is_verified in result { is_verified == expected.is_intact_in(contents, block) }
    }
  }

  size = file.size()
  var verified = List<Bool>()
  for block in 0..expected.count() {
    range = expected.range(block)
    verified.push(
      range.end <= size
        and file.read_exact(range.start, range.end - range.start) is some(bytes)
        and expected.is_intact(block, bytes)
    )
  }

  verified
}

// Makes one request, and writes each block as soon as it's whole, so an interruption loses at most
// one.
fn fetch_range(
  edit source: Archive,
  name: TileName,
  range: ByteRange,
  edit download: Download,
  file: io.File,
  edit retries: Backoff,
) {
  proved require download.lacks(range)

  claim before Archive.open_range(_, _, asked) { asked == range }

  // Only verified blocks are written, and each in its own place.
  claim before io.File.write_at(_, at, bytes) {
    last Download.receive returned :verified(block, contents)
      and bytes == contents
      and at == block * (old download).blocks.block_size
  }

  // None is left unwritten.
  claim after Download.receive returned :verified(_, contents) {
    io.File.write_at(file, _, contents) called
  }

  var transfer = source.open_range(name, range)
  while not download.is_complete() and transfer.advance() {
    loop {
      match download.receive(transfer.at, transfer.piece) {
        :needs_more => break
        :damaged => fail Setback { reason: "a block doesn't match its checksum" }
        :verified(block, bytes) => {
          file.write_at(download.blocks.range(block).start, bytes)
          retries.reset()
        }
      }
    }
  }

  if download.next_range() == range { fail Setback { reason: "the answer had none of the range" } }
}

fn fetch_missing(edit source: Archive, name: TileName, edit download: Download, file: io.File) {
  claim if succeeds {
    every is_verified in download.verified { is_verified }
  }

  claim if succeeds { io.File.write_at never failed }

  var retries = archive.new_retries()
  while download.next_range() is some(range) {
    fetch_range(
      edit source,
      name,
      range,
      edit download,
      file,
      edit retries,
    ) catch Setback(setback) {
      archive.back_off(edit retries, setback)
    }
  }
}

// Returns the tile, after downloading whatever the folder lacks of it.
pub fn Cache.fetch(self, edit source: Archive, name: TileName, expected: Blocks) -> CachedTile {
  from self
  require name.variable == @variable

  claim if succeeds { result.number == name.number }

  // What counts as verified is what the check of this file found, and all the rest is fetched.
  claim before fetch_missing(_, fetched, download, written) {
    fetched == name
      and download.blocks == expected
      and last check_blocks(checked, against) returned found
      and checked.name == written.name
      and against == expected
      and download.verified == found
  }

  claim if succeeds {
    last fetch_missing(_, _, _, written) returned _ and written.name == result.file.name
  }

  // Nothing else is written, and no block is cut off.
  claim never uses io.File.write_at except [fetch_range]
  claim before io.File.resize(_, size) { size == expected.size }

  month_folder: Path = "{@folder}/{name.month}"
  io.make_folders(month_folder)
  path: Path = "{month_folder}/{name.number}.f32"
  file = io.open_to_write(path)
  if file.size() > expected.size { file.resize(expected.size) }

  var download = Download.new(expected, check_blocks(file, expected))
  missing = download.verified.count(is_verified => not is_verified)
  if missing > 0 {
    Log.line("tilefetch: downloading {name.text()}, {missing} of {expected.count()} blocks")
  }

  fetch_missing(edit source, name, edit download, file)

  // Even if nothing was missing, the run that wrote the blocks may have been killed before this.
  file.sync() catch e {
    // The blocks would go on reading back as intact, though the disk may not have them.
    io.remove(path)
    fail e
  }

  CachedTile { number: name.number, file, lock: @lock }
}
