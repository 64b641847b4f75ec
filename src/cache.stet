// Keeps tiles on disk. No record is kept of what a file holds: each run checks its blocks against
// the archive's checksums. So a kill, a power cut, a damaged disk and a tile that the archive has
// revised all come to the same thing, which is some blocks to fetch.
//
// Each archive has a folder of its own, and a run writes in no other. A block that another folder
// has is copied and not shared, since that archive may revise it.
import io
import time { YearMonth }
import ./archive { Archive }
import ./blocks { Blocks, ByteRange }
import ./downloads { Download }
import ./fetches { fetch_missing }
import ./file_names { TileName }
import ./links { CacheRoot }
import ./locks
import ./tile_files { check_blocks, copy_blocks, was_written, write_block }

// One variable's tiles. Someone else may share the folder, and mustn't change a tile between its
// check and its use, so they're kept out for as long as this exists. The folders are below `root`.
pub unique type Cache {
  root: CacheRoot,
  own_folder: Text,
  other_folders: List<Text>,
  pub readonly variable: Text,
  pub readonly archive_name: Text,
  lock: io.Lock,
}

// A link out of the cache stands where this archive's tiles belong.
pub data LinkedOut { link: Text }

fn refuse_link_out(root: CacheRoot, path: Str) {
  if root.find_link_out(path) is some(link) { fail LinkedOut { link: link.display() } }
}

pub fn Cache.open(folder: Path, variable: Str, archive_name: Str) -> Cache {
  io.make_folders(folder)
  root = CacheRoot.open(folder)
  own_folder = "{variable}/{archive_name}"
  refuse_link_out(root, own_folder)

  // An earlier run may have made these folders, and then failed to sync them. `make_folders` syncs
  // an existing folder only if it's the last in the path, so each level gets a call of its own.
  variable_folder = root.inside(variable)
  io.make_folders(variable_folder)
  io.make_folders(root.inside(own_folder))
  lock = locks.acquire("{variable_folder}/")

  // Earlier versions kept the months directly in the variable's folder, whatever the archive.
  var other_folders: List<Text> = [variable]
  for name in io.list_names(variable_folder) {
    if name != archive_name and YearMonth.read(name) is none {
      other_folders.push("{variable}/{name}")
    }
  }

  Cache { root, own_folder, other_folders, variable, archive_name, lock }
}

// A tile whose every block has been verified. It borrows the lock, so it can't outlast it.
pub type CachedTile { pub readonly number: Size, file: io.File, lock: read io.Lock }

pub fn CachedTile.read(self, range: ByteRange) -> List<u8> {
  require range.start < range.end

  claim every contents: List<u8> {
    if succeeds and io.holds(@file.name, contents) {
      range.end <= contents.size and result == contents[range.start..range.end]
    }
  }

  @file.read_exact(range.start, range.end - range.start) else fail @file.error(:changed)
}

// True if every read so far has agreed with `contents`, which has each tile's bytes by its number.
pub spec fn holds(contents: [List<u8>]) -> Bool {
  every CachedTile.read(tile, range) returned bytes {
    contents.get(tile.number) is some(whole)
      and range.start <= range.end <= whole.size
      and bytes == whole[range.start..range.end]
  }
}

// Returns which blocks `file` has, once it's been given all that the other folders have of it.
fn Cache.gather(self, name: TileName, expected: Blocks, file: io.File) -> List<Bool> {
  // A block counts if the check of this file found it, or it's been written there since.
  claim if succeeds {
    last check_blocks(checked, against) returned found
      and checked.name == file.name
      and against == expected
      and result.size == found.size
      and every block, had in found { result[block] == (had or was_written(file.name, block)) }
  }

  claim before write_block(written, against, _, _) {
    written.name == file.name and against == expected
  }

  var verified = check_blocks(file, expected)
  for folder in @other_folders {
    if not verified.has(false) { break }

    // A stray file such as .DS_Store, or a stray link, may be listed among the folders. A loop of
    // links is :invalid.
    path = name.path_in(folder)
    if @root.find_link_out(path) is not none { continue }
    other = io.open(@root.inside(path)) catch e {
      if e.reason is :missing | :not_folder | :invalid { continue }
      fail e
    }

    copy_blocks(other, file, expected, edit verified)
  }

  verified
}

// Returns the tile, after downloading whatever the cache lacks of it.
pub fn Cache.fetch(self, edit source: Archive, name: TileName, expected: Blocks) -> CachedTile {
  from self
  require name.variable == @variable and source.name == @archive_name

  claim if succeeds { result.number == name.number }

  // What counts as verified is what was gathered in this file, and all the rest is fetched.
  claim before fetch_missing(_, fetched, download, written) {
    fetched == name
      and download.blocks == expected
      and last Cache.gather(_, _, against, checked) returned found
      and checked.name == written.name
      and against == expected
      and download.verified == found
  }

  claim if succeeds {
    last fetch_missing(_, _, _, written) returned _ and written.name == result.file.name
  }

  // No other archive's tile is changed.
  claim before io.open_to_write(path, _, _) { path == @root.inside(name.path_in(@own_folder)) }
  claim before io.remove(path, _) { path == @root.inside(name.path_in(@own_folder)) }
  claim before write_block(written, _, _, _) {
    any io.open_to_write returned opened { written.name == opened.name }
  }

  // Nothing else is written, and no block is cut off.
  claim never uses io.File.write_at except [write_block]
  claim before io.File.resize(_, size) { size == expected.size }

  own_tile = name.path_in(@own_folder)
  refuse_link_out(@root, own_tile)
  io.make_folders(@root.inside(name.month_in(@own_folder)))
  path = @root.inside(own_tile)
  file = io.open_to_write(path)
  if file.size() > expected.size { file.resize(expected.size) }

  var download = Download.new(expected, @gather(name, expected, file))
  missing = expected.count() - download.verified_count()
  if missing > 0 {
    Log.line("tilefetch: downloading {name.path()}, {missing} of {expected.count()} blocks")
  }

  fetch_missing(edit source, name, edit download, file)

  // Even if nothing was missing, the run that wrote the blocks may have been killed before this.
  file.sync() catch e {
    // The blocks would go on reading back as intact, though the disk may not have them.
    io.remove(path)
    fail e
  }

  CachedTile { number: name.number, file, lock: @lock }
}
