// Checks, writes and copies the blocks in a tile's file.
import io
import ./blocks { Blocks }

// Returns the block's bytes, if `file` has it intact. `size` is the file's, which is looked up once
// for all of its blocks.
fn read_intact(file: io.File, size: Size, expected: Blocks, block: Size) -> List<u8>? {
  require block < expected.count()

  range = expected.range(block)
  if range.end > size { return none }
  bytes = try file.read_exact(range.start, range.end - range.start)
  if expected.is_intact(block, bytes) { bytes } else { none }
}

pub fn check_blocks(file: io.File, expected: Blocks) -> List<Bool> {
  claim never uses files except [files.read]
  claim if succeeds { result.size == expected.count() }

  // No damaged block is trusted, and no intact one is fetched again.
  claim every contents: List<u8> {
    if succeeds and io.holds(file.name, contents) {
      every block, is_verified in result { is_verified == expected.is_intact_in(contents, block) }
    }
  }

  size = file.size()
  var verified = List<Bool>()
  for block in 0..expected.count() {
    verified.push(read_intact(file, size, expected, block) is not none)
  }

  verified
}

// Only verified blocks are written, and each in its own place.
pub fn write_block(file: io.File, expected: Blocks, block: Size, bytes: [u8]) {
  proved require block < expected.count() and expected.is_intact(block, bytes)

  claim before io.File.write_at(written, at, contents) {
    written.name == file.name and at == block * expected.block_size and contents == bytes
  }

  claim io.File.write_at(file, _, bytes) called
  claim if succeeds { io.File.write_at never failed }

  file.write_at(expected.range(block).start, bytes)
}

pub spec fn was_written(file_name: Str, block: Int) -> Bool {
  any write_block(file, _, written, _) returned _ { file.name == file_name and written == block }
}

// Copies each block that `file` lacks and `other` has.
pub fn copy_blocks(other: io.File, file: io.File, expected: Blocks, edit verified: List<Bool>) {
  require verified.size == expected.count()

  claim verified.size == expected.count()
  claim every contents: List<u8> {
    if succeeds and io.holds(other.name, contents) {
      every block, had in old verified {
        verified[block] == (had or expected.is_intact_in(contents, block))
      }
    }
  }

  claim every block, had in old verified {
    verified[block] == (had or was_written(file.name, block))
  }

  claim before write_block(written, against, _, _) {
    written.name == file.name and against == expected
  }

  size = other.size()
  for block in 0..expected.count() {
    if not verified[block] and read_intact(other, size, expected, block) is some(bytes) {
      write_block(file, expected, block, bytes)
      verified[block] = true
    }
  }
}
