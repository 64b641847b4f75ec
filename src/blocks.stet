// The archive publishes a checksum for each block of a tile, so a part can be verified by itself.
import codec
import sha256

pub type Count = Int where 1 <= it <= 1 << 56

// A SHA-256 hash, in hex.
pub type Checksum = Text
  where it.size == 64 and codec.from_hex(it) is not none, "must be a SHA-256 hash in hex"

// The bytes from `start` up to but not including `end`.
pub data ByteRange { start: Size, end: Size }

// A tile of `size` bytes, cut into blocks of `block_size`. The last block may be shorter.
pub data Blocks { size: Count, block_size: Count, checksums: List<Checksum> }
  where (checksums.size - 1) * block_size < size <= checksums.size * block_size

pub fn Blocks.count(self) -> Size { @checksums.size }

pub fn Blocks.range(self, block: Size) -> ByteRange {
  require block < @count()

  // The blocks follow one another, from the tile's first byte to its last.
  claim result.start == block * @block_size and result.start < result.end
  claim result.end == if block + 1 < @count() { (block + 1) * @block_size } else { @size }

  ByteRange { start: block * @block_size, end: min((block + 1) * @block_size, @size) }
}

pub fn Blocks.is_intact(self, block: Size, bytes: [u8]) -> Bool {
  require block < @count()

  // All of the bytes are hashed, and compared with all of that block's checksum.
  claim result == (codec.hex(sha256.sha256(bytes)) == @checksums[block].lower_ascii())

  codec.hex(sha256.sha256(bytes)).equals_no_case_ascii(@checksums[block])
}

// True if a file with these contents has the block, intact and in its place.
pub spec fn Blocks.is_intact_in(self, contents: [u8], block: Size) -> Bool {
  require block < @count()

  range = @range(block)
  range.end <= contents.size and @is_intact(block, contents[range.start..range.end])
}
