// The archive publishes a checksum for each block of a tile, so a part can be verified by itself.
import codec
import sha256

pub type Count = Int where 1 <= it <= 1 << 56

// A SHA-256 hash, in hex.
pub type Checksum = Text
  where it.size == 64 and codec.from_hex(it) is not none, "must be a SHA-256 hash in hex"

// The bytes from `start` up to but not including `end`.
pub data ByteRange { start: Size, end: Size }

// A tile of `size` bytes, cut into blocks of `block_size`. The last block may be shorter.
pub data Blocks { size: Count, block_size: Count, checksums: List<Checksum> }
  where (checksums.size - 1) * block_size < size <= checksums.size * block_size

pub fn Blocks.count(self) -> Size { @checksums.size }

pub fn Blocks.range(self, block: Size) -> ByteRange {
  require block < @count()

  ByteRange { start: block * @block_size, end: min((block + 1) * @block_size, @size) }
}

pub fn Blocks.is_intact(self, block: Size, bytes: [u8]) -> Bool {
  require block < @count()

  codec.hex(sha256.sha256(bytes)).equals_no_case_ascii(@checksums[block])
}
