import codec
import sha256

pub fn checksums_of(tile: [u8], block_size: Count) -> List<Checksum> {
  tile.chunks(block_size).map(block => Checksum(codec.hex(sha256.sha256(block))))
}

pub fn blocks_of(tile: [u8], block_size: Count) -> Blocks {
  Blocks { size: tile.size, block_size, checksums: checksums_of(tile, block_size) }
}

test "the last block may be shorter" {
  blocks = blocks_of("abcde", 2)
  expect blocks.count() == 3
  expect blocks.range(1) == ByteRange { start: 2, end: 4 }
  expect blocks.range(2) == ByteRange { start: 4, end: 5 }
}

test "a block is intact if it has the published SHA-256, in either case" {
  hash = "ba7816bf8f01cfea414140de5dae2223b00361a396177a9cb410ff61f20015ad"
  blocks = Blocks { size: 3, block_size: 8, checksums: [each(hash, hash.upper_ascii())] }
  expect blocks.is_intact(0, "abc")
  expect not blocks.is_intact(0, "abd") and not blocks.is_intact(0, "ab")
}
