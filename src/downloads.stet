// Keeps track of one tile's download: which blocks are verified, and which bytes to ask for next.
import ./blocks { Blocks, ByteRange }

// Missing blocks are filled in order. `current` is the first of them, and `pending` is as much of
// it as has arrived.
pub type Download {
  pub readonly blocks: Blocks,
  pub readonly verified: List<Bool>,
  current: Size,
  pending: List<u8>,
}
  claim @verified.size == @blocks.count() and @current <= @verified.size
  claim every block in 0..@current { @verified[block] }
  claim if @current < @verified.size {
    not @verified[@current] and @position() < min((@current + 1) * @blocks.block_size, @blocks.size)
  }

// Every byte before this one is verified or pending.
pub spec fn Download.position(self) -> Int { @current * @blocks.block_size + @pending.size }

// Returns the first block from `from` on whose mark is `wanted`, or else the number of blocks.
fn find_block(verified: [Bool], from: Size, wanted: Bool) -> Size {
  require from <= verified.size

  claim from <= result <= verified.size
  claim every block in from..result { verified[block] != wanted }
  claim if result < verified.size { verified[result] == wanted }

  var block = from
  while block < verified.size and verified[block] != wanted { block += 1 }
  block
}

pub fn Download.new(take blocks: Blocks, take verified: List<Bool>) -> Download {
  require verified.size == blocks.count()

  claim result.blocks == old blocks
    and result.verified == old verified
    and result.pending.is_empty()

  Download { blocks, current: find_block(verified, 0, false), verified, pending: [] }
}

pub fn Download.is_complete(self) -> Bool {
  claim result == every is_verified in @verified { is_verified }

  @current == @verified.size
}

pub fn Download.verified_count(self) -> Size { @verified.count(is_verified => is_verified) }

// True if the range lies within the tile, and shares no byte with a verified block.
pub spec fn Download.lacks(self, range: ByteRange) -> Bool {
  range.start < range.end <= @blocks.size and every block, is_verified in @verified {
    if is_verified {
      range.end <= block * @blocks.block_size or range.start >= (block + 1) * @blocks.block_size
    }
  }
}

// Requests are scarce, so this asks for all of the first gap at once.
pub fn Download.next_range(self) -> ByteRange? {
  claim (result is none) == every is_verified in @verified { is_verified }
  claim if result is some(range) { @lacks(range) }

  // Nothing is passed over: each earlier byte is verified or pending.
  claim if result is some(range) { range.start == @position() }

  if @is_complete() { return none }
  last = find_block(@verified, @current, true) - 1
  ByteRange { start: @blocks.range(@current).start + @pending.size, end: @blocks.range(last).end }
}

pub type Arrival = needs_more | verified(block: Size, bytes: List<u8>) | damaged

// Takes what the first missing block needs from `bytes`, which are the tile's from offset `at`.
// They may reach into later blocks, so call this again until it needs more.
pub fn Download.receive(edit self, at: Size, bytes: [u8]) -> Arrival {
  claim @blocks == old @blocks

  // A block is only marked once all of its bytes have matched the archive's checksum.
  claim if result is :verified(block, contents) {
    block < @blocks.count()
      and not (old @verified)[block]
      and @blocks.is_intact(block, contents)
      and @verified == (old @verified).with_item_at(block, true)
  } else {
    @verified == old @verified
  }

  // Only a wrong checksum loses ground.
  claim result is :damaged or @position() > (old self).position() or identical(self, old self)

  if @is_complete() { return :needs_more }
  block = @current
  range = @blocks.range(block)
  from = range.start + @pending.size - at
  if not 0 <= from < bytes.size { return :needs_more }

  @pending.extend(bytes[from..min(range.end - at, bytes.size)])
  if @pending.size < range.end - range.start { return :needs_more }

  contents = replace(edit @pending, [])
  if not @blocks.is_intact(block, contents) { return :damaged }
  @verified[block] = true
  @current = find_block(@verified, block, false)
  :verified(block, contents)
}
