import ./blocks { blocks_of }

const tile: Str = "abcdefghijklmnopqrs"

type Length = Int where 1 <= it <= 20

test "neighboring missing blocks are asked for together" {
  download = Download.new(blocks_of(tile, 4), [true, false, false, true, false])
  expect download.next_range() == ByteRange { start: 4, end: 12 }
}

test "a damaged block is asked for again from its start" {
  var download = Download.new(blocks_of(tile, 10), [false, false])
  expect download.receive(0, "abcdX") is :needs_more
  expect download.next_range() == ByteRange { start: 5, end: 19 }
  expect download.receive(5, "fghij") is :damaged
  expect download.next_range() == ByteRange { start: 0, end: 19 }
}

test "bytes that aren't the next ones needed are passed over" {
  var download = Download.new(blocks_of(tile, 10), [true, false])
  expect download.receive(0, "abcdefghij") is :needs_more
  expect download.receive(11, "lmnopqrs") is :needs_more
  expect download.receive(0, tile) == :verified(1, copy "klmnopqrs".bytes)
  expect download.next_range() is none
}

test "however little each answer brings, every missing byte comes once and no other is asked for" (
  block_size: Length,
  on_disk: [Bool; 19],
  most_per_answer: Length,
) {
  blocks = blocks_of(tile, block_size)
  var download = Download.new(blocks, copy on_disk[..blocks.count()])
  var file = List.filled_by(tile.size, at => if on_disk[at / block_size] { tile[at] } else { 0 })
  var times_sent = List.filled(tile.size, 0)

  while download.next_range() is some(range) {
    expect file[range.start..range.end].all(byte => byte == 0)

    end = min(range.end, range.start + most_per_answer)
    for at in range.start..end { times_sent[at] += 1 }
    while download.receive(range.start, tile.bytes[range.start..end]) is :verified(block, bytes) {
      for at, byte in bytes { file[block * block_size + at] = byte }
    }
  }

  expect file == tile.bytes
  for at, times in times_sent {
    expect times == if on_disk[at / block_size] { 0 } else { 1 }
  }
}
