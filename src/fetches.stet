// Fetches the index, and the blocks that a tile lacks. What goes wrong is judged in retries.stet.
import io
import json
import web
import ./archive { Archive }
import ./blocks { ByteRange }
import ./downloads { Download }
import ./file_names { TileName, index_path }
import ./retries { Attempts, Ending, Setback }
import ./tile_files { write_block }

fn read_piece(edit call: web.Call, edit piece: List<u8>) -> Bool {
  call.next(edit piece) catch failure { fail Setback { reason: failure.describe() } }
}

// ## The index

fn read_index(edit source: Archive, variable: Str) -> List<u8> {
  var call = source.open_file(index_path(variable), none)
  var index = List<u8>(), piece = List<u8>()
  while read_piece(edit call, edit piece) { index.extend(piece) }

  // If the archive gave no length, only the JSON can show that the connection broke.
  if call.response.maybe_truncated {
    _ = json.parse(index) catch e { fail Setback { reason: "{e}" } }
  }

  index
}

pub fn fetch_index(edit source: Archive, variable: Str) -> List<u8> {
  var attempts = Attempts.new()
  loop {
    return read_index(edit source, variable) catch Setback(setback) {
      attempts.back_off(setback)
      continue
    }
  }
}

// ## Tiles

// An answer that's still arriving. `piece` is the part that came last, from offset `at` of the
// tile.
unique type Transfer { call: web.Call, at: Size, piece: List<u8> = [] }

// Returns false at the end of the answer.
fn Transfer.advance(edit self) -> Bool {
  @at += @piece.size
  read_piece(edit @call, edit @piece)
}

// Returns where in the tile a response's body starts. A server may ignore the range and send it
// all.
fn body_start(response: web.Response) -> Size? {
  if response.status == 200 { return 0 }
  content_range = (try response.header("content-range")).lower_ascii()
  (first, _) = (try content_range.strip_prefix("bytes ")).cut('-')
  Size.of(try first.parse_digits(10))
}

// The answer may start before the range does, and may end anywhere.
fn open_range(edit source: Archive, tile: TileName, range: ByteRange) -> Transfer {
  claim before Archive.request(_, _, asked) { asked == range }

  call = source.open_file(tile.path(), range)
  if body_start(call.response) is some(at) and at <= range.start { return Transfer { call, at } }
  fail Setback { reason: "the answer isn't for the range that was requested" }
}

// Writes each block as soon as it's whole, so an interruption loses at most one.
fn receive_blocks(take transfer: Transfer, edit download: Download, file: io.File) -> Ending {
  claim if succeeds {
    (result is :wrong_block) == Download.receive returned :damaged
  }

  // Only a wrong block loses ground.
  claim if succeeds and result is not :wrong_block {
    download.position() > (old download).position() or identical(download, old download)
  }

  while not download.is_complete() {
    has_piece = transfer.advance() catch Setback(setback) { return :broken(setback) }
    if not has_piece { break }

    loop {
      match download.receive(transfer.at, transfer.piece) {
        :needs_more => break
        :damaged => return :wrong_block
        :verified(block, bytes) => write_block(file, download.blocks, block, bytes)
      }
    }
  }

  :finished
}

// Makes one attempt at the first range that the download lacks.
fn fetch_range(edit source: Archive, name: TileName, edit download: Download, file: io.File) {
  proved require not download.is_complete()

  claim before open_range(_, _, asked) {
    (old download).lacks(asked) and (old download).next_range() == asked
  }

  // Only verified blocks are written, and each in its own place.
  claim before io.File.write_at(_, at, bytes) {
    last Download.receive returned :verified(block, contents)
      and bytes == contents
      and at == block * (old download).blocks.block_size
  }

  // None is left unwritten.
  claim after Download.receive returned :verified(_, contents) {
    io.File.write_at(file, _, contents) called
  }

  // A request is held against the archive only if it got no further, or brought a wrong block.
  claim if fails Setback(_) {
    download.position() == (old download).position() or Download.receive returned :damaged
  }

  // Any other did get further, so a download that's getting nowhere uses up its attempts.
  claim if succeeds {
    download.position() > (old download).position() and not Download.receive returned :damaged
  }

  range = download.next_range() else panic("a download that isn't complete lacks a range")
  ending = receive_blocks(open_range(edit source, name, range), edit download, file)
  retries.judge_answer(ending, got_further: download.next_range() != range)
}

pub fn fetch_missing(edit source: Archive, name: TileName, edit download: Download, file: io.File) {
  claim if succeeds {
    every is_verified in download.verified { is_verified }
  }

  claim if succeeds { io.File.write_at never failed }

  var attempts = Attempts.new()
  while not download.is_complete() {
    fetch_range(edit source, name, edit download, file) catch Setback(setback) {
      attempts.back_off(setback, download.verified_count())
    }
  }
}
