// The archive's HTTP interface. Every request goes through `Archive.request`, which waits its turn.
import backoff { Backoff }
import json
import system
import time { YearMonth }
import web
import ./blocks { ByteRange }
import ./delays
import ./origins { Address, Target }
import ./pace { Limit }
import ./redirects { Redirects }
import ./turns { Turns }

// How long the archive may be silent. A request waits for a connection, and then for the headers.
const patience = turns.longest_request / 5

const max_attempts = 8

// No other archive has the same `name`.
pub unique type Archive {
  pub readonly name: Text,
  address: Address,
  max_redirects: Redirects,
  limit: Limit,
  turns: Turns,
}

// Something went wrong that may go right next time.
pub data Setback { reason: Text }

// Trying again wouldn't help, or hasn't.
pub data Unavailable { reason: Text }

data Redirected { response: web.Response }

pub fn Archive.new(
  name: Str,
  take address: Address,
  max_redirects: Redirects,
  limit: Limit,
  take turns: Turns,
) -> Archive {
  Archive { name, address, max_redirects, limit, turns }
}

fn is_worth_retrying(failure: web.SendResult) -> Bool {
  // The client keeps no headers from a redirect whose body breaks off.
  if failure is :truncated(status, _) and redirects.is_redirect(status) { return true }
  if failure.status() is some(status) { return status is 200..=299 | 408 | 425 | 429 | 500..=599 }
  match failure {
    :not_sent(cause) => not cause.is_lasting()
    :invalid(_) | :canceled(_) => false
    else => true
  }
}

fn Archive.request(edit self, target: Target, range: ByteRange?) -> web.Call {
  claim before Address.open { Turns.begin returned _ and Turns.finish never called }
  claim Address.open.calls.size <= 1
  claim after Address.open returned _ { Turns.finish called }
  claim after Address.open failed _ { Turns.finish called }

  // One turn is one request. The client's own retries and redirects wouldn't be counted, and nor
  // would its resending a lost request on a connection that it had kept open.
  claim never uses web.Http.send except [Address.open]
  claim before Address.open(_, _, sent) {
    sent.max_redirects == 0 and sent.headers.has(("connection", "close"))
  }

  // Whatever delay a response asks for is passed on, whether or not it's a success.
  claim after Address.open returned opened {
    any delays.requested_pause(read, _, _) returned _ { identical(read, opened.response) }
  }

  claim after Address.open failed :response(refusal) {
    any delays.requested_pause(read, _, _) returned _ { identical(read, refusal) }
  }

  claim before delays.requested_pause { Turns.finish never called }
  claim before Turns.finish(_, pause) {
    every delays.requested_pause returned asked { pause == asked }
  }

  // A throttle is never passed over, however little of it could be read.
  claim before Turns.finish(_, pause) {
    every Address.open failed failure {
      if failure.status() == 429 { pause is not none }
    }
  }

  var headers: List<(Str, Str)> = [("connection", "close")]
  range_header = range.map(wanted => "bytes={wanted.start}-{wanted.end - 1}")
  if range_header is some(value) { headers.push(("range", value)) }
  request = web.Request {
    headers,
    timeout: patience,
    max_body: system.no_limit,
    truncate_body: true,
    allow_close_delimited: true,  // A cut shows in the index's JSON, or in a tile's checksums.
  }

  @turns.begin()
  call = @address.open(target, request) catch failure {
    @turns.finish(delays.pause_after_failure(failure, @limit, Clock.now()))
    if failure is :response(response) and redirects.is_redirect(response.status) {
      fail Redirected { response }
    }

    if is_worth_retrying(failure) { fail Setback { reason: failure.describe() } }
    fail Unavailable { reason: failure.describe() }
  }

  @turns.finish(delays.requested_pause(call.response, @limit, Clock.now()))
  call
}

fn Archive.target_after(self, redirect: web.Response, followed: Size) -> Target {
  next = redirects.follow(redirect, @address.origin, followed, @max_redirects) catch e {
    fail Unavailable { reason: e.reason }
  }

  :moved(next.path_and_query)
}

// Makes one attempt at a file, following its redirects. Nothing about them is kept for the next.
fn Archive.open_file(edit self, path: Url, range: ByteRange?) -> web.Call {
  // A loop of redirects ends, and isn't a setback to be tried again.
  claim Address.open.calls.size <= old @max_redirects + 1
  claim every redirects.follow failed _ { fails Unavailable }

  var target = Target.given(path), followed = 0
  loop {
    invariant Address.open.calls.size <= followed <= @max_redirects

    return @request(target, range) catch Redirected { response } {
      target = @target_after(response, followed)
      followed += 1
      continue
    }
  }
}

fn read_piece(edit call: web.Call, edit piece: List<u8>) -> Bool {
  call.next(edit piece) catch failure { fail Setback { reason: failure.describe() } }
}

pub fn new_retries() -> Backoff { Backoff.new(max_attempts, first_delay: 1s, max_delay: 1m) }

// Waits before another attempt, or fails if there have been too many.
pub fn back_off(edit retries: Backoff, setback: Setback) {
  if not retries.wait() {
    fail Unavailable { reason: "{setback.reason} (after {max_attempts} attempts)" }
  }
}

fn Archive.read_index(edit self, variable: Str) -> List<u8> {
  var call = @open_file("/{variable}/index.json", none), index = List<u8>(), piece = List<u8>()
  while read_piece(edit call, edit piece) { index.extend(piece) }

  // If the archive gave no length, only the JSON can show that the connection broke.
  if call.response.maybe_truncated {
    _ = json.parse(index) catch e { fail Setback { reason: "{e}" } }
  }

  index
}

pub fn Archive.index(edit self, variable: Str) -> List<u8> {
  var retries = new_retries()
  loop {
    return @read_index(variable) catch Setback(setback) {
      back_off(edit retries, setback)
      continue
    }
  }
}

pub data TileName { variable: Text, month: YearMonth, number: Size }

pub fn TileName.text(self) -> Text { "{@variable}/{@month}/{@number}.f32" }

// An answer that's still arriving. `piece` is the part that came last, from offset `at` of the
// tile.
pub unique type Transfer {
  call: web.Call,
  pub readonly at: Size,
  pub readonly piece: List<u8> = [],
}

// Returns false at the end of the answer.
pub fn Transfer.advance(edit self) -> Bool {
  @at += @piece.size
  read_piece(edit @call, edit @piece)
}

// Returns where in the tile a response's body starts. A server may ignore the range and send it
// all.
fn body_start(response: web.Response) -> Size? {
  if response.status == 200 { return 0 }
  content_range = (try response.header("content-range")).lower_ascii()
  (first, _) = (try content_range.strip_prefix("bytes ")).cut('-')
  Size.of(try first.parse_digits(10))
}

// The answer may start before the range does, and may end anywhere.
pub fn Archive.open_range(edit self, tile: TileName, range: ByteRange) -> Transfer {
  claim before Archive.request(_, _, asked) { asked == range }

  call = @open_file("/{tile.variable}/{tile.month}/{tile.number}.f32", range)
  if body_start(call.response) is some(at) and at <= range.start { return Transfer { call, at } }
  fail Setback { reason: "the answer isn't for the range that was requested" }
}
