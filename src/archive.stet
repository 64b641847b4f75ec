// Opens a file at the archive, and follows its redirects. Every request waits for its turn.
import system
import web
import ./blocks { ByteRange }
import ./delays
import ./origins { Address, Target }
import ./pace { Limit }
import ./redirects { Redirects }
import ./retries { Unavailable }
import ./turns { Turns }

// How long the archive may be silent. A request waits for a connection, and then for the headers.
const patience = turns.longest_request / 5

// No other archive has the same `name`.
pub unique type Archive {
  pub readonly name: Text,
  address: Address,
  max_redirects: Redirects,
  limit: Limit,
  turns: Turns,
}

pub fn Archive.new(
  name: Str,
  take address: Address,
  max_redirects: Redirects,
  limit: Limit,
  take turns: Turns,
) -> Archive {
  Archive { name, address, max_redirects, limit, turns }
}

// Sends one request in its turn, and passes on any delay that the reply asks for.
fn Archive.send(edit self, target: Target, request: web.Request) -> web.Call {
  claim before Address.open { Turns.begin returned _ and Turns.finish never called }
  claim never uses web.Http.send except [Address.open]
  claim Address.open.calls.size <= 1
  claim after Address.open returned _ { Turns.finish called }
  claim after Address.open failed _ { Turns.finish called }

  // Whatever delay a response asks for is passed on, whether or not it's a success.
  claim after Address.open returned opened {
    any delays.requested_pause(read, _, _) returned _ { identical(read, opened.response) }
  }

  claim after Address.open failed :response(refusal) {
    any delays.requested_pause(read, _, _) returned _ { identical(read, refusal) }
  }

  claim before delays.requested_pause { Turns.finish never called }
  claim before Turns.finish(_, pause) {
    every delays.requested_pause returned asked { pause == asked }
  }

  // A throttle is never passed over, however little of it could be read.
  claim before Turns.finish(_, pause) {
    every Address.open failed failure {
      if failure.status() == 429 { pause is not none }
    }
  }

  @turns.begin()
  call = @address.open(target, request) catch failure {
    @turns.finish(delays.pause_after_failure(failure, @limit, Clock.now()))
    fail failure
  }

  @turns.finish(delays.requested_pause(call.response, @limit, Clock.now()))
  call
}

fn Archive.request(edit self, target: Target, range: ByteRange?) -> web.Call {
  claim never uses web.Http.send except [Archive.send]
  claim Address.open.calls.size <= 1

  // One turn is one request. The client's own retries and redirects wouldn't be counted, and nor
  // would its resending a lost request on a connection that it had kept open.
  claim before Address.open(_, _, sent) {
    sent.max_redirects == 0 and sent.headers.has(("connection", "close"))
  }

  var headers: List<(Str, Str)> = [("connection", "close")]
  range_header = range.map(wanted => "bytes={wanted.start}-{wanted.end - 1}")
  if range_header is some(value) { headers.push(("range", value)) }
  request = web.Request {
    headers,
    timeout: patience,
    max_body: system.no_limit,
    truncate_body: true,
    allow_close_delimited: true,  // A cut shows in the index's JSON, or in a tile's checksums.
  }

  @send(target, request)
}

// The HTTP library takes a redirect for a failure, since it's told not to follow any.
fn redirect_in(failure: web.SendResult) -> read web.Response? {
  :response(response) = failure else return none
  if redirects.is_redirect(response.status) { response } else { none }
}

fn Archive.target_after(self, redirect: web.Response, followed: Size) -> Target {
  next = redirects.follow(redirect, @address.origin, followed, @max_redirects) catch e {
    fail Unavailable { reason: e.reason }
  }

  :moved(next.path_and_query)
}

// Makes one attempt at a file, following its redirects. Nothing about them is kept for the next.
pub fn Archive.open_file(edit self, path: Str, range: ByteRange?) -> web.Call {
  // A loop of redirects ends, and isn't a setback to be tried again.
  claim Address.open.calls.size <= old @max_redirects + 1
  claim every redirects.follow failed _ { fails Unavailable }

  address = Url.inside("/", "/{path}") else panic("a file's path has only plain names")
  var target = Target.given(address), followed = 0
  loop {
    invariant Address.open.calls.size <= followed <= @max_redirects

    return @request(target, range) catch web.SendResult(failure) {
      redirect = redirect_in(failure) else retries.judge_failure(failure)
      target = @target_after(redirect, followed)
      followed += 1
      continue
    }
  }
}
