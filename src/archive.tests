import client
import fake_net
import system { FakeDisk }
import test_peers { Step }
import ./fetches { fetch_index }
import ./scripted_archive {
  cut_reply, garble, ok, play, read_indexes, reply, seconds_after, unmeasured_reply,
}

with fake_net, Http = client.new_pool(quiet: true), Fs, Disk, FileInfo, FileControl = FakeDisk.new()

test "a delay that can't be read is a whole window from status 400 up, and nothing below" {
  status = each(200, 206, 302, 399, 400, 404, 408, 429, 500, 503, 599)
  value = each("soon", "", ",", "-1", "6 6", "~", "soon, later", "Thu, 07 Jan 2027 15:00:00 PST")
  first = garble(reply(status, ["retry-after: {value}"], "index"))
  heard = play([first, ok()], source => {
    for _ in 0..2 {
      _ = source.request(:given("/"), none) catch _ {}
    }
  })

  expect (heard[1].at - heard[0].at).seconds() == if status >= 400 { 61 } else { 0 }
}

test "failed, lost and slow requests all count against the limit" {
  dropped: List<Step> = [Step { action: :close }]
  kept_open: List<Step> = [ok()[0]]
  replies = [
    kept_open,
    dropped,
    reply(500, [], ""),
    cut_reply(200, [], "index", 2),
    List<Step>(),
    reply(200, [], "index", after_ms: 9_000),
    kept_open,
    dropped,
    ok(),
    ok(),
  ]
  requests = each(1, 2, 3)
  heard = play(replies, Limit { requests, per: 5m }, source => read_indexes(edit source, 5))
  expect pace.busiest_window(heard.map(request => request.at), 5m) == requests
}

const small_index: Str = `{"latitudes": [90, -1.5e1], "name": "t2m", "months": {}}`

fn expect_whole_index(replies: [List<Step>]) {
  _ = play(replies, source => { expect fetch_index(edit source, "t2m") == small_index.bytes })
}

test "an index that has no length and breaks off is asked for again" {
  expect_whole_index([unmeasured_reply(small_index[..20]), unmeasured_reply(small_index)])
}

test "wherever an index is cut, and however its end is marked, only a whole one is returned" {
  sent = each(0..small_index.size)
  chunk = "{small_index.size.hex(2)}\r\n{small_index[..sent]}"
  cut = each(
    cut_reply(200, [], small_index, sent),
    unmeasured_reply(small_index[..sent]),
    unmeasured_reply(chunk, ["transfer-encoding: chunked"]),
  )
  expect_whole_index([cut, unmeasured_reply(small_index)])
}

test "a refusal, or a redirect that isn't followed, isn't tried again" {
  answer = each(
    reply(each(300, 304, 305, 306, 403, 404), ["location: /elsewhere"], ""),
    reply(302, [each("x-none: 1", "location: ", "location: http://other/")], ""),
    garble(reply(302, ["location: /~"], "")),
  )
  _ = play([answer], source => {
    expect fetch_index(edit source, "t2m") fails Unavailable { .. }
  })
}

test "an archive that keeps failing is given up" {
  _ = play(List.filled(8, reply(500, [], "")), source => {
    expect fetch_index(edit source, "t2m") fails Unavailable { .. }
  })
}

fn moved_to(location: Str, status: Int = 302) -> List<Step> {
  reply(status, ["location: {location}"], "moved")
}

test "each kind of redirect is followed at once, from the address that answered" {
  status = each(301, 302, 303, 307, 308)
  replies = [moved_to("/a/b/c?key=1", status), moved_to("../d", status), moved_to("?key=2"), ok()]
  heard = play(replies, source => read_indexes(edit source, 1))
  expect heard.map(request => request.path)
    == ["/t2m/index.json", "/a/b/c?key=1", "/a/d", "/a/d?key=2"]
  expect heard[3].at - heard[0].at < 100ms
}

test "a redirect counts against the limit, and its retry delay is obeyed" {
  limit = Limit { requests: 1, per: 1m }
  heard =
    play([moved_to("/a"), moved_to("/b"), ok()], limit, source => read_indexes(edit source, 1))
  expect heard.map(request => (request.at - heard[0].at).seconds()) == [0, 61, 122]

  slow = reply(301, ["location: /t2m/index.json", "retry-after: 300"], "")
  expect seconds_after(slow) == 300
}

test "redirects aren't failures, and each attempt begins afresh at the given address" {
  recovers = each(true, false)
  var replies = List<List<Step>>()
  for attempt in 1..=8 {
    replies.grow_by(5, moved_to("/v2"))
    replies.push(if attempt == 8 and recovers { ok() } else { reply(500, [], "") })
  }

  heard = play(replies, source => {
    is_read = (fetch_index(edit source, "t2m") == "index".bytes) catch Unavailable { .. } { false }
    expect is_read == recovers
  })

  for at, request in heard {
    expect request.path == if at % 6 == 0 { "/t2m/index.json" } else { "/v2" }
  }
}

test "a redirect whose body breaks off is a broken connection" {
  cut = cut_reply(302, ["location: /v2"], "moved", 2)
  heard = play([cut, moved_to("/v2"), ok()], source => read_indexes(edit source, 1))
  expect heard.map(request => request.path) == ["/t2m/index.json", "/t2m/index.json", "/v2"]

  _ = play(List.filled(8, cut), source => {
    expect fetch_index(edit source, "t2m") fails Unavailable { .. }
  })
}

test "a redirect may lead to any path" {
  path = each("/", "/?a=1", "//v2", "///v2//x/?a=//b", "/a%2Fb;c=[d]", "/v2?", "/v2?a&&a=%")
  replies = [moved_to("http://archive{path}"), moved_to("?again"), ok()]
  heard = play(replies, source => read_indexes(edit source, 1))
  expect heard[1].path == path and heard[2].path == "{path.cut('?').0}?again"
}

test "a request to a path with two slashes is paced, given up and tried again like any other" {
  moved = moved_to("http://archive//v2")
  (setback, seconds) = each((reply(429, ["retry-after: 300"], ""), 300), (List<Step>(), 121))
  limit = Limit { requests: 1, per: 1m }
  heard = play([moved, setback, moved, ok()], limit, source => read_indexes(edit source, 1))
  expect (heard[2].at - heard[1].at).seconds() == seconds
}

test "a path that hides a .. isn't requested" {
  _ = play([moved_to(each("/a/..;/b?hush", "/a%2F..%2Fb?hush"))], source => {
    _ = fetch_index(edit source, "t2m") catch Unavailable { reason } {
      expect reason.contains("..") and not reason.contains("hush")
      return
    }

    expect false
  })
}
