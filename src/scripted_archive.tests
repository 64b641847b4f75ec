// An archive whose every byte is scripted, on a simulated network.
import test_peers { Step, with_peers }
import ./archive { Archive }
import ./fetches { fetch_index }
import ./origins { Address }
import ./pace { Limit }
import ./turns { Turns }

// A request, as the archive saw it.
pub data Heard { at: Duration, path: Text, range: Text? }

pub fn reply(status: Int, headers: [Str], body: Str, after_ms: Int = 0) -> List<Step> {
  cut_reply(status, headers, body, body.size, after_ms)
}

// Promises all of `body`, but closes the connection after `sent` bytes of it.
pub fn cut_reply(
  status: Int,
  headers: [Str],
  body: Str,
  sent: Size,
  after_ms: Int = 0,
) -> List<Step> {
  length = "content-length: {body.size}"
  send_and_close(status, [length[..]] + headers, body[..sent], after_ms)
}

// A 200 that gives no length. Unless `headers` say otherwise, it ends when the connection closes.
pub fn unmeasured_reply(body: Str, headers: [Str] = []) -> List<Step> {
  send_and_close(200, headers, body, 0)
}

fn send_and_close(status: Int, headers: [Str], body: Str, after_ms: Int) -> List<Step> {
  var head = "HTTP/1.1 {status} Scripted\r\n"
  for header in headers { head.add("{header}\r\n") }
  [test_peers.send(after_ms, "{head}\r\n{body}"), Step { action: :close }]
}

// Runs `program` against an archive that gives these replies in order, and expects it to use them
// all.
pub fn play(
  replies: [List<Step>],
  limit: Limit = Limit { requests: 100, per: 1m },
  program: concurrent fn(edit Archive),
) -> List<Heard> {
  var heard = List<Heard>()
  outcome = with_peers(
    1000h,
    [test_peers.Server { port: 80 }],
    [],
    (event, received) => {
      request = test_peers.read_http_message(edit received) else return []
      path = request.split(' ').get(1) else panic("a request has a path")
      range = request.lines().filter_map(line => line.strip_prefix("range: ")).first()
      heard.push(Heard { at: 1ms * event.at_ms, path, range })
      expect heard.size <= replies.size
      replies[heard.size - 1]
    },
    () => {
      var opened = Archive.new(
        "archive",
        Address.of("http://archive:80") else panic("that's an address"),
        5,
        limit,
        Turns.open("state", "archive", limit),
      )
      program(edit opened)
      true
    },
  )
  expect outcome.result == true and heard.size == replies.size
  heard
}

pub fn ok() -> List<Step> { reply(200, [], "index") }

pub fn read_indexes(edit source: Archive, count: Int) {
  for _ in 0..count { expect fetch_index(edit source, "t2m") == "index".bytes }
}

// Returns how many seconds the program lets pass after this reply.
pub fn seconds_after(
  take first: List<Step>,
  limit: Limit = Limit { requests: 100, per: 1m },
) -> Int {
  heard = play([first, ok()], limit, source => read_indexes(edit source, 1))
  expect heard.all(request => request.path == "/t2m/index.json")
  (heard[1].at - heard[0].at).seconds()
}

// Sends each ~ in the reply as a byte that isn't UTF-8.
pub fn garble(take steps: List<Step>) -> List<Step> {
  for edit step in steps {
    if step.action is :send(bytes) { step.action = :send(bytes.replace("~", [0xff])) }
  }

  steps
}
