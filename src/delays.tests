import client
import fake_net
import system { FakeDisk }
import ./pace
import ./scripted_archive { cut_reply, garble, ok, play, read_indexes, reply, seconds_after }

with fake_net, Http = client.new_pool(quiet: true), Fs, Disk, FileInfo, FileControl = FakeDisk.new()

test "a retry delay is obeyed, however long it is" {
  seconds = each(7, 3 * 86_400, 40 * 86_400)
  expect seconds_after(reply(each(429, 503), ["retry-after: {seconds}"], "")) == seconds
}

test "a reply's second retry delay is obeyed too" {
  first = each("retry-after: 2", "retry-after: soon")
  expect seconds_after(reply(503, [first, "retry-after: 300"], "")) == 300
}

const three_seconds = Limit { requests: 100, per: 3s }

test "delays that a proxy has joined are several, and the longest counts" {
  joined = each("retry-after: 2, 6", "retry-after: 6,2")
  expect seconds_after(reply(each(503, 429), [joined], ""), three_seconds) == 6
}

test "a delay that's joined to something unreadable still counts, and no more" {
  expect seconds_after(reply(each(503, 429), ["retry-after: 2, soon"], ""), three_seconds) == 2
}

test "a date is one delay in spite of its comma" {
  headers: [Str] = [
    "date: Thu, 07 Jan 2027 14:59:55 GMT",
    "retry-after: Thu, 07 Jan 2027 15:00:00 GMT",
  ]
  expect seconds_after(reply(503, headers, ""), three_seconds) == 5
}

test "a delay that can't be read is a whole window on a refusal, and nothing on a success" {
  expect seconds_after(reply(503, ["retry-after: soon"], ""), three_seconds) == 3

  replies = [reply(206, ["retry-after: soon"], "index"), ok()]
  heard = play(replies, three_seconds, source => read_indexes(edit source, 2))
  expect heard[1].at - heard[0].at < 100ms
}

type Wait = Int where 2 <= it <= 1_000_000
type Delay = seconds(Wait) | date(Wait) | obsolete_date(Wait) | nonsense | garbled | empty

// What comes between one delay and the next.
table Separator   | text: Str {
  new_header      | "\r\nRetry-After: "
  comma           | ","
  comma_and_space | ", "
  blanks          | " ,\t "
}

test "the next request waits for the longest delay that a reply names, in whatever form" (
  wait: Wait,
  others: [Delay?; 3],
  separators: [Separator; 3],
  is_throttle: Bool,
) {
  var delays = others.filter_map(delay => delay)
  delays.insert(wait % (delays.size + 1), :seconds(wait))

  sent_at = Moment.epoch() + 1000h
  var header = "retry-after: ", longest = 0
  for at, delay in delays {
    if at > 0 { header.add(separators[at - 1].text) }
    header.add(match delay {
      :seconds(seconds) => "{seconds}"
      :date(seconds) => time.format_http(sent_at + 1s * seconds)
      :obsolete_date(seconds) => obsolete_date(sent_at + 1s * seconds)
      :nonsense => "soon"
      :garbled => "~"
      :empty => ""
    })

    if delay is :seconds(seconds) | :date(seconds) | :obsolete_date(seconds) {
      longest = max(longest, seconds)
    }
  }

  status = if is_throttle { 429 } else { 503 }
  date = "date: {time.format_http(sent_at)}"
  expect seconds_after(garble(reply(status, [date, header], ""))) == longest
}

// The weekday isn't checked against the date.
fn obsolete_date(moment: Moment) -> Text {
  [_, day, month, year, clock, _] = time.format_http(moment).words().list() else panic("no date")
  "Sunday, {day}-{month}-{year[2..]} {clock} GMT"
}

test "a retry date is read by the archive's clock" {
  headers: [Str] = [
    "date: Sun, 06 Nov 1994 08:49:00 GMT",
    "retry-after: Sun, 06 Nov 1994 08:50:30 GMT",
  ]
  expect seconds_after(reply(429, headers, "")) == 90
}

test "a retry delay is obeyed even if the rest of its reply is lost" {
  expect seconds_after(cut_reply(503, ["retry-after: 300"], "slow down", 2)) == 300
}

test "a throttle that names no delay is given a whole window" {
  expect seconds_after(reply(429, [each("x-none: 1", "retry-after: soon")], "")) == 61
  expect seconds_after(reply(429, [], ""), pace.daily_limit) == 86_401
}

test "a throttle whose headers are too many to read is given a whole window" {
  expect seconds_after(reply(429, List.filled(50_000, "x: 1"[..]), "")) == 61
}

test "a delay that comes with a success holds back the next request" {
  heard =
    play([reply(200, ["retry-after: 30"], "index"), ok()], source => read_indexes(edit source, 2))
  expect (heard[1].at - heard[0].at).seconds() == 30
}
