import sim
import system { FakeDisk }
import ./pace { WindowLength }

with Fs, Disk, FileInfo, FileControl = FakeDisk.new()

const one_a_minute = Limit { requests: 1, per: 1m }

fn open_turns(host: Str = "archive", limit: Limit = one_a_minute) -> Turns {
  Turns.open("state", host, limit)
}

// Starts a new run, and returns how many seconds it waits for its first turn.
fn first_wait(host: Str = "archive") -> Int {
  start = Clock.monotonic()
  var turns = open_turns(host)
  turns.begin()
  (Clock.monotonic() - start).round_up(10ms).seconds()
}

fn make_request(takes: Duration, pause: Duration? = none, limit: Limit = one_a_minute) {
  var turns = open_turns(limit: limit)
  turns.begin()
  _ = tasks.sleep(takes)
  turns.finish(pause)
}

test "a request counts from when it was answered, in the next run too" {
  make_request(takes: 20s)
  expect first_wait() == 61
}

test "a request that a killed run left unanswered still counts" {
  expect first_wait() == 0
  _ = tasks.sleep(20s)
  expect first_wait() == 61
  _ = tasks.sleep(10m)
  expect first_wait() == 0
}

test "a request that's dated in the future holds up only one run" {
  io.make_folders("state")
  io.save("state/archive.json", json.encode(History { requests: [Clock.now() + 9000h] }))
  make_request(takes: 0s)
  _ = tasks.sleep(2m)
  expect first_wait() == 0
}

test "a pause outlasts the run that was told of it, and doesn't hold up another host" {
  start = Clock.monotonic()
  pause = each(48h, 100_000h)
  make_request(takes: 0s, pause: pause)
  expect first_wait("other") == 0
  _ = first_wait()
  expect (Clock.monotonic() - start).seconds() == pause.seconds()
}

test "a pause that couldn't be saved isn't cut short by the next run" {
  start = Clock.monotonic()
  var turns = open_turns()
  turns.begin()

  pause = each(2h, 24h, 100_000h)
  Fs.free_bytes = 0
  expect turns.finish(pause) fails io.Error { reason: :full, .. }
  _ = take turns

  Fs.free_bytes = 1_000_000
  _ = first_wait()
  expect Clock.monotonic() - start >= pause
}

test "however the disk fails, no run gets a turn during a pause" {
  var quiet_until = Clock.monotonic()
  simulate(only: [:error], () => {
    {
      var turns = open_turns()
      turns.begin()
      quiet_until = Clock.monotonic() + 2h
      turns.finish(2h)
    } catch _ {}  // It may fail, but the pause still has to be kept.
  })

  Disk.restart(Sim.below(9))
  _ = first_wait()
  expect Clock.monotonic() >= quiet_until
}

test "the history keeps only the requests that still count" {
  for _ in 0..5 { make_request(takes: 1s) }
  expect read_history("state/archive.json").requests.size == 1
}

test "the history keeps a whole day's requests, from one run to the next" {
  start = Clock.now()
  io.make_folders("state")
  save_history("state/archive.json", History { requests: List.filled(9_998, start - 20h) })

  var hours_waited = List<Int>()
  for _ in 0..3 {
    var turns = Turns.open("state", "archive", pace.daily_limit)
    turns.begin()
    turns.finish(none)
    hours_waited.push((Clock.now() - start) / 1h)
  }

  expect hours_waited == [0, 0, 4]
}

test "a run with a shorter window doesn't erase the requests that a longer one still counts" {
  (hourly, start) = (Limit { requests: 3, per: 1h }, Clock.monotonic())
  for _ in 0..3 { make_request(takes: 0s, limit: hourly) }

  _ = tasks.sleep(2m)
  make_request(takes: 0s)

  make_request(takes: 0s, limit: hourly)
  expect (Clock.monotonic() - start).seconds() == 3601
}

type FewRequests = Int where 1 <= it <= 3
type Minutes = Int where 0 <= it <= 5

// `archive` chooses one of the test's limits. A run that's killed never finishes its request.
data Run { archive: FewRequests, minutes_idle: Minutes, is_killed: Bool }

test "archives on one host each get no more than their limit, however their runs alternate" (
  requests: [FewRequests; 3],
  runs: [Run; 12],
) {
  windows: List<WindowLength> = [1m, 10m, 1h]
  var times = List.filled(3, List<Duration>()), start = Clock.monotonic()
  for run in runs {
    _ = tasks.sleep(1m * run.minutes_idle)
    at = run.archive - 1
    var turns = open_turns(limit: Limit { requests: requests[at], per: windows[at] })
    turns.begin()
    times[at].push(Clock.monotonic() - start)
    if not run.is_killed { turns.finish(none) }
  }

  for at, window in windows {
    expect pace.busiest_window(times[at], window) <= requests[at]
  }
}

test "runs that start together take turns, in whatever order" {
  // The window is short, since a run that waits for the lock keeps trying it.
  (limit, start) = (Limit { requests: 1, per: 20ms }, Clock.monotonic())
  times = simulate(only: [], () => tasks.map_index(3, _ => {
    var turns = Turns.open("state", "archive", limit)
    turns.begin()
    sent = Clock.monotonic() - start
    turns.finish(none)
    sent
  }))

  expect pace.busiest_window(times, limit.per) == 1
}

test "a history that doesn't say how long to keep its requests is still read" {
  io.make_folders("state")
  io.save("state/archive.json", "\{\"requests\": [\"{Clock.now()}\"]\}")
  expect first_wait() == 61
}

test "a damaged history isn't taken for an empty one" {
  make_request(takes: 0s)
  io.save("state/archive.json", "\{")
  expect first_wait() fails DamagedHistory { .. }
}

test "there's no turn unless it could be saved" {
  var turns = open_turns()
  Fs.free_bytes = 0
  expect turns.begin() fails io.Error { reason: :full, .. }
}
