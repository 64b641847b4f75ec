const two_a_minute = Limit { requests: 2, per: 1m }

// A real archive allows something like this. It's more than the window tracks one by one.
pub const daily_limit = Limit { requests: 10_000, per: 24h }

// The most requests in any window of length `per`, counting both of its ends.
pub fn busiest_window(times: [Duration], per: Duration) -> Int {
  times.map(start => times.count(time => start <= time <= start + per)).max() else 0
}

fn delay_after(history: History, limit: Limit = two_a_minute) -> Duration? {
  now = Clock.monotonic()
  Pace.resume(limit, history, Moment.epoch(), now).delay(now)
}

fn made_at(times: [Duration]) -> History {
  History { requests: times.map(time => Moment.epoch() + time) }
}

test "an earlier run's requests count until they're a window old" {
  expect delay_after(made_at([])) is none
  expect delay_after(made_at([-10s])) is none
  expect delay_after(made_at([-61s, -10s])) is none
  expect delay_after(made_at([-40s, -10s])) == 21s
}

test "the latest requests decide, if there are too many or they're out of order" {
  expect delay_after(made_at([-10s, -50s, -20s, -30s])) == 41s
}

test "requests dated far in the future hold a run up for only one window" {
  expect delay_after(made_at([9000h, 9000h])) == 61s
}

test "a whole day's requests are carried over" {
  times = List.filled_by(10_000, number => -23h + 1s * number)
  expect delay_after(made_at(times[1..]), daily_limit) is none

  // The window groups requests, which may add a 4,096th of the period to the margin of a second.
  expect delay_after(made_at(times), daily_limit) is some(delay) and 1h < delay <= 1h + 23s
}

test "a daily limit is used in full, and never exceeded" {
  (start, gap) = (Clock.monotonic(), each(0s, 50ms, 8s))
  var pace = Pace.resume(daily_limit, History {}, Moment.epoch(), start)
  var now = start, times = List<Duration>()
  for _ in 0..25_000 {
    while pace.delay(now) is some(delay) { now += delay }
    pace.count_request(now)
    times.push(now - start)
    now += gap
  }

  expect times[9_999] == gap * 9_999
  expect every at in 10_000..times.size { 24h < times[at] - times[at - 10_000] <= 24h + 23s }
}

test "an earlier run's pause is seen out" {
  pause = each(2h, 73h, 100_000h)
  expect delay_after(History { paused_until: Moment.epoch() + pause }) == pause
  expect delay_after(History { paused_until: Moment.epoch() - 1s }) is none
}

type FewRequests = Int where 1 <= it <= 4
type Seconds = Int where 0 <= it <= 12
type Step = request | idle(Seconds) | pause(Seconds)

test "no window has too many requests, and none is made in a pause" (
  requests: FewRequests,
  steps: List<Step>,
) {
  start = Clock.monotonic()
  var pace = Pace.resume(Limit { requests, per: 10s }, History {}, Moment.epoch(), start)
  var now = start, pause_ends = List<MonotonicTime>(), times = List<Duration>()
  for step in steps {
    match step {
      :idle(seconds) => now += 1s * seconds
      :pause(seconds) => {
        pause_ends.push(now + 1s * seconds)
        pace.pause_until(now + 1s * seconds)
      }
      :request => {
        while pace.delay(now) is some(delay) { now += delay }
        expect pause_ends.all(end => end <= now)
        pace.count_request(now)
        times.push(now - start)
      }
    }
  }

  expect busiest_window(times, 10s) <= requests
}
