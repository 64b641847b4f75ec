const two_a_minute = Limit { requests: 2, per: 1m }

// The most requests in any period of length `per`, counting both of its ends.
pub fn busiest_window(times: [Duration], per: Duration) -> Int {
  times.map(start => times.count(time => start <= time <= start + per)).max() else 0
}

fn delay_after(history: History) -> Duration? {
  now = Clock.monotonic()
  Pace.resume(two_a_minute, history, Moment.epoch(), now).delay(now)
}

fn made_at(times: [Duration]) -> History {
  History { requests: times.map(time => Moment.epoch() + time) }
}

test "an earlier run's requests count until they're a window old" {
  expect delay_after(made_at([])) is none
  expect delay_after(made_at([-10s])) is none
  expect delay_after(made_at([-61s, -10s])) is none
  expect delay_after(made_at([-40s, -10s])) == 21s
}

test "the latest requests decide, if there are too many or they're out of order" {
  expect delay_after(made_at([-10s, -50s, -20s, -30s])) == 41s
}

test "requests dated far in the future hold a run up for only one window" {
  expect delay_after(made_at([9000h, 9000h])) == 61s
}

test "an earlier run's pause is seen out" {
  expect delay_after(History { paused_until: Moment.epoch() + 2h }) == 2h
  expect delay_after(History { paused_until: Moment.epoch() - 1s }) is none
}

type FewRequests = Int where 1 <= it <= 4
type Seconds = Int where 0 <= it <= 12
type Step = request | idle(Seconds) | pause(Seconds)

test "no window has too many requests, and none is made in a pause" (
  requests: FewRequests,
  steps: List<Step>,
) {
  start = Clock.monotonic()
  var pace = Pace.resume(Limit { requests, per: 10s }, History {}, Moment.epoch(), start)
  var now = start, pause_ends = List<MonotonicTime>(), times = List<Duration>()
  for step in steps {
    match step {
      :idle(seconds) => now += 1s * seconds
      :pause(seconds) => {
        pause_ends.push(now + 1s * seconds)
        pace.pause_until(now + 1s * seconds)
      }
      :request => {
        while pace.delay(now) is some(delay) { now += delay }
        expect pause_ends.all(end => end <= now)
        pace.count_request(now)
        times.push(now - start)
      }
    }
  }

  expect busiest_window(times, 10s) <= requests
}
