// Decides when the archive may be sent another request.
import json { Json }
import rate_limit { Window, WindowLimit }

// These are the bounds of `rate_limit`, less some room for the margin.
pub type Requests = Int where 1 <= it <= 0x7fff_ffff
pub type Period = Duration where 1ms <= it <= 8760h

pub data Limit { requests: Requests, per: Period }

// How long a request is counted. The margin allows for the archive's clock being coarse or slow.
pub fn Limit.counted_for(self) -> Duration { @per + min(@per / 10, 1s) }

// What one run leaves for the next, since the archive doesn't forget when a run ends.
pub data History { requests: List<Moment> = [], paused_until: Moment? = none }

pub History is Json { is_saved = true }

pub type Pace { limit: WindowLimit, window: Window, paused_until: MonotonicTime }

// Carries on from earlier runs. `date` and `now` are the same instant, on the two clocks. A request
// that's dated in the future counts as if it had just been made.
pub fn Pace.resume(limit: Limit, history: History, date: Moment, now: MonotonicTime) -> Pace {
  var pace = Pace {
    limit: WindowLimit { n: limit.requests, per: limit.counted_for(), exact: 4096 },
    window: Window.new(),
    paused_until: now + ((history.paused_until else date) - date),
  }

  // There may be more than fit, if the limit has been lowered. The latest ones decide.
  for made in history.requests.sorted().last_items(limit.requests) {
    pace.count_request(now - max(date - made, 0s))
  }

  pace
}

// Returns how long to wait before the next request, or none if it may be sent now.
pub fn Pace.delay(self, now: MonotonicTime) -> Duration? {
  claim (result is none) == (now >= @paused_until and @window.remaining(@limit, now) > 0)

  if now < @paused_until { return @paused_until - now }
  if @window.remaining(@limit, now) > 0 { none } else { @window.time_until_refill(@limit, now) }
}

pub fn Pace.count_request(edit self, now: MonotonicTime) {
  claim @paused_until == old @paused_until

  :allowed = @window.try_take(@limit, now) else panic("a request is only made when there's room")
}

pub fn Pace.pause_until(edit self, end: MonotonicTime) {
  claim @paused_until == max(old @paused_until, end)

  @paused_until = max(@paused_until, end)
}
