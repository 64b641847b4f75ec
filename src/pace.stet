// Decides when the archive may be sent another request.
import json { Json }
import rate_limit { Window, WindowLimit }
import time

// These are the bounds of `rate_limit`, less some room for the margin.
pub type Requests = Int where 1 <= it <= 0x7fff_ffff
pub type WindowLength = Duration where 1ms <= it <= 8760h

pub data Limit { requests: Requests, per: WindowLength }

// How long a request is counted. The margin allows for the archive's clock being coarse or slow.
pub fn Limit.counted_for(self) -> Duration { @per + min(@per / 10, 1s) }

fn Limit.for_window(self) -> WindowLimit {
  WindowLimit { n: @requests, per: @counted_for(), exact: 4096 }
}

// What one run leaves for the next, since the archive doesn't forget when a run ends.
// Runs may have different limits, so `kept_for` is the longest that any has counted a request.
pub data History {
  requests: List<Moment> = [],
  paused_until: Moment? = none,
  kept_for: time.Milliseconds = 0s,
}

pub History is Json { is_saved = true }

// `counted` has the time of every request that this run knows of, including earlier runs'.
pub type Pace {
  pub readonly limit: Limit,
  window: Window,
  pub readonly paused_until: MonotonicTime,
  pub readonly counted: ProofOnly<List<MonotonicTime>>,
}
  claim @window.is_well_formed(@limit.for_window())
  // The window never counts too few.
  claim every now: MonotonicTime {
    if every made in @counted { made <= now } {
      min(recent_count(@counted, @limit.per, now), @limit.requests)
        <= @window.used_at(@limit.for_window(), rate_limit.micros_of(now))
    }
  }

// How many of these times are in the window that ends at `now`, counting both of its ends.
spec fn recent_count(times: [MonotonicTime], per: Duration, now: MonotonicTime) -> Int {
  times.count(made => now - made <= per)
}

// True if a request at `now` would be within the limit, and not in a pause. It takes for granted
// that the clock hasn't gone back.
pub spec fn Pace.allows(self, now: MonotonicTime) -> Bool {
  now >= @paused_until
    and if every made in @counted { made <= now } {
      recent_count(@counted, @limit.per, now) < @limit.requests
    }
}

// Carries on from earlier runs. `date` and `now` are the same instant, on the two clocks. A request
// that's dated in the future counts as if it had just been made.
pub fn Pace.resume(limit: Limit, history: History, date: Moment, now: MonotonicTime) -> Pace {
  claim result.limit == limit

  // No request is forgotten, however many there are, and no pause is cut short.
  claim result.counted == history.requests.map(made => now - max(date - made, 0s))
  claim if history.paused_until is some(end) { result.paused_until == now + (end - date) }

  var pace = Pace {
    limit,
    window: Window.new(),
    paused_until: now + ((history.paused_until else date) - date),
    counted: proof_only([]),
  }

  // There may be more than fit, if the limit has been lowered. The latest ones decide.
  times = history.requests.map(made => now - max(date - made, 0s))
  spec all_times = times
  in_order = times.sorted()
  latest = in_order.last_items(limit.requests)
  for at, made in latest {
    invariant pace.counted == latest[..at] and pace.limit == limit

    pace.count_request(made)
  }

  prove every later: MonotonicTime {
    min(recent_count(all_times, limit.per, later), limit.requests)
      <= recent_count(latest, limit.per, later)
  }

  Pace { ..pace, counted: proof_only(all_times) }
}

// Returns how long to wait before the next request, or none if it may be sent now.
pub fn Pace.delay(self, now: MonotonicTime) -> Duration? {
  claim (result is none)
    == (now >= @paused_until and @window.remaining(@limit.for_window(), now) > 0)
  claim if result is none { @allows(now) }

  if now < @paused_until { return @paused_until - now }
  limit = @limit.for_window()
  if @window.remaining(limit, now) > 0 { none } else { @window.time_until_refill(limit, now) }
}

pub fn Pace.count_request(edit self, now: MonotonicTime) {
  claim @counted == old @counted + [now]
  claim @paused_until == old @paused_until and @limit == old @limit

  limit = @limit.for_window()
  spec before = @window
  :allowed = @window.try_take(limit, now) else panic("a request is only made when there's room")
  @counted = proof_only(@counted + [now])

  proof rate_limit.take_keeps_well_formed(before, @window, limit, now, 1)
  prove every later: MonotonicTime {
    @window.has_counted_take(
      before,
      limit,
      rate_limit.micros_of(now),
      1,
      rate_limit.micros_of(later),
    )
  } by {
    rate_limit.take_counts_once(before, @window, limit, now, 1, rate_limit.micros_of(later))
  }
}

pub fn Pace.pause_until(edit self, end: MonotonicTime) {
  claim @paused_until == max(old @paused_until, end)
  claim @counted == old @counted and @limit == old @limit

  @paused_until = max(@paused_until, end)
}
