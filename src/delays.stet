// Reads how long a reply asks the program to wait before its next request.
import time
import web
import ./pace { Limit }

// A date in Retry-After is on the archive's clock, which may not agree with ours.
fn sent_at(response: web.Response, now: Moment) -> Moment {
  time.parse_http(response.header("date") else "", now) else now
}

// Returns each delay in a Retry-After that can be read. A proxy may have joined several.
fn read_delays(value: [u8], sent: Moment) -> List<Duration> {
  claim if time.parse_retry_after(value, sent, forever) is some(delay) {
    result.has(delay)
  } else {
    every part in value.split(',').list() {
      if time.parse_retry_after(part.trim(), sent, forever) is some(delay) { result.has(delay) }
    }
  }

  // None is made up, so what can't be read is never taken for a short delay.
  claim every delay in result {
    parts = value.split(',').list()
    time.parse_retry_after(value, sent, forever) == delay
      or (any part in parts { time.parse_retry_after(part.trim(), sent, forever) == delay })
      or any at in 1..parts.size {
        time.parse_retry_after(concat([parts[at - 1], ",", parts[at]]).trim(), sent, forever)
          == delay
      }
  }

  if time.parse_retry_after(value, sent, forever) is some(delay) { return [delay] }

  parts = value.split(',').list()
  var delays = parts.filter_map(part => time.parse_retry_after(part.trim(), sent, forever))

  // A date has a comma of its own, and so is two parts.
  for at in 1..parts.size {
    pair = concat([parts[at - 1], ",", parts[at]])
    if time.parse_retry_after(pair.trim(), sent, forever) is some(delay) { delays.push(delay) }
  }

  delays
}

// Returns how long the archive has asked to be left alone, however long that is.
pub fn requested_pause(response: web.Response, limit: Limit, now: Moment) -> Duration? {
  // A proxy may add a delay of its own, and each has to be obeyed.
  claim every (name, value) in response.headers.raw() {
    if name.equals_no_case_ascii("retry-after") {
      every delay in read_delays(value, sent_at(response, now)) {
        result is some(pause) and pause >= delay
      }
    }
  }

  // A throttle, or any refusal that asks for a delay, gets one that it names or a whole window.
  claim if response.status == 429
      or (response.status >= 400 and response.headers.has("retry-after")) {
    result is some(pause)
      and (pause >= limit.per or any (name, value) in response.headers.raw() {
        name.equals_no_case_ascii("retry-after")
          and read_delays(value, sent_at(response, now)).has(pause)
      })
  }

  // `Headers.all` would leave out a value that isn't UTF-8, and any delay that's joined to it.
  delays = response.headers.raw()
    .filter(((name, _)) => name.equals_no_case_ascii("retry-after"))
    .flat_map(((_, value)) => read_delays(value, sent_at(response, now)))
  if delays.max() is some(longest) { return longest }

  // It may have counted requests that we don't know of, and after one window those have expired.
  wants_pause =
    response.status == 429 or (response.status >= 400 and response.headers.has("retry-after"))
  if wants_pause { limit.counted_for() } else { none }
}

pub fn pause_after_failure(failure: web.SendResult, limit: Limit, now: Moment) -> Duration? {
  if failure is :response(response) { return requested_pause(response, limit, now) }

  // The headers are lost, but the status may be known.
  requested_pause(web.Response { status: try failure.status() }, limit, now)
}
