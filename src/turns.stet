// Makes requests wait their turn, and keeps a history of them on disk. The archive's limit is for
// each user, so it has to hold across runs, even ones that overlap or are killed.
import io
import json
import tasks
import ./locks
import ./pace { History, Limit, Pace }

// A request that's still unanswered after this long has been given up.
pub const longest_request = 5m

// Shorter waits aren't worth a message.
const noticeable_wait = 5s

pub unique type Turns { file: Path, pace: Pace, history: History, lock: io.Lock }

pub data DamagedHistory { file: Text, reason: Text }
pub data Interrupted {}

fn read_history(file: Path) -> History {
  saved = io.read(file) catch io.Error { reason: :missing, .. } { return History {} }
  json.decode_saved<History>(saved) catch e {
    fail DamagedHistory { file: "{file}", reason: "{e}" }
  }
}

fn save_history(file: Path, history: History) {
  claim if succeeds {
    last io.save(path, saved, is_durable) returned _
      and path == file
      and saved == json.encode(history)
      and is_durable
  }

  io.save(file, json.encode(history))
}

// No other run can call this host until the result is dropped.
pub fn Turns.open(folder: Path, host: Str, limit: Limit) -> Turns {
  claim before read_history { locks.acquire returned _ }
  claim if succeeds { result.pace.limit == limit }

  // Each saved request still counts, and will be saved again. A saved pause runs to its end.
  claim if succeeds {
    last read_history(file) returned saved
      and file == result.file
      and last Clock.now returned date
      and last Clock.monotonic returned now
      and result.history.requests == saved.requests.map(made => min(made, date))
      and result.history.kept_for == saved.kept_for
      and result.pace.counted == saved.requests.map(made => now - max(date - made, 0s))
      and if saved.paused_until is some(end) { result.pace.paused_until == now + (end - date) }
  }

  io.make_folders(folder)
  held = locks.acquire("{folder}/{host}.lock")
  file: Path = "{folder}/{host}.json"
  var history = read_history(file)

  // A date in the future is settled now, or every run until then would count that request anew.
  date = Clock.now()
  for edit made in history.requests { made = min(made, date) }

  resumed = Pace.resume(limit, history, date, Clock.monotonic())
  Turns { file, pace: resumed, history, lock: held }
}

spec fn Turns.recent_requests(self, date: Moment, age: Duration) -> [Moment] {
  @history.requests.filter(made => date - made < age)
}

// Returns once a request may be sent. Call `finish` when it has been answered or given up.
pub fn Turns.begin(edit self) {
  claim before io.save { last Pace.delay returned none }
  claim if succeeds { io.save returned _ }
  claim if succeeds {
    any Clock.monotonic returned now { @pace.allows(now) }
  }

  claim identical(@pace, old @pace) and @file == old @file

  // This request is saved, along with every earlier one that's still within the window of this run
  // or of any before it.
  claim @history.kept_for >= old @history.kept_for
  claim if succeeds {
    last save_history(file, saved) returned _
      and file == @file
      and saved.kept_for == @history.kept_for
      and saved.kept_for > @pace.limit.per
      and any Clock.now returned date {
        saved.requests
            == (old self).recent_requests(date, saved.kept_for) + [date + longest_request]
          and @history.requests == (old self).recent_requests(date, saved.kept_for)
      }
  }

  while @pace.delay(Clock.monotonic()) is some(delay) {
    if delay >= noticeable_wait {
      Log.line("tilefetch: waiting {delay.round_up(1s)} until the archive allows another request")
    }

    if tasks.sleep(delay) is not :woke { fail Interrupted {} }
  }

  // The request is saved before it's sent, in case this run is killed. The next run then can't know
  // when it arrived, so it's given the latest date possible.
  date = Clock.now()
  kept_for = max(@history.kept_for, @pace.limit.counted_for())
  @history = History {
    requests: @history.requests.filter(made => date - made < kept_for),
    kept_for,
  }

  save_history(@file, History {
    ..@history,
    requests: @history.requests + [date + longest_request],
  })
}

// The archive counts a request when it arrives. Counting it only now, when it has certainly done
// so, means that no delay in the network can bunch requests together.
pub fn Turns.finish(edit self, pause: Duration?) {
  claim @pace.limit == old @pace.limit and @file == old @file
  claim @history.kept_for == old @history.kept_for

  // The request is counted and the whole pause is kept, for this run and for later ones.
  claim any Clock.monotonic returned now {
    @pace.counted == old @pace.counted + [now]
      and if pause is some(length) { @pace.paused_until >= now + length }
  }

  claim any Clock.now returned date {
    @history.requests == old @history.requests + [date]
      and if pause is some(length) { @history.paused_until == date + length }
  }

  claim if succeeds {
    last save_history(file, saved) returned _ and file == @file and saved == @history
  }

  (date, now) = (Clock.now(), Clock.monotonic())
  @pace.count_request(now)
  @history.requests.push(date)
  if pause is some(length) {
    @pace.pause_until(now + length)
    @history.paused_until = date + length
  }

  save_history(@file, @history) catch e {
    // A later run couldn't know of the pause, so this one keeps the lock until it's over.
    if pause is some(length) {
      Log.line("tilefetch: waiting {length} as the archive asked, since that can't be saved: {e}")
      _ = tasks.sleep(length)
    }

    fail e
  }
}
