// Decides when a file is asked for again, and when it's given up. It's given up at once if it's
// `Unavailable`, and otherwise at the eighth `Setback` since one of its blocks was last verified.
import backoff { Backoff }
import web
import ./redirects

const max_setbacks = 8

// Something went wrong that may go right next time, such as a broken connection.
pub data Setback { reason: Text }

// Trying again wouldn't help, as with a 404 or a redirect that isn't followed, or it hasn't.
pub data Unavailable { reason: Text }

fn is_worth_retrying(failure: web.SendResult) -> Bool {
  // The client keeps no headers from a redirect whose body breaks off.
  if failure is :truncated(status, _) and redirects.is_redirect(status) { return true }
  if failure.status() is some(status) { return status is 200..=299 | 408 | 425 | 429 | 500..=599 }
  match failure {
    :not_sent(cause) => not cause.is_lasting()
    :invalid(_) | :canceled(_) => false
    else => true
  }
}

// Judges a request that brought neither a success nor a redirect.
pub fn judge_failure(failure: web.SendResult) -> never {
  if is_worth_retrying(failure) { fail Setback { reason: failure.describe() } }
  fail Unavailable { reason: failure.describe() }
}

// How the answer to a request for part of a tile came to an end.
pub type Ending = finished | broken(Setback) | wrong_block

// An answer is a setback if it had a wrong block, or if the download got no further. So one that
// breaks off after bringing something new is just a short one.
pub fn judge_answer(ending: Ending, got_further: Bool) {
  match ending {
    :wrong_block => fail Setback { reason: "a block doesn't match its checksum" }
    :broken(_) | :finished if got_further => {}
    :broken(setback) => fail setback
    :finished => fail Setback { reason: "the answer had none of the range" }
  }
}

// The attempts at one file. `verified_blocks` is how many it had at its last setback.
pub unique type Attempts { delays: Backoff, verified_blocks: Size = 0 }

pub fn Attempts.new() -> Attempts {
  Attempts { delays: Backoff.new(max_setbacks, first_delay: 1s, max_delay: 1m) }
}

// Waits before another attempt, or gives the file up. An index has no blocks.
pub fn Attempts.back_off(edit self, setback: Setback, verified_blocks: Size = 0) {
  if verified_blocks > @verified_blocks { @delays.reset() }
  @verified_blocks = verified_blocks

  if not @delays.wait() {
    fail Unavailable { reason: "{setback.reason} (after {max_setbacks} attempts)" }
  }
}
