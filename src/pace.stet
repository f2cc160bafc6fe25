// Keeps all downloads together within the number of requests that the bank allows. The times of
// recent requests are saved, so that a restart doesn't begin with a new allowance.
import io
import json { Json }
import rate_limit { WindowLimit }
import ./store { StoreError }

pub shared port Turns = rate_limit.Limiter

pub data Pace { limit: WindowLimit, file: Path }

data Recent { requests: List<Moment> = [] }

Recent is Json { is_saved = true }

// The bank counts a request when it arrives, which is a little after it's recorded here.
const margin = 1s

// Returns the saved requests that still count. One that's dated in the future counts from now.
fn Pace.still_counting(self, saved: [u8]?, now: Moment) -> List<Moment> {
  recent = json.decode_saved<Recent>(saved else return []) catch e {
    fail StoreError { message: "{@file.display()} is damaged: {e}" }
  }

  recent.requests.map(at => min(at, now)).filter(at => now - at < @limit.per + margin)
}

// Uses up a turn for each request of an earlier run that still counts. It doesn't wait.
pub fn Pace.resume(self) {
  saved = io.read(@file) catch io.Error { reason: :missing, .. } { return }
  for _ in @still_counting(saved, Clock.now()).last_items(@limit.n) {
    rate_limit.wait_for_turn(Turns)
  }
}

// Waits until one more request is allowed, and counts it.
pub fn Pace.take_turn(self) {
  rate_limit.wait_for_turn(Turns)
  now = Clock.now()
  io.update(@file, saved => {
    json.encode(Recent { requests: @still_counting(saved, now) + [now] }).into_bytes()
  }) catch io.Error(e) {
    fail StoreError { message: "{e}" }
  }
}

// Holds back every download. If the bank didn't say for how long, it's for a whole period.
pub fn Pace.pause(self, asked_for: Duration?) { Turns.pause(asked_for else @limit.per) }
