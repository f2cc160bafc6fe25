// Keeps all downloads together within the number of requests that the bank allows. The times of
// recent requests are saved, and so is any pause that the bank asked for, so that a restart doesn't
// begin with a new allowance.
import io
import json { Json }
import rate_limit { WindowLimit }
import ./store { StoreError }

// A request waits for the allowance before it's saved, and again as it leaves. The second wait is
// usually over at once, but without it, requests that a slow save held up would bunch together.
pub shared port Turns = rate_limit.Limiter
pub shared port Departures = rate_limit.Limiter

pub data Pace { limit: WindowLimit, file: Path }

data Recent { requests: List<Moment> = [], pause: Pause? = none }

// `from` is kept so that a clock that's put back can't stretch the pause.
data Pause { from: Moment, until: Moment }

Recent is Json { is_saved = true }

// The bank counts a request when it arrives, which is a little after it's recorded here.
const margin = 1s

// Returns what still counts. Whatever is dated in the future counts from now.
fn Recent.still_counting(self, period: Duration, now: Moment) -> Recent {
  // A pause that's under way is kept as it is.
  claim if @pause is some(pause) and pause.from <= now < pause.until { result.pause == pause }

  Recent {
    requests: @requests.map(at => min(at, now)).filter(at => now - at < period + margin),
    pause: match @pause {
      some(pause) if pause.from > now => Pause {
        from: now,
        until: now + (pause.until - pause.from),
      }
      some(pause) if pause.until > now => pause
      else => none
    },
  }
}

fn Recent.add_pause(edit self, asked: Pause) {
  // Neither pause is cut short by the other.
  claim @pause is some(kept)
    and kept.until >= asked.until
    and if old @pause is some(earlier) { kept.until >= earlier.until }

  if @pause is some(earlier) and earlier.until >= asked.until { return }
  @pause = asked
}

fn Pace.decode(self, saved: [u8]?) -> Recent {
  json.decode_saved<Recent>(saved else return Recent {}) catch e {
    fail StoreError { message: "{@file.display()} is damaged: {e}" }
  }
}

// Changes the file, and drops what no longer counts. `change` is also given the time.
fn Pace.save(self, change: readonly fn(edit Recent, Moment)) {
  io.update(@file, saved => {
    now = Clock.now()
    var recent = @decode(saved).still_counting(@limit.per, now)
    change(edit recent, now)
    json.encode(recent).into_bytes()
  }) catch io.Error(e) {
    fail StoreError { message: "{e}" }
  }
}

// Uses up a turn for each request of an earlier run that still counts, and takes up the rest of its
// pause. It doesn't wait.
pub fn Pace.resume(self) {
  saved = @decode(io.read(@file) catch io.Error { reason: :missing, .. } { return })
  now = Clock.now()
  recent = saved.still_counting(@limit.per, now)
  for _ in recent.requests.last_items(@limit.n) { rate_limit.wait_for_turn(Turns) }

  pause = recent.pause else return
  hold_back(pause.until - now)

  // A pause from the future is saved with its new times, or each restart would begin it again.
  if saved.pause != pause {
    @save((edit _, _) => {})
  }
}

// `late` means that the request leaves well after the time that was saved for it.
pub type Turn = on_time | late

// Waits until one more request is allowed, and counts it. After a late turn, call `count_request`
// once the request is over, so that a restart doesn't forget it too soon.
pub fn Pace.take_turn(self) -> Turn {
  claim if succeeds { Pace.count_request returned _ and io.update returned _ }
  claim before Pace.count_request(_) { rate_limit.wait_for_turn returned _ }
  claim if succeeds {
    after Pace.count_request(_) returned _ { rate_limit.wait_for_turn returned _ }
  }

  rate_limit.wait_for_turn(Turns)
  began = Clock.monotonic()
  @count_request()
  wait_to_leave()
  if Clock.monotonic() - began > margin { :late } else { :on_time }
}

fn wait_to_leave() { rate_limit.wait_for_turn(Departures) }

// Saves that there's a request now.
pub fn Pace.count_request(self) { @save((edit recent, now) => recent.requests.push(now)) }

fn hold_back(length: Duration) {
  Turns.pause(length)
  Departures.pause(length)
}

// Holds back every download. If the bank didn't say for how long, it's for a whole period.
pub fn Pace.pause(self, asked_for: Duration?) {
  claim Turns.pause called and Departures.pause called
  claim if succeeds { io.update returned _ }

  length = asked_for else @limit.per
  hold_back(length)

  // It's saved even if the worker is stopping, since the next one has to wait too.
  as_cleanup(() => @save((edit recent, now) => {
    recent.add_pause(Pause { from: now, until: now + length })
  }))
}
