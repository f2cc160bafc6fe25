// Keeps all downloads together within the number of requests that the bank allows. The times of
// recent requests are saved, and so is any pause that the bank asked for, so that a restart doesn't
// begin with a new allowance.
import io
import json { Json }
import rate_limit { WindowLimit }
import ./store { StoreError }

// A request waits for the allowance before it's saved, and again as it leaves. The second wait is
// usually over at once, but without it, requests that a slow save held up would bunch together.
pub shared port Turns = rate_limit.Limiter
pub shared port Departures = rate_limit.Limiter

pub data Pace { limit: WindowLimit, file: Path }

data Recent {
  requests: List<Moment> = [],  // When each one ended.
  pause: Pause? = none,
  // Those that have had a turn and haven't ended. They may leave at any time, so they don't age.
  under_way: Size = 0,
}

// `from` is kept so that a clock that's put back can't stretch the pause.
data Pause { from: Moment, until: Moment }

Recent is Json { is_saved = true }

// A request that a kill or a time limit ended may reach the bank a little later.
const margin = 1s

// Returns what still counts. Whatever is dated in the future counts from now.
fn Recent.still_counting(self, period: Duration, now: Moment) -> Recent {
  // A pause that's under way is kept as it is.
  claim if @pause is some(pause) and pause.from <= now < pause.until { result.pause == pause }
  claim result.under_way == @under_way

  Recent {
    requests: @requests.map(at => min(at, now)).filter(at => now - at < period + margin),
    pause: match @pause {
      some(pause) if pause.from > now => Pause {
        from: now,
        until: now + (pause.until - pause.from),
      }
      some(pause) if pause.until > now => pause
      else => none
    },
    under_way: @under_way,
  }
}

fn Recent.add_pause(edit self, asked: Pause) {
  // Neither pause is cut short by the other.
  claim @pause is some(kept)
    and kept.until >= asked.until
    and if old @pause is some(earlier) { kept.until >= earlier.until }

  if @pause is some(earlier) and earlier.until >= asked.until { return }
  @pause = asked
}

fn Pace.decode(self, saved: [u8]?) -> Recent {
  json.decode_saved<Recent>(saved else return Recent {}) catch e {
    fail StoreError { message: "{@file.display()} is damaged: {e}" }
  }
}

// Changes the file, and drops what no longer counts. `change` is also given the time.
fn Pace.save(self, change: readonly fn(edit Recent, Moment)) {
  io.update(@file, saved => {
    now = Clock.now()
    var recent = @decode(saved).still_counting(@limit.per, now)
    change(edit recent, now)
    json.encode(recent).into_bytes()
  }) catch io.Error(e) {
    fail StoreError { message: "{e}" }
  }
}

// Uses up a turn for each request of an earlier run that still counts, and takes up the rest of its
// pause. It doesn't wait.
pub fn Pace.resume(self) {
  saved = @decode(io.read(@file) catch io.Error { reason: :missing, .. } { return })
  now = Clock.now()
  recent = saved.still_counting(@limit.per, now)
  cut_off = min(recent.under_way, @limit.n)
  for _ in 0..min(recent.requests.size + cut_off, @limit.n) { rate_limit.wait_for_turn(Turns) }
  if recent.pause is some(pause) { hold_back(pause.until - now) }

  // Requests that were cut off end now, and a pause from the future gets its new times. That's
  // saved, or each restart would begin them again.
  if cut_off > 0 or (recent.pause is not none and recent.pause != saved.pause) {
    @save((edit kept, at) => {
      kept.under_way = 0
      kept.requests.grow_by(cut_off, at)
    })
  }
}

// Waits until one more request is allowed, and saves that it's under way. Call `end_turn` once the
// request is over.
pub fn Pace.take_turn(self) {
  claim if succeeds { Pace.count_request returned _ and io.update returned _ }
  claim before Pace.count_request(_) { rate_limit.wait_for_turn returned _ }
  claim if succeeds {
    after Pace.count_request(_) returned _ { rate_limit.wait_for_turn returned _ }
  }

  rate_limit.wait_for_turn(Turns)
  @count_request()
  wait_to_leave()
}

fn Pace.count_request(self) { @save((edit recent, _) => recent.under_way += 1) }

fn wait_to_leave() { rate_limit.wait_for_turn(Departures) }

// Saves that a request is over, so that it counts for one more period.
pub fn Pace.end_turn(self) {
  @save((edit recent, now) => {
    recent.under_way = max(recent.under_way - 1, 0)  // The operator may have deleted the file.
    recent.requests.push(now)
  })
}

fn hold_back(length: Duration) {
  Turns.pause(length)
  Departures.pause(length)
}

// Holds back every download. If the bank didn't say for how long, it's for a whole period.
pub fn Pace.pause(self, asked_for: Duration?) {
  claim Turns.pause called and Departures.pause called
  claim if succeeds { io.update returned _ }

  length = asked_for else @limit.per
  hold_back(length)

  // It's saved even if the worker is stopping, since the next one has to wait too.
  as_cleanup(() => @save((edit recent, now) => {
    recent.add_pause(Pause { from: now, until: now + length })
  }))
}
