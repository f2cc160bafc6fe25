// Keeps all downloads together within the number of requests that the bank allows. The times of
// recent requests are saved, and so is any pause that the bank asked for, so that a restart doesn't
// begin with a new allowance.
import backoff { Backoff }
import io
import json { Json }
import rate_limit { WindowLimit }
import semaphore
import tasks
import ./allowance { Turn, Turns, long_pause_began }
import ./store { StoreError }

// Has one permit, so that requests get their turns in the order that they came.
pub shared port NextInLine = semaphore.Semaphore

// The longest that a request may take.
pub const time_limit = 30s

pub data Pace { limit: WindowLimit, file: Path }

// More is left of a pause than answers wait out.
pub data LongPause {}

data Recent {
  requests: List<Moment> = [],  // When each one ended.
  pause: Pause? = none,
  // Those that have had a turn and haven't ended. They may leave at any time, so they don't age.
  under_way: Size = 0,
  // When a start found each request that a kill had cut off. It may still have been on its way, so
  // it's taken to end a whole time limit later.
  cut_off: List<Moment> = [],
}

// `from` is kept so that a clock that's put back can't stretch the pause.
data Pause { from: Moment, until: Moment }

Recent is Json { is_saved = true }

// A request that a kill or a time limit ended may reach the bank a little later.
const margin = 1s

// Returns what still counts. Whatever is dated in the future counts from now.
fn Recent.still_counting(self, period: Duration, now: Moment) -> Recent {
  // A pause that's under way is kept as it is.
  claim if @pause is some(pause) and pause.from <= now < pause.until { result.pause == pause }
  claim result.under_way == @under_way

  Recent {
    requests: @requests.map(at => min(at, now)).filter(at => now - at < period + margin),
    pause: match @pause {
      some(pause) if pause.from > now => Pause {
        from: now,
        until: now + (pause.until - pause.from),
      }
      some(pause) if pause.until > now => pause
      else => none
    },
    under_way: @under_way,
    cut_off: @cut_off.map(at => min(at, now)).filter(at => now - at < time_limit + period + margin),
  }
}

fn Recent.add_pause(edit self, asked: Pause) {
  // Neither pause is cut short by the other.
  claim @pause is some(kept)
    and kept.until >= asked.until
    and if old @pause is some(earlier) { kept.until >= earlier.until }

  if @pause is some(earlier) and earlier.until >= asked.until { return }
  @pause = asked
}

fn Recent.end_one(edit self) {
  @under_way = max(@under_way - 1, 0)  // The operator may have deleted the file.
}

fn Pace.decode(self, saved: [u8]?) -> Recent {
  json.decode_saved<Recent>(saved else return Recent {}) catch e {
    fail StoreError { message: "{@file.display()} is damaged: {e}" }
  }
}

// Changes the file, and drops what no longer counts. `change` is also given the time.
fn Pace.save(self, change: readonly fn(edit Recent, Moment)) {
  io.update(@file, saved => {
    now = Clock.now()
    var recent = @decode(saved).still_counting(@limit.per, now)
    change(edit recent, now)
    json.encode(recent).into_bytes()
  }) catch io.Error(e) {
    fail StoreError { message: "{e}" }
  }
}

// Counts each request of an earlier run that still counts, and takes up the rest of its pause. It
// doesn't wait.
pub fn Pace.resume(self) {
  saved = @decode(io.read(@file) catch io.Error { reason: :missing, .. } { return })
  now = Clock.now()
  recent = saved.still_counting(@limit.per, now)
  just_cut_off = List.filled(min(recent.under_way, @limit.n), now)
  period_end = Clock.monotonic() + @limit.per
  for _ in recent.requests { _ = Turns.count_until(period_end) }
  for found in recent.cut_off + just_cut_off {
    _ = Turns.count_until(period_end + max(found + time_limit - now, 0s))
  }

  if recent.pause is some(pause) { hold_back(pause.until - now) }

  // Requests that were cut off get their time, and a pause from the future gets its new ones.
  // That's saved, or each restart would begin them again.
  if not just_cut_off.is_empty() or (recent.pause is not none and recent.pause != saved.pause) {
    @save((edit kept, _) => {
      kept.under_way = 0
      kept.cut_off.extend(just_cut_off)
    })
  }
}

// Waits until one more request is allowed, and saves that it's under way. Call `end_turn` once the
// request is over. A long pause ends the wait, with LongPause.
pub fn Pace.take_turn(self) -> Turn {
  claim if succeeds { Pace.count_request returned _ and io.update returned _ }
  claim before Pace.count_request(_) { Turns.take_turn returned :go(_) }
  claim if succeeds {
    after Pace.count_request(_) returned _ { wait_to_leave returned _ }
  }

  // A turn that's given back is never used for a request.
  claim if succeeds { Turns.forget never called }

  since = Clock.monotonic()
  turn = semaphore.with_permit(NextInLine, () => wait_for_turn(since))
  @count_request()
  wait_to_leave(since) catch LongPause(paused) {
    @give_back(turn)
    fail paused
  }

  turn
}

// Frees the turn of a request that never left.
pub fn Pace.give_back(self, take turn: Turn) {
  turn.give_back()
  @save((edit recent, _) => recent.end_one())
}

fn wait_for_turn(since: MonotonicTime) -> Turn {
  loop {
    match take Turns.take_turn(Clock.monotonic()) {
      :go(turn) => return turn
      :ask_again_at(later) => sleep_until(later, since)
    }
  }
}

fn Pace.count_request(self) { @save((edit recent, _) => recent.under_way += 1) }

// The bank may have asked for a pause while the turn was being saved.
fn wait_to_leave(since: MonotonicTime) {
  while Clock.monotonic() < Turns.pause_end() { sleep_until(Turns.pause_end(), since) }
}

fn sleep_until(end: MonotonicTime, since: MonotonicTime) {
  watch_for_long_pause(since, end - Clock.monotonic())
  if tasks.cancel_reason() is some(reason) { fail reason }
  give_up_if_paused(since)
}

fn watch_for_long_pause(since: MonotonicTime, at_most: Duration) {
  _ = long_pause_began.wait_until(at_most, () => Turns.cuts_short(since))
}

// Waits before another try, or returns false if there's to be none. A long pause ends the wait,
// with LongPause.
pub fn back_off(edit retries: Backoff) -> Bool {
  if retries.retries_left == 0 { return false }
  since = Clock.monotonic()
  may_retry = tasks.cancel_when(() => retries.wait(), () => watch_for_long_pause(since, forever))
  give_up_if_paused(since)
  may_retry
}

// Saves that a request is over, so that it counts for one more period.
pub fn Pace.end_turn(self, take turn: Turn) {
  _ = take turn
  @save((edit recent, now) => {
    recent.end_one()
    recent.requests.push(now)
  })
}

fn hold_back(length: Duration) {
  now = Clock.monotonic()
  Turns.pause_until(now + length, now)
}

// Ends a wait for the bank that began at `since`, if there's been a long pause.
pub fn give_up_if_paused(since: MonotonicTime) {
  if Turns.cuts_short(since) { fail LongPause {} }
}

// Holds back every download.
pub fn Pace.pause(self, length: Duration) {
  claim Turns.pause_until called
  claim if succeeds { io.update returned _ }

  hold_back(length)

  // It's saved even if the worker is stopping, since the next one has to wait too.
  as_cleanup(() => @save((edit recent, now) => {
    recent.add_pause(Pause { from: now, until: now + length })
  }))
}
