// When a request may go to the bank in this run: within the allowance, and outside any pause that
// the bank asked for. It also knows which pauses are long, and wakes the tasks that they cut short.
//
// The bank counts a request when it arrives, which may be at any time until it ends. So here it
// counts from its turn until one period after it ends.
import rate_limit { WindowLimit }
import tasks

// Wakes the tasks that are waiting for the bank.
pub const long_pause_began = tasks.Notify.new()

pub shared port Turns = Allowance {
  take_turn,
  end,
  forget,
  count_until,
  pause_until,
  pause_end,
  is_long,
  cuts_short,
}

pub type Allowance {
  limit: WindowLimit,
  wait_out: Duration?,  // A pause is long while more than this is left of it.
  // When each request stops counting, which is in the distant future while it's under way.
  counting: Map<TurnId, MonotonicTime> = Map(),
  next_id: TurnId = 0,
  paused_until: MonotonicTime = MonotonicTime.distant_past(),
  long_pause_end: MonotonicTime? = none,  // The end of the latest pause that began as a long one.
}
  claim every id, _ in @counting { id < @next_id }
  claim if @wait_out is some(longest) { longest >= 0s } else { @long_pause_end is none }

pub type TurnId = Int

// Leave for one request. Dropping it ends the request, so not even a panic can use a place up for
// good.
pub unique type Turn { id: TurnId } cleanup end_now(id)

fn end_now(id: TurnId) { Turns.end(id, Clock.monotonic()) }

pub fn Turn.give_back(take self) { Turns.forget(@id) }

pub type Decision = go(Turn) | ask_again_at(MonotonicTime)

pub fn Allowance.new(limit: WindowLimit, wait_out: Duration? = none) -> Allowance {
  require (wait_out else 0s) >= 0s
  claim every now: MonotonicTime { result.knows_long_pauses(from: now) }

  Allowance { limit, wait_out }
}

pub fn Allowance.take_turn(edit self, now: MonotonicTime) -> Decision {
  // No request is forgotten while it counts.
  claim every id, until in old @counting { until <= now or @counting.get(id) == until }

  // A turn is given only outside a pause and within the limit, and counts until it's ended.
  claim if result is :go(turn) {
    now >= @paused_until
      and @counting.size <= @limit.n
      and not (old @counting).has(turn.id)
      and @counting.get(turn.id) == MonotonicTime.distant_future()
  }

  if now < @paused_until { return :ask_again_at(@paused_until) }
  @counting.retain((_, until) => now < until)
  if @counting.size < @limit.n {
    return :go(Turn { id: @count_until(MonotonicTime.distant_future()) })
  }

  // A request that's still under way can't free its place in less than a period.
  var soonest = now + @limit.per
  for _, until in @counting { soonest = min(soonest, until) }
  :ask_again_at(soonest)
}

pub fn Allowance.end(edit self, id: TurnId, now: MonotonicTime) {
  claim every each, until in old @counting {
    @counting.get(each) == if each == id { now + @limit.per } else { until }
  }

  if edit @counting.get(id) is some(until) { until = now + @limit.per }
}

// Frees the place of a request that never left.
pub fn Allowance.forget(edit self, id: TurnId) {
  claim every each, until in old @counting { each == id or @counting.get(each) == until }

  _ = @counting.swap_remove(id)
}

// Counts one more request, even if that's over the limit.
pub fn Allowance.count_until(edit self, until: MonotonicTime) -> TurnId {
  id = @next_id
  @next_id += 1
  @counting[id] = until
  id
}

// Whether a wait that begins at `from` or later is cut short just if more than `wait_out` is then
// left of the pause.
spec fn Allowance.knows_long_pauses(self, from: MonotonicTime) -> Bool {
  every now: MonotonicTime {
    now < from or @cuts_short(now) == (@wait_out is some(longest) and @paused_until - now > longest)
  }
}

// Never shortens an earlier pause.
pub fn Allowance.pause_until(edit self, end: MonotonicTime, now: MonotonicTime) {
  claim @paused_until == max(old @paused_until, end)
  claim if (old self).knows_long_pauses(from: now) { @knows_long_pauses(from: now) }

  // A long pause cuts short every wait that has begun, and a shorter one cuts none short.
  claim if (old self).knows_long_pauses(from: now) {
    every since: MonotonicTime {
      if @wait_out is some(longest) and end - now > longest {
        since > now or @cuts_short(since)
      } else {
        @cuts_short(since) == (old self).cuts_short(since)
      }
    }
  }

  if end <= @paused_until { return }
  @paused_until = end
  if exceeds(end - now, @wait_out) {
    @long_pause_end = end
    long_pause_began.wake_all()
  }
}

pub fn Allowance.pause_end(self) -> MonotonicTime { @paused_until }

// Whether a pause of this length is long when it begins.
pub fn Allowance.is_long(self, length: Duration) -> Bool { exceeds(length, @wait_out) }

// The test of a long pause: more is left of it than answers wait out.
fn exceeds(left: Duration, wait_out: Duration?) -> Bool {
  wait_out is some(longest) and left > longest
}

// Whether a pause has been long at any time since a wait for the bank began. It isn't enough to ask
// if one is long now, since that may be over before a busy worker gets to the wait.
pub fn Allowance.cuts_short(self, since: MonotonicTime) -> Bool {
  claim if @wait_out is none { not result }

  @long_pause_end is some(end) and exceeds(end - since, @wait_out)
}
