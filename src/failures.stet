// The cards whose downloads have just failed, or were refused with a long pause. Each is left alone
// for a while, so that asking about it doesn't keep the bank from other cards. The times are
// monotonic, so setting the clock changes no wait.
import ./feed { Card }

pub shared port Failures = RecentFailures { add, add_refusal, problem }

// The problem of a card that's answered during a long pause, or is waiting after its own.
pub const paused = "the bank asked for a pause"

pub type RecentFailures { wait: Duration, by_card: Map<Card, Failure> = Map() }

data Failure { problem: Text, until: MonotonicTime }

pub fn RecentFailures.new(wait: Duration) -> RecentFailures { RecentFailures { wait } }

pub fn RecentFailures.add(edit self, card: Card, problem: Str, now: MonotonicTime) {
  claim every later: MonotonicTime {
    @problem(card, later) == if later < now + @wait { problem } else { none }
  }

  claim @differs_only_in(card, old self, now)

  @hold(card, Failure { problem, until: now + @wait }, now)
}

// The wait counts from the end of the pause that this card was given.
pub fn RecentFailures.add_refusal(edit self, card: Card, pause: Duration, now: MonotonicTime) {
  claim every later: MonotonicTime {
    @problem(card, later) == if later < now + pause + @wait { paused } else { none }
  }

  claim @differs_only_in(card, old self, now)

  @hold(card, Failure { problem: paused, until: now + pause + @wait }, now)
}

// No other card's wait begins or ends.
spec fn RecentFailures.differs_only_in(
  self,
  card: Card,
  before: RecentFailures,
  now: MonotonicTime,
) -> Bool {
  every other: Card, later: MonotonicTime {
    other == card or later < now or @problem(other, later) == before.problem(other, later)
  }
}

// Also forgets the waits that are over.
fn RecentFailures.hold(edit self, card: Card, take failure: Failure, now: MonotonicTime) {
  @by_card.retain((_, earlier) => now < earlier.until)
  @by_card[card] = failure
}

// Returns why the card is left alone, or none if it may be downloaded.
pub fn RecentFailures.problem(self, card: Card, now: MonotonicTime) -> Text? {
  failure = try @by_card.get(card)
  if now < failure.until { failure.problem } else { none }
}

test "a failure lasts for just the wait, and then takes no memory" {
  start = Clock.monotonic()
  var recent = RecentFailures(5m)
  recent.add("a", "closed", start)
  recent.add("b", "down", start + 1m)
  expect recent.problem("a", start + 5m - 1ms) == "closed"
  expect recent.problem("a", start + 5m) is none

  recent.add("c", "closed", start + 5m)
  expect recent.by_card.keys() == ["b", "c"]
}
