// The cards whose downloads have just failed. Each is left alone for a while, so that asking about
// it doesn't use up the bank's allowance. The times are monotonic, so setting the clock changes
// no wait.
import ./feed { Card }

pub type RecentFailures { wait: Duration, by_card: Map<Card, Failure> = Map() }

data Failure { problem: Text, until: MonotonicTime }

pub fn RecentFailures.new(wait: Duration) -> RecentFailures { RecentFailures { wait } }

// Also forgets the waits that are over.
pub fn RecentFailures.add(edit self, card: Card, problem: Str, now: MonotonicTime) {
  claim every later: MonotonicTime {
    @problem(card, later) == if later < now + @wait { problem } else { none }
  }

  // No other card's wait begins or ends.
  claim every other: Card, later: MonotonicTime {
    other == card or later < now or @problem(other, later) == (old self).problem(other, later)
  }

  @by_card.retain((_, failure) => now < failure.until)
  @by_card[card] = Failure { problem, until: now + @wait }
}

// Returns why the card's download failed, or none if the card may be downloaded.
pub fn RecentFailures.problem(self, card: Card, now: MonotonicTime) -> Text? {
  failure = try @by_card.get(card)
  if now < failure.until { failure.problem } else { none }
}

test "a failure lasts for just the wait, and then takes no memory" {
  start = Clock.monotonic()
  var recent = RecentFailures(5m)
  recent.add("a", "closed", start)
  recent.add("b", "down", start + 1m)
  expect recent.problem("a", start + 5m - 1ms) == "closed"
  expect recent.problem("a", start + 5m) is none

  recent.add("c", "closed", start + 5m)
  expect recent.by_card.keys() == ["b", "c"]
}
