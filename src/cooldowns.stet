// A card has a cooldown once its download has failed, or the bank has refused it with a long pause,
// which is no failure. It isn't downloaded meanwhile, so that asking about it doesn't keep the bank
// from other cards. The times are monotonic, so setting the clock changes no cooldown.
import ./feed { Card }

pub shared port Cooldowns = CardCooldowns { begin_after_failure, begin_after_refusal, problem }

// The problem of a card that's answered during a long pause, or in the cooldown after its own.
pub const paused = "the bank asked for a pause"

pub type CardCooldowns { length: Duration, by_card: Map<Card, Cooldown> = Map() }

data Cooldown { problem: Text, until: MonotonicTime }

pub fn CardCooldowns.new(length: Duration) -> CardCooldowns { CardCooldowns { length } }

pub fn CardCooldowns.begin_after_failure(edit self, card: Card, problem: Str, now: MonotonicTime) {
  claim every later: MonotonicTime {
    @problem(card, later) == if later < now + @length { problem } else { none }
  }

  claim @differs_only_in(card, old self, now)

  @begin(card, Cooldown { problem, until: now + @length }, now)
}

// The length counts from the end of the pause that this card was given.
pub fn CardCooldowns.begin_after_refusal(
  edit self,
  card: Card,
  pause: Duration,
  now: MonotonicTime,
) {
  claim every later: MonotonicTime {
    @problem(card, later) == if later < now + pause + @length { paused } else { none }
  }

  claim @differs_only_in(card, old self, now)

  @begin(card, Cooldown { problem: paused, until: now + pause + @length }, now)
}

// No other card's cooldown begins or ends.
spec fn CardCooldowns.differs_only_in(
  self,
  card: Card,
  before: CardCooldowns,
  now: MonotonicTime,
) -> Bool {
  every other: Card, later: MonotonicTime {
    other == card or later < now or @problem(other, later) == before.problem(other, later)
  }
}

// Also forgets the cooldowns that are over.
fn CardCooldowns.begin(edit self, card: Card, take cooldown: Cooldown, now: MonotonicTime) {
  @by_card.retain((_, earlier) => now < earlier.until)
  @by_card[card] = cooldown
}

// Returns why the card is left alone, or none if it may be downloaded.
pub fn CardCooldowns.problem(self, card: Card, now: MonotonicTime) -> Text? {
  cooldown = try @by_card.get(card)
  if now < cooldown.until { cooldown.problem } else { none }
}

test "a cooldown lasts for just its length, and then takes no memory" {
  start = Clock.monotonic()
  var cooldowns = CardCooldowns(5m)
  cooldowns.begin_after_failure("a", "closed", start)
  cooldowns.begin_after_failure("b", "down", start + 1m)
  expect cooldowns.problem("a", start + 5m - 1ms) == "closed"
  expect cooldowns.problem("a", start + 5m) is none

  cooldowns.begin_after_failure("c", "closed", start + 5m)
  expect cooldowns.by_card.keys() == ["b", "c"]
}
