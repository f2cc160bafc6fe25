// The requests that haven't been answered yet. All of a card's requests share one refresh.
import ./feed { Card }
import ./messages { Request }

// A card is listed for as long as a task is serving it, even while it has no requests.
pub type Waiting { by_card: Map<Card, List<Request>> = Map() }
  // A request only ever waits for its own card's feed.
  claim every card, requests in @by_card {
    every request in requests { request.card == card }
  }

spec fn Waiting.differs_only_in(self, card: Card, before: Waiting) -> Bool {
  every other: Card {
    other == card or @by_card.get(other) == before.by_card.get(other)
  }
}

pub fn Waiting.new() -> Waiting { Waiting {} }

// Returns true if no task is serving the card, so the caller has to start one.
pub fn Waiting.add(edit self, take request: Request) -> Bool {
  claim result == not (old @by_card).has(request.card)
  claim @by_card[request.card] == ((old @by_card).get(request.card) else []) + [request]
  claim @differs_only_in(request.card, old self)

  card = copy request.card
  is_first = not @by_card.has(card)
  @by_card.get_or_insert(card, []).push(request)
  is_first
}

// Removes and returns the card's requests, oldest first.
pub fn Waiting.collect(edit self, card: Card) -> List<Request> {
  claim (old @by_card).get(card) == result and @by_card[card].is_empty()
  claim every request in result { request.card == card }
  claim @differs_only_in(card, old self)

  replace(edit @by_card[card], [])
}

// Returns true if the card's task may end, and false if more requests have come for it.
pub fn Waiting.release(edit self, card: Card) -> Bool {
  claim (old @by_card).get(card) is some(requests) and result == requests.is_empty()
  claim if result { not @by_card.has(card) } else { identical(self, old self) }
  claim @differs_only_in(card, old self)

  if not @by_card[card].is_empty() { return false }
  _ = @by_card.swap_remove(card)
  true
}

test "a card has one task, which can't end while a request is waiting" {
  (penny, ledgerly) =
    (Request { app: "penny", card: "visa" }, Request { app: "ledgerly", card: "visa" })
  var waiting = Waiting()
  expect waiting.add(penny)
  expect not waiting.add(ledgerly)
  expect waiting.add(Request { app: "penny", card: "amex" })
  expect waiting.collect("visa") == [penny, ledgerly]

  expect not waiting.add(penny)
  expect not waiting.release("visa")
  expect waiting.collect("visa") == [penny]
  expect waiting.release("visa")
  expect waiting.add(penny)
}
