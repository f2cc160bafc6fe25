// A bank that lists each card's entries two to a page, and keeps a record of what it was asked. A
// test reaches its fields through `Peers`.
import time
import server/scenarios { FakeResponse, PeerRequest, Peers }
import /src/entry { Entry }
import /src/samples { day }
import ./replies { Reply, page_of }

with Peers = FakeBank {}

pub shared type FakeBank {
  pub cards: Map<Text, List<Entry>> = Map(),
  pub broken_page: Int? = none,
  pub slow_cards: Set<Text> = Set(),
  pub script: List<FakeResponse> = [],  // What it says to the next requests, whatever they ask.
  pub always_refused: Map<Text, FakeResponse> = Map(),  // By card.
  pub refused_at: Map<Text, List<Moment>> = Map(),  // When each of those was asked for.
  // After this many requests in all, the visa card's list changes to this.
  pub upcoming: (Int, List<Entry>)? = none,
  pub hold_ups: List<Duration> = [],  // How long the next requests take to arrive.
  pub requests: List<Moment> = [],    // When each one arrived.
  pub asked_from: Text = "",          // The first day of the latest request.
  pub pauses: List<Moment> = [],      // When it answered 429.
  pub first_kept: time.Date? = none,  // It leaves out earlier days, or else refuses them.
  pub refuses_old_days: Bool = false,
  pub longest_reach: Int = 0,  // The most days that any request went back from when it left.
}

const page_size = 2

pub FakeBank is Peers {
  fn respond(edit self, request: PeerRequest) -> FakeResponse {
    hold_up = if @hold_ups.is_empty() { 0s } else { @hold_ups.remove(0) }
    var response = @receive(PeerRequest { ..request, at: request.at + hold_up })
    response.delay_ms += hold_up.ms()
    response
  }
}

fn FakeBank.receive(edit self, request: PeerRequest) -> FakeResponse {
  if @upcoming is some((after, listed)) and @requests.size == after { @cards["visa"] = listed }
  @requests.push(request.at)
  @asked_from = request.query["from"]
  from = time.Date.parse(@asked_from) else panic("a day is a date")
  @longest_reach = max(@longest_reach, time.days_between(from, time.date(request.at - 100ms)))
  expect request.header("authorization") == "Bearer placeholder-token"
  if not @script.is_empty() {
    scripted = @script.remove(0)
    if scripted.status == 429 { @pauses.push(request.at) }
    return scripted
  }

  ["GET", "cards", card, "activity"] = request.route else panic("the bank has one route")
  if @always_refused.get(card) is some(refusal) {
    @refused_at.get_or_insert(card, []).push(request.at)
    return refusal
  }

  all = @cards.get(card) else return Reply.not_found.response()
  number = request.query["page"].to_int() else panic("a page is a number")
  if number == @broken_page { return Reply.error.response() }

  first = if @first_kept is some(kept) { max(@asked_from, "{kept}") } else { @asked_from }
  if @refuses_old_days and first != @asked_from { return FakeResponse { status: 400 } }

  listed = all.filter(entry => first <= "{entry.date}" <= request.query["to"])
  entries = listed[min((number - 1) * page_size, listed.size)..].first_items(page_size)
  FakeResponse {
    ..page_of(listed.size, entries),
    delay_ms: if @slow_cards.has(card) { 5000 } else { 0 },
  }
}

pub fn was_asked_from(first: Int) -> Bool { Peers.asked_from == "{day(first)}" }

pub fn busiest(period: Duration) -> Int {
  times = Peers.requests
  times.map(start => times.count(at => start <= at < start + period)).max() else 0
}

pub fn busiest_minute() -> Int { busiest(1m) }
