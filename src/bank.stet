// The bank's old system, which lists a card's activity a page at a time.
import backoff
import time
import web
import ./allowance { Turns }
import ./cooldowns { Cooldowns }
import ./feed { Card }
import ./pace { Pace, back_off, give_up_if_paused, time_limit }
import ./pages { Days, Download, Flaw, Page }
import ./schedule { Schedule }

pub type Bank { api: web.Client, pub readonly pace: Pace }

// Why there's no complete download, in words that an app may be shown.
pub data Incomplete { problem: Text }

// Midnight has passed, and the download's first day is no longer in the history.
pub data AgedOut {}

const tries_per_page = 4
const readings_per_list = 3

// The client mustn't retry by itself, since each try needs a turn.
pub fn Bank.new(take api: web.Client, take pace: Pace) -> Bank {
  Bank { api: web.Client { ..api, timeout: time_limit, retry: none }, pace }
}

// Starts again from the first page if the list changes while it's being read. Fails with AgedOut
// rather than ask for a day that has left the schedule's history.
pub fn Bank.download(self, card: Card, days: Days, schedule: Schedule) -> Download {
  // The bank is only asked about this card and these days.
  claim before web.Client.send(_, path, _) {
    any number: Int { path == address(card, days, number) }
  }

  claim before Bank.request(_, asked_card, asked_days, _, given) {
    asked_card == card and asked_days == days and given == schedule
  }

  // The result is one whole reading of the list, whose pages all came from the bank.
  claim if succeeds {
    result.days == days and last pages.download(_, _) returned whole and identical(whole, result)
  }

  claim if succeeds {
    every at, kept in result.pages {
      any Bank.page(_, _, _, number, _) returned page { number == at + 1 and page == kept }
    }
  }

  var retries = backoff.Backoff.new(max_attempts: readings_per_list, first_delay: 1s)
  loop {
    return pages.download(days, number => @page(card, days, number, schedule)) catch Flaw(flaw) {
      if flaw is :moved and back_off(edit retries) { continue }
      fail Incomplete { problem: flaw.message }
    }
  }
}

// A page that fails is asked for again by itself, since requests are too few to waste.
fn Bank.page(self, card: Card, days: Days, number: Int, schedule: Schedule) -> Page {
  claim before Bank.request(_, _, _, asked, _) { asked == number }

  // A page is what the bank's latest response said, and that was a whole one with status 200.
  claim if succeeds {
    last Bank.request returned some(response)
      and response.status == 200
      and not response.truncated
      and response.parse_json<Page>() returns page
      and page == result
  }

  var retries = backoff.Backoff.new(max_attempts: tries_per_page, first_delay: 1s)
  loop {
    response = @request(card, days, number, schedule) else {
      if back_off(edit retries) { continue }
      fail Incomplete { problem: "the bank didn't send page {number}" }
    }

    if response.status == 200 {
      return response.parse_json<Page>() catch e {
        Log.line("card {card}: page {number}: {e}")
        fail Incomplete { problem: "the bank's page {number} can't be read" }
      }
    }

    if response.status is 429 | 500..=599 and back_off(edit retries) { continue }
    fail Incomplete { problem: "the bank answered page {number} with status {response.status}" }
  }
}

// Returns none if no response came, or a page broke off.
fn Bank.request(self, card: Card, days: Days, number: Int, schedule: Schedule) -> web.Response? {
  claim before web.Client.send(_, _, _) { Pace.take_turn returned _ }
  claim before Pace.end_turn(_, _) { web.Client.send returned _ }
  claim web.Client.send.calls.size <= 1
  claim before web.Client.send(_, path, _) { path == address(card, days, number) }
  claim if succeeds and result is some(given) {
    last web.Client.send returned :response(came) and identical(came, given)
  }

  claim before web.Client.send(_, _, call) { call.effect is :once and call.max_redirects == 0 }
  claim if succeeds {
    after web.Client.send(_, _, _) returned :response(came) {
      came.status != 429 or Pace.pause returned _
    }
  }

  // A card only gets a cooldown from a response to its own request.
  claim before Bank.obey(_, refused, response) {
    refused == card and last web.Client.send returned :response(came) and identical(came, response)
  }

  // The days are checked once the wait for a turn is over, however long that took.
  claim before may_ask_for(_, _) { Pace.take_turn returned _ }
  claim before web.Client.send(_, _, _) {
    last may_ask_for(checked, given) returned true
      and checked == days
      and given == schedule
      and Pace.take_turn.calls.size == 1
  }

  // A turn is either used or given back.
  claim web.Client.send never called or Pace.give_back never called

  turn = @pace.take_turn()
  if not may_ask_for(days, schedule) {
    @pace.give_back(turn)
    fail AgedOut {}
  }

  sent = @api.send(
    address(card, days, number),
    // Without `:once`, the client would send it again by itself if the connection closed. Without
    // `truncate_body`, a refusal whose body broke off would lose its Retry-After.
    web.Request { effect: :once, truncate_body: true, allow_close_delimited: true },
  )
  ended = Clock.monotonic()
  is_refused = sent is :response(refusal) and @obey(card, refusal)
  @pace.end_turn(turn)

  // A long pause is no failure of the card's, even if this was the page's last try.
  if is_refused { give_up_if_paused(ended) }
  if take sent is :response(response) and not is_broken_page(response) { response } else { none }
}

fn may_ask_for(days: Days, schedule: Schedule) -> Bool {
  claim last Clock.now returned now
    and result == (time.days_between(days.first, time.date(now)) <= schedule.history_days)

  days.first >= schedule.earliest_day(Clock.now())
}

// A page with no length ends when the connection closes, so only its JSON shows if it's whole.
fn is_broken_page(response: web.Response) -> Bool {
  if response.status != 200 or not response.maybe_truncated { return false }
  _ = response.json() catch _ { return true }
  false
}

fn address(card: Card, days: Days, number: Int) -> Url {
  "/cards/{card}/activity?from={days.first}&to={days.last}&page={number}"
}

// Returns whether the response asked for a pause. If it didn't say for how long, it's for a whole
// period.
fn Bank.obey(self, card: Card, response: web.Response) -> Bool {
  // The card gets a cooldown just if its own pause is long, even if that then can't be saved.
  claim before Pace.pause(_, length) {
    last Turns.is_long(asked) returned is_long
      and asked == length
      and if is_long { Cooldowns.begin_after_refusal(card, length) called }
  }

  claim before Cooldowns.begin_after_refusal(refused, length, _) {
    refused == card
      and response.status is 429 | 503
      and last Turns.is_long(asked) returned true
      and asked == length
  }

  asked_for = response.retry_after(Clock.now())
  is_pause = response.status == 429 or (response.status == 503 and asked_for is not none)
  if not is_pause { return false }

  length = asked_for else @pace.limit.per
  if Turns.is_long(length) {
    Cooldowns.begin_after_refusal(card, length, Clock.monotonic())
  }

  @pace.pause(length)
  true
}
