// One task reads requests from standard input, one prints the answers, and each card that has
// requests gets a task of its own. So cards are served side by side, and only one task at a time
// touches a card's file. Tasks are limited, so a card that needs the bank gives up its task and
// joins a line, which has tasks of its own. That way the input is read however slow the bank is.
import io
import json
import queue
import semaphore
import tasks
import ./allowance { Allowance, Turns }
import ./bank { AgedOut, Bank, Incomplete }
import ./entry { Entry }
import ./failures { Failures, RecentFailures }
import ./feed { Card, Feed }
import ./messages { Answer, BadLine, Request }
import ./pace { LongPause, NextInLine }
import ./pages { Days, Download }
import ./reconcile
import ./schedule { Schedule }
import ./store { Store, StoreError }
import ./waiting { Waiting }

pub data Worker {
  bank: Bank,
  store: Store,
  schedule: Schedule,
  max_downloads: Size,
  wait_out: Duration?,
  holds: List<Int>,
}

// Standard output can't be written, so answers are being lost.
pub data OutputLost { cause: io.Error }

// A card that needs the bank, and when it began to wait for it.
data Waiter { card: Card, since: MonotonicTime }

shared port Downloads = semaphore.Semaphore
shared port Line = queue.Queue<Waiter> { handle }
shared port Answers = queue.Queue<Answer> { handle }

// This is written out because a port that's made from a type doesn't get its methods' claims.
port Requests {
  add(take request: Request) -> Bool

  collect(card: Card) -> List<Request>
    claim every request in result { request.card == card }

  release(card: Card) -> Bool
}

shared type SharedRequests { waiting: Waiting }

SharedRequests is Requests {
  fn add(edit self, take request: Request) -> Bool { @waiting.add(request) }
  fn collect(edit self, card: Card) -> List<Request> { @waiting.collect(card) }
  fn release(edit self, card: Card) -> Bool { @waiting.release(card) }
}

fn answers(take step: queue.Request<Answer>) -> queue.Response<Answer> { Answers.handle(step) }

// Waits while the output is backed up. It fails only when the whole worker is stopping.
fn send(take answer: Answer) {
  if not queue.put(answers, answer) { fail NoAnswer {} }
}

fn line(take step: queue.Request<Waiter>) -> queue.Response<Waiter> { Line.handle(step) }

// Never waits, since the line has no limit. It fails only when the whole worker is stopping.
fn line_up(card: Card, since: MonotonicTime) {
  if not queue.put(line, Waiter { card, since }) { fail NoAnswer {} }
}

// Returns, once the input has ended and all of it is answered, whether every answer was current.
pub fn Worker.run(self) -> Bool {
  claim never uses Failures.add except [Worker.download]
  claim never uses Failures.add_refusal except [Bank.obey]
  claim never uses Bank.obey except [Worker.download]
  claim never uses Turns.forget except [pace.Pace.give_back]
  claim never uses pace.Pace.give_back except [Bank.request]

  with Requests = SharedRequests { waiting: Waiting() },
      Failures = RecentFailures(@schedule.fresh_for),
      Downloads = semaphore.Semaphore.new(@max_downloads),
      Turns = Allowance(@bank.pace.limit, @wait_out),
      NextInLine = semaphore.Semaphore.new(1),
      Line = queue.Queue<Waiter>.new(Size.largest()),
      Answers = queue.Queue<Answer>.new(64) {
    @bank.pace.resume()
    (all_current, _, _) = tasks.all(
      () => print_answers(),
      () => {
        queue.Queue<Card>.new(64).feed_workers(
          max_tasks: 64,
          start => read_requests(card => start(card)),
          card => @serve(card, may_download: false, began: Clock.monotonic()) catch NoAnswer(_) {},
        )
        queue.close(line)
      },
      () => {
        queue.Queue<Waiter>.new(64).feed_workers(
          start => while queue.pop(line) is :ok(waiter) and start(waiter) {},
          waiter => @serve(
            waiter.card,
            may_download: true,
            began: waiter.since,
          ) catch NoAnswer(_) {},
        )
        queue.close(answers)
      },
    )

    all_current
  }
}

fn read_requests(start_serving: fn(Card) -> Bool) {
  var line_number = 0
  io.each_stdin_line(text => {
    line_number += 1
    if text.trim().is_empty() { return }

    request = messages.parse_request(text) catch e {
      return send(:invalid(BadLine { line: line_number, problem: "{e}" }))
    }

    if Requests.add(request) and not start_serving(request.card) { fail NoAnswer {} }
  })
}

fn print_answers() -> Bool {
  var all_current = true
  while queue.pop(answers) is :ok(answer) {
    if answer is not :current(_) { all_current = false }
    io.write_stdout("{json.encode(answer)}\n") catch cause { fail OutputLost { cause } }
  }

  all_current
}

// Requests that come during a refresh share it. The card is released only after its answers are
// queued, so that a later answer can't overtake them.
fn Worker.serve(self, card: Card, may_download: Bool, began: MonotonicTime) {
  claim before Outcome.answer(outcome, _) {
    last Worker.refresh(_, refreshed, _) returned some(latest)
      and refreshed == card
      and identical(latest, outcome)
  }

  claim before Outcome.answer(_, request) { request.card == card }
  claim before send(answer) {
    last Outcome.answer returned given and identical(given, answer)
  }

  // It sends as many answers as it collects requests, and goes on until the card is released or
  // is in the line.
  claim if succeeds {
    send.calls.size == Requests.collect.calls.sum(call => call.result?.size else 0)
      and ((last Requests.release(released) returned true and released == card)
        or line_up(card) returned _)
  }

  // A card that has come from the line isn't sent back to it.
  claim if may_download { line_up never called }

  var since = began
  loop {
    outcome = @refresh(card, may_download, since) else return line_up(card, since)
    for request in Requests.collect(card) { send(outcome.answer(request)) }
    if Requests.release(card) { return }
    since = Clock.monotonic()  // A pause that's over isn't held against the next requests.
  }
}

// How a card's refresh ended.
type Outcome = current(Feed) | stale(Feed, problem: Text) | unavailable

fn Outcome.answer(self, request: Request) -> Answer {
  claim match self {
    :current(source) => result == messages.answer(request, source, none)
    :stale(source, problem) => result == messages.answer(request, source, problem)
    :unavailable => result is :unavailable(_)
  }

  match self {
    :current(source) => messages.answer(request, source, none)
    :stale(source, problem) => messages.answer(request, source, problem)
    :unavailable => :unavailable(request.refusal("the card's feed can't be read or saved"))
  }
}

// Returns none if the card needs a download and may not have one. Even a panic gives an outcome, or
// the card's requests would wait forever.
fn Worker.refresh(self, card: Card, may_download: Bool, since: MonotonicTime) -> Outcome? {
  claim if succeeds and result is some(:current(source) | :stale(source, _)) {
    is_on_disk(source, card)
  }

  claim if succeeds and may_download { result is not none }

  tasks.isolated(() => @bring_up_to_date(card, may_download, since)) catch e {
    match e {
      tasks.CancelReason(_) if tasks.is_canceled() => fail NoAnswer {}  // The worker is stopping.
      tasks.CancelReason(_) => Log.line("card {card}: its refresh was canceled")
      StoreError(cause) => Log.line("card {card}: {cause.message}")
      tasks.StopReport(report) => Log.line("card {card}: {report}")
    }

    :unavailable
  }
}

// Whether this is the card's feed just as it was loaded from its file, or saved there.
spec fn is_on_disk(source: Feed, card: Card) -> Bool {
  source.history.card == card
    and ((any Store.load(_, _) returned loaded { identical(loaded, source) })
      or (any Store.save(_, saved) returned _ { identical(saved, source) }))
}

fn Worker.bring_up_to_date(self, card: Card, may_download: Bool, since: MonotonicTime) -> Outcome? {
  claim if succeeds and result is some(:current(source) | :stale(source, _)) {
    is_on_disk(source, card)
  }

  claim if succeeds and may_download { result is not none }
  claim if not may_download { Worker.download never called }
  claim if succeeds and result is some(:current(source)) {
    (last Worker.fresh_feed returned some(fresh) and identical(fresh, source))
      or (last Worker.download returned :current(saved) and identical(saved, source))
  }

  // A card that has just failed or been refused is answered without the bank or the line.
  claim before Worker.download(_, _) {
    last Failures.problem(asked, _) returned none and asked == card
  }

  claim if succeeds and last Failures.problem returned some(_) { result is some(:stale(_, _)) }

  // Only a download begins a wait, so the answers during one don't lengthen it.
  claim before Failures.add_refusal(refused, _, _) { refused == card }
  claim before Failures.add(failing, _, _) { failing == card and Worker.fetch failed Incomplete(_) }

  // A card neither joins the line nor begins a download once a long pause has cut its wait short.
  claim if succeeds and result is none {
    last Turns.cuts_short(asked) returned false and asked == since
  }

  claim before Worker.download(_, _) {
    last Turns.cuts_short(asked) returned false and asked == since
  }

  // A download that's dropped is answered as paused, and nothing is saved or counts as a failure.
  claim if succeeds and Bank.download failed LongPause(_) {
    result is some(:stale(_, problem))
      and problem == "the bank asked for a pause"
      and Store.save never called
      and Failures.add never called
  }

  if Failures.problem(card, Clock.monotonic()) is some(problem) {
    return :stale(@store.load(card), problem)
  }

  // The feed is loaded again after the wait, so that a long line of cards holds no memory.
  if @fresh_feed(card) is some(source) { return :current(source) }
  {
    pace.give_up_if_paused(since)
    if not may_download { return none }

    // The refused card gives up its permit, which then passes down the whole line.
    semaphore.with_permit(Downloads, () => {
      pace.give_up_if_paused(since)
      @download(card)
    })
  } catch LongPause(_) {
    :stale(@store.load(card), failures.paused)
  }
}

fn Worker.fresh_feed(self, card: Card) -> Feed? {
  // A feed is called current without asking the bank only if its last download is recent.
  claim if succeeds and result is some(source) {
    source.history.as_of is some(as_of)
      and last Clock.now returned now
      and as_of <= now
      and now - as_of < @schedule.fresh_for
  }

  source = @store.load(card)
  if @schedule.is_fresh(source, Clock.now()) { source } else { none }
}

spec fn reproduces(source: Feed, whole: Download) -> Bool {
  every entry: Entry {
    if whole.days.first <= entry.date <= whole.days.last {
      reconcile.copies(source.statement, entry) == whole.entries.count(each => each == entry)
    }
  }
}

fn Worker.download(self, card: Card) -> Outcome {
  // The bank is asked about this card, from early enough for each pending purchase in its
  // history. Those are also the days that are recorded, and in that feed.
  claim before Store.load(_, loaded) { loaded == card }
  claim before Bank.download(_, asked, days, given) {
    asked == card
      and given == @schedule
      and last Store.load returned seen
      and last Schedule.days_to_download(_, _, now) returned _
      and @schedule.reaches_every_pending(days, seen, now)
  }

  // They're the schedule's days for that feed, at the time that's recorded as the download's.
  claim before Feed.record(seen, recorded, at, _, _) {
    recorded.days == @schedule.days_to_download(seen, at)
  }

  // A download is recorded as full just if one was due, and it then went back over the history.
  claim before Feed.record(seen, recorded, at, is_full, _) {
    is_full == @schedule.is_full_due(seen, at)
      and if is_full { @schedule.reaches_history(recorded.days, at) }
  }

  // An entry from before the history stays just as it was, whatever the bank lists.
  claim before Store.save(_, saved) {
    last Store.load returned loaded
      and saved.history.as_of is some(at)
      and every id, entry in loaded.statement {
        @schedule.is_in_history(entry.date, at) or saved.statement.get(id) == entry
      }
  }

  claim before Feed.record(seen, recorded, at, _, _) {
    last Store.load returned loaded
      and identical(loaded, seen)
      and @schedule.reaches_every_pending(recorded.days, seen, at)
  }

  // Nothing is recorded or saved unless the download was complete.
  claim before Feed.record(_, recorded, _, _, _) {
    last Bank.download returned whole and identical(whole, recorded)
  }

  claim before Store.save(_, saved) {
    saved.history.card == card and last Bank.download returned whole and reproduces(saved, whole)
  }

  // A save keeps every link that the file had.
  claim before Store.save(_, saved) {
    last Store.load returned loaded and saved.history.links.starts_with(loaded.history.links)
  }

  claim Feed.record.calls.size <= 1

  // Apps are answered from the very feed that was saved. If the download failed, they're answered
  // from the one that was loaded, and nothing is saved.
  claim if succeeds {
    match result {
      :current(source) => last Store.save(_, saved) returned _ and identical(saved, source)
      :stale(source, _) => Bank.download failed _
        and Store.save never called
        and last Store.load returned loaded
        and identical(loaded, source)
      :unavailable => false
    }
  }

  claim if succeeds {
    after Worker.fetch(_, _, _) failed _ { Failures.add(card) called }
  }

  claim if succeeds {
    after Bank.download(_, _, _, _) failed Incomplete(_) { Failures.add(card) called }
  }

  // No app hears of a change that hasn't been saved.
  claim if succeeds {
    after Feed.record(_, _, _, _, _) returned _ { Store.save returned _ }
  }

  var source = @store.load(card)
  (complete, began) = @fetch(card, source) catch Incomplete(e) {
    if tasks.cancel_reason() is some(reason) { fail reason }
    Failures.add(card, e.problem, Clock.monotonic())
    Log.line("card {card}: {e.problem}")
    return :stale(source, e.problem)
  }

  prove @schedule.is_in_history(complete.days.first, began)
  source.record(complete, began, is_full: @schedule.is_full_due(source, began), holds: @holds)
  @store.save(source)
  :current(source)
}

// How many times a download may begin, if midnight keeps taking its first day out of the history.
const starts_per_download = 3

// Returns a complete download, and when it began. One that outlasts its first day begins again.
fn Worker.fetch(self, card: Card, source: Feed) -> (Download, Moment) {
  for _ in 0..starts_per_download {
    began = Clock.now()
    days = @schedule.days_to_download(source, began)
    return (@bank.download(card, days, @schedule) catch AgedOut(_) { continue }, began)
  }

  fail Incomplete { problem: "the download couldn't be finished within a day" }
}
