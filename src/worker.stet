// One task reads requests from standard input, one prints the answers, and each card that has
// requests gets a task of its own. So cards are served side by side, and only one task at a time
// touches a card's file.
import io
import json
import queue
import rate_limit
import semaphore
import tasks
import ./bank { Bank, Incomplete }
import ./feed { Card, Feed }
import ./messages { Answer, BadLine, Request }
import ./pace { Departures, Turns }
import ./schedule { Schedule }
import ./store { Store, StoreError }
import ./waiting { Waiting }

pub data Worker { bank: Bank, store: Store, schedule: Schedule, max_downloads: Size }

// Standard output can't be written, so answers are being lost.
pub data OutputLost { cause: io.Error }

shared port Requests = Waiting { add, collect, release }
shared port Downloads = semaphore.Semaphore
shared port Answers = queue.Queue<Answer> { handle }

fn answers(take step: queue.Request<Answer>) -> queue.Response<Answer> { Answers.handle(step) }

// Waits while the output is backed up. It fails only when the whole worker is stopping.
fn send(take answer: Answer) {
  if not queue.put(answers, answer) { fail NoAnswer {} }
}

// Returns, once the input has ended and all of it is answered, whether every answer was current.
pub fn Worker.run(self) -> Bool {
  with Requests = Waiting(),
      Downloads = semaphore.Semaphore.new(@max_downloads),
      Turns = rate_limit.Limiter.new(@bank.pace.limit),
      Departures = rate_limit.Limiter.new(@bank.pace.limit),
      Answers = queue.Queue<Answer>.new(64) {
    @bank.pace.resume()
    (all_current, _) = tasks.all(
      () => print_answers(),
      () => {
        queue.Queue<Card>.new(64).feed_workers(
          start => read_requests(card => start(card)),
          card => @serve(card) catch NoAnswer(_) {},
        )
        queue.close(answers)
      },
    )

    all_current
  }
}

fn read_requests(start_serving: fn(Card) -> Bool) {
  var line_number = 0
  io.each_stdin_line(line => {
    line_number += 1
    if line.trim().is_empty() { return }

    request = messages.parse_request(line) catch e {
      return send(:invalid(BadLine { line: line_number, problem: "{e}" }))
    }

    if Requests.add(request) and not start_serving(request.card) { fail NoAnswer {} }
  })
}

fn print_answers() -> Bool {
  var all_current = true
  while queue.pop(answers) is :ok(answer) {
    if answer is not :current(_) { all_current = false }
    io.write_stdout("{json.encode(answer)}\n") catch cause { fail OutputLost { cause } }
  }

  all_current
}

// Requests that come during a refresh share it. The card is released only after its answers are
// queued, so that a later answer can't overtake them.
fn Worker.serve(self, card: Card) {
  loop {
    outcome = @refresh(card)
    for request in Requests.collect(card) { send(outcome.answer(request)) }
    if Requests.release(card) { return }
  }
}

// How a card's refresh ended.
type Outcome = current(Feed) | stale(Feed, problem: Text) | unavailable

fn Outcome.answer(self, request: Request) -> Answer {
  match self {
    :current(source) => messages.answer(request, source, none)
    :stale(source, problem) => messages.answer(request, source, problem)
    :unavailable => :unavailable(request.refusal("the card's feed can't be read or saved"))
  }
}

// Even a panic gives an outcome, or the card's requests would wait forever.
fn Worker.refresh(self, card: Card) -> Outcome {
  tasks.isolated(() => @bring_up_to_date(card)) catch e {
    match e {
      tasks.CancelReason(_) => fail NoAnswer {}
      StoreError(cause) => Log.line("card {card}: {cause.message}")
      tasks.StopReport(report) => Log.line("card {card}: {report}")
    }

    :unavailable
  }
}

fn Worker.bring_up_to_date(self, card: Card) -> Outcome {
  // The feed is loaded again after the wait, so that a long line of cards holds no memory.
  if @fresh_feed(card) is some(source) { return :current(source) }
  semaphore.with_permit(Downloads, () => @download(card))
}

fn Worker.fresh_feed(self, card: Card) -> Feed? {
  source = @store.load(card)
  if @schedule.is_fresh(source, Clock.now()) { source } else { none }
}

fn Worker.download(self, card: Card) -> Outcome {
  // Nothing is recorded or saved unless the download was complete.
  claim before Feed.record(_, recorded, _) {
    last Bank.download returned whole and identical(whole, recorded)
  }

  claim before Store.save(_, _) { Bank.download returned _ }

  // No app hears of a change that hasn't been saved.
  claim if succeeds {
    after Feed.record(_, _, _) returned _ { Store.save returned _ }
  }

  var source = @store.load(card)
  began = Clock.now()
  complete = @bank.download(card, @schedule.days_to_download(source, began)) catch Incomplete(e) {
    if tasks.cancel_reason() is some(reason) { fail reason }
    Log.line("card {card}: {e.problem}")
    return :stale(source, e.problem)
  }

  source.record(complete, began)
  @store.save(source)
  :current(source)
}
