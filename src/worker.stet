// Runs the worker's tasks. What they do for a card is in refresh.stet.
//
// One task reads requests from standard input, one prints the answers, and each card that has
// requests gets a task of its own. So cards are served side by side, and only one task at a time
// touches a card's file. Tasks are limited, so a card that needs the bank gives up its task and
// joins a line, which has tasks of its own. That way the input is read however slow the bank is.
import io
import json
import queue
import semaphore
import tasks
import ./allowance { Allowance, Turns }
import ./bank { Bank }
import ./cooldowns { CardCooldowns, Cooldowns }
import ./feed { Card }
import ./messages { Answer, BadLine, Request }
import ./pace { NextInLine }
import ./refresh { Downloads, Outcome, Refresher }
import ./waiting { Waiting }

pub data Worker { refresher: Refresher, max_downloads: Size, wait_out: Duration? }

// Standard output can't be written, so answers are being lost.
pub data OutputLost { cause: io.Error }

// A card that needs the bank, and when it began to wait for it.
data Waiter { card: Card, since: MonotonicTime }

shared port Line = queue.Queue<Waiter> { handle }
shared port Answers = queue.Queue<Answer> { handle }

// This is written out because a port that's made from a type doesn't get its methods' claims.
port Requests {
  add(take request: Request) -> Bool

  collect(card: Card) -> List<Request>
    claim every request in result { request.card == card }

  release(card: Card) -> Bool
}

shared type SharedRequests { waiting: Waiting }

SharedRequests is Requests {
  fn add(edit self, take request: Request) -> Bool { @waiting.add(request) }
  fn collect(edit self, card: Card) -> List<Request> { @waiting.collect(card) }
  fn release(edit self, card: Card) -> Bool { @waiting.release(card) }
}

fn answers(take step: queue.Request<Answer>) -> queue.Response<Answer> { Answers.handle(step) }

// Waits while the output is backed up. It fails only when the whole worker is stopping.
fn send(take answer: Answer) {
  if not queue.put(answers, answer) { fail NoAnswer {} }
}

fn line(take step: queue.Request<Waiter>) -> queue.Response<Waiter> { Line.handle(step) }

// Never waits, since the line has no limit. It fails only when the whole worker is stopping.
fn line_up(card: Card, since: MonotonicTime) {
  if not queue.put(line, Waiter { card, since }) { fail NoAnswer {} }
}

// Returns, once the input has ended and all of it is answered, whether every answer was current.
pub fn Worker.run(self) -> Bool {
  claim never uses Cooldowns.begin_after_failure except [Refresher.download_and_save]
  claim never uses Cooldowns.begin_after_refusal except [Bank.obey]
  claim never uses Bank.obey except [Refresher.download_and_save]
  claim never uses Turns.forget except [pace.Pace.give_back]
  claim never uses pace.Pace.give_back except [Bank.request]

  with Requests = SharedRequests { waiting: Waiting() },
      Cooldowns = CardCooldowns(@refresher.schedule.fresh_for),
      Downloads = semaphore.Semaphore.new(@max_downloads),
      Turns = Allowance(@refresher.bank.pace.limit, @wait_out),
      NextInLine = semaphore.Semaphore.new(1),
      Line = queue.Queue<Waiter>.new(Size.largest()),
      Answers = queue.Queue<Answer>.new(64) {
    @refresher.bank.pace.resume()
    (all_current, _, _) = tasks.all(
      () => print_answers(),
      () => {
        queue.Queue<Card>.new(64).feed_workers(
          max_tasks: 64,
          start => read_requests(card => start(card)),
          card => {
            @answer_requests(
              card,
              may_download: false,
              began: Clock.monotonic(),
            ) catch NoAnswer(_) {}
          },
        )
        queue.close(line)
      },
      () => {
        queue.Queue<Waiter>.new(64).feed_workers(
          start => while queue.pop(line) is :ok(waiter) and start(waiter) {},
          waiter => @answer_requests(
            waiter.card,
            may_download: true,
            began: waiter.since,
          ) catch NoAnswer(_) {},
        )
        queue.close(answers)
      },
    )

    all_current
  }
}

fn read_requests(start_serving: fn(Card) -> Bool) {
  var line_number = 0
  io.each_stdin_line(text => {
    line_number += 1
    if text.trim().is_empty() { return }

    request = messages.parse_request(text) catch e {
      return send(:invalid(BadLine { line: line_number, problem: "{e}" }))
    }

    if Requests.add(request) and not start_serving(request.card) { fail NoAnswer {} }
  })
}

fn print_answers() -> Bool {
  var all_current = true
  while queue.pop(answers) is :ok(answer) {
    if answer is not :current(_) { all_current = false }
    io.write_stdout("{json.encode(answer)}\n") catch cause { fail OutputLost { cause } }
  }

  all_current
}

// Requests that come during a refresh share it. The card is released only after its answers are
// queued, so that a later answer can't overtake them.
fn Worker.answer_requests(self, card: Card, may_download: Bool, began: MonotonicTime) {
  claim before Outcome.answer(outcome, _) {
    last Refresher.refresh_in_isolation(_, refreshed, _) returned some(latest)
      and refreshed == card
      and identical(latest, outcome)
  }

  claim before Outcome.answer(_, request) { request.card == card }
  claim before send(answer) {
    last Outcome.answer returned given and identical(given, answer)
  }

  // It sends as many answers as it collects requests, and goes on until the card is released or
  // is in the line.
  claim if succeeds {
    send.calls.size == Requests.collect.calls.sum(call => call.result?.size else 0)
      and ((last Requests.release(released) returned true and released == card)
        or line_up(card) returned _)
  }

  // A card that has come from the line isn't sent back to it.
  claim if may_download { line_up never called }

  var since = began
  loop {
    outcome =
      @refresher.refresh_in_isolation(card, may_download, since) else return line_up(card, since)
    for request in Requests.collect(card) { send(outcome.answer(request)) }
    if Requests.release(card) { return }
    since = Clock.monotonic()  // A pause that's over isn't held against the next requests.
  }
}
