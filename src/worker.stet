// Reads requests from standard input, refreshes their cards, and prints an answer to each.
import io
import json
import ./bank { Bank }
import ./feed { Card, Feed }
import ./messages { Answer, BadLine, Request }
import ./schedule { Schedule }
import ./store { Store, StoreError }

pub data Worker { bank: Bank, store: Store, schedule: Schedule }

// Standard output can't be written, so answers are being lost.
pub data OutputLost { cause: io.Error }

// Returns, once the input has ended, whether every answer was current.
pub fn Worker.run(self) -> Bool {
  var line_number = 0, all_current = true
  io.each_stdin_line(line => {
    line_number += 1
    if line.trim().is_empty() { return }

    answer = {
      request = messages.parse_request(line)
      @refresh(request.card).answer(request)
    } catch e {
      Answer.invalid(BadLine { line: line_number, problem: "{e}" })
    }

    if answer is not :current(_) { all_current = false }
    io.write_stdout("{json.encode(answer)}\n") catch cause { fail OutputLost { cause } }
  })

  all_current
}

// How a card's refresh ended.
type Outcome = current(Feed) | stale(Feed, problem: Text) | unavailable

fn Outcome.answer(self, request: Request) -> Answer {
  match self {
    :current(source) => messages.answer(request, source, none)
    :stale(source, problem) => messages.answer(request, source, problem)
    :unavailable => :unavailable(request.refusal("the card's feed can't be read or saved"))
  }
}

fn Worker.refresh(self, card: Card) -> Outcome {
  @bring_up_to_date(card) catch StoreError(e) {
    Log.line("card {card}: {e.message}")
    :unavailable
  }
}

fn Worker.bring_up_to_date(self, card: Card) -> Outcome {
  // Nothing is recorded or saved unless the download was complete.
  claim before Feed.record(_, recorded, _) {
    last Bank.download returned whole and identical(whole, recorded)
  }

  claim before Store.save(_, _) { Bank.download returned _ }

  // No app hears of a change that hasn't been saved.
  claim if succeeds {
    after Feed.record(_, _, _) returned _ { Store.save returned _ }
  }

  var source = @store.load(card)
  began = Clock.now()
  if @schedule.is_fresh(source, began) { return :current(source) }

  download = @bank.download(card, @schedule.days_to_download(source, began)) catch e {
    Log.line("card {card}: {e.problem}")
    return :stale(source, e.problem)
  }

  source.record(download, began)
  @store.save(source)
  :current(source)
}
