// Cards whose downloads fail.
import json
import server/scenarios {
  FakeResponse, Peers, move_clock, set_disk_fault, start_command, wait, write_file,
}
import /src/messages { Answer, Update }
import /src/samples { Minutes, monday, posted }
import ./support/apps { App, answers_in, requests_for_new_cards }
import ./support/fake_bank { FakeBank }
import ./support/operator { finish, set_date, start_uncached, with_bank }
import ./support/replies { Reply, pause_for }

with scenarios

with Peers = FakeBank {}

test "one entry that can't be read keeps its card stale, until the bank no longer lists it" {
  with_bank(() => {
    var app = App {}
    set_date(0)
    process = start_uncached()
    expect app.sees(process, [posted(-2, 450, "Cafe")]) == "+1"

    bakery = posted(-1, 700, "Bakery")
    declined = json.encode(posted(-1, 900, "Books")).replace("posted", "declined")
    page = `{"total":2,"entries":[` + "{json.encode(bakery)},{declined}" + `]}`
    Peers.script = [FakeResponse { body: page }]
    expect app.ask(process) is :stale(update)
      and update.problem == "the bank's page 1 can't be read"
      and update.changes.is_empty()

    expect app.sees(process, [bakery]) == "-1 +2"
    finish(process)
  })
}

test "a closed card is tried once in each --fresh-for, and other cards go on" {
  (options, requests_for_closed) = each(("", 1), ("--fresh-for 0s", 3))
  with_bank(() => {
    var closed = App { card: "closed" }, other = App {}
    Peers.cards["visa"] = []
    process = start_command("state {options}")
    refused = Answer.stale(Update {
      app: "penny",
      card: "closed",
      problem: "the bank answered page 1 with status 404",
      as_of: none,
      after: "0",
      cursor: "0",
      changes: [],
    })

    expect closed.ask(process) == refused
    wait(1m)
    expect closed.ask(process) == refused
    wait(1m)
    expect other.ask(process) is :current(_)
    wait(2m)
    expect closed.ask(process) == refused and Peers.requests.size == requests_for_closed + 1

    wait(2m)
    Peers.cards["closed"] = monday()
    expect closed.ask(process) is :current(_) and closed.holds(monday())
    finish(process)
  })
}

type FailingReply = Reply where it is :not_found | :slow_error | :unreadable | :miscounted

// All that the bank says during one download, which then fails.
fn until_it_fails(reply: FailingReply) -> List<FakeResponse> {
  times = match reply {
    :slow_error => 4
    :miscounted => 2
    else => 1
  }

  List.filled(times, reply.response())
}

// Some minutes pass, and a new app asks.
data Attempt { minutes: Minutes, trouble: FailingReply? }
type Attempts = List<Attempt> where it.size <= 8

test "however a download fails, its answer stands for just --fresh-for" (attempts: Attempts) {
  set_time_limit(120s)
  with_bank(() => {
    Peers.cards["visa"] = monday()
    var first = App {}
    _ = first.refresh()
    wait(1h)

    process = start_command("state --fresh-for 3m")
    var standing: Answer? = none, age = 0
    for attempt in attempts {
      wait(1m * attempt.minutes, jumps: 1)
      age += attempt.minutes
      Peers.script = attempt.trouble.map(reply => until_it_fails(reply)) else []
      (requests, began) = (Peers.requests.size, Clock.now())
      var app = App {}
      answer = app.ask(process)
      expect app.holds(monday())

      if standing is some(earlier) and age < 3 {
        expect answer == earlier and Peers.requests.size == requests and Clock.now() - began < 1s
      } else {
        expect Peers.requests.size > requests
          and (answer is :current(_)) == (attempt.trouble is none)
        standing = answer
        age = 0
      }
    }

    finish(process)
  })
}

test "closed cards are answered at once, however many apps ask and whoever has the bank" {
  with_bank(() => {
    process = start_command("state --downloads 1")
    input = List.filled_by(30, n => App { name: "app-{n}", card: "closed-{n % 10}" }.request())
    process.type_text(input.join(""))
    wait(10s)

    Peers.script = [pause_for(120)]
    process.type_text(requests_for_new_cards(["a"]))
    for round in 2..=4 {
      wait(10s)
      process.type_text(input.join(""))
      wait(1s)
      expect answers_in(process.stdout()).count(answer => answer is :stale(_)) == 30 * round
    }

    expect Peers.requests.size == 10 + 1
    wait(2m)
    finish(process)
  })
}

test "a failed card still refuses an unknown cursor and a damaged file, whatever the date" {
  with_bank(() => {
    var app = App {}, lost = App { cursor: "1-0000000000000000" }
    process = start_command("state")
    expect app.ask(process) is :stale(_)

    move_clock(each(24h, -24h))
    expect lost.ask(process) is :unknown_cursor(_) and app.ask(process) is :stale(_)
    write_file("state/cards/visa.json", "[")
    expect app.ask(process) is :unavailable(_) and Peers.requests.size == 1
    finish(process)
  })
}

test "a card that was unavailable is tried again at once" {
  with_bank(() => {
    var app = App {}
    Peers.cards["visa"] = []
    Peers.slow_cards.add("visa")
    process = start_command("state")
    process.type_text(app.request())
    wait(1s)
    set_disk_fault(:full)
    wait(10s)
    expect answers_in(process.stdout()) is [:unavailable(_)]

    set_disk_fault(:ok)
    expect app.ask(process) is :current(_) and Peers.requests.size == 2
    finish(process)
  })
}
