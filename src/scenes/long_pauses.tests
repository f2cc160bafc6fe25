// Pauses that are longer than --wait-out.
import server/scenarios { FakeResponse, Peers, run_command, set_disk_fault, start_command, wait }
import /src/changes { Removal, Row }
import /src/entry { Entry }
import /src/link_ledger { Link }
import /src/messages { Answer, Update }
import /src/samples { Minutes, monday, pending, posted }
import ./support/apps {
  App, answered, answers_in, is_paused, requests_for_empty_cards, requests_for_new_cards,
}
import ./support/fake_bank { FakeBank, busiest }
import ./support/operator { finish, kill_after_refusal, set_date, start_uncached, with_bank }
import ./support/replies { PauseKind, Reply, page_of, pause_for }

with scenarios

with Peers = FakeBank {}

test "a pause from before a restart is waited out only once --wait-out or less is left" {
  pause = each(PauseKind.all)
  with_bank(() => {
    kill_after_refusal(pause.response())
    var app = App { card: "a" }
    process = start_command("state --wait-out 10s")
    expect is_paused(app.ask_briefly(process))
    wait(Peers.requests[0] + pause.length - 11s - Clock.now())
    expect is_paused(app.ask_briefly(process))

    wait(2s)
    expect app.ask(process) is :current(_) and app.holds(monday())
    expect pause.length <= Peers.requests[1] - Peers.requests[0] < pause.length + 1s
    finish(process)
  })
}

test "during a long pause a saved feed is sent with its links, even after a restart" {
  with_bank(() => {
    var app = App { card: "a" }, newcomer = App { card: "b" }
    var lost = App { card: "a", cursor: "3-00" }
    set_date(0)
    first_run = start_uncached("--wait-out 10s")
    expect app.sees(first_run, [pending(-4, 2000, "TST* LUIGIS")]) == "+1"
    var absent = [copy app, copy app]
    expect app.sees(first_run, []) == "-1"
    dinner = posted(-2, 2400, "Luigi's Trattoria")
    Peers.cards["a"] = [dinner]
    :current(third) = app.ask(first_run) else panic("not current: {first_run.stdout()}")

    Peers.script = [pause_for(3600)]
    nothing = Update {
      app: "penny",
      card: "b",
      problem: "the bank asked for a pause",
      as_of: none,
      after: "0",
      cursor: "0",
      changes: [],
    }

    expect newcomer.ask_briefly(first_run) == :stale(nothing)

    saved = Answer.stale(Update {
      ..nothing,
      card: "a",
      as_of: third.as_of,
      after: absent[0].cursor,
      cursor: third.cursor,
      changes: [:removed(Removal { id: 1 }), :added(Row { id: 2, entry: dinner })],
      links: [Link { pending: 1, final: 2 }],
    })

    expect absent[0].ask_briefly(first_run) == saved
    expect lost.ask_briefly(first_run) is :unknown_cursor(_)
    first_run.close_input()
    expect first_run.wait_for_exit(1s) == 1

    second_run = start_uncached("--wait-out 10s")
    expect absent[1].ask_briefly(second_run) == saved and Peers.requests.size == 4
    finish(second_run)
  })
}

test "a fresh card is current during a long pause, and only the refused one is worse off after it" {
  with_bank(() => {
    var apps = ["a", "b", "c", "d"].map(card => App { card })
    for app in apps { Peers.cards[app.card] = [] }
    process = start_command("state --wait-out 10s")
    began = Clock.now()
    expect apps[0].ask(process) is :current(_)

    wait(began + 10s - Clock.now())
    Peers.script = [FakeResponse { ..pause_for(60), status: 503 }]
    expect is_paused(apps[1].ask_briefly(process))

    wait(began + 20s - Clock.now())
    expect apps[0].ask_briefly(process) is :current(_) and is_paused(apps[2].ask_briefly(process))

    wait(began + 65s - Clock.now())
    expect apps[3].ask(process) is :current(_) and 70s <= Peers.requests[2] - began < 71s

    wait(began + 80s - Clock.now())
    expect Peers.requests.size == 3
    expect apps[2].ask_briefly(process) is :current(_) and Peers.requests.size == 4
    expect is_paused(apps[1].ask_briefly(process)) and Peers.requests.size == 4

    wait(began + 371s - Clock.now())
    expect apps[1].ask_briefly(process) is :current(_) and Peers.requests.size == 5
    finish(process)
  })
}

test "a pause of just --wait-out is waited out, and so is any without the option" {
  (options, seconds) = each(("--wait-out 10s", 10), ("--wait-out 0s", 0), ("", 3600))
  with_bank(() => {
    Peers.script = [pause_for(seconds)]
    process = start_command("state {options}")
    process.type_text(requests_for_new_cards(["a"]))
    process.close_input()
    expect process.wait_for_exit(2h) == 0 and answered(process.stdout()) == ["penny a"]
    expect 1s * seconds <= Peers.requests[1] - Peers.requests[0] < 1s * seconds + 2s
  })
}

test "the refused card is paused on any try, however little too long the pause is" {
  (earlier_tries, sync_time) = (each(0..=3), each(1ms, 2s))
  with_bank(() => {
    var app = App {}
    Peers.cards["visa"] = []
    Peers.script = List.filled(earlier_tries, Reply.error.response()) + [pause_for(11)]
    process = start_command("state --wait-out 10s")
    wait(1s)
    set_disk_fault(:slow(sync_time))
    expect is_paused(app.ask(process)) and Peers.requests.size == earlier_tries + 1
    wait(11s + 5m)
    expect app.ask(process) is :current(_)
    finish(process)
  })
}

test "a long pause ends the waits for the allowance and for another try" {
  with_bank(() => {
    // One card is refused while one is about to try again, and two have no turn.
    Peers.script = [
      FakeResponse { status: 500, delay_ms: 2000 },
      FakeResponse { ..pause_for(600), delay_ms: 2100 },
    ]
    process = start_command("state --wait-out 10s --requests 2 --per 1h")
    process.type_text(requests_for_empty_cards("card", 4))
    process.close_input()
    wait(2s)
    expect process.stdout() == "" and process.wait_for_exit(450ms) == 1
    expect answers_in(process.stdout()).count(is_paused) == 4 and Peers.requests.size == 2
  })
}

test "a reply that's on its way is awaited, and its download goes on only if the pause allows" {
  (reply, pause, outcome, requests) = each(
    (Reply.empty_list.response(), 600, "current", 2),
    (Reply.not_found.response(), 600, "the bank answered page 1 with status 404", 2),
    (Reply.error.response(), 600, "the bank asked for a pause", 2),
    (Reply.broken_connection.response(), 600, "the bank asked for a pause", 2),
    (pause_for(1), 600, "the bank asked for a pause", 2),
    (Reply.first_of_two_pages.response(), 600, "the bank asked for a pause", 2),
    (Reply.error.response(), 25, "current", 3),
  )
  with_bank(() => {
    Peers.cards["visa"] = []
    Peers.script = [FakeResponse { ..reply, delay_ms: 20_000 }, pause_for(pause)]
    process = start_command("state --wait-out 10s")
    process.type_text(App {}.request())
    wait(1s)
    var other = App { card: "amex" }
    expect is_paused(other.ask_briefly(process))
    process.close_input()
    expect process.wait_for_exit(26s) == 1 and Peers.requests.size == requests
    expect answers_in(process.stdout()) is [_, :current(update) | :stale(update)]
      and (update.problem else "current") == outcome
  })
}

test "a card whose download has just failed keeps its own problem during a long pause" {
  with_bank(() => {
    var closed = App { card: "closed" }, other = App {}
    Peers.script = List.filled(4, Reply.error.response()) + [pause_for(600)]
    process = start_command("state --wait-out 0s")
    failed = closed.ask(process)
    expect is_paused(other.ask_briefly(process))
    expect closed.ask_briefly(process) == failed and not is_paused(failed)
    wait(5m)
    expect is_paused(closed.ask_briefly(process))
    finish(process)
  })
}

test "a long pause in the middle of a download answers the whole line, and changes no feed" {
  with_bank(() => {
    var app = App { card: "a" }
    set_date(0)
    process = start_uncached("--wait-out 0s --downloads 1")
    expect app.sees(process, [posted(-2, 500, "Cafe")]) == "+1"

    listed: List<Entry> = [posted(-1, 700, "Bakery"), posted(-1, 900, "Florist")]
    first_page = page_of(total: 2, entries: listed[..1])
    Peers.script = [FakeResponse { ..first_page, delay_ms: 2000 }, pause_for(600)]
    process.type_text(app.request())
    wait(1s)
    process.type_text(requests_for_new_cards(["b", "c"]))
    wait(2s)
    answers = answers_in(process.stdout())[1..]
    expect answers.size == 3
    for answer in answers {
      expect is_paused(answer) and answer is :stale(update) and update.changes.is_empty()
    }

    wait(700s)
    expect Peers.requests.size == 3
    expect app.sees(process, listed) == "-1 +2 +3" and Peers.requests.size == 4
    finish(process)
  })
}

test "the whole line is answered, even if the pause stops being long before that's done" {
  seconds = each(11, 14)
  with_bank(() => {
    input = requests_for_empty_cards("card", 20)
    expect run_command("state", input: input).exit_code == 0

    process = start_uncached("--wait-out 10s --downloads 1 --requests 100")
    Peers.script = [FakeResponse { ..pause_for(seconds), delay_ms: 5000 }]
    process.type_text(input)
    wait(4s)
    set_disk_fault(:slow(1s))
    process.close_input()
    expect process.wait_for_exit(5m) == 1
    expect answers_in(process.stdout()).count(is_paused) == 20 and Peers.requests.size == 20 + 1
  })
}

test "a turn that a long pause left unused doesn't count, in this run or the next" {
  restarts = each(false, true)
  with_bank(() => {
    command = "state --wait-out 10s --requests 2 --per 1h"
    var process = start_command(command), app = App { card: "card-1" }
    wait(1s)

    // One card is refused while the other's turn is being saved.
    set_disk_fault(:slow(10ms))
    Peers.script = [pause_for(300)]
    process.type_text(requests_for_empty_cards("card", 2))
    wait(5m + 1s)
    expect answers_in(process.stdout()).count(is_paused) == 2 and Peers.requests.size == 1
    if restarts {
      finish(process)
      process = start_command(command)
    }

    expect app.ask_briefly(process) is :current(_)
    process.type_text(requests_for_empty_cards("later", 1))
    process.close_input()
    expect process.wait_for_exit(2h) is not none and Peers.requests.size == 3 and busiest(1h) == 2
  })
}

test "a card that's refused with a long pause leaves the bank to others for --fresh-for after it" {
  with_bank(() => {
    var refused = App { card: "x" }, healthy = App {}
    Peers.cards["visa"] = []
    Peers.always_refused["x"] = FakeResponse { ..pause_for(60), status: 503 }
    process = start_command("state --wait-out 10s")
    began = Clock.now()
    expect is_paused(refused.ask_briefly(process))

    wait(began + 20s - Clock.now())
    expect is_paused(healthy.ask_briefly(process))

    wait(began + 70s - Clock.now())
    expect is_paused(refused.ask_briefly(process)) and healthy.ask_briefly(process) is :current(_)

    wait(began + 350s - Clock.now())
    expect is_paused(refused.ask_briefly(process)) and Peers.refused_at["x"].size == 1

    wait(began + 370s - Clock.now())
    expect is_paused(refused.ask_briefly(process)) and Peers.refused_at["x"].size == 2
    finish(process)
  })
}

test "a card waits after its own pause if that was long, and not after another card's" {
  (reply, waits_until) = each(
    (pause_for(30), 335s),
    (pause_for(90), 395s),
    (pause_for(10), 0s),
    (Reply.error.response(), 0s),
    (Reply.first_of_two_pages.response(), 0s),
  )
  with_bank(() => {
    var app = App {}, other = App { card: "amex" }
    Peers.cards["visa"] = []
    Peers.script = [FakeResponse { ..reply, delay_ms: 5000 }, pause_for(60)]
    process = start_command("state --wait-out 10s")
    began = Clock.now()
    process.type_text(app.request())
    wait(1s)
    expect is_paused(other.ask_briefly(process))
    wait(5s)
    expect answers_in(process.stdout()).count(is_paused) == 2

    for after in [100s, 334s, 336s, 394s, 396s] {
      wait(began + after - Clock.now())
      expect is_paused(app.ask_briefly(process)) == (after < waits_until)
    }

    finish(process)
  })
}

test "a refused card waits even if its pause can't be saved, and is sent its saved feed meanwhile" {
  with_bank(() => {
    var app = App {}, newcomer = App {}
    Peers.cards["visa"] = monday()
    _ = app.refresh()
    wait(1h)

    Peers.script = [FakeResponse { ..pause_for(60), delay_ms: 5000 }]
    process = start_command("state --wait-out 10s")
    process.type_text(app.request())
    wait(1s)
    set_disk_fault(:full)
    wait(2m)
    expect answers_in(process.stdout()) is [:unavailable(_)]

    set_disk_fault(:ok)
    expect is_paused(newcomer.ask_briefly(process)) and newcomer.holds(monday())
    finish(process)
  })
}

type Asks = List<(Minutes, Bool)> where it.size <= 6

// An app asks after each few minutes, and perhaps after a restart, and then about a healthy card.
test "however often it's asked for, a card that's always refused is tried just when its wait is over" (
  asks: Asks,
  fresh_minutes: Minutes,
  pause: PauseKind,
) {
  set_time_limit(120s)
  with_bank(() => {
    Peers.always_refused["x"] = pause.response()
    Peers.refused_at["x"] = []
    command = "state --wait-out 0s --fresh-for {1m * fresh_minutes}"
    var process = start_command(command), refused = App { card: "x" }
    var (pause_end, wait_end) = (Clock.now(), Clock.now())
    for at, (minutes, restarts) in [(0, false)] + asks {
      wait(1m * minutes + 3s, jumps: 1)
      if restarts {
        finish(process)
        process = start_command(command)
        wait_end = pause_end
      }

      (tries, now) = (Peers.refused_at["x"].size, Clock.now())
      expect is_paused(refused.ask_briefly(process))
      expect Peers.refused_at["x"].size == tries + if now >= wait_end { 1 } else { 0 }
      if now >= wait_end {
        pause_end = now + pause.length
        wait_end = pause_end + 1m * fresh_minutes
      }

      var healthy = App { card: "card-{at}" }
      Peers.cards[healthy.card] = []
      expect (healthy.ask_briefly(process) is :current(_)) == (now >= pause_end)
    }

    finish(process)
  })
}
