// These tests run the real main against a fake bank, as those in scenes/ do.
import sim { FaultKind }
import server/scenarios {
  CommandResult, FakeResponse, HostProcess, Peers, becomes_true, move_clock, power_loss, read_file,
  run_command, set_disk_fault, set_peer, start_command, wait, write_file,
}
import ./changes { Removal, Row }
import ./entry { Entry }
import ./links { Link }
import ./messages { Answer, Update }
import ./samples { Minutes, day, monday, pending, posted, wednesday }
import ./scenes/support/apps {
  App, answered, answers_in, is_paused, requests_for_empty_cards, requests_for_new_cards,
}
import ./scenes/support/fake_bank { FakeBank, busiest, busiest_minute }
import ./scenes/support/operator {
  finish, kill, kill_after_refusal, set_date, start_uncached, with_bank,
}
import ./scenes/support/replies { PauseKind, Reply, page_of, pause_for }

with scenarios

with Peers = FakeBank {}

// ## Several things at once

test "requests that come before or during a download share it, and each is answered in turn" {
  with_bank(() => {
    Peers.cards["visa"] = monday()[..2]
    Peers.slow_cards.add("visa")
    process = start_uncached()
    process.type_text(App { name: "a" }.request() + App { name: "b" }.request())
    wait(2s)
    process.type_text(App { name: "c" }.request())
    wait(10s)
    expect answered(process.stdout()) == ["a visa", "b visa", "c visa"] and Peers.requests.size == 1

    process.type_text(App { name: "d" }.request())
    process.close_input()
    expect process.wait_for_exit(1m) == 0
    expect answered(process.stdout()).size == 4 and Peers.requests.size == 2
  })
}

test "a slow card doesn't hold up another" {
  with_bank(() => {
    for card in ["slow", "quick"] { Peers.cards[card] = monday() }
    Peers.slow_cards.add("slow")
    run = run_command(
      "state",
      input: App { card: "slow" }.request() + App { card: "quick" }.request(),
    )
    expect answered(run.stdout) == ["penny quick", "penny slow"]
  })
}

test "only so many cards are downloaded at once, and a fresh one doesn't wait for them" {
  with_bank(() => {
    var app = App {}
    Peers.cards["visa"] = []
    _ = app.refresh()

    process = start_command("state --downloads 2")
    for card in ["a", "b", "c"] {
      Peers.cards[card] = []
      Peers.slow_cards.add(card)
      process.type_text(App { card }.request())
    }

    process.type_text(app.request())
    wait(2s)
    expect answered(process.stdout()) == ["penny visa"] and Peers.requests.size == 1 + 2

    process.close_input()
    expect process.wait_for_exit(1m) == 0 and answered(process.stdout()).size == 4
  })
}

// ## The bank's allowance

test "pages, second readings and retries of all cards share one allowance" {
  with_bank(() => {
    Peers.script = List.filled(3, Reply.error.response())
    run = run_command("state --requests 6", input: requests_for_new_cards([
      "a", "b", "c", "d", "e",
    ]))
    expect answered(run.stdout).size == 5
    expect Peers.requests.size == 5 * 5 + 3 and busiest_minute() == 6
  })
}

test "requests that the network held up don't bunch with the next ones" {
  with_bank(() => {
    Peers.hold_ups = List.filled(5, 600ms)
    input = requests_for_empty_cards("card", 15)
    run = run_command("state --requests 5 --per 2s --downloads 5", input: input)
    expect answered(run.stdout).size == 15 and busiest(2s) == 5
    expect Peers.requests[5] - Peers.requests[0] >= 2s
  })
}

// One for each way that a request can end.
type EndingReply = Reply where it is :empty_list | :error | :broken_connection | :too_late

test "however a request ends, it counts until just one period later" {
  ending = each(Reply.all.filter_map(reply => EndingReply.of(reply)))
  with_bank(() => {
    Peers.script = [ending.response()]
    Peers.hold_ups = [20s]
    began = Clock.now()
    run = run_command("state --requests 1 --per 5s", input: requests_for_empty_cards("card", 2))
    ended = began + if ending is :too_late { 30s } else { 20s }
    expect run.exit_code == 0 and 5s <= Peers.requests[1] - ended < 5500ms
  })
}

// Each request reaches the bank within its time limit.
table HoldUp | length: Duration {
  brief      | 10ms
  medium     | 600ms
  long       | 3s
  longest    | 29s
}

data Trip { hold_up: HoldUp, ending: EndingReply }
type Trips = List<Trip> where it.size <= 6
type Allowed = Int where 1 <= it <= 3

// For how long each worker runs before it's killed, and the next one started.
type Lifetimes = List<HoldUp> where it.size <= 2

test "however long requests take to reach the bank, it gets no more than it allows" (
  allowed: Allowed,
  trips: Trips,
  lifetimes: Lifetimes,
) {
  set_time_limit(120s)
  with_bank(() => {
    Peers.hold_ups = trips.map(trip => trip.hold_up.length)
    Peers.script = trips.map(trip => trip.ending.response())
    command = "state --requests {allowed} --per 10s"
    for lifetime in lifetimes {
      process = start_command(command)
      process.type_text(requests_for_empty_cards("early", 3))
      wait(lifetime.length)
      kill(process)
    }

    run = run_command(command, input: requests_for_empty_cards("late", 6))
    expect answers_in(run.stdout).size == 6 and busiest(10s) <= allowed
  })
}

test "a request that a kill left on its way counts for as long as it might arrive" {
  (hold_up, restarts) = (each(600ms, 9s, 29s), each(0..=2))
  with_bank(() => {
    Peers.hold_ups = [hold_up]
    command = "state --requests 1 --per 10s"
    process = start_command(command)
    process.type_text(requests_for_empty_cards("early", 1))
    wait(300ms)
    kill(process)
    expect Peers.requests.size == 1

    for _ in 0..restarts {
      expect run_command(command) == CommandResult {}
      wait(12s)
    }

    expect run_command(command, input: requests_for_empty_cards("late", 1)).exit_code == 0
    expect Peers.requests[1] - Peers.requests[0] >= 10s
  })
}

test "a download that's stopped or can't save gives its place back, and no sooner" {
  with_bank(() => {
    input = requests_for_empty_cards("card", 2)
    process = start_command("state --requests 1")
    wait(1s)
    if each(false, true) { set_disk_fault(:full) }
    simulate(only: [:task_panic, :cancel], () => {
      process.type_text(input)
      expect becomes_true(5m, () => process.stdout().lines().size == 2)
    })

    set_disk_fault(:ok)
    var app = App {}
    Peers.cards["visa"] = []
    expect app.ask(process) is :current(_) and busiest_minute() == 1
    finish(process)
  })
}

// Starts a worker whose disk is slow until its first request has reached the bank.
fn start_on_slow_disk(take listed: List<Entry>) -> HostProcess {
  process = start_command("state --requests 1")
  wait(1s)
  set_disk_fault(:slow(15s))
  Peers.cards["visa"] = listed
  process.type_text(App {}.request())
  expect becomes_true(5m, () => Peers.requests.size == 1)
  set_disk_fault(:ok)
  process
}

test "a request that a slow disk held up doesn't bunch with the next one" {
  with_bank(() => {
    process = start_on_slow_disk(monday())
    process.close_input()
    expect process.wait_for_exit(10m) == 0 and busiest_minute() == 1
  })
}

test "after a restart, a request that a slow disk held up counts from when it was sent" {
  with_bank(() => {
    process = start_on_slow_disk([])
    wait(40s)
    kill(process)
    expect Peers.requests.size == 1

    expect run_command("state --requests 1", input: requests_for_new_cards(["b"])).exit_code == 0
    expect busiest_minute() == 1
  })
}

test "a restart doesn't renew the allowance" {
  with_bank(() => {
    for card in ["a", "b", "c"] {
      expect run_command("state --requests 6", input: requests_for_new_cards([card])).exit_code == 0
    }

    expect Peers.requests.size == 3 * 5 and busiest_minute() == 6
  })
}

test "the allowance is for the period that's given" {
  with_bank(() => {
    run = run_command("state --requests 4 --per 1h", input: requests_for_new_cards(["a"]))
    expect run.exit_code == 0 and 1h <= Peers.requests[4] - Peers.requests[0] < 1h + 5s
  })
}

test "a restart with a smaller allowance still answers from a fresh feed at once" {
  with_bank(() => {
    input = requests_for_new_cards(["a"])
    expect run_command("state", input: input).exit_code == 0
    began = Clock.now()
    expect run_command("state --requests 1", input: input).exit_code == 0
    expect Clock.now() - began < 1s
  })
}

test "a 503 that asks for no pause doesn't cause one" {
  with_bank(() => {
    Peers.script = [FakeResponse { status: 503 }]
    expect run_command("state", input: requests_for_new_cards(["a"])).exit_code == 0
    expect Peers.requests[1] - Peers.requests[0] < 5s
  })
}

test "when the bank asks for a pause, every card waits" {
  pause = each(PauseKind.all)
  with_bank(() => {
    Peers.script = [pause.response()]
    process = start_command("state")
    process.type_text(requests_for_new_cards(["a"]))
    wait(10s)
    process.type_text(requests_for_new_cards(["b"]))
    process.close_input()
    expect process.wait_for_exit(10m) == 0
    expect pause.length <= Peers.requests[1] - Peers.requests[0] < pause.length + 5s
  })
}

test "a pause that's given as a date lasts until then, by the worker's clock" {
  with_bank(() => {
    var app = App {}
    set_date(0)
    process = start_uncached()
    end = day(0).start_of_day() + 12h
    move_clock(end - 60s - Clock.now())
    Peers.script = [
      FakeResponse { status: 503, headers: [("retry-after", "Sun, 28 Feb 2027 12:00:00 GMT")] },
    ]
    expect app.sees(process, [posted(-2, 450, "Cafe")]) == "+1"
    expect end <= Peers.requests[1] < end + 2s
    finish(process)
    expect answers_in(process.stdout()).size == 1
  })
}

test "a pause outlasts a kill and a power cut, and restarts don't make it longer" {
  pause = each(PauseKind.all)
  with_bank(() => {
    kill_after_refusal(pause.response())
    power_loss()
    wait(20s)
    expect run_command("state") == CommandResult {}
    expect run_command("state", input: requests_for_new_cards(["b"])).exit_code == 0
    expect pause.length <= Peers.requests[1] - Peers.requests[0] < pause.length + 5s
  })
}

test "a request that waited out a pause still counts if the worker is killed during it" {
  with_bank(() => {
    process = start_command("state --requests 2")
    wait(1s)

    // One card is refused while the other's turn is being saved.
    set_disk_fault(:slow(10ms))
    Peers.script = [pause_for(300)]
    Peers.slow_cards = Set.of(["a", "b"])
    process.type_text(requests_for_new_cards(["a", "b"]))
    wait(303s)
    kill(process)
    expect Peers.requests.size == 3

    expect run_command("state --requests 2", input: requests_for_new_cards(["c"])).exit_code == 0
    expect busiest_minute() == 2
  })
}

test "whatever holds requests up, and whenever the worker is killed, the allowance is kept" {
  set_time_limit(120s)
  (sync_time, pause) = (each(10ms, 15s), each(0, 300))
  (requests_before_kill, time_before_kill) = (each(2..=4), each(0s, 10s))
  downtime = each(0s, 40s)
  with_bank(() => {
    process = start_command("state --requests 2")
    wait(1s)
    set_disk_fault(:slow(sync_time))
    Peers.script = [pause_for(pause)]
    Peers.slow_cards = Set.of(["a", "b"])
    process.type_text(requests_for_new_cards(["a", "b"]))
    expect becomes_true(1h, () => Peers.requests.size >= requests_before_kill)
    wait(time_before_kill)
    kill(process, limit: 1m)

    set_disk_fault(:ok)
    wait(downtime)
    expect run_command("state --requests 2", input: requests_for_new_cards(["c"])).exit_code == 0
    expect busiest_minute() == 2
  })
}

test "a request that a kill cut off counts after the next start, and not after later ones" {
  with_bank(() => {
    Peers.slow_cards.add("a")
    process = start_command("state --requests 1")
    process.type_text(requests_for_new_cards(["a"]))
    wait(2s)
    kill(process)
    expect run_command("state") == CommandResult {}

    for card in ["b", "c"] {
      wait(2m)
      Peers.cards[card] = []
      began = Clock.now()
      expect run_command("state --requests 1", input: App { card }.request()).exit_code == 0
      expect Clock.now() - began < 1s
    }
  })
}

test "a pause that has ended doesn't hold up a restart" {
  with_bank(() => {
    kill_after_refusal(pause_for(300))
    wait(10m)
    expect run_command("state", input: requests_for_new_cards(["b"])).exit_code == 0
    expect Peers.requests[1] - Peers.requests[0] < 10m + 5s
  })
}

test "after the clock is put back, a pause is served once more, and no longer" {
  with_bank(() => {
    kill_after_refusal(pause_for(300))
    move_clock(-24h)
    for (card, delay) in [("b", 5m), ("c", 0s)] {
      began = Clock.now()
      expect run_command("state", input: requests_for_new_cards([card])).exit_code == 0
      expect delay <= Clock.now() - began < delay + 5s
    }
  })
}

test "of two pauses that overlap, the one that ends later outlasts a restart" {
  (first, second) = each((600, 30), (30, 600))
  with_bank(() => {
    Peers.script = [
      FakeResponse { ..pause_for(first), delay_ms: 1000 },
      FakeResponse { ..pause_for(second), delay_ms: 2000 },
    ]
    process = start_command("state")
    process.type_text(requests_for_new_cards(["a", "b"]))
    wait(5s)
    kill(process)
    expect Peers.requests.size == 2

    expect run_command("state", input: requests_for_new_cards(["c"])).exit_code == 0
    expect 10m <= Peers.requests[2] - Peers.requests[1] < 10m + 5s
  })
}

test "a file from before pauses were saved is still read, and its requests count" {
  with_bank(() => {
    expect run_command("state") == CommandResult {}
    began = Clock.now()
    write_file("state/requests.json", `{"requests":["` + "{began}" + `"]}`)
    expect run_command("state --requests 1", input: requests_for_new_cards(["a"])).exit_code == 0
    expect Peers.requests[0] - began >= 1m
  })
}

// ## Long pauses

test "a pause from before a restart is waited out only once --wait-out or less is left" {
  pause = each(PauseKind.all)
  with_bank(() => {
    kill_after_refusal(pause.response())
    var app = App { card: "a" }
    process = start_command("state --wait-out 10s")
    expect is_paused(app.ask_briefly(process))
    wait(Peers.requests[0] + pause.length - 11s - Clock.now())
    expect is_paused(app.ask_briefly(process))

    wait(2s)
    expect app.ask(process) is :current(_) and app.holds(monday())
    expect pause.length <= Peers.requests[1] - Peers.requests[0] < pause.length + 1s
    finish(process)
  })
}

test "during a long pause a saved feed is sent with its links, even after a restart" {
  with_bank(() => {
    var app = App { card: "a" }, newcomer = App { card: "b" }
    var lost = App { card: "a", cursor: "3-00" }
    set_date(0)
    first_run = start_uncached("--wait-out 10s")
    expect app.sees(first_run, [pending(-4, 2000, "TST* LUIGIS")]) == "+1"
    var absent = [copy app, copy app]
    expect app.sees(first_run, []) == "-1"
    dinner = posted(-2, 2400, "Luigi's Trattoria")
    Peers.cards["a"] = [dinner]
    :current(third) = app.ask(first_run) else panic("not current: {first_run.stdout()}")

    Peers.script = [pause_for(3600)]
    nothing = Update {
      app: "penny",
      card: "b",
      problem: "the bank asked for a pause",
      as_of: none,
      after: "0",
      cursor: "0",
      changes: [],
    }

    expect newcomer.ask_briefly(first_run) == :stale(nothing)

    saved = Answer.stale(Update {
      ..nothing,
      card: "a",
      as_of: third.as_of,
      after: absent[0].cursor,
      cursor: third.cursor,
      changes: [:removed(Removal { id: 1 }), :added(Row { id: 2, entry: dinner })],
      links: [Link { pending: 1, final: 2 }],
    })

    expect absent[0].ask_briefly(first_run) == saved
    expect lost.ask_briefly(first_run) is :unknown_cursor(_)
    first_run.close_input()
    expect first_run.wait_for_exit(1s) == 1

    second_run = start_uncached("--wait-out 10s")
    expect absent[1].ask_briefly(second_run) == saved and Peers.requests.size == 4
    finish(second_run)
  })
}

test "a fresh card is current during a long pause, and only the refused one is worse off after it" {
  with_bank(() => {
    var apps = ["a", "b", "c", "d"].map(card => App { card })
    for app in apps { Peers.cards[app.card] = [] }
    process = start_command("state --wait-out 10s")
    began = Clock.now()
    expect apps[0].ask(process) is :current(_)

    wait(began + 10s - Clock.now())
    Peers.script = [FakeResponse { ..pause_for(60), status: 503 }]
    expect is_paused(apps[1].ask_briefly(process))

    wait(began + 20s - Clock.now())
    expect apps[0].ask_briefly(process) is :current(_) and is_paused(apps[2].ask_briefly(process))

    wait(began + 65s - Clock.now())
    expect apps[3].ask(process) is :current(_) and 70s <= Peers.requests[2] - began < 71s

    wait(began + 80s - Clock.now())
    expect Peers.requests.size == 3
    expect apps[2].ask_briefly(process) is :current(_) and Peers.requests.size == 4
    expect is_paused(apps[1].ask_briefly(process)) and Peers.requests.size == 4

    wait(began + 371s - Clock.now())
    expect apps[1].ask_briefly(process) is :current(_) and Peers.requests.size == 5
    finish(process)
  })
}

test "a pause of just --wait-out is waited out, and so is any without the option" {
  (options, seconds) = each(("--wait-out 10s", 10), ("--wait-out 0s", 0), ("", 3600))
  with_bank(() => {
    Peers.script = [pause_for(seconds)]
    process = start_command("state {options}")
    process.type_text(requests_for_new_cards(["a"]))
    process.close_input()
    expect process.wait_for_exit(2h) == 0 and answered(process.stdout()) == ["penny a"]
    expect 1s * seconds <= Peers.requests[1] - Peers.requests[0] < 1s * seconds + 2s
  })
}

test "the refused card is paused on any try, however little too long the pause is" {
  (earlier_tries, sync_time) = (each(0..=3), each(1ms, 2s))
  with_bank(() => {
    var app = App {}
    Peers.cards["visa"] = []
    Peers.script = List.filled(earlier_tries, Reply.error.response()) + [pause_for(11)]
    process = start_command("state --wait-out 10s")
    wait(1s)
    set_disk_fault(:slow(sync_time))
    expect is_paused(app.ask(process)) and Peers.requests.size == earlier_tries + 1
    wait(11s + 5m)
    expect app.ask(process) is :current(_)
    finish(process)
  })
}

test "a long pause ends the waits for the allowance and for another try" {
  with_bank(() => {
    // One card is refused while one is about to try again, and two have no turn.
    Peers.script = [
      FakeResponse { status: 500, delay_ms: 2000 },
      FakeResponse { ..pause_for(600), delay_ms: 2100 },
    ]
    process = start_command("state --wait-out 10s --requests 2 --per 1h")
    process.type_text(requests_for_empty_cards("card", 4))
    process.close_input()
    wait(2s)
    expect process.stdout() == "" and process.wait_for_exit(450ms) == 1
    expect answers_in(process.stdout()).count(is_paused) == 4 and Peers.requests.size == 2
  })
}

test "a reply that's on its way is awaited, and its download goes on only if the pause allows" {
  (reply, pause, outcome, requests) = each(
    (Reply.empty_list.response(), 600, "current", 2),
    (Reply.not_found.response(), 600, "the bank answered page 1 with status 404", 2),
    (Reply.error.response(), 600, "the bank asked for a pause", 2),
    (Reply.broken_connection.response(), 600, "the bank asked for a pause", 2),
    (pause_for(1), 600, "the bank asked for a pause", 2),
    (Reply.first_of_two_pages.response(), 600, "the bank asked for a pause", 2),
    (Reply.error.response(), 25, "current", 3),
  )
  with_bank(() => {
    Peers.cards["visa"] = []
    Peers.script = [FakeResponse { ..reply, delay_ms: 20_000 }, pause_for(pause)]
    process = start_command("state --wait-out 10s")
    process.type_text(App {}.request())
    wait(1s)
    var other = App { card: "amex" }
    expect is_paused(other.ask_briefly(process))
    process.close_input()
    expect process.wait_for_exit(26s) == 1 and Peers.requests.size == requests
    expect answers_in(process.stdout()) is [_, :current(update) | :stale(update)]
      and (update.problem else "current") == outcome
  })
}

test "a card whose download has just failed keeps its own problem during a long pause" {
  with_bank(() => {
    var closed = App { card: "closed" }, other = App {}
    Peers.script = List.filled(4, Reply.error.response()) + [pause_for(600)]
    process = start_command("state --wait-out 0s")
    failed = closed.ask(process)
    expect is_paused(other.ask_briefly(process))
    expect closed.ask_briefly(process) == failed and not is_paused(failed)
    wait(5m)
    expect is_paused(closed.ask_briefly(process))
    finish(process)
  })
}

test "a long pause in the middle of a download answers the whole line, and changes no feed" {
  with_bank(() => {
    var app = App { card: "a" }
    set_date(0)
    process = start_uncached("--wait-out 0s --downloads 1")
    expect app.sees(process, [posted(-2, 500, "Cafe")]) == "+1"

    listed: List<Entry> = [posted(-1, 700, "Bakery"), posted(-1, 900, "Florist")]
    first_page = page_of(total: 2, entries: listed[..1])
    Peers.script = [FakeResponse { ..first_page, delay_ms: 2000 }, pause_for(600)]
    process.type_text(app.request())
    wait(1s)
    process.type_text(requests_for_new_cards(["b", "c"]))
    wait(2s)
    answers = answers_in(process.stdout())[1..]
    expect answers.size == 3
    for answer in answers {
      expect is_paused(answer) and answer is :stale(update) and update.changes.is_empty()
    }

    wait(700s)
    expect Peers.requests.size == 3
    expect app.sees(process, listed) == "-1 +2 +3" and Peers.requests.size == 4
    finish(process)
  })
}

test "the whole line is answered, even if the pause stops being long before that's done" {
  seconds = each(11, 14)
  with_bank(() => {
    input = requests_for_empty_cards("card", 20)
    expect run_command("state", input: input).exit_code == 0

    process = start_uncached("--wait-out 10s --downloads 1 --requests 100")
    Peers.script = [FakeResponse { ..pause_for(seconds), delay_ms: 5000 }]
    process.type_text(input)
    wait(4s)
    set_disk_fault(:slow(1s))
    process.close_input()
    expect process.wait_for_exit(5m) == 1
    expect answers_in(process.stdout()).count(is_paused) == 20 and Peers.requests.size == 20 + 1
  })
}

test "a turn that a long pause left unused doesn't count, in this run or the next" {
  restarts = each(false, true)
  with_bank(() => {
    command = "state --wait-out 10s --requests 2 --per 1h"
    var process = start_command(command), app = App { card: "card-1" }
    wait(1s)

    // One card is refused while the other's turn is being saved.
    set_disk_fault(:slow(10ms))
    Peers.script = [pause_for(300)]
    process.type_text(requests_for_empty_cards("card", 2))
    wait(5m + 1s)
    expect answers_in(process.stdout()).count(is_paused) == 2 and Peers.requests.size == 1
    if restarts {
      finish(process)
      process = start_command(command)
    }

    expect app.ask_briefly(process) is :current(_)
    process.type_text(requests_for_empty_cards("later", 1))
    process.close_input()
    expect process.wait_for_exit(2h) is not none and Peers.requests.size == 3 and busiest(1h) == 2
  })
}

test "a card that's refused with a long pause leaves the bank to others for --fresh-for after it" {
  with_bank(() => {
    var refused = App { card: "x" }, healthy = App {}
    Peers.cards["visa"] = []
    Peers.always_refused["x"] = FakeResponse { ..pause_for(60), status: 503 }
    process = start_command("state --wait-out 10s")
    began = Clock.now()
    expect is_paused(refused.ask_briefly(process))

    wait(began + 20s - Clock.now())
    expect is_paused(healthy.ask_briefly(process))

    wait(began + 70s - Clock.now())
    expect is_paused(refused.ask_briefly(process)) and healthy.ask_briefly(process) is :current(_)

    wait(began + 350s - Clock.now())
    expect is_paused(refused.ask_briefly(process)) and Peers.refused_at["x"].size == 1

    wait(began + 370s - Clock.now())
    expect is_paused(refused.ask_briefly(process)) and Peers.refused_at["x"].size == 2
    finish(process)
  })
}

test "a card waits after its own pause if that was long, and not after another card's" {
  (reply, waits_until) = each(
    (pause_for(30), 335s),
    (pause_for(90), 395s),
    (pause_for(10), 0s),
    (Reply.error.response(), 0s),
    (Reply.first_of_two_pages.response(), 0s),
  )
  with_bank(() => {
    var app = App {}, other = App { card: "amex" }
    Peers.cards["visa"] = []
    Peers.script = [FakeResponse { ..reply, delay_ms: 5000 }, pause_for(60)]
    process = start_command("state --wait-out 10s")
    began = Clock.now()
    process.type_text(app.request())
    wait(1s)
    expect is_paused(other.ask_briefly(process))
    wait(5s)
    expect answers_in(process.stdout()).count(is_paused) == 2

    for after in [100s, 334s, 336s, 394s, 396s] {
      wait(began + after - Clock.now())
      expect is_paused(app.ask_briefly(process)) == (after < waits_until)
    }

    finish(process)
  })
}

test "a refused card waits even if its pause can't be saved, and is sent its saved feed meanwhile" {
  with_bank(() => {
    var app = App {}, newcomer = App {}
    Peers.cards["visa"] = monday()
    _ = app.refresh()
    wait(1h)

    Peers.script = [FakeResponse { ..pause_for(60), delay_ms: 5000 }]
    process = start_command("state --wait-out 10s")
    process.type_text(app.request())
    wait(1s)
    set_disk_fault(:full)
    wait(2m)
    expect answers_in(process.stdout()) is [:unavailable(_)]

    set_disk_fault(:ok)
    expect is_paused(newcomer.ask_briefly(process)) and newcomer.holds(monday())
    finish(process)
  })
}

type Asks = List<(Minutes, Bool)> where it.size <= 6

// An app asks after each few minutes, and perhaps after a restart, and then about a healthy card.
test "however often it's asked for, a card that's always refused is tried just when its wait is over" (
  asks: Asks,
  fresh_minutes: Minutes,
  pause: PauseKind,
) {
  set_time_limit(120s)
  with_bank(() => {
    Peers.always_refused["x"] = pause.response()
    Peers.refused_at["x"] = []
    command = "state --wait-out 0s --fresh-for {1m * fresh_minutes}"
    var process = start_command(command), refused = App { card: "x" }
    var (pause_end, wait_end) = (Clock.now(), Clock.now())
    for at, (minutes, restarts) in [(0, false)] + asks {
      wait(1m * minutes + 3s, jumps: 1)
      if restarts {
        finish(process)
        process = start_command(command)
        wait_end = pause_end
      }

      (tries, now) = (Peers.refused_at["x"].size, Clock.now())
      expect is_paused(refused.ask_briefly(process))
      expect Peers.refused_at["x"].size == tries + if now >= wait_end { 1 } else { 0 }
      if now >= wait_end {
        pause_end = now + pause.length
        wait_end = pause_end + 1m * fresh_minutes
      }

      var healthy = App { card: "card-{at}" }
      Peers.cards[healthy.card] = []
      expect (healthy.ask_briefly(process) is :current(_)) == (now >= pause_end)
    }

    finish(process)
  })
}

// ## Faults

test "a purchase that posts in the middle of a download never makes another look removed" {
  requests_before = each(0..=5)
  with_bank(() => {
    var app = App {}
    others = [
      posted(1, 450, "Cafe"),
      posted(1, 450, "Cafe"),
      posted(1, 900, "Books"),
      posted(1, 5, "Bag"),
    ]
    Peers.cards["visa"] = [pending(1, 2000, "DINER")] + others
    _ = app.refresh()

    final = posted(2, 2400, "Diner")
    Peers.upcoming = (Peers.requests.size + requests_before, others + [final])
    wait(1h)
    first = app.refresh()
    wait(1h)
    expect first + app.refresh() == [:changed(Row { id: 1, entry: final })]
  })
}

// Applies the answers that got out before a run ended. Each has to leave the app with all of
// Monday's entries or all of Wednesday's.
fn App.apply_whole_lines(edit self, output: Str) {
  (lines, some(_)) = output.cut_last('\n') else return
  for answer in answers_in(lines) {
    expect answer is :current(_) | :stale(_) | :unavailable(_)
    if answer is :current(update) | :stale(update) and update.card == @card {
      @apply(update)
      expect @holds(wednesday()) or (answer is :stale(_) and @holds(monday()))
    }
  }
}

// One simulation has too few runs for every fault, so the kinds are split among several. The first
// two have every fault between them. If stet calls one of those partly tested, split it again.
type FaultGroup = stops | all_but_stops | kills_and_errors | kills_and_the_rest

fn FaultGroup.simulate(self, work: fn() -> CommandResult) -> CommandResult {
  stops: [FaultKind] = [:crash, :power_loss]
  match self {
    :stops => simulate(only: stops, work)
    :all_but_stops => simulate(except: stops, work)
    // Some runs have several faults, and these let a kill come with the others.
    :kills_and_errors => simulate(only: [:crash, :error], work)
    :kills_and_the_rest => simulate(except: [:power_loss, :error], work)
  }
}

test "whatever fails, apps hold a complete download, and cursors and links outlast a power cut" {
  set_time_limit(120s)
  faults = each(FaultGroup.all)
  with_bank(() => {
    var apps = [App {}, App { name: "ledgerly", card: "amex" }]
    for edit app in apps {
      Peers.cards[app.card] = monday()
      _ = app.refresh()
      Peers.cards[app.card] = wednesday()
    }

    var absent = copy apps
    wait(48h)

    // The second run may find what the first one left half done.
    for is_faulty in [true, false] {
      input = apps.map(app => app.request()).join("")
      run = if is_faulty {
        faults.simulate(() => run_command("state --hold 100", input: input))
      } else {
        run_command("state --hold 100", input: input)
      }

      for edit app in apps { app.apply_whole_lines(run.stdout) }
    }

    power_loss()
    wait(1h)
    for edit app in apps { expect app.refresh().is_empty() and app.holds(wednesday()) }

    // These runs have no --hold, so the fuel's link can only come from the file.
    for edit app in absent { _ = app.refresh() }
    expect (apps[..] + absent).all(app => app.links == [Link { pending: 5, final: 6 }])
  })
}

test "whatever fails as a long pause begins, no feed changes and no request is answered twice" {
  set_time_limit(120s)
  faults = each(FaultGroup.stops, FaultGroup.all_but_stops)
  with_bank(() => {
    var app = App {}
    Peers.cards["visa"] = monday()
    _ = app.refresh()
    saved = read_file("state/cards/visa.json")

    wait(48h)
    Peers.script = List.filled(8, pause_for(3600))
    (input, began) = (app.request() + App { card: "amex" }.request(), Clock.now())
    run = faults.simulate(() => run_command("state --wait-out 10s", input: input))
    expect Clock.now() - began < 1h and run.stdout.count("\n") <= 2
    if run.exit_code == 1 { expect answers_in(run.stdout).size == 2 }
    app.apply_whole_lines(run.stdout)
    expect read_file("state/cards/visa.json") == saved

    Peers.script = []
    Peers.cards["visa"] = wednesday()
    wait(1h)
    expect app.refresh().size == 3 and app.holds(wednesday())
  })
}

test "with an unreliable bank, every request is answered once" {
  set_time_limit(120s)
  with_bank(() => {
    cards: [Str] = ["a", "b", "a", "c", "b", "a"]
    input = requests_for_new_cards(cards)
    set_peer("bank", :flaky(30))
    run = simulate(only: [], () => run_command("state", input: input))

    var answered_cards = List<Text>()
    for answer in answers_in(run.stdout) {
      (:current(update) | :stale(update)) = answer else panic("no update: {run.stdout}")
      var app = App { card: update.card }
      app.apply(update)
      expect app.holds(if answer is :current(_) { monday() } else { [] })
      answered_cards.push(update.card)
    }

    expect answered_cards.sorted().join("") == "aaabbc"
  })
}

// ## Any story

type CardName = visa | amex

type Step =
  | ask(CardName)
  | buy(CardName)
  | settle(CardName)
  | refuse(is_pause: Bool)
  | idle(minutes: Minutes)
  | restart(cuts_power: Bool)

type Steps = List<Step> where it.size <= 12

fn start_busy_worker(wait_out: Duration?) -> HostProcess {
  option = if wait_out is some(longest) { "--wait-out {longest}" } else { "" }
  start_uncached("--requests 5 {option}")
}

// Two apps on each card, which always ask together, and a worker that's started again and again.
type Story {
  process: HostProcess,
  wait_out: Duration?,
  apps: List<App>,
  // Each list that the bank has had for a card. None comes back, so every change can be noticed.
  versions: Map<Text, List<List<Entry>>> = Map(),
  // The apps that this process has yet to answer, oldest first.
  owed: List<Size> = [],
  lines_read: Size = 0,
}

fn Story.list(edit self, card: Str, take listed: List<Entry>) {
  @versions.get_or_insert(card, []).push(listed)
  Peers.cards[card] = listed
}

fn Story.ask(edit self, card: Str) {
  for at, app in @apps {
    if app.card != card { continue }
    @process.type_text(app.request())
    @owed.push(at)
  }
}

// Each answer has to be for its card's oldest request, and leave the app with a whole list.
fn Story.read_answers(edit self) {
  answers = answers_in(@process.stdout())
  for answer in answers[@lines_read..] {
    (:current(update) | :stale(update)) = answer else panic("no update: {@process.stdout()}")
    oldest = @owed.find_where(at => @apps[at].card == update.card) else panic("nobody asked")
    edit app = @apps[@owed.remove(oldest)]
    expect app.name == update.app
    if is_paused(answer) { expect @wait_out is not none and not Peers.pauses.is_empty() }
    if update.after != app.cursor { continue }

    app.apply(update)
    expect if update.as_of is none {
      app.held.is_empty()
    } else {
      @versions[app.card].any(listed => app.holds(listed))
    }
  }

  @lines_read = answers.size
}

fn Story.restart(edit self, cuts_power: Bool) {
  // No worker could keep a pause that it hadn't had the time to save.
  while Peers.pauses.last() is some(at) and Clock.now() - at < 1s { wait(1s) }

  kill(@process)
  @read_answers()
  if cuts_power { power_loss() }
  self = Story {
    process: start_busy_worker(@wait_out),
    wait_out: @wait_out,
    apps: @apps,
    versions: @versions,
  }
}

// Lets the worker finish, which has to answer all that it was asked.
fn Story.finish(edit self) {
  @process.close_input()
  expect @process.wait_for_exit(5h) is some(0 | 1)
  @read_answers()
  expect @owed.is_empty()
}

fn Story.take_step(edit self, step: Step) {
  match step {
    :ask(card) => @ask(card.name)
    :buy(card) => @list(card.name, [pending(1, 450, "CAFE")] + Peers.cards[card.name])
    :settle(card) => {
      var listed = copy Peers.cards[card.name]
      if listed.find_where(entry => entry.status is :pending) is some(at) {
        listed[at] = posted(2, 500, "Cafe Roma")
        @list(card.name, listed)
      }
    }
    :refuse(is_pause) =>
      Peers.script.insert(0, if is_pause { pause_for(150) } else { Reply.not_found.response() })
    :idle(minutes) => wait(1m * minutes)
    :restart(cuts_power) => @restart(cuts_power)
  }

  wait(2s)
  @read_answers()

  // Nobody is left waiting during a long pause.
  if @wait_out is some(longest) and Peers.pauses.last() is some(at) {
    expect @owed.is_empty() or not (at + 1s < Clock.now() < at + 150s - longest)
  }
}

test "whatever apps, the bank and the operator do, the rules hold" (steps: Steps) {
  set_time_limit(120s)
  play(steps, wait_out: none)
}

test "the rules hold with --wait-out too, and nobody waits during a long pause" (
  steps: Steps,
  minutes: Minutes,
) {
  set_time_limit(120s)
  play([Step.refuse(is_pause: true), :idle(minutes: 1)] + steps, wait_out: 1m * minutes)
}

fn play(steps: [Step], wait_out: Duration?) {
  with_bank(() => {
    var story = Story { process: start_busy_worker(wait_out), wait_out, apps: [] }
    for card in CardName.all {
      story.list(card.name, [pending(1, 450, "CAFE")] + List.filled(2, posted(0, 900, "Books")))
      for name in ["penny", "ledgerly"] { story.apps.push(App { name, card: card.name }) }
    }

    // The cards' first downloads need more than one minute's allowance, so they're still going on.
    for card in CardName.all { story.take_step(:ask(card)) }
    for step in steps { story.take_step(step) }
    story.finish()

    // Once the bank is steady, one more request brings each app up to date.
    Peers.script = []
    story = Story {
      process: start_busy_worker(none),
      wait_out: none,
      apps: story.apps,
      versions: story.versions,
    }

    for card in CardName.all { story.ask(card.name) }
    story.finish()
    expect story.apps.all(app => app.holds(Peers.cards[app.card]))

    // A request that was already on its way can't be held back.
    expect busiest_minute() <= 5
    expect Peers.pauses.all(at => not Peers.requests.any(later => at + 1s < later < at + 150s))
  })
}

// ## Mistakes

// BANK_URL isn't set, so a complaint about that shows that the arguments were accepted.
fn expect_no_start(arguments: Str, complaint: Str) {
  scenarios.run(main, autostart: false, () => {
    run = run_command(arguments)
    expect run.exit_code == 2 and run.stdout == "" and run.stderr.contains(complaint)
  })
}

test "the folder has to be given" { expect_no_start("", "FOLDER") }

test "--requests, --per, --downloads and --overlap-days have ranges" {
  (option, complaint) = each(
    ("--requests 0", "--requests"),
    ("--downloads 1000001", "--downloads"),
    ("--per 745h", "--per"),
    ("--overlap-days 0", "--overlap-days"),
    ("--per 744h --requests 1000000 --downloads 1000000 --overlap-days 36500", "BANK_URL"),
  )
  expect_no_start("feeds {option}", complaint)
}

test "--full-every takes a length of time" {
  (option, complaint) = each(
    ("--full-every soon", "length"),
    ("--full-every=-1s", "length"),
    ("--full-every", "value"),
    ("--full-every 0s", "BANK_URL"),
  )
  expect_no_start("feeds {option}", complaint)
}

test "--wait-out takes a length of time" {
  (option, complaint) = each(
    ("--wait-out soon", "length"),
    ("--wait-out=-1s", "length"),
    ("--wait-out", "value"),
    ("--wait-out 0s", "BANK_URL"),
  )
  expect_no_start("feeds {option}", complaint)
}

test "--history-days is from 1 to 36,500, and may be less than --overlap-days" {
  (option, complaint) = each(
    ("--history-days 0", "--history-days"),
    ("--history-days 36501", "--history-days"),
    ("--history-days 36500", "BANK_URL"),
    ("--history-days 1 --overlap-days 30", "BANK_URL"),
  )
  expect_no_start("feeds {option}", complaint)
}

test "--hold takes a whole number of 1 or more, and may be repeated" {
  (option, complaint) = each(
    ("--hold 0", "--hold"),
    ("--hold -100", "--hold"),
    ("--hold 100 --hold 1.50", "integer"),
    ("--hold", "value"),
    ("--hold 100 --hold 17500", "BANK_URL"),
  )
  expect_no_start("feeds {option}", complaint)
}

test "the worker won't start if it can't tell how much of the allowance is left" {
  with_bank(() => {
    expect run_command("state") == CommandResult {}
    write_file("state/requests.json", "[")
    run = run_command("state")
    expect run.exit_code == 2
      and run.stderr.contains("requests.json")
      and run.stderr.contains("damaged")
  })
}

test "the worker stops when nobody reads its answers, though its input is still open" {
  with_bank(() => {
    Peers.cards["visa"] = []
    process = start_command("state")
    process.close_output()
    process.type_text(App {}.request())
    expect process.wait_for_exit(1m) == 3 and process.stderr().contains("answers were lost")
  })
}

test "a bad line gets its own answer, and the others are still served" {
  with_bank(() => {
    Peers.cards["visa"] = []
    run = run_command("state", input: concat(["\n", [0xff], "\n", App {}.request()]))
    expect answers_in(run.stdout) is [:invalid(bad), :current(_)] and bad.line == 2
    expect run.exit_code == 1
  })
}

test "a damaged or misplaced file is reported, and left as it is" {
  contents = each(
    "",
    `{"card":"visa","log":[`,
    `{"card":"amex"}`,
    `{"card":"visa","log":[{"type":"removed","id":1}],"next_id":2,"checksums":{"1":"00"}}`,
  )
  with_bank(() => {
    Peers.cards["visa"] = monday()
    expect run_command("state") == CommandResult {}
    write_file("state/cards/visa.json", contents)
    run = run_command("state", input: App {}.request())
    expect answers_in(run.stdout) is [:unavailable(_)]
      and run.stderr.contains("card visa: its file")
    expect run.exit_code == 1 and read_file("state/cards/visa.json") == contents
  })
}

test "a second worker can't use the same folder" {
  with_bank(() => {
    first = start_command("state")
    wait(1s)
    expect run_command("state")
      == CommandResult { exit_code: 2, stderr: "statement-feed: another worker has that folder\n" }
    first.close_input()
    expect first.wait_for_exit(1s) == 0
  })
}
