// The bank gets no more requests than --requests and --per allow.
import server/scenarios {
  CommandResult, HostProcess, Peers, becomes_true, run_command, set_disk_fault, start_command, wait,
  write_file,
}
import /src/entry { Entry }
import /src/samples { monday }
import ./support/apps {
  App, answered, answers_in, requests_for_empty_cards, requests_for_new_cards,
}
import ./support/fake_bank { FakeBank, busiest, busiest_minute }
import ./support/operator { finish, kill, with_bank }
import ./support/replies { Reply, pause_for }

with scenarios

with Peers = FakeBank {}

test "pages, second readings and retries of all cards share one allowance" {
  with_bank(() => {
    Peers.script = List.filled(3, Reply.error.response())
    run = run_command("state --requests 6", input: requests_for_new_cards([
      "a", "b", "c", "d", "e",
    ]))
    expect answered(run.stdout).size == 5
    expect Peers.requests.size == 5 * 5 + 3 and busiest_minute() == 6
  })
}

test "requests that the network held up don't bunch with the next ones" {
  with_bank(() => {
    Peers.hold_ups = List.filled(5, 600ms)
    input = requests_for_empty_cards("card", 15)
    run = run_command("state --requests 5 --per 2s --downloads 5", input: input)
    expect answered(run.stdout).size == 15 and busiest(2s) == 5
    expect Peers.requests[5] - Peers.requests[0] >= 2s
  })
}

// One for each way that a request can end.
type EndingReply = Reply where it is :empty_list | :error | :broken_connection | :too_late

test "however a request ends, it counts until just one period later" {
  ending = each(Reply.all.filter_map(reply => EndingReply.of(reply)))
  with_bank(() => {
    Peers.script = [ending.response()]
    Peers.hold_ups = [20s]
    began = Clock.now()
    run = run_command("state --requests 1 --per 5s", input: requests_for_empty_cards("card", 2))
    ended = began + if ending is :too_late { 30s } else { 20s }
    expect run.exit_code == 0 and 5s <= Peers.requests[1] - ended < 5500ms
  })
}

// Each request reaches the bank within its time limit.
table HoldUp | length: Duration {
  brief      | 10ms
  medium     | 600ms
  long       | 3s
  longest    | 29s
}

data Trip { hold_up: HoldUp, ending: EndingReply }
type Trips = List<Trip> where it.size <= 6
type Allowed = Int where 1 <= it <= 3

// For how long each worker runs before it's killed, and the next one started.
type Lifetimes = List<HoldUp> where it.size <= 2

test "however long requests take to reach the bank, it gets no more than it allows" (
  allowed: Allowed,
  trips: Trips,
  lifetimes: Lifetimes,
) {
  set_time_limit(120s)
  with_bank(() => {
    Peers.hold_ups = trips.map(trip => trip.hold_up.length)
    Peers.script = trips.map(trip => trip.ending.response())
    command = "state --requests {allowed} --per 10s"
    for lifetime in lifetimes {
      process = start_command(command)
      process.type_text(requests_for_empty_cards("early", 3))
      wait(lifetime.length)
      kill(process)
    }

    run = run_command(command, input: requests_for_empty_cards("late", 6))
    expect answers_in(run.stdout).size == 6 and busiest(10s) <= allowed
  })
}

test "a request that a kill left on its way counts for as long as it might arrive" {
  (hold_up, restarts) = (each(600ms, 9s, 29s), each(0..=2))
  with_bank(() => {
    Peers.hold_ups = [hold_up]
    command = "state --requests 1 --per 10s"
    process = start_command(command)
    process.type_text(requests_for_empty_cards("early", 1))
    wait(300ms)
    kill(process)
    expect Peers.requests.size == 1

    for _ in 0..restarts {
      expect run_command(command) == CommandResult {}
      wait(12s)
    }

    expect run_command(command, input: requests_for_empty_cards("late", 1)).exit_code == 0
    expect Peers.requests[1] - Peers.requests[0] >= 10s
  })
}

test "a download that's stopped or can't save gives its place back, and no sooner" {
  with_bank(() => {
    input = requests_for_empty_cards("card", 2)
    process = start_command("state --requests 1")
    wait(1s)
    if each(false, true) { set_disk_fault(:full) }
    simulate(only: [:task_panic, :cancel], () => {
      process.type_text(input)
      expect becomes_true(5m, () => process.stdout().lines().size == 2)
    })

    set_disk_fault(:ok)
    var app = App {}
    Peers.cards["visa"] = []
    expect app.ask(process) is :current(_) and busiest_minute() == 1
    finish(process)
  })
}

// Starts a worker whose disk is slow until its first request has reached the bank.
fn start_on_slow_disk(take listed: List<Entry>) -> HostProcess {
  process = start_command("state --requests 1")
  wait(1s)
  set_disk_fault(:slow(15s))
  Peers.cards["visa"] = listed
  process.type_text(App {}.request())
  expect becomes_true(5m, () => Peers.requests.size == 1)
  set_disk_fault(:ok)
  process
}

test "a request that a slow disk held up doesn't bunch with the next one" {
  with_bank(() => {
    process = start_on_slow_disk(monday())
    process.close_input()
    expect process.wait_for_exit(10m) == 0 and busiest_minute() == 1
  })
}

test "after a restart, a request that a slow disk held up counts from when it was sent" {
  with_bank(() => {
    process = start_on_slow_disk([])
    wait(40s)
    kill(process)
    expect Peers.requests.size == 1

    expect run_command("state --requests 1", input: requests_for_new_cards(["b"])).exit_code == 0
    expect busiest_minute() == 1
  })
}

test "a restart doesn't renew the allowance" {
  with_bank(() => {
    for card in ["a", "b", "c"] {
      expect run_command("state --requests 6", input: requests_for_new_cards([card])).exit_code == 0
    }

    expect Peers.requests.size == 3 * 5 and busiest_minute() == 6
  })
}

test "the allowance is for the period that's given" {
  with_bank(() => {
    run = run_command("state --requests 4 --per 1h", input: requests_for_new_cards(["a"]))
    expect run.exit_code == 0 and 1h <= Peers.requests[4] - Peers.requests[0] < 1h + 5s
  })
}

test "a restart with a smaller allowance still answers from a fresh feed at once" {
  with_bank(() => {
    input = requests_for_new_cards(["a"])
    expect run_command("state", input: input).exit_code == 0
    began = Clock.now()
    expect run_command("state --requests 1", input: input).exit_code == 0
    expect Clock.now() - began < 1s
  })
}

test "a request that waited out a pause still counts if the worker is killed during it" {
  with_bank(() => {
    process = start_command("state --requests 2")
    wait(1s)

    // One card is refused while the other's turn is being saved.
    set_disk_fault(:slow(10ms))
    Peers.script = [pause_for(300)]
    Peers.slow_cards = Set.of(["a", "b"])
    process.type_text(requests_for_new_cards(["a", "b"]))
    wait(303s)
    kill(process)
    expect Peers.requests.size == 3

    expect run_command("state --requests 2", input: requests_for_new_cards(["c"])).exit_code == 0
    expect busiest_minute() == 2
  })
}

test "whatever holds requests up, and whenever the worker is killed, the allowance is kept" {
  set_time_limit(120s)
  (sync_time, pause) = (each(10ms, 15s), each(0, 300))
  (requests_before_kill, time_before_kill) = (each(2..=4), each(0s, 10s))
  downtime = each(0s, 40s)
  with_bank(() => {
    process = start_command("state --requests 2")
    wait(1s)
    set_disk_fault(:slow(sync_time))
    Peers.script = [pause_for(pause)]
    Peers.slow_cards = Set.of(["a", "b"])
    process.type_text(requests_for_new_cards(["a", "b"]))
    expect becomes_true(1h, () => Peers.requests.size >= requests_before_kill)
    wait(time_before_kill)
    kill(process, limit: 1m)

    set_disk_fault(:ok)
    wait(downtime)
    expect run_command("state --requests 2", input: requests_for_new_cards(["c"])).exit_code == 0
    expect busiest_minute() == 2
  })
}

test "a request that a kill cut off counts after the next start, and not after later ones" {
  with_bank(() => {
    Peers.slow_cards.add("a")
    process = start_command("state --requests 1")
    process.type_text(requests_for_new_cards(["a"]))
    wait(2s)
    kill(process)
    expect run_command("state") == CommandResult {}

    for card in ["b", "c"] {
      wait(2m)
      Peers.cards[card] = []
      began = Clock.now()
      expect run_command("state --requests 1", input: App { card }.request()).exit_code == 0
      expect Clock.now() - began < 1s
    }
  })
}

test "a file from before pauses were saved is still read, and its requests count" {
  with_bank(() => {
    expect run_command("state") == CommandResult {}
    began = Clock.now()
    write_file("state/requests.json", `{"requests":["` + "{began}" + `"]}`)
    expect run_command("state --requests 1", input: requests_for_new_cards(["a"])).exit_code == 0
    expect Peers.requests[0] - began >= 1m
  })
}
