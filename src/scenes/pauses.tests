// Pauses that the bank asks for, and that every card waits out.
import server/scenarios {
  CommandResult, FakeResponse, Peers, move_clock, power_loss, run_command, start_command, wait,
}
import /src/samples { day, posted }
import ./support/apps { App, answers_in, requests_for_new_cards }
import ./support/fake_bank { FakeBank }
import ./support/operator { finish, kill, kill_after_refusal, set_date, start_uncached, with_bank }
import ./support/replies { PauseKind, pause_for }

with scenarios

with Peers = FakeBank {}

test "a 503 that asks for no pause doesn't cause one" {
  with_bank(() => {
    Peers.script = [FakeResponse { status: 503 }]
    expect run_command("state", input: requests_for_new_cards(["a"])).exit_code == 0
    expect Peers.requests[1] - Peers.requests[0] < 5s
  })
}

test "when the bank asks for a pause, every card waits" {
  pause = each(PauseKind.all)
  with_bank(() => {
    Peers.script = [pause.response()]
    process = start_command("state")
    process.type_text(requests_for_new_cards(["a"]))
    wait(10s)
    process.type_text(requests_for_new_cards(["b"]))
    process.close_input()
    expect process.wait_for_exit(10m) == 0
    expect pause.length <= Peers.requests[1] - Peers.requests[0] < pause.length + 5s
  })
}

test "a pause that's given as a date lasts until then, by the worker's clock" {
  with_bank(() => {
    var app = App {}
    set_date(0)
    process = start_uncached()
    end = day(0).start_of_day() + 12h
    move_clock(end - 60s - Clock.now())
    Peers.script = [
      FakeResponse { status: 503, headers: [("retry-after", "Sun, 28 Feb 2027 12:00:00 GMT")] },
    ]
    expect app.sees(process, [posted(-2, 450, "Cafe")]) == "+1"
    expect end <= Peers.requests[1] < end + 2s
    finish(process)
    expect answers_in(process.stdout()).size == 1
  })
}

test "a pause outlasts a kill and a power cut, and restarts don't make it longer" {
  pause = each(PauseKind.all)
  with_bank(() => {
    kill_after_refusal(pause.response())
    power_loss()
    wait(20s)
    expect run_command("state") == CommandResult {}
    expect run_command("state", input: requests_for_new_cards(["b"])).exit_code == 0
    expect pause.length <= Peers.requests[1] - Peers.requests[0] < pause.length + 5s
  })
}

test "a pause that has ended doesn't hold up a restart" {
  with_bank(() => {
    kill_after_refusal(pause_for(300))
    wait(10m)
    expect run_command("state", input: requests_for_new_cards(["b"])).exit_code == 0
    expect Peers.requests[1] - Peers.requests[0] < 10m + 5s
  })
}

test "after the clock is put back, a pause is served once more, and no longer" {
  with_bank(() => {
    kill_after_refusal(pause_for(300))
    move_clock(-24h)
    for (card, delay) in [("b", 5m), ("c", 0s)] {
      began = Clock.now()
      expect run_command("state", input: requests_for_new_cards([card])).exit_code == 0
      expect delay <= Clock.now() - began < delay + 5s
    }
  })
}

test "of two pauses that overlap, the one that ends later outlasts a restart" {
  (first, second) = each((600, 30), (30, 600))
  with_bank(() => {
    Peers.script = [
      FakeResponse { ..pause_for(first), delay_ms: 1000 },
      FakeResponse { ..pause_for(second), delay_ms: 2000 },
    ]
    process = start_command("state")
    process.type_text(requests_for_new_cards(["a", "b"]))
    wait(5s)
    kill(process)
    expect Peers.requests.size == 2

    expect run_command("state", input: requests_for_new_cards(["c"])).exit_code == 0
    expect 10m <= Peers.requests[2] - Peers.requests[1] < 10m + 5s
  })
}
