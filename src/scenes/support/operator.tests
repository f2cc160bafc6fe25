// Starts and stops the real main, on a simulated disk, network and clock. Each scene begins on
// 2027-03-01, which is day 1, and the worker's folder is "state".
import time
import server/scenarios {
  FakeResponse, HostProcess, Peers, move_clock, peer_address, start_command, wait,
}
import /src/main
import /src/samples { day }
import ./apps { requests_for_new_cards }
import ./fake_bank { FakeBank }

with scenarios

with Peers = FakeBank {}

pub fn with_bank(story: fn()) {
  settings: [Str] = ["BANK_URL={peer_address("bank")}", "BANK_TOKEN=placeholder-token"]
  scenarios.run(main.main, autostart: false, settings: settings, story)
}

// Starts a worker for which no feed is fresh, so that every request leads to a download.
pub fn start_uncached(options: Str = "") -> HostProcess {
  start_command("state --fresh-for 0s {options}")
}

pub fn finish(process: HostProcess) {
  process.close_input()
  expect process.wait_for_exit(1m) is some(0 | 1)
}

pub fn kill(process: HostProcess, limit: Duration = 1s) {
  process.signal(:kill)
  expect process.wait_for_exit(limit) is not none
}

// Has the bank refuse a worker's request, and kills the worker two seconds later.
pub fn kill_after_refusal(refusal: FakeResponse) {
  Peers.script = [refusal]
  process = start_command("state")
  process.type_text(requests_for_new_cards(["a"]))
  wait(2s)
  kill(process)
  expect Peers.requests.size == 1
}

pub fn set_date(on: Int) {
  move_clock(day(on).start_of_day() - time.date(Clock.now()).start_of_day())
}
