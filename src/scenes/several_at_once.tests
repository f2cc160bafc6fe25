// Several apps and cards at once.
import server/scenarios { Peers, run_command, start_command, wait }
import /src/samples { monday }
import ./support/apps { App, answered }
import ./support/fake_bank { FakeBank }
import ./support/operator { start_uncached, with_bank }

with scenarios

with Peers = FakeBank {}

test "requests that come before or during a download share it, and each is answered in turn" {
  with_bank(() => {
    Peers.cards["visa"] = monday()[..2]
    Peers.slow_cards.add("visa")
    process = start_uncached()
    process.type_text(App { name: "a" }.request() + App { name: "b" }.request())
    wait(2s)
    process.type_text(App { name: "c" }.request())
    wait(10s)
    expect answered(process.stdout()) == ["a visa", "b visa", "c visa"] and Peers.requests.size == 1

    process.type_text(App { name: "d" }.request())
    process.close_input()
    expect process.wait_for_exit(1m) == 0
    expect answered(process.stdout()).size == 4 and Peers.requests.size == 2
  })
}

test "a slow card doesn't hold up another" {
  with_bank(() => {
    for card in ["slow", "quick"] { Peers.cards[card] = monday() }
    Peers.slow_cards.add("slow")
    run = run_command(
      "state",
      input: App { card: "slow" }.request() + App { card: "quick" }.request(),
    )
    expect answered(run.stdout) == ["penny quick", "penny slow"]
  })
}

test "only so many cards are downloaded at once, and a fresh one doesn't wait for them" {
  with_bank(() => {
    var app = App {}
    Peers.cards["visa"] = []
    _ = app.refresh()

    process = start_command("state --downloads 2")
    for card in ["a", "b", "c"] {
      Peers.cards[card] = []
      Peers.slow_cards.add(card)
      process.type_text(App { card }.request())
    }

    process.type_text(app.request())
    wait(2s)
    expect answered(process.stdout()) == ["penny visa"] and Peers.requests.size == 1 + 2

    process.close_input()
    expect process.wait_for_exit(1m) == 0 and answered(process.stdout()).size == 4
  })
}
