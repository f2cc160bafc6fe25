// A feed follows its card from one download to the next.
import server/scenarios { Peers, read_file, run_command, wait }
import /src/changes { Removal, Row }
import /src/samples { monday, wednesday }
import ./support/apps { App, answers_in, requests_for_new_cards }
import ./support/fake_bank { FakeBank }
import ./support/operator { with_bank }

with scenarios

with Peers = FakeBank {}

test "a feed follows a card from one day to another" {
  with_bank(() => {
    var app = App {}
    Peers.cards["visa"] = monday()
    expect app.refresh().size == 5 and app.holds(monday())

    wait(48h)
    Peers.cards["visa"] = wednesday()
    expect app.refresh() == [
      :removed(Removal { id: 5 }),
      :changed(Row { id: 4, entry: wednesday()[3] }),
      :added(Row { id: 6, entry: wednesday()[4] }),
    ]
    expect app.holds(wednesday())
  })
}

test "a recent download answers without the bank, even in another run" {
  with_bank(() => {
    var first = App {}, second = App { name: "ledgerly" }
    Peers.cards["visa"] = monday()
    _ = first.refresh()
    requests = Peers.requests.size
    _ = second.refresh()
    expect second.holds(monday()) and Peers.requests.size == requests
  })
}

test "an answer is as of when its download began, however long that took" {
  with_bank(() => {
    Peers.slow_cards.add("a")
    run = run_command("state", input: requests_for_new_cards(["a"]))
    expect answers_in(run.stdout) is [:current(update)]
      and update.as_of is some(as_of)
      and Peers.requests[0] - 1s < as_of <= Peers.requests[0]
  })
}

test "a download that fails partway removes nothing, and the next one catches up" {
  with_bank(() => {
    var app = App {}
    Peers.cards["visa"] = monday()
    _ = app.refresh()
    saved = read_file("state/cards/visa.json")

    wait(48h)
    Peers.cards["visa"] = wednesday()
    Peers.broken_page = 2
    run = run_command("state", input: app.request())
    expect answers_in(run.stdout) is [:stale(update)] and update.changes.is_empty()
    expect run.exit_code == 1 and read_file("state/cards/visa.json") == saved

    Peers.broken_page = none
    expect app.refresh().size == 3 and app.holds(wednesday())
  })
}
