// Kills, power cuts, disk faults and an unreliable bank.
import sim { FaultKind }
import server/scenarios { CommandResult, Peers, power_loss, read_file, run_command, set_peer, wait }
import /src/changes { Row }
import /src/link_ledger { Link }
import /src/samples { monday, pending, posted, wednesday }
import ./support/apps { App, answers_in, requests_for_new_cards }
import ./support/fake_bank { FakeBank }
import ./support/operator { with_bank }
import ./support/replies { pause_for }

with scenarios

with Peers = FakeBank {}

test "a purchase that posts in the middle of a download never makes another look removed" {
  requests_before = each(0..=5)
  with_bank(() => {
    var app = App {}
    others = [
      posted(1, 450, "Cafe"),
      posted(1, 450, "Cafe"),
      posted(1, 900, "Books"),
      posted(1, 5, "Bag"),
    ]
    Peers.cards["visa"] = [pending(1, 2000, "DINER")] + others
    _ = app.refresh()

    final = posted(2, 2400, "Diner")
    Peers.upcoming = (Peers.requests.size + requests_before, others + [final])
    wait(1h)
    first = app.refresh()
    wait(1h)
    expect first + app.refresh() == [:changed(Row { id: 1, entry: final })]
  })
}

// Applies the answers that got out before a run ended. Each has to leave the app with all of
// Monday's entries or all of Wednesday's.
fn App.apply_whole_lines(edit self, output: Str) {
  (lines, some(_)) = output.cut_last('\n') else return
  for answer in answers_in(lines) {
    expect answer is :current(_) | :stale(_) | :unavailable(_)
    if answer is :current(update) | :stale(update) and update.card == @card {
      @apply(update)
      expect @holds(wednesday()) or (answer is :stale(_) and @holds(monday()))
    }
  }
}

// One simulation has too few runs for every fault, so the kinds are split among several. The first
// two have every fault between them. If stet calls one of those partly tested, split it again.
type FaultGroup = stops | all_but_stops | kills_and_errors | kills_and_the_rest

fn FaultGroup.simulate(self, work: fn() -> CommandResult) -> CommandResult {
  stops: [FaultKind] = [:crash, :power_loss]
  match self {
    :stops => simulate(only: stops, work)
    :all_but_stops => simulate(except: stops, work)
    // Some runs have several faults, and these let a kill come with the others.
    :kills_and_errors => simulate(only: [:crash, :error], work)
    :kills_and_the_rest => simulate(except: [:power_loss, :error], work)
  }
}

test "whatever fails, apps hold a complete download, and cursors and links outlast a power cut" {
  set_time_limit(120s)
  faults = each(FaultGroup.all)
  with_bank(() => {
    var apps = [App {}, App { name: "ledgerly", card: "amex" }]
    for edit app in apps {
      Peers.cards[app.card] = monday()
      _ = app.refresh()
      Peers.cards[app.card] = wednesday()
    }

    var absent = copy apps
    wait(48h)

    // The second run may find what the first one left half done.
    for is_faulty in [true, false] {
      input = apps.map(app => app.request()).join("")
      run = if is_faulty {
        faults.simulate(() => run_command("state --hold 100", input: input))
      } else {
        run_command("state --hold 100", input: input)
      }

      for edit app in apps { app.apply_whole_lines(run.stdout) }
    }

    power_loss()
    wait(1h)
    for edit app in apps { expect app.refresh().is_empty() and app.holds(wednesday()) }

    // These runs have no --hold, so the fuel's link can only come from the file.
    for edit app in absent { _ = app.refresh() }
    expect (apps[..] + absent).all(app => app.links == [Link { pending: 5, final: 6 }])
  })
}

test "whatever fails as a long pause begins, no feed changes and no request is answered twice" {
  set_time_limit(120s)
  faults = each(FaultGroup.stops, FaultGroup.all_but_stops)
  with_bank(() => {
    var app = App {}
    Peers.cards["visa"] = monday()
    _ = app.refresh()
    saved = read_file("state/cards/visa.json")

    wait(48h)
    Peers.script = List.filled(8, pause_for(3600))
    (input, began) = (app.request() + App { card: "amex" }.request(), Clock.now())
    run = faults.simulate(() => run_command("state --wait-out 10s", input: input))
    expect Clock.now() - began < 1h and run.stdout.count("\n") <= 2
    if run.exit_code == 1 { expect answers_in(run.stdout).size == 2 }
    app.apply_whole_lines(run.stdout)
    expect read_file("state/cards/visa.json") == saved

    Peers.script = []
    Peers.cards["visa"] = wednesday()
    wait(1h)
    expect app.refresh().size == 3 and app.holds(wednesday())
  })
}

test "with an unreliable bank, every request is answered once" {
  set_time_limit(120s)
  with_bank(() => {
    cards: [Str] = ["a", "b", "a", "c", "b", "a"]
    input = requests_for_new_cards(cards)
    set_peer("bank", :flaky(30))
    run = simulate(only: [], () => run_command("state", input: input))

    var answered_cards = List<Text>()
    for answer in answers_in(run.stdout) {
      (:current(update) | :stale(update)) = answer else panic("no update: {run.stdout}")
      var app = App { card: update.card }
      app.apply(update)
      expect app.holds(if answer is :current(_) { monday() } else { [] })
      answered_cards.push(update.card)
    }

    expect answered_cards.sorted().join("") == "aaabbc"
  })
}
