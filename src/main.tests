// These tests run the real main against a fake bank, as those in scenes/ do.
import sim { FaultKind }
import server/scenarios {
  CommandResult, HostProcess, Peers, power_loss, read_file, run_command, set_peer, start_command,
  wait, write_file,
}
import ./changes { Row }
import ./entry { Entry }
import ./links { Link }
import ./samples { Minutes, monday, pending, posted, wednesday }
import ./scenes/support/apps { App, answers_in, is_paused, requests_for_new_cards }
import ./scenes/support/fake_bank { FakeBank, busiest_minute }
import ./scenes/support/operator { kill, start_uncached, with_bank }
import ./scenes/support/replies { Reply, pause_for }

with scenarios

with Peers = FakeBank {}

// ## Faults

test "a purchase that posts in the middle of a download never makes another look removed" {
  requests_before = each(0..=5)
  with_bank(() => {
    var app = App {}
    others = [
      posted(1, 450, "Cafe"),
      posted(1, 450, "Cafe"),
      posted(1, 900, "Books"),
      posted(1, 5, "Bag"),
    ]
    Peers.cards["visa"] = [pending(1, 2000, "DINER")] + others
    _ = app.refresh()

    final = posted(2, 2400, "Diner")
    Peers.upcoming = (Peers.requests.size + requests_before, others + [final])
    wait(1h)
    first = app.refresh()
    wait(1h)
    expect first + app.refresh() == [:changed(Row { id: 1, entry: final })]
  })
}

// Applies the answers that got out before a run ended. Each has to leave the app with all of
// Monday's entries or all of Wednesday's.
fn App.apply_whole_lines(edit self, output: Str) {
  (lines, some(_)) = output.cut_last('\n') else return
  for answer in answers_in(lines) {
    expect answer is :current(_) | :stale(_) | :unavailable(_)
    if answer is :current(update) | :stale(update) and update.card == @card {
      @apply(update)
      expect @holds(wednesday()) or (answer is :stale(_) and @holds(monday()))
    }
  }
}

// One simulation has too few runs for every fault, so the kinds are split among several. The first
// two have every fault between them. If stet calls one of those partly tested, split it again.
type FaultGroup = stops | all_but_stops | kills_and_errors | kills_and_the_rest

fn FaultGroup.simulate(self, work: fn() -> CommandResult) -> CommandResult {
  stops: [FaultKind] = [:crash, :power_loss]
  match self {
    :stops => simulate(only: stops, work)
    :all_but_stops => simulate(except: stops, work)
    // Some runs have several faults, and these let a kill come with the others.
    :kills_and_errors => simulate(only: [:crash, :error], work)
    :kills_and_the_rest => simulate(except: [:power_loss, :error], work)
  }
}

test "whatever fails, apps hold a complete download, and cursors and links outlast a power cut" {
  set_time_limit(120s)
  faults = each(FaultGroup.all)
  with_bank(() => {
    var apps = [App {}, App { name: "ledgerly", card: "amex" }]
    for edit app in apps {
      Peers.cards[app.card] = monday()
      _ = app.refresh()
      Peers.cards[app.card] = wednesday()
    }

    var absent = copy apps
    wait(48h)

    // The second run may find what the first one left half done.
    for is_faulty in [true, false] {
      input = apps.map(app => app.request()).join("")
      run = if is_faulty {
        faults.simulate(() => run_command("state --hold 100", input: input))
      } else {
        run_command("state --hold 100", input: input)
      }

      for edit app in apps { app.apply_whole_lines(run.stdout) }
    }

    power_loss()
    wait(1h)
    for edit app in apps { expect app.refresh().is_empty() and app.holds(wednesday()) }

    // These runs have no --hold, so the fuel's link can only come from the file.
    for edit app in absent { _ = app.refresh() }
    expect (apps[..] + absent).all(app => app.links == [Link { pending: 5, final: 6 }])
  })
}

test "whatever fails as a long pause begins, no feed changes and no request is answered twice" {
  set_time_limit(120s)
  faults = each(FaultGroup.stops, FaultGroup.all_but_stops)
  with_bank(() => {
    var app = App {}
    Peers.cards["visa"] = monday()
    _ = app.refresh()
    saved = read_file("state/cards/visa.json")

    wait(48h)
    Peers.script = List.filled(8, pause_for(3600))
    (input, began) = (app.request() + App { card: "amex" }.request(), Clock.now())
    run = faults.simulate(() => run_command("state --wait-out 10s", input: input))
    expect Clock.now() - began < 1h and run.stdout.count("\n") <= 2
    if run.exit_code == 1 { expect answers_in(run.stdout).size == 2 }
    app.apply_whole_lines(run.stdout)
    expect read_file("state/cards/visa.json") == saved

    Peers.script = []
    Peers.cards["visa"] = wednesday()
    wait(1h)
    expect app.refresh().size == 3 and app.holds(wednesday())
  })
}

test "with an unreliable bank, every request is answered once" {
  set_time_limit(120s)
  with_bank(() => {
    cards: [Str] = ["a", "b", "a", "c", "b", "a"]
    input = requests_for_new_cards(cards)
    set_peer("bank", :flaky(30))
    run = simulate(only: [], () => run_command("state", input: input))

    var answered_cards = List<Text>()
    for answer in answers_in(run.stdout) {
      (:current(update) | :stale(update)) = answer else panic("no update: {run.stdout}")
      var app = App { card: update.card }
      app.apply(update)
      expect app.holds(if answer is :current(_) { monday() } else { [] })
      answered_cards.push(update.card)
    }

    expect answered_cards.sorted().join("") == "aaabbc"
  })
}

// ## Any story

type CardName = visa | amex

type Step =
  | ask(CardName)
  | buy(CardName)
  | settle(CardName)
  | refuse(is_pause: Bool)
  | idle(minutes: Minutes)
  | restart(cuts_power: Bool)

type Steps = List<Step> where it.size <= 12

fn start_busy_worker(wait_out: Duration?) -> HostProcess {
  option = if wait_out is some(longest) { "--wait-out {longest}" } else { "" }
  start_uncached("--requests 5 {option}")
}

// Two apps on each card, which always ask together, and a worker that's started again and again.
type Story {
  process: HostProcess,
  wait_out: Duration?,
  apps: List<App>,
  // Each list that the bank has had for a card. None comes back, so every change can be noticed.
  versions: Map<Text, List<List<Entry>>> = Map(),
  // The apps that this process has yet to answer, oldest first.
  owed: List<Size> = [],
  lines_read: Size = 0,
}

fn Story.list(edit self, card: Str, take listed: List<Entry>) {
  @versions.get_or_insert(card, []).push(listed)
  Peers.cards[card] = listed
}

fn Story.ask(edit self, card: Str) {
  for at, app in @apps {
    if app.card != card { continue }
    @process.type_text(app.request())
    @owed.push(at)
  }
}

// Each answer has to be for its card's oldest request, and leave the app with a whole list.
fn Story.read_answers(edit self) {
  answers = answers_in(@process.stdout())
  for answer in answers[@lines_read..] {
    (:current(update) | :stale(update)) = answer else panic("no update: {@process.stdout()}")
    oldest = @owed.find_where(at => @apps[at].card == update.card) else panic("nobody asked")
    edit app = @apps[@owed.remove(oldest)]
    expect app.name == update.app
    if is_paused(answer) { expect @wait_out is not none and not Peers.pauses.is_empty() }
    if update.after != app.cursor { continue }

    app.apply(update)
    expect if update.as_of is none {
      app.held.is_empty()
    } else {
      @versions[app.card].any(listed => app.holds(listed))
    }
  }

  @lines_read = answers.size
}

fn Story.restart(edit self, cuts_power: Bool) {
  // No worker could keep a pause that it hadn't had the time to save.
  while Peers.pauses.last() is some(at) and Clock.now() - at < 1s { wait(1s) }

  kill(@process)
  @read_answers()
  if cuts_power { power_loss() }
  self = Story {
    process: start_busy_worker(@wait_out),
    wait_out: @wait_out,
    apps: @apps,
    versions: @versions,
  }
}

// Lets the worker finish, which has to answer all that it was asked.
fn Story.finish(edit self) {
  @process.close_input()
  expect @process.wait_for_exit(5h) is some(0 | 1)
  @read_answers()
  expect @owed.is_empty()
}

fn Story.take_step(edit self, step: Step) {
  match step {
    :ask(card) => @ask(card.name)
    :buy(card) => @list(card.name, [pending(1, 450, "CAFE")] + Peers.cards[card.name])
    :settle(card) => {
      var listed = copy Peers.cards[card.name]
      if listed.find_where(entry => entry.status is :pending) is some(at) {
        listed[at] = posted(2, 500, "Cafe Roma")
        @list(card.name, listed)
      }
    }
    :refuse(is_pause) =>
      Peers.script.insert(0, if is_pause { pause_for(150) } else { Reply.not_found.response() })
    :idle(minutes) => wait(1m * minutes)
    :restart(cuts_power) => @restart(cuts_power)
  }

  wait(2s)
  @read_answers()

  // Nobody is left waiting during a long pause.
  if @wait_out is some(longest) and Peers.pauses.last() is some(at) {
    expect @owed.is_empty() or not (at + 1s < Clock.now() < at + 150s - longest)
  }
}

test "whatever apps, the bank and the operator do, the rules hold" (steps: Steps) {
  set_time_limit(120s)
  play(steps, wait_out: none)
}

test "the rules hold with --wait-out too, and nobody waits during a long pause" (
  steps: Steps,
  minutes: Minutes,
) {
  set_time_limit(120s)
  play([Step.refuse(is_pause: true), :idle(minutes: 1)] + steps, wait_out: 1m * minutes)
}

fn play(steps: [Step], wait_out: Duration?) {
  with_bank(() => {
    var story = Story { process: start_busy_worker(wait_out), wait_out, apps: [] }
    for card in CardName.all {
      story.list(card.name, [pending(1, 450, "CAFE")] + List.filled(2, posted(0, 900, "Books")))
      for name in ["penny", "ledgerly"] { story.apps.push(App { name, card: card.name }) }
    }

    // The cards' first downloads need more than one minute's allowance, so they're still going on.
    for card in CardName.all { story.take_step(:ask(card)) }
    for step in steps { story.take_step(step) }
    story.finish()

    // Once the bank is steady, one more request brings each app up to date.
    Peers.script = []
    story = Story {
      process: start_busy_worker(none),
      wait_out: none,
      apps: story.apps,
      versions: story.versions,
    }

    for card in CardName.all { story.ask(card.name) }
    story.finish()
    expect story.apps.all(app => app.holds(Peers.cards[app.card]))

    // A request that was already on its way can't be held back.
    expect busiest_minute() <= 5
    expect Peers.pauses.all(at => not Peers.requests.any(later => at + 1s < later < at + 150s))
  })
}

// ## Mistakes

// BANK_URL isn't set, so a complaint about that shows that the arguments were accepted.
fn expect_no_start(arguments: Str, complaint: Str) {
  scenarios.run(main, autostart: false, () => {
    run = run_command(arguments)
    expect run.exit_code == 2 and run.stdout == "" and run.stderr.contains(complaint)
  })
}

test "the folder has to be given" { expect_no_start("", "FOLDER") }

test "--requests, --per, --downloads and --overlap-days have ranges" {
  (option, complaint) = each(
    ("--requests 0", "--requests"),
    ("--downloads 1000001", "--downloads"),
    ("--per 745h", "--per"),
    ("--overlap-days 0", "--overlap-days"),
    ("--per 744h --requests 1000000 --downloads 1000000 --overlap-days 36500", "BANK_URL"),
  )
  expect_no_start("feeds {option}", complaint)
}

test "--full-every takes a length of time" {
  (option, complaint) = each(
    ("--full-every soon", "length"),
    ("--full-every=-1s", "length"),
    ("--full-every", "value"),
    ("--full-every 0s", "BANK_URL"),
  )
  expect_no_start("feeds {option}", complaint)
}

test "--wait-out takes a length of time" {
  (option, complaint) = each(
    ("--wait-out soon", "length"),
    ("--wait-out=-1s", "length"),
    ("--wait-out", "value"),
    ("--wait-out 0s", "BANK_URL"),
  )
  expect_no_start("feeds {option}", complaint)
}

test "--history-days is from 1 to 36,500, and may be less than --overlap-days" {
  (option, complaint) = each(
    ("--history-days 0", "--history-days"),
    ("--history-days 36501", "--history-days"),
    ("--history-days 36500", "BANK_URL"),
    ("--history-days 1 --overlap-days 30", "BANK_URL"),
  )
  expect_no_start("feeds {option}", complaint)
}

test "--hold takes a whole number of 1 or more, and may be repeated" {
  (option, complaint) = each(
    ("--hold 0", "--hold"),
    ("--hold -100", "--hold"),
    ("--hold 100 --hold 1.50", "integer"),
    ("--hold", "value"),
    ("--hold 100 --hold 17500", "BANK_URL"),
  )
  expect_no_start("feeds {option}", complaint)
}

test "the worker won't start if it can't tell how much of the allowance is left" {
  with_bank(() => {
    expect run_command("state") == CommandResult {}
    write_file("state/requests.json", "[")
    run = run_command("state")
    expect run.exit_code == 2
      and run.stderr.contains("requests.json")
      and run.stderr.contains("damaged")
  })
}

test "the worker stops when nobody reads its answers, though its input is still open" {
  with_bank(() => {
    Peers.cards["visa"] = []
    process = start_command("state")
    process.close_output()
    process.type_text(App {}.request())
    expect process.wait_for_exit(1m) == 3 and process.stderr().contains("answers were lost")
  })
}

test "a bad line gets its own answer, and the others are still served" {
  with_bank(() => {
    Peers.cards["visa"] = []
    run = run_command("state", input: concat(["\n", [0xff], "\n", App {}.request()]))
    expect answers_in(run.stdout) is [:invalid(bad), :current(_)] and bad.line == 2
    expect run.exit_code == 1
  })
}

test "a damaged or misplaced file is reported, and left as it is" {
  contents = each(
    "",
    `{"card":"visa","log":[`,
    `{"card":"amex"}`,
    `{"card":"visa","log":[{"type":"removed","id":1}],"next_id":2,"checksums":{"1":"00"}}`,
  )
  with_bank(() => {
    Peers.cards["visa"] = monday()
    expect run_command("state") == CommandResult {}
    write_file("state/cards/visa.json", contents)
    run = run_command("state", input: App {}.request())
    expect answers_in(run.stdout) is [:unavailable(_)]
      and run.stderr.contains("card visa: its file")
    expect run.exit_code == 1 and read_file("state/cards/visa.json") == contents
  })
}

test "a second worker can't use the same folder" {
  with_bank(() => {
    first = start_command("state")
    wait(1s)
    expect run_command("state")
      == CommandResult { exit_code: 2, stderr: "statement-feed: another worker has that folder\n" }
    first.close_input()
    expect first.wait_for_exit(1s) == 0
  })
}
