// Generated stories, in which apps, the bank and the operator act in any order.
import server/scenarios { HostProcess, Peers, power_loss, wait }
import /src/entry { Entry }
import /src/samples { Minutes, pending, posted }
import ./support/apps { App, answers_in, is_paused }
import ./support/fake_bank { FakeBank, busiest_minute }
import ./support/operator { kill, start_uncached, with_bank }
import ./support/replies { Reply, pause_for }

with scenarios

with Peers = FakeBank {}

type CardName = visa | amex

type Step =
  | ask(CardName)
  | buy(CardName)
  | settle(CardName)
  | refuse(is_pause: Bool)
  | idle(minutes: Minutes)
  | restart(cuts_power: Bool)

type Steps = List<Step> where it.size <= 12

fn start_busy_worker(wait_out: Duration?) -> HostProcess {
  option = if wait_out is some(longest) { "--wait-out {longest}" } else { "" }
  start_uncached("--requests 5 {option}")
}

// Two apps on each card, which always ask together, and a worker that's started again and again.
type Story {
  process: HostProcess,
  wait_out: Duration?,
  apps: List<App>,
  // Each list that the bank has had for a card. None comes back, so every change can be noticed.
  versions: Map<Text, List<List<Entry>>> = Map(),
  // The apps that this process has yet to answer, oldest first.
  owed: List<Size> = [],
  lines_read: Size = 0,
}

fn Story.list(edit self, card: Str, take listed: List<Entry>) {
  @versions.get_or_insert(card, []).push(listed)
  Peers.cards[card] = listed
}

fn Story.ask(edit self, card: Str) {
  for at, app in @apps {
    if app.card != card { continue }
    @process.type_text(app.request())
    @owed.push(at)
  }
}

// Each answer has to be for its card's oldest request, and leave the app with a whole list.
fn Story.read_answers(edit self) {
  answers = answers_in(@process.stdout())
  for answer in answers[@lines_read..] {
    (:current(update) | :stale(update)) = answer else panic("no update: {@process.stdout()}")
    oldest = @owed.find_where(at => @apps[at].card == update.card) else panic("nobody asked")
    edit app = @apps[@owed.remove(oldest)]
    expect app.name == update.app
    if is_paused(answer) { expect @wait_out is not none and not Peers.pauses.is_empty() }
    if update.after != app.cursor { continue }

    app.apply(update)
    expect if update.as_of is none {
      app.held.is_empty()
    } else {
      @versions[app.card].any(listed => app.holds(listed))
    }
  }

  @lines_read = answers.size
}

fn Story.restart(edit self, cuts_power: Bool) {
  // No worker could keep a pause that it hadn't had the time to save.
  while Peers.pauses.last() is some(at) and Clock.now() - at < 1s { wait(1s) }

  kill(@process)
  @read_answers()
  if cuts_power { power_loss() }
  self = Story {
    process: start_busy_worker(@wait_out),
    wait_out: @wait_out,
    apps: @apps,
    versions: @versions,
  }
}

// Lets the worker finish, which has to answer all that it was asked.
fn Story.finish(edit self) {
  @process.close_input()
  expect @process.wait_for_exit(5h) is some(0 | 1)
  @read_answers()
  expect @owed.is_empty()
}

fn Story.take_step(edit self, step: Step) {
  match step {
    :ask(card) => @ask(card.name)
    :buy(card) => @list(card.name, [pending(1, 450, "CAFE")] + Peers.cards[card.name])
    :settle(card) => {
      var listed = copy Peers.cards[card.name]
      if listed.find_where(entry => entry.status is :pending) is some(at) {
        listed[at] = posted(2, 500, "Cafe Roma")
        @list(card.name, listed)
      }
    }
    :refuse(is_pause) =>
      Peers.script.insert(0, if is_pause { pause_for(150) } else { Reply.not_found.response() })
    :idle(minutes) => wait(1m * minutes)
    :restart(cuts_power) => @restart(cuts_power)
  }

  wait(2s)
  @read_answers()

  // Nobody is left waiting during a long pause.
  if @wait_out is some(longest) and Peers.pauses.last() is some(at) {
    expect @owed.is_empty() or not (at + 1s < Clock.now() < at + 150s - longest)
  }
}

test "whatever apps, the bank and the operator do, the rules hold" (steps: Steps) {
  set_time_limit(120s)
  play(steps, wait_out: none)
}

test "the rules hold with --wait-out too, and nobody waits during a long pause" (
  steps: Steps,
  minutes: Minutes,
) {
  set_time_limit(120s)
  play([Step.refuse(is_pause: true), :idle(minutes: 1)] + steps, wait_out: 1m * minutes)
}

fn play(steps: [Step], wait_out: Duration?) {
  with_bank(() => {
    var story = Story { process: start_busy_worker(wait_out), wait_out, apps: [] }
    for card in CardName.all {
      story.list(card.name, [pending(1, 450, "CAFE")] + List.filled(2, posted(0, 900, "Books")))
      for name in ["penny", "ledgerly"] { story.apps.push(App { name, card: card.name }) }
    }

    // The cards' first downloads need more than one minute's allowance, so they're still going on.
    for card in CardName.all { story.take_step(:ask(card)) }
    for step in steps { story.take_step(step) }
    story.finish()

    // Once the bank is steady, one more request brings each app up to date.
    Peers.script = []
    story = Story {
      process: start_busy_worker(none),
      wait_out: none,
      apps: story.apps,
      versions: story.versions,
    }

    for card in CardName.all { story.ask(card.name) }
    story.finish()
    expect story.apps.all(app => app.holds(Peers.cards[app.card]))

    // A request that was already on its way can't be held back.
    expect busiest_minute() <= 5
    expect Peers.pauses.all(at => not Peers.requests.any(later => at + 1s < later < at + 150s))
  })
}
