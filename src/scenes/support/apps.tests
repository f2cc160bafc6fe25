// Apps, the requests that they send, and ways to read the worker's answers.
import json
import server/scenarios { HostProcess, Peers, becomes_true, run_command }
import /src/changes { Change, Id }
import /src/entry { Entry }
import /src/link_ledger { Link }
import /src/messages { Answer, Update }
import /src/samples { monday }
import ./fake_bank { FakeBank }

with Peers = FakeBank {}

// It's as strict as an app could be, and applies changes with none of the worker's code.
pub data App {
  name: Text = "penny",
  card: Text = "visa",
  cursor: Text = "0",
  held: Map<Id, Entry> = Map(),
  links: List<Link> = [],
}

pub fn App.request(self) -> Text {
  json.object().put("app", @name).put("card", @card).put("cursor", @cursor).finish() + "\n"
}

pub fn App.apply(edit self, update: Update) {
  expect update.app == @name and update.card == @card and update.after == @cursor
  for change in update.changes {
    match change {
      :added(row) => expect not @held.has(row.id)
      :changed(row) => expect @held[row.id].status is :pending
      :removed(removal) => expect @held.swap_remove(removal.id) is not none
    }

    if change is :added(row) | :changed(row) { @held[row.id] = row.entry }
  }

  for link in update.links {
    expect not @held.has(link.pending) and @held[link.final].status is :posted
    ids = @links.flat_map(earlier => [earlier.pending, earlier.final])
    expect not ids.has(link.pending) and not ids.has(link.final)
    @links.push(link)
  }

  @cursor = update.cursor
}

pub fn App.holds(self, listed: [Entry]) -> Bool {
  @held.values().map(e => json.encode(e)).sorted() == listed.map(e => json.encode(e)).sorted()
}

// Runs the worker for one request, which has to get a current answer, and returns its changes.
pub fn App.refresh(edit self) -> List<Change> {
  run = run_command("state", input: @request())
  [:current(update)] = answers_in(run.stdout) else panic("not current: {run.stdout} {run.stderr}")
  expect run.exit_code == 0
  @apply(update)
  update.changes
}

// Asks a worker that's running, and applies the answer if it has changes.
pub fn App.ask(edit self, process: HostProcess) -> Answer {
  earlier = process.stdout().size
  process.type_text(@request())
  expect becomes_true(10m, () => process.stdout().size > earlier)
  [answer] = answers_in(process.stdout()[earlier..]) else panic("not one answer")
  if answer is :current(update) | :stale(update) { @apply(update) }
  answer
}

// Asks, and has to be answered within a second.
pub fn App.ask_briefly(edit self, process: HostProcess) -> Answer {
  began = Clock.now()
  answer = @ask(process)
  expect Clock.now() - began < 1s
  answer
}

// Has the bank list these entries, and asks. Returns the answer in short, as in "-1 +2 1→2".
pub fn App.sees(edit self, process: HostProcess, take listed: List<Entry>) -> Text {
  Peers.cards[@card] = listed
  earlier = process.stdout().size
  :current(update) = @ask(process) else panic("not current: {process.stdout()}")
  expect process.stdout()[earlier..].contains("links") == not update.links.is_empty()

  told = update.changes.map(change => match change {
    :added(row) => "+{row.id}"
    :changed(row) => "~{row.id}"
    :removed(removal) => "-{removal.id}"
  })

  (told + update.links.map(link => "{link.pending}→{link.final}")).join(" ")
}

pub fn requests_for_new_cards(names: [Str]) -> Text {
  for card in names { Peers.cards[card] = monday() }
  names.map(card => App { card }.request()).join("")
}

// Requests for this many cards, of one page each.
pub fn requests_for_empty_cards(prefix: Str, count: Size) -> Text {
  cards = List.filled_by(count, n => "{prefix}-{n}")
  for card in cards { Peers.cards[card] = [] }
  cards.map(card => App { card }.request()).join("")
}

pub fn answers_in(output: Str) -> List<Answer> {
  output.lines().map(line => json.try_decode<Answer>(line) else panic("not an answer: {line}"))
}

// The app and the card of each answer, which have to be current.
pub fn answered(output: Str) -> List<Text> {
  answers_in(output).map(answer => {
    :current(update) = answer else panic("not current: {output}")
    "{update.app} {update.card}"
  })
}

pub fn is_paused(answer: Answer) -> Bool {
  answer is :stale(update) and update.problem == "the bank asked for a pause"
}
