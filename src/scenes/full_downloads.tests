// Full downloads, which put right the mistakes on older days.
import json
import time
import server/scenarios {
  CommandResult, Peers, move_clock, read_file, run_command, wait, write_file,
}
import /src/changes { Removal, Row }
import /src/entry { Entry }
import /src/samples { Age, day, monday, posted }
import ./support/apps { App }
import ./support/fake_bank { FakeBank, was_asked_from }
import ./support/operator { finish, set_date, start_uncached, with_bank }
import ./support/replies { Reply }

with scenarios

with Peers = FakeBank {}

test "a charge that was moved and one that was listed late are put right after a week" {
  with_bank(() => {
    set_date(0)
    var app = App {}
    Peers.cards["visa"] = [posted(-20, 8000, "Hotel")]
    first_run = start_uncached()
    expect app.ask(first_run) is :current(_) and app.held.keys() == [1]

    (hotel, florist) = (posted(-10, 8000, "Hotel"), posted(-30, 3000, "Florist"))
    Peers.cards["visa"] = [hotel, florist]
    wait(24h)
    expect app.ask(first_run) is :current(update)
      and update.changes == [:added(Row { id: 2, entry: hotel })]
    expect was_asked_from(-14)
    finish(first_run)

    second_run = start_uncached()
    wait(144h)
    Peers.script = [Reply.not_found.response()]
    expect app.ask(second_run) is :stale(update) and update.changes.is_empty()
    expect was_asked_from(-83)

    expect app.ask(second_run) is :current(update)
      and update.changes == [:removed(Removal { id: 1 }), :added(Row { id: 3, entry: florist })]
    expect was_asked_from(-83)

    expect app.ask(second_run) is :current(_) and was_asked_from(-7)
    finish(second_run)
  })
}

test "--full-every says which downloads are full, across restarts, and never starts one" {
  (option, first_days) = each(
    ("0s", [-89, -89, -89, -89]),
    ("90m", [-89, -13, -89, -13]),
    ("168h", [-89, -13, -13, -13]),
  )
  with_bank(() => {
    Peers.cards["visa"] = []
    for earlier, first in first_days {
      for _ in 0..2 {
        expect run_command("state --full-every {option}", input: App {}.request()).exit_code == 0
        expect was_asked_from(first) and Peers.requests.size == earlier + 1
      }

      wait(1h)
    }
  })
}

test "a card's file from before full downloads is still read, and its next download is full" {
  with_bank(() => {
    expect run_command("state") == CommandResult {}
    write_file("state/cards/visa.json", `{"card":"visa","as_of":"` + "{Clock.now()}" + `"}`)
    var app = App {}
    Peers.cards["visa"] = monday()
    expect app.refresh().is_empty() and Peers.requests.is_empty()

    for first in [-89, -13] {
      wait(1h)
      _ = app.refresh()
      expect was_asked_from(first) and app.holds(monday())
    }
  })
}

type Gap = Int where 0 <= it <= 10

// What the bank does to its books. Ages are in days, and it changes its oldest listing.
type Revision = nothing | list_late(Age) | redate(Age) | reprice | withdraw

// The bank revises, some days pass, and the app asks.
data Round { revision: Revision, days: Gap, is_refused: Bool }
type Rounds = List<Round> where it.size <= 6

fn revise(edit listed: List<Entry>, revision: Revision, today: Int) {
  match revision {
    :list_late(age) => listed.push(posted(today - age, 3000, "Florist"))
    _ if listed.is_empty() => {}
    :nothing => {}
    :redate(age) => listed[0].date = day(today - age)
    :reprice => listed[0].amount += 1
    :withdraw => _ = listed.remove(0)
  }
}

test "whatever the bank revises, a week later the app has just what it lists" (rounds: Rounds) {
  set_time_limit(120s)
  with_bank(() => {
    var app = App {}, today = 1, revised_on = 1
    var listed: List<Entry> = [posted(-20, 8000, "Hotel"), posted(-70, 9900, "Gym")]
    Peers.cards["visa"] = listed
    _ = app.refresh()

    for round in rounds + List.filled(2, Round { revision: :nothing, days: 4, is_refused: false }) {
      revise(edit listed, round.revision, today)
      if listed != Peers.cards["visa"] { revised_on = today }
      Peers.cards["visa"] = listed
      move_clock(24h * round.days + 5m)
      today += round.days

      if round.is_refused {
        Peers.script = [Reply.not_found.response()]
        saved = read_file("state/cards/visa.json")
        expect run_command("state", input: app.request()).exit_code == 1
        expect read_file("state/cards/visa.json") == saved
        continue
      }

      _ = app.refresh()
      if today - revised_on >= 7 {
        expect since(day(today - 90), app.held.values()) == since(day(today - 90), listed)
      }
    }
  })
}

fn since(first: time.Date, entries: [Entry]) -> List<Text> {
  entries.filter(entry => entry.date >= first).map(entry => json.encode(entry)).sorted()
}
