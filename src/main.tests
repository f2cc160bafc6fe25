// These tests run the real main against a fake bank, on a simulated disk, network and clock. Each
// begins on 2027-03-01, which is day 1.
import json
import sim { FaultKind }
import time
import server/scenarios {
  CommandResult, FakeResponse, PeerRequest, Peers, HostProcess, becomes_true, set_disk_fault,
  move_clock, peer_address, power_loss, read_file, run_command, set_peer, start_command, wait,
  write_file,
}
import ./changes { Change, Id, Removal, Row }
import ./entry { Entry }
import ./links { Link }
import ./messages { Answer, Request, Update }
import ./samples { Age, Minutes, day, monday, pending, posted, wednesday }
import ./scenes/support/apps {
  App, answered, answers_in, is_paused, requests_for_empty_cards, requests_for_new_cards,
}
import ./scenes/support/fake_bank { FakeBank, busiest, busiest_minute, was_asked_from }
import ./scenes/support/operator {
  finish, kill, kill_after_refusal, set_date, start_uncached, with_bank,
}
import ./scenes/support/replies { PauseKind, Reply, page_of, pause_for }

with scenarios

with Peers = FakeBank {}

// ## Refreshing

test "a feed follows a card from one day to another" {
  with_bank(() => {
    var app = App {}
    Peers.cards["visa"] = monday()
    expect app.refresh().size == 5 and app.holds(monday())

    wait(48h)
    Peers.cards["visa"] = wednesday()
    expect app.refresh() == [
      :removed(Removal { id: 5 }),
      :changed(Row { id: 4, entry: wednesday()[3] }),
      :added(Row { id: 6, entry: wednesday()[4] }),
    ]
    expect app.holds(wednesday())
  })
}

test "a hold that posts long after the overlap is replaced, unless the history has passed it" {
  (history, is_replaced) = each((120, true), (119, false))
  with_bank(() => {
    var app = App {}
    process = start_command("state --history-days {history}")
    hold = pending(1, 30_000, "HOTEL")
    for (today, told) in [(1, "+1"), (61, "")] {
      set_date(today)
      expect app.sees(process, [hold]) == told
    }

    set_date(121)
    final = posted(3, 31_000, "Hotel")
    expect app.sees(process, [final]) == if is_replaced { "~1" } else { "+2" }
    expect app.holds(if is_replaced { [final] } else { [hold, final] })
    finish(process)
  })
}

test "a short name keeps its id at its own merchant, and isn't taken for a longer word" {
  (hold_name, final_name, is_linked) = each(
    ("CVS", "CANVAS CAFE", false),
    ("DHL", "DAHLIA FLORIST", false),
    ("CANVAS", "CVS PHARMACY", false),
    ("CVS", "CVS PHARMACY", true),
    ("AMZN", "Amazon", true),
    ("WHOLE FDS MKT", "Whole Foods Market", true),
  )
  with_bank(() => {
    var app = App {}
    Peers.cards["visa"] = [pending(-2, 1000, hold_name)]
    _ = app.refresh()

    wait(1h)
    final = posted(0, 1200, final_name)
    Peers.cards["visa"] = [final]
    expected: List<Change> = if is_linked {
      [:changed(Row { id: 1, entry: final })]
    } else {
      [:removed(Removal { id: 1 }), :added(Row { id: 2, entry: final })]
    }

    expect app.refresh() == expected
  })
}

test "a recent download answers without the bank, even in another run" {
  with_bank(() => {
    var first = App {}, second = App { name: "ledgerly" }
    Peers.cards["visa"] = monday()
    _ = first.refresh()
    requests = Peers.requests.size
    _ = second.refresh()
    expect second.holds(monday()) and Peers.requests.size == requests
  })
}

test "an answer is as of when its download began, however long that took" {
  with_bank(() => {
    Peers.slow_cards.add("a")
    run = run_command("state", input: requests_for_new_cards(["a"]))
    expect answers_in(run.stdout) is [:current(update)]
      and update.as_of is some(as_of)
      and Peers.requests[0] - 1s < as_of <= Peers.requests[0]
  })
}

test "a download that fails partway removes nothing, and the next one catches up" {
  with_bank(() => {
    var app = App {}
    Peers.cards["visa"] = monday()
    _ = app.refresh()
    saved = read_file("state/cards/visa.json")

    wait(48h)
    Peers.cards["visa"] = wednesday()
    Peers.broken_page = 2
    run = run_command("state", input: app.request())
    expect answers_in(run.stdout) is [:stale(update)] and update.changes.is_empty()
    expect run.exit_code == 1 and read_file("state/cards/visa.json") == saved

    Peers.broken_page = none
    expect app.refresh().size == 3 and app.holds(wednesday())
  })
}

test "one entry that can't be read keeps its card stale, until the bank no longer lists it" {
  with_bank(() => {
    var app = App {}
    set_date(0)
    process = start_uncached()
    expect app.sees(process, [posted(-2, 450, "Cafe")]) == "+1"

    bakery = posted(-1, 700, "Bakery")
    declined = json.encode(posted(-1, 900, "Books")).replace("posted", "declined")
    page = `{"total":2,"entries":[` + "{json.encode(bakery)},{declined}" + `]}`
    Peers.script = [FakeResponse { body: page }]
    expect app.ask(process) is :stale(update)
      and update.problem == "the bank's page 1 can't be read"
      and update.changes.is_empty()

    expect app.sees(process, [bakery]) == "-1 +2"
    finish(process)
  })
}

// ## Links

test "a purchase that vanished before it posted is linked, after a restart and just once" {
  with_bank(() => {
    var app = App {}, newcomer = App {}
    set_date(0)
    first_run = start_uncached()
    expect app.sees(first_run, [pending(-4, 2000, "TST* LUIGIS")]) == "+1"
    var after_first = copy app
    expect app.sees(first_run, []) == "-1"
    var after_second = copy app
    finish(first_run)

    second_run = start_uncached()
    dinner = posted(-2, 2400, "Luigi's Trattoria")
    expect app.sees(second_run, [dinner]) == "+2 1→2"
    expect after_first.sees(second_run, [dinner]) == "-1 +2 1→2"
    expect newcomer.sees(second_run, [dinner]) == "+2"

    corrected = Entry { ..dinner, amount: 2300 }
    expect app.sees(second_run, []) == "-2"
    expect app.sees(second_run, [corrected]) == "+3"
    expect after_second.sees(second_run, [corrected]) == "+3"
    finish(second_run)
  })
}

test "a purchase that was listed both ways is linked, if its final entry is later and no correction" {
  (purchase, final) = (pending(-3, 5000, "Whole Foods"), posted(-2, 5000, "Whole Foods"))
  with_bank(() => {
    set_date(0)
    process = start_uncached()
    var plain = App { card: "a" }, together = App { card: "b" }, corrected = App { card: "c" }
    expect plain.sees(process, [purchase]) == "+1"
    expect plain.sees(process, [purchase, final]) == "+2"
    expect plain.sees(process, [final]) == "-1 1→2"

    expect together.sees(process, [purchase, final]) == "+1 +2"
    expect together.sees(process, [final]) == "-1"

    expect corrected.sees(process, [purchase, posted(-9, 700, "Whole Foods")]) == "+1 +2"
    expect corrected.sees(process, [purchase, final]) == "-2 +3"
    expect corrected.sees(process, [final]) == "-1"
    finish(process)
  })
}

test "a purchase doesn't take a final entry that a dropped one fits better, even a linked one" {
  with_bank(() => {
    set_date(0)
    process = start_uncached()
    var swapped = App { card: "a" }, tied = App { card: "b" }, linked = App { card: "c" }
    lunch = posted(-3, 1000, "DELI")
    expect swapped.sees(process, [pending(-3, 1000, "DELI")]) == "+1"
    expect swapped.sees(process, [pending(-2, 1200, "DELI")]) == "-1 +2"
    expect swapped.sees(process, [lunch]) == "-2 +3 1→3"
    expect swapped.sees(process, [lunch, posted(-2, 1200, "DELI")]) == "+4 2→4"

    expect tied.sees(process, [pending(-3, 450, "DELI")]) == "+1"
    expect tied.sees(process, [pending(-2, 450, "DELI")]) == "-1 +2"
    expect tied.sees(process, [posted(-1, 450, "DELI")]) == "~2"

    earlier = posted(-5, 1000, "DELI")
    expect linked.sees(process, [pending(-5, 1000, "DELI")]) == "+1"
    expect linked.sees(process, []) == "-1"
    expect linked.sees(process, [earlier, pending(-3, 1100, "DELI")]) == "+2 +3 1→2"
    expect linked.sees(process, [earlier, posted(-2, 1000, "DELI")]) == "-3 +4 3→4"
    finish(process)
  })
}

test "names that are spelled alike are one merchant's, and Hindi and Thai marks tell names apart" {
  (before, after, is_same) = each(
    ("PAYPAL", "PAYPAL", true),
    ("The Store", "The Store", true),
    ("कोमल", "कोमल दिल्ली", true),
    ("CAFÉ RÉMY", "cafe remy", true),
    ("PAYPAL", "The Store", false),
    ("", "", false),
    ("कमल", "कोमल", false),
    ("ข้าว", "ข่าว", false),
  )
  with_bank(() => {
    set_date(0)
    process = start_uncached()
    var direct = App { card: "a" }, vanished = App { card: "b" }
    (purchase, final) = (pending(-3, 500, before), posted(-3, 500, after))
    expect direct.sees(process, [purchase]) == "+1"
    expect direct.sees(process, [final]) == if is_same { "~1" } else { "-1 +2" }

    expect vanished.sees(process, [purchase]) == "+1"
    expect vanished.sees(process, []) == "-1"
    expect vanished.sees(process, [final]) == if is_same { "+2 1→2" } else { "+2" }
    finish(process)
  })
}

fn pending_fares(days: [Int]) -> List<Entry> { days.map(on => pending(on, 290, "MTA")) }
fn posted_fares(days: [Int]) -> List<Entry> { days.map(on => posted(on, 290, "MTA")) }

test "daily fares are linked by their dates, and identical ones once there are as many" {
  with_bank(() => {
    set_date(0)
    process = start_uncached()
    var dated = App { card: "a" }, redated = App { card: "b" }, twins = App { card: "c" }
    expect dated.sees(process, pending_fares([-5, -4, -3])) == "+1 +2 +3"
    expect dated.sees(process, posted_fares([-5, -4, -3])) == "-1 -2 -3 +4 +5 +6 1→4 2→5 3→6"

    expect redated.sees(process, pending_fares([-5, -4, -3])) == "+1 +2 +3"
    expect redated.sees(process, posted_fares([-2, -1, 0])) == "-1 -2 -3 +4 +5 +6"

    expect twins.sees(process, pending_fares([-5, -5])) == "+1 +2"
    expect twins.sees(process, []) == "-1 -2"
    expect twins.sees(process, posted_fares([-2])) == "+3"
    expect twins.sees(process, posted_fares([-2, -2])) == "+4 1→3 2→4"
    finish(process)
  })
}

fn fuel_holds() -> List<Entry> {
  [pending(-3, 100, "SHELL OIL"), pending(-3, 17_500, "EXXON"), pending(-3, 200, "CHEVRON")]
}

fn fuel_bills() -> List<Entry> {
  [
    posted(-1, 4510, "SHELL OIL"),
    posted(-1, 6200, "EXXON"),
    posted(-1, 3000, "CHEVRON"),
    posted(-1, -800, "SHELL OIL"),
  ]
}

test "a hold is linked to its bill if --hold gives its amount, and the changes are the same" {
  (options, links) = each(("--hold 100 --hold 17500", " 1→4 2→5"), ("", ""))
  with_bank(() => {
    var app = App {}
    set_date(0)
    process = start_uncached(options)
    expect app.sees(process, fuel_holds()) == "+1 +2 +3"
    expect app.sees(process, fuel_bills()) == "-1 -2 -3 +4 +5 +6 +7{links}"
    finish(process)
  })
}

test "a restart with other holds undoes no link, and makes new ones only once something changes" {
  with_bank(() => {
    var app = App {}
    set_date(0)
    first_run = start_uncached("--hold 17500")
    _ = app.sees(first_run, fuel_holds())
    var absent = copy app
    expect app.sees(first_run, fuel_bills()) == "-1 -2 -3 +4 +5 +6 +7 2→5"
    finish(first_run)

    second_run = start_uncached("--hold 100")
    expect app.sees(second_run, fuel_bills()) == ""
    later = fuel_bills() + [posted(-3, 17_500, "EXXON")]
    expect app.sees(second_run, later) == "+8 1→4"
    expect absent.sees(second_run, later) == "-1 -2 -3 +4 +5 +6 +7 +8 1→4 2→5"
    finish(second_run)
  })
}

// The last build without links wrote this. Id 3 came with the purchases, and id 4 after they went.
const file_before_links = `{"card":"visa","as_of":"2027-01-09T13:56:30.448224Z",`
  + `"full_as_of":"2027-01-09T13:56:30.415321Z","log":[{"type":"added","id":1,"entry":`
  + `{"date":"2027-01-04","amount":2000,"merchant":"DINER","status":"pending"}},`
  + `{"type":"added","id":2,"entry":`
  + `{"date":"2027-01-04","amount":450,"merchant":"CAFE","status":"pending"}},`
  + `{"type":"added","id":3,"entry":`
  + `{"date":"2027-01-05","amount":450,"merchant":"Cafe","status":"posted"}},`
  + `{"type":"removed","id":1},{"type":"removed","id":2},{"type":"added","id":4,"entry":`
  + `{"date":"2027-01-06","amount":2400,"merchant":"Diner","status":"posted"}}],"next_id":5,`
  + `"checksums":[[3,"642cac5ff9f55a79"],[5,"18e0858ee05e987e"],[6,"39874edbd1403555"]]}`

test "a card's file and cursor from before links still work, and what they hold is linked" {
  with_bank(() => {
    expect run_command("state") == CommandResult {}
    write_file("state/cards/visa.json", file_before_links)
    (cafe, diner) = (posted(-54, 450, "Cafe"), posted(-53, 2400, "Diner"))
    var app = App { cursor: "6-39874edbd1403555", held: Map.of_pairs([(3, cafe), (4, diner)]) }

    set_date(0)
    process = start_uncached()
    expect app.sees(process, [cafe, diner]) == ""
    expect app.sees(process, [cafe, diner, posted(0, 900, "Books")]) == "+5 1→4"
    finish(process)
  })
}

test "apps that share a download each get the links for their own cursor" {
  with_bank(() => {
    var early = App { name: "early" }, late = App { name: "late" }
    set_date(0)
    process = start_uncached("--hold 100 --hold 17500")
    _ = early.sees(process, fuel_holds()[..1])
    _ = late.sees(process, fuel_holds())

    Peers.cards["visa"] = fuel_bills()
    Peers.slow_cards.add("visa")
    var apps = [early, late, App { name: "new" }]
    process.type_text(apps.map(app => app.request()).join(""))
    finish(process)
    for at, answer in answers_in(process.stdout())[2..] {
      :current(update) = answer else panic("not current: {process.stdout()}")
      apps[at].apply(update)
    }

    expect apps.all(app => app.holds(fuel_bills()))
    expect apps.map(app => app.links.map(link => link.pending)) == [[1], [1, 2], []]
  })
}

// ## Full downloads

test "a charge that was moved and one that was listed late are put right after a week" {
  with_bank(() => {
    set_date(0)
    var app = App {}
    Peers.cards["visa"] = [posted(-20, 8000, "Hotel")]
    first_run = start_uncached()
    expect app.ask(first_run) is :current(_) and app.held.keys() == [1]

    (hotel, florist) = (posted(-10, 8000, "Hotel"), posted(-30, 3000, "Florist"))
    Peers.cards["visa"] = [hotel, florist]
    wait(24h)
    expect app.ask(first_run) is :current(update)
      and update.changes == [:added(Row { id: 2, entry: hotel })]
    expect was_asked_from(-14)
    finish(first_run)

    second_run = start_uncached()
    wait(144h)
    Peers.script = [Reply.not_found.response()]
    expect app.ask(second_run) is :stale(update) and update.changes.is_empty()
    expect was_asked_from(-83)

    expect app.ask(second_run) is :current(update)
      and update.changes == [:removed(Removal { id: 1 }), :added(Row { id: 3, entry: florist })]
    expect was_asked_from(-83)

    expect app.ask(second_run) is :current(_) and was_asked_from(-7)
    finish(second_run)
  })
}

test "--full-every says which downloads are full, across restarts, and never starts one" {
  (option, first_days) = each(
    ("0s", [-89, -89, -89, -89]),
    ("90m", [-89, -13, -89, -13]),
    ("168h", [-89, -13, -13, -13]),
  )
  with_bank(() => {
    Peers.cards["visa"] = []
    for earlier, first in first_days {
      for _ in 0..2 {
        expect run_command("state --full-every {option}", input: App {}.request()).exit_code == 0
        expect was_asked_from(first) and Peers.requests.size == earlier + 1
      }

      wait(1h)
    }
  })
}

test "a card's file from before full downloads is still read, and its next download is full" {
  with_bank(() => {
    expect run_command("state") == CommandResult {}
    write_file("state/cards/visa.json", `{"card":"visa","as_of":"` + "{Clock.now()}" + `"}`)
    var app = App {}
    Peers.cards["visa"] = monday()
    expect app.refresh().is_empty() and Peers.requests.is_empty()

    for first in [-89, -13] {
      wait(1h)
      _ = app.refresh()
      expect was_asked_from(first) and app.holds(monday())
    }
  })
}

type Gap = Int where 0 <= it <= 10

// What the bank does to its books. Ages are in days, and it changes its oldest listing.
type Revision = nothing | list_late(Age) | redate(Age) | reprice | withdraw

// The bank revises, some days pass, and the app asks.
data Round { revision: Revision, days: Gap, is_refused: Bool }
type Rounds = List<Round> where it.size <= 6

fn revise(edit listed: List<Entry>, revision: Revision, today: Int) {
  match revision {
    :list_late(age) => listed.push(posted(today - age, 3000, "Florist"))
    _ if listed.is_empty() => {}
    :nothing => {}
    :redate(age) => listed[0].date = day(today - age)
    :reprice => listed[0].amount += 1
    :withdraw => _ = listed.remove(0)
  }
}

test "whatever the bank revises, a week later the app has just what it lists" (rounds: Rounds) {
  set_time_limit(120s)
  with_bank(() => {
    var app = App {}, today = 1, revised_on = 1
    var listed: List<Entry> = [posted(-20, 8000, "Hotel"), posted(-70, 9900, "Gym")]
    Peers.cards["visa"] = listed
    _ = app.refresh()

    for round in rounds + List.filled(2, Round { revision: :nothing, days: 4, is_refused: false }) {
      revise(edit listed, round.revision, today)
      if listed != Peers.cards["visa"] { revised_on = today }
      Peers.cards["visa"] = listed
      move_clock(24h * round.days + 5m)
      today += round.days

      if round.is_refused {
        Peers.script = [Reply.not_found.response()]
        saved = read_file("state/cards/visa.json")
        expect run_command("state", input: app.request()).exit_code == 1
        expect read_file("state/cards/visa.json") == saved
        continue
      }

      _ = app.refresh()
      if today - revised_on >= 7 {
        expect since(day(today - 90), app.held.values()) == since(day(today - 90), listed)
      }
    }
  })
}

fn since(first: time.Date, entries: [Entry]) -> List<Text> {
  entries.filter(entry => entry.date >= first).map(entry => json.encode(entry)).sorted()
}

// ## Days that the bank no longer keeps

test "purchases that have aged out of the bank's list stay, and don't lengthen downloads" {
  refuses = each(false, true)
  with_bank(() => {
    var app = App {}
    process = start_command("state")
    set_date(-80)
    (hotel, garage) = (posted(-92, 8000, "Hotel"), pending(-91, 3000, "Garage"))
    cafe = posted(-85, 450, "Cafe")
    expect app.sees(process, [hotel, garage, cafe]) == "+1 +2 +3"

    set_date(0)
    Peers.first_kept = day(-90)
    Peers.refuses_old_days = refuses
    listed: List<Entry> = [cafe, posted(-1, 700, "Bakery")]
    expect app.sees(process, listed) == "+4" and was_asked_from(-90)
    wait(10m)
    expect app.sees(process, listed) == "" and was_asked_from(-14)
    finish(process)
  })
}

test "a purchase that's been pending for nearly the whole history takes no download past it" {
  with_bank(() => {
    Peers.first_kept = day(-90)
    Peers.refuses_old_days = true
    var app = App {}
    set_date(0)
    process = start_uncached()
    for told in ["+1", ""] {
      expect app.sees(process, [pending(-85, 3000, "Garage")]) == told and was_asked_from(-90)
    }

    finish(process)
  })
}

test "one download with a clock that's a year slow loses nothing in the next" {
  with_bank(() => {
    var app = App {}
    process = start_command("state")
    set_date(-10)
    expect app.sees(process, [posted(-96, 8000, "Hotel"), posted(-91, 450, "Cafe")]) == "+1 +2"
    for today in [-365, 0] {
      set_date(today)
      expect app.sees(process, []) == ""
    }

    finish(process)
  })
}

test "a download that waits past midnight doesn't ask for the day that has just aged out" {
  refuses = each(false, true)
  with_bank(() => {
    var app = App {}
    set_date(0)
    process = start_uncached("--full-every 0s")
    listed = [posted(-90, 8000, "Hotel")] + monday()
    expect app.sees(process, listed) == "+1 +2 +3 +4 +5 +6"

    move_clock(day(1).start_of_day() - 1m - Clock.now())
    Peers.script = [pause_for(300)]
    Peers.first_kept = day(-89)
    Peers.refuses_old_days = refuses
    expect app.sees(process, listed) == "" and was_asked_from(-89)
    finish(process)
  })
}

test "a download that can't be finished in a day fails, and wastes no turn on a day that's gone" {
  with_bank(() => {
    process = start_command("state --requests 1 --per 24h")
    process.type_text(requests_for_new_cards(["a"]))
    process.close_input()
    expect process.wait_for_exit(73h) == 1
    expect answers_in(process.stdout()) is [:stale(update)]
      and update.problem == "the download couldn't be finished within a day"
    expect Peers.requests.size == 3 and Peers.requests[2] - Peers.requests[0] < 49h
    expect Peers.longest_reach == 90
  })
}

// Each of these makes a download wait, and then go on.
type DelayingReply = Reply where it is :slow_error | :pause | :broken_connection
type DelayingReplies = List<DelayingReply> where it.size <= 2
type Seconds = Int where 0 <= it <= 200

// After some days, an app asks shortly before midnight.
data Visit { days: Age, seconds_left: Seconds, replies: DelayingReplies }
type Visits = List<Visit> where it.size <= 3

test "whatever the options and the waits, no request goes back past the history" (
  history: Age,
  overlap: Age,
  visits: Visits,
) {
  set_time_limit(120s)
  with_bank(() => {
    var app = App {}, today = 1
    Peers.cards["visa"] = [pending(1, 100, "FUEL"), pending(-30, 100, "FUEL")] + monday()
    options = "--history-days {history + 1} --overlap-days {overlap + 1} --requests 3"
    process = start_command("state {options}")
    for visit in visits {
      today += visit.days + 2
      move_clock(day(today).start_of_day() - 1s * visit.seconds_left - Clock.now())
      Peers.script = visit.replies.map(reply => reply.response())
      expect app.ask(process) is :current(update)
        and not update.changes.any(change => change is :removed(_))
    }

    expect Peers.longest_reach <= history + 1
    finish(process)
  })
}

// ## Failing cards

test "a closed card is tried once in each --fresh-for, and other cards go on" {
  (options, requests_for_closed) = each(("", 1), ("--fresh-for 0s", 3))
  with_bank(() => {
    var closed = App { card: "closed" }, other = App {}
    Peers.cards["visa"] = []
    process = start_command("state {options}")
    refused = Answer.stale(Update {
      app: "penny",
      card: "closed",
      problem: "the bank answered page 1 with status 404",
      as_of: none,
      after: "0",
      cursor: "0",
      changes: [],
    })

    expect closed.ask(process) == refused
    wait(1m)
    expect closed.ask(process) == refused
    wait(1m)
    expect other.ask(process) is :current(_)
    wait(2m)
    expect closed.ask(process) == refused and Peers.requests.size == requests_for_closed + 1

    wait(2m)
    Peers.cards["closed"] = monday()
    expect closed.ask(process) is :current(_) and closed.holds(monday())
    finish(process)
  })
}

type FailingReply = Reply where it is :not_found | :slow_error | :unreadable | :miscounted

// All that the bank says during one download, which then fails.
fn until_it_fails(reply: FailingReply) -> List<FakeResponse> {
  times = match reply {
    :slow_error => 4
    :miscounted => 2
    else => 1
  }

  List.filled(times, reply.response())
}

// Some minutes pass, and a new app asks.
data Attempt { minutes: Minutes, trouble: FailingReply? }
type Attempts = List<Attempt> where it.size <= 8

test "however a download fails, its answer stands for just --fresh-for" (attempts: Attempts) {
  set_time_limit(120s)
  with_bank(() => {
    Peers.cards["visa"] = monday()
    var first = App {}
    _ = first.refresh()
    wait(1h)

    process = start_command("state --fresh-for 3m")
    var standing: Answer? = none, age = 0
    for attempt in attempts {
      wait(1m * attempt.minutes, jumps: 1)
      age += attempt.minutes
      Peers.script = attempt.trouble.map(reply => until_it_fails(reply)) else []
      (requests, began) = (Peers.requests.size, Clock.now())
      var app = App {}
      answer = app.ask(process)
      expect app.holds(monday())

      if standing is some(earlier) and age < 3 {
        expect answer == earlier and Peers.requests.size == requests and Clock.now() - began < 1s
      } else {
        expect Peers.requests.size > requests
          and (answer is :current(_)) == (attempt.trouble is none)
        standing = answer
        age = 0
      }
    }

    finish(process)
  })
}

test "closed cards are answered at once, however many apps ask and whoever has the bank" {
  with_bank(() => {
    process = start_command("state --downloads 1")
    input = List.filled_by(30, n => App { name: "app-{n}", card: "closed-{n % 10}" }.request())
    process.type_text(input.join(""))
    wait(10s)

    Peers.script = [pause_for(120)]
    process.type_text(requests_for_new_cards(["a"]))
    for round in 2..=4 {
      wait(10s)
      process.type_text(input.join(""))
      wait(1s)
      expect answers_in(process.stdout()).count(answer => answer is :stale(_)) == 30 * round
    }

    expect Peers.requests.size == 10 + 1
    wait(2m)
    finish(process)
  })
}

test "a failed card still refuses an unknown cursor and a damaged file, whatever the date" {
  with_bank(() => {
    var app = App {}, lost = App { cursor: "1-0000000000000000" }
    process = start_command("state")
    expect app.ask(process) is :stale(_)

    move_clock(each(24h, -24h))
    expect lost.ask(process) is :unknown_cursor(_) and app.ask(process) is :stale(_)
    write_file("state/cards/visa.json", "[")
    expect app.ask(process) is :unavailable(_) and Peers.requests.size == 1
    finish(process)
  })
}

test "a card that was unavailable is tried again at once" {
  with_bank(() => {
    var app = App {}
    Peers.cards["visa"] = []
    Peers.slow_cards.add("visa")
    process = start_command("state")
    process.type_text(app.request())
    wait(1s)
    set_disk_fault(:full)
    wait(10s)
    expect answers_in(process.stdout()) is [:unavailable(_)]

    set_disk_fault(:ok)
    expect app.ask(process) is :current(_) and Peers.requests.size == 2
    finish(process)
  })
}

// ## Several things at once

test "requests that come before or during a download share it, and each is answered in turn" {
  with_bank(() => {
    Peers.cards["visa"] = monday()[..2]
    Peers.slow_cards.add("visa")
    process = start_uncached()
    process.type_text(App { name: "a" }.request() + App { name: "b" }.request())
    wait(2s)
    process.type_text(App { name: "c" }.request())
    wait(10s)
    expect answered(process.stdout()) == ["a visa", "b visa", "c visa"] and Peers.requests.size == 1

    process.type_text(App { name: "d" }.request())
    process.close_input()
    expect process.wait_for_exit(1m) == 0
    expect answered(process.stdout()).size == 4 and Peers.requests.size == 2
  })
}

test "a slow card doesn't hold up another" {
  with_bank(() => {
    for card in ["slow", "quick"] { Peers.cards[card] = monday() }
    Peers.slow_cards.add("slow")
    run = run_command(
      "state",
      input: App { card: "slow" }.request() + App { card: "quick" }.request(),
    )
    expect answered(run.stdout) == ["penny quick", "penny slow"]
  })
}

test "only so many cards are downloaded at once, and a fresh one doesn't wait for them" {
  with_bank(() => {
    var app = App {}
    Peers.cards["visa"] = []
    _ = app.refresh()

    process = start_command("state --downloads 2")
    for card in ["a", "b", "c"] {
      Peers.cards[card] = []
      Peers.slow_cards.add(card)
      process.type_text(App { card }.request())
    }

    process.type_text(app.request())
    wait(2s)
    expect answered(process.stdout()) == ["penny visa"] and Peers.requests.size == 1 + 2

    process.close_input()
    expect process.wait_for_exit(1m) == 0 and answered(process.stdout()).size == 4
  })
}

// ## The bank's allowance

test "pages, second readings and retries of all cards share one allowance" {
  with_bank(() => {
    Peers.script = List.filled(3, Reply.error.response())
    run = run_command("state --requests 6", input: requests_for_new_cards([
      "a", "b", "c", "d", "e",
    ]))
    expect answered(run.stdout).size == 5
    expect Peers.requests.size == 5 * 5 + 3 and busiest_minute() == 6
  })
}

test "requests that the network held up don't bunch with the next ones" {
  with_bank(() => {
    Peers.hold_ups = List.filled(5, 600ms)
    input = requests_for_empty_cards("card", 15)
    run = run_command("state --requests 5 --per 2s --downloads 5", input: input)
    expect answered(run.stdout).size == 15 and busiest(2s) == 5
    expect Peers.requests[5] - Peers.requests[0] >= 2s
  })
}

// One for each way that a request can end.
type EndingReply = Reply where it is :empty_list | :error | :broken_connection | :too_late

test "however a request ends, it counts until just one period later" {
  ending = each(Reply.all.filter_map(reply => EndingReply.of(reply)))
  with_bank(() => {
    Peers.script = [ending.response()]
    Peers.hold_ups = [20s]
    began = Clock.now()
    run = run_command("state --requests 1 --per 5s", input: requests_for_empty_cards("card", 2))
    ended = began + if ending is :too_late { 30s } else { 20s }
    expect run.exit_code == 0 and 5s <= Peers.requests[1] - ended < 5500ms
  })
}

// Each request reaches the bank within its time limit.
table HoldUp | length: Duration {
  brief      | 10ms
  medium     | 600ms
  long       | 3s
  longest    | 29s
}

data Trip { hold_up: HoldUp, ending: EndingReply }
type Trips = List<Trip> where it.size <= 6
type Allowed = Int where 1 <= it <= 3

// For how long each worker runs before it's killed, and the next one started.
type Lifetimes = List<HoldUp> where it.size <= 2

test "however long requests take to reach the bank, it gets no more than it allows" (
  allowed: Allowed,
  trips: Trips,
  lifetimes: Lifetimes,
) {
  set_time_limit(120s)
  with_bank(() => {
    Peers.hold_ups = trips.map(trip => trip.hold_up.length)
    Peers.script = trips.map(trip => trip.ending.response())
    command = "state --requests {allowed} --per 10s"
    for lifetime in lifetimes {
      process = start_command(command)
      process.type_text(requests_for_empty_cards("early", 3))
      wait(lifetime.length)
      kill(process)
    }

    run = run_command(command, input: requests_for_empty_cards("late", 6))
    expect answers_in(run.stdout).size == 6 and busiest(10s) <= allowed
  })
}

test "a request that a kill left on its way counts for as long as it might arrive" {
  (hold_up, restarts) = (each(600ms, 9s, 29s), each(0..=2))
  with_bank(() => {
    Peers.hold_ups = [hold_up]
    command = "state --requests 1 --per 10s"
    process = start_command(command)
    process.type_text(requests_for_empty_cards("early", 1))
    wait(300ms)
    kill(process)
    expect Peers.requests.size == 1

    for _ in 0..restarts {
      expect run_command(command) == CommandResult {}
      wait(12s)
    }

    expect run_command(command, input: requests_for_empty_cards("late", 1)).exit_code == 0
    expect Peers.requests[1] - Peers.requests[0] >= 10s
  })
}

test "a download that's stopped or can't save gives its place back, and no sooner" {
  with_bank(() => {
    input = requests_for_empty_cards("card", 2)
    process = start_command("state --requests 1")
    wait(1s)
    if each(false, true) { set_disk_fault(:full) }
    simulate(only: [:task_panic, :cancel], () => {
      process.type_text(input)
      expect becomes_true(5m, () => process.stdout().lines().size == 2)
    })

    set_disk_fault(:ok)
    var app = App {}
    Peers.cards["visa"] = []
    expect app.ask(process) is :current(_) and busiest_minute() == 1
    finish(process)
  })
}

// Starts a worker whose disk is slow until its first request has reached the bank.
fn start_on_slow_disk(take listed: List<Entry>) -> HostProcess {
  process = start_command("state --requests 1")
  wait(1s)
  set_disk_fault(:slow(15s))
  Peers.cards["visa"] = listed
  process.type_text(App {}.request())
  expect becomes_true(5m, () => Peers.requests.size == 1)
  set_disk_fault(:ok)
  process
}

test "a request that a slow disk held up doesn't bunch with the next one" {
  with_bank(() => {
    process = start_on_slow_disk(monday())
    process.close_input()
    expect process.wait_for_exit(10m) == 0 and busiest_minute() == 1
  })
}

test "after a restart, a request that a slow disk held up counts from when it was sent" {
  with_bank(() => {
    process = start_on_slow_disk([])
    wait(40s)
    kill(process)
    expect Peers.requests.size == 1

    expect run_command("state --requests 1", input: requests_for_new_cards(["b"])).exit_code == 0
    expect busiest_minute() == 1
  })
}

test "a restart doesn't renew the allowance" {
  with_bank(() => {
    for card in ["a", "b", "c"] {
      expect run_command("state --requests 6", input: requests_for_new_cards([card])).exit_code == 0
    }

    expect Peers.requests.size == 3 * 5 and busiest_minute() == 6
  })
}

test "the allowance is for the period that's given" {
  with_bank(() => {
    run = run_command("state --requests 4 --per 1h", input: requests_for_new_cards(["a"]))
    expect run.exit_code == 0 and 1h <= Peers.requests[4] - Peers.requests[0] < 1h + 5s
  })
}

test "a restart with a smaller allowance still answers from a fresh feed at once" {
  with_bank(() => {
    input = requests_for_new_cards(["a"])
    expect run_command("state", input: input).exit_code == 0
    began = Clock.now()
    expect run_command("state --requests 1", input: input).exit_code == 0
    expect Clock.now() - began < 1s
  })
}

test "a 503 that asks for no pause doesn't cause one" {
  with_bank(() => {
    Peers.script = [FakeResponse { status: 503 }]
    expect run_command("state", input: requests_for_new_cards(["a"])).exit_code == 0
    expect Peers.requests[1] - Peers.requests[0] < 5s
  })
}

test "when the bank asks for a pause, every card waits" {
  pause = each(PauseKind.all)
  with_bank(() => {
    Peers.script = [pause.response()]
    process = start_command("state")
    process.type_text(requests_for_new_cards(["a"]))
    wait(10s)
    process.type_text(requests_for_new_cards(["b"]))
    process.close_input()
    expect process.wait_for_exit(10m) == 0
    expect pause.length <= Peers.requests[1] - Peers.requests[0] < pause.length + 5s
  })
}

test "a pause that's given as a date lasts until then, by the worker's clock" {
  with_bank(() => {
    var app = App {}
    set_date(0)
    process = start_uncached()
    end = day(0).start_of_day() + 12h
    move_clock(end - 60s - Clock.now())
    Peers.script = [
      FakeResponse { status: 503, headers: [("retry-after", "Sun, 28 Feb 2027 12:00:00 GMT")] },
    ]
    expect app.sees(process, [posted(-2, 450, "Cafe")]) == "+1"
    expect end <= Peers.requests[1] < end + 2s
    finish(process)
    expect answers_in(process.stdout()).size == 1
  })
}

test "a pause outlasts a kill and a power cut, and restarts don't make it longer" {
  pause = each(PauseKind.all)
  with_bank(() => {
    kill_after_refusal(pause.response())
    power_loss()
    wait(20s)
    expect run_command("state") == CommandResult {}
    expect run_command("state", input: requests_for_new_cards(["b"])).exit_code == 0
    expect pause.length <= Peers.requests[1] - Peers.requests[0] < pause.length + 5s
  })
}

test "a request that waited out a pause still counts if the worker is killed during it" {
  with_bank(() => {
    process = start_command("state --requests 2")
    wait(1s)

    // One card is refused while the other's turn is being saved.
    set_disk_fault(:slow(10ms))
    Peers.script = [pause_for(300)]
    Peers.slow_cards = Set.of(["a", "b"])
    process.type_text(requests_for_new_cards(["a", "b"]))
    wait(303s)
    kill(process)
    expect Peers.requests.size == 3

    expect run_command("state --requests 2", input: requests_for_new_cards(["c"])).exit_code == 0
    expect busiest_minute() == 2
  })
}

test "whatever holds requests up, and whenever the worker is killed, the allowance is kept" {
  set_time_limit(120s)
  (sync_time, pause) = (each(10ms, 15s), each(0, 300))
  (requests_before_kill, time_before_kill) = (each(2..=4), each(0s, 10s))
  downtime = each(0s, 40s)
  with_bank(() => {
    process = start_command("state --requests 2")
    wait(1s)
    set_disk_fault(:slow(sync_time))
    Peers.script = [pause_for(pause)]
    Peers.slow_cards = Set.of(["a", "b"])
    process.type_text(requests_for_new_cards(["a", "b"]))
    expect becomes_true(1h, () => Peers.requests.size >= requests_before_kill)
    wait(time_before_kill)
    kill(process, limit: 1m)

    set_disk_fault(:ok)
    wait(downtime)
    expect run_command("state --requests 2", input: requests_for_new_cards(["c"])).exit_code == 0
    expect busiest_minute() == 2
  })
}

test "a request that a kill cut off counts after the next start, and not after later ones" {
  with_bank(() => {
    Peers.slow_cards.add("a")
    process = start_command("state --requests 1")
    process.type_text(requests_for_new_cards(["a"]))
    wait(2s)
    kill(process)
    expect run_command("state") == CommandResult {}

    for card in ["b", "c"] {
      wait(2m)
      Peers.cards[card] = []
      began = Clock.now()
      expect run_command("state --requests 1", input: App { card }.request()).exit_code == 0
      expect Clock.now() - began < 1s
    }
  })
}

test "a pause that has ended doesn't hold up a restart" {
  with_bank(() => {
    kill_after_refusal(pause_for(300))
    wait(10m)
    expect run_command("state", input: requests_for_new_cards(["b"])).exit_code == 0
    expect Peers.requests[1] - Peers.requests[0] < 10m + 5s
  })
}

test "after the clock is put back, a pause is served once more, and no longer" {
  with_bank(() => {
    kill_after_refusal(pause_for(300))
    move_clock(-24h)
    for (card, delay) in [("b", 5m), ("c", 0s)] {
      began = Clock.now()
      expect run_command("state", input: requests_for_new_cards([card])).exit_code == 0
      expect delay <= Clock.now() - began < delay + 5s
    }
  })
}

test "of two pauses that overlap, the one that ends later outlasts a restart" {
  (first, second) = each((600, 30), (30, 600))
  with_bank(() => {
    Peers.script = [
      FakeResponse { ..pause_for(first), delay_ms: 1000 },
      FakeResponse { ..pause_for(second), delay_ms: 2000 },
    ]
    process = start_command("state")
    process.type_text(requests_for_new_cards(["a", "b"]))
    wait(5s)
    kill(process)
    expect Peers.requests.size == 2

    expect run_command("state", input: requests_for_new_cards(["c"])).exit_code == 0
    expect 10m <= Peers.requests[2] - Peers.requests[1] < 10m + 5s
  })
}

test "a file from before pauses were saved is still read, and its requests count" {
  with_bank(() => {
    expect run_command("state") == CommandResult {}
    began = Clock.now()
    write_file("state/requests.json", `{"requests":["` + "{began}" + `"]}`)
    expect run_command("state --requests 1", input: requests_for_new_cards(["a"])).exit_code == 0
    expect Peers.requests[0] - began >= 1m
  })
}

// ## Long pauses

test "a pause from before a restart is waited out only once --wait-out or less is left" {
  pause = each(PauseKind.all)
  with_bank(() => {
    kill_after_refusal(pause.response())
    var app = App { card: "a" }
    process = start_command("state --wait-out 10s")
    expect is_paused(app.ask_briefly(process))
    wait(Peers.requests[0] + pause.length - 11s - Clock.now())
    expect is_paused(app.ask_briefly(process))

    wait(2s)
    expect app.ask(process) is :current(_) and app.holds(monday())
    expect pause.length <= Peers.requests[1] - Peers.requests[0] < pause.length + 1s
    finish(process)
  })
}

test "during a long pause a saved feed is sent with its links, even after a restart" {
  with_bank(() => {
    var app = App { card: "a" }, newcomer = App { card: "b" }
    var lost = App { card: "a", cursor: "3-00" }
    set_date(0)
    first_run = start_uncached("--wait-out 10s")
    expect app.sees(first_run, [pending(-4, 2000, "TST* LUIGIS")]) == "+1"
    var absent = [copy app, copy app]
    expect app.sees(first_run, []) == "-1"
    dinner = posted(-2, 2400, "Luigi's Trattoria")
    Peers.cards["a"] = [dinner]
    :current(third) = app.ask(first_run) else panic("not current: {first_run.stdout()}")

    Peers.script = [pause_for(3600)]
    nothing = Update {
      app: "penny",
      card: "b",
      problem: "the bank asked for a pause",
      as_of: none,
      after: "0",
      cursor: "0",
      changes: [],
    }

    expect newcomer.ask_briefly(first_run) == :stale(nothing)

    saved = Answer.stale(Update {
      ..nothing,
      card: "a",
      as_of: third.as_of,
      after: absent[0].cursor,
      cursor: third.cursor,
      changes: [:removed(Removal { id: 1 }), :added(Row { id: 2, entry: dinner })],
      links: [Link { pending: 1, final: 2 }],
    })

    expect absent[0].ask_briefly(first_run) == saved
    expect lost.ask_briefly(first_run) is :unknown_cursor(_)
    first_run.close_input()
    expect first_run.wait_for_exit(1s) == 1

    second_run = start_uncached("--wait-out 10s")
    expect absent[1].ask_briefly(second_run) == saved and Peers.requests.size == 4
    finish(second_run)
  })
}

test "a fresh card is current during a long pause, and only the refused one is worse off after it" {
  with_bank(() => {
    var apps = ["a", "b", "c", "d"].map(card => App { card })
    for app in apps { Peers.cards[app.card] = [] }
    process = start_command("state --wait-out 10s")
    began = Clock.now()
    expect apps[0].ask(process) is :current(_)

    wait(began + 10s - Clock.now())
    Peers.script = [FakeResponse { ..pause_for(60), status: 503 }]
    expect is_paused(apps[1].ask_briefly(process))

    wait(began + 20s - Clock.now())
    expect apps[0].ask_briefly(process) is :current(_) and is_paused(apps[2].ask_briefly(process))

    wait(began + 65s - Clock.now())
    expect apps[3].ask(process) is :current(_) and 70s <= Peers.requests[2] - began < 71s

    wait(began + 80s - Clock.now())
    expect Peers.requests.size == 3
    expect apps[2].ask_briefly(process) is :current(_) and Peers.requests.size == 4
    expect is_paused(apps[1].ask_briefly(process)) and Peers.requests.size == 4

    wait(began + 371s - Clock.now())
    expect apps[1].ask_briefly(process) is :current(_) and Peers.requests.size == 5
    finish(process)
  })
}

test "a pause of just --wait-out is waited out, and so is any without the option" {
  (options, seconds) = each(("--wait-out 10s", 10), ("--wait-out 0s", 0), ("", 3600))
  with_bank(() => {
    Peers.script = [pause_for(seconds)]
    process = start_command("state {options}")
    process.type_text(requests_for_new_cards(["a"]))
    process.close_input()
    expect process.wait_for_exit(2h) == 0 and answered(process.stdout()) == ["penny a"]
    expect 1s * seconds <= Peers.requests[1] - Peers.requests[0] < 1s * seconds + 2s
  })
}

test "the refused card is paused on any try, however little too long the pause is" {
  (earlier_tries, sync_time) = (each(0..=3), each(1ms, 2s))
  with_bank(() => {
    var app = App {}
    Peers.cards["visa"] = []
    Peers.script = List.filled(earlier_tries, Reply.error.response()) + [pause_for(11)]
    process = start_command("state --wait-out 10s")
    wait(1s)
    set_disk_fault(:slow(sync_time))
    expect is_paused(app.ask(process)) and Peers.requests.size == earlier_tries + 1
    wait(11s + 5m)
    expect app.ask(process) is :current(_)
    finish(process)
  })
}

test "a long pause ends the waits for the allowance and for another try" {
  with_bank(() => {
    // One card is refused while one is about to try again, and two have no turn.
    Peers.script = [
      FakeResponse { status: 500, delay_ms: 2000 },
      FakeResponse { ..pause_for(600), delay_ms: 2100 },
    ]
    process = start_command("state --wait-out 10s --requests 2 --per 1h")
    process.type_text(requests_for_empty_cards("card", 4))
    process.close_input()
    wait(2s)
    expect process.stdout() == "" and process.wait_for_exit(450ms) == 1
    expect answers_in(process.stdout()).count(is_paused) == 4 and Peers.requests.size == 2
  })
}

test "a reply that's on its way is awaited, and its download goes on only if the pause allows" {
  (reply, pause, outcome, requests) = each(
    (Reply.empty_list.response(), 600, "current", 2),
    (Reply.not_found.response(), 600, "the bank answered page 1 with status 404", 2),
    (Reply.error.response(), 600, "the bank asked for a pause", 2),
    (Reply.broken_connection.response(), 600, "the bank asked for a pause", 2),
    (pause_for(1), 600, "the bank asked for a pause", 2),
    (Reply.first_of_two_pages.response(), 600, "the bank asked for a pause", 2),
    (Reply.error.response(), 25, "current", 3),
  )
  with_bank(() => {
    Peers.cards["visa"] = []
    Peers.script = [FakeResponse { ..reply, delay_ms: 20_000 }, pause_for(pause)]
    process = start_command("state --wait-out 10s")
    process.type_text(App {}.request())
    wait(1s)
    var other = App { card: "amex" }
    expect is_paused(other.ask_briefly(process))
    process.close_input()
    expect process.wait_for_exit(26s) == 1 and Peers.requests.size == requests
    expect answers_in(process.stdout()) is [_, :current(update) | :stale(update)]
      and (update.problem else "current") == outcome
  })
}

test "a card whose download has just failed keeps its own problem during a long pause" {
  with_bank(() => {
    var closed = App { card: "closed" }, other = App {}
    Peers.script = List.filled(4, Reply.error.response()) + [pause_for(600)]
    process = start_command("state --wait-out 0s")
    failed = closed.ask(process)
    expect is_paused(other.ask_briefly(process))
    expect closed.ask_briefly(process) == failed and not is_paused(failed)
    wait(5m)
    expect is_paused(closed.ask_briefly(process))
    finish(process)
  })
}

test "a long pause in the middle of a download answers the whole line, and changes no feed" {
  with_bank(() => {
    var app = App { card: "a" }
    set_date(0)
    process = start_uncached("--wait-out 0s --downloads 1")
    expect app.sees(process, [posted(-2, 500, "Cafe")]) == "+1"

    listed: List<Entry> = [posted(-1, 700, "Bakery"), posted(-1, 900, "Florist")]
    first_page = page_of(total: 2, entries: listed[..1])
    Peers.script = [FakeResponse { ..first_page, delay_ms: 2000 }, pause_for(600)]
    process.type_text(app.request())
    wait(1s)
    process.type_text(requests_for_new_cards(["b", "c"]))
    wait(2s)
    answers = answers_in(process.stdout())[1..]
    expect answers.size == 3
    for answer in answers {
      expect is_paused(answer) and answer is :stale(update) and update.changes.is_empty()
    }

    wait(700s)
    expect Peers.requests.size == 3
    expect app.sees(process, listed) == "-1 +2 +3" and Peers.requests.size == 4
    finish(process)
  })
}

test "the whole line is answered, even if the pause stops being long before that's done" {
  seconds = each(11, 14)
  with_bank(() => {
    input = requests_for_empty_cards("card", 20)
    expect run_command("state", input: input).exit_code == 0

    process = start_uncached("--wait-out 10s --downloads 1 --requests 100")
    Peers.script = [FakeResponse { ..pause_for(seconds), delay_ms: 5000 }]
    process.type_text(input)
    wait(4s)
    set_disk_fault(:slow(1s))
    process.close_input()
    expect process.wait_for_exit(5m) == 1
    expect answers_in(process.stdout()).count(is_paused) == 20 and Peers.requests.size == 20 + 1
  })
}

test "a turn that a long pause left unused doesn't count, in this run or the next" {
  restarts = each(false, true)
  with_bank(() => {
    command = "state --wait-out 10s --requests 2 --per 1h"
    var process = start_command(command), app = App { card: "card-1" }
    wait(1s)

    // One card is refused while the other's turn is being saved.
    set_disk_fault(:slow(10ms))
    Peers.script = [pause_for(300)]
    process.type_text(requests_for_empty_cards("card", 2))
    wait(5m + 1s)
    expect answers_in(process.stdout()).count(is_paused) == 2 and Peers.requests.size == 1
    if restarts {
      finish(process)
      process = start_command(command)
    }

    expect app.ask_briefly(process) is :current(_)
    process.type_text(requests_for_empty_cards("later", 1))
    process.close_input()
    expect process.wait_for_exit(2h) is not none and Peers.requests.size == 3 and busiest(1h) == 2
  })
}

test "a card that's refused with a long pause leaves the bank to others for --fresh-for after it" {
  with_bank(() => {
    var refused = App { card: "x" }, healthy = App {}
    Peers.cards["visa"] = []
    Peers.always_refused["x"] = FakeResponse { ..pause_for(60), status: 503 }
    process = start_command("state --wait-out 10s")
    began = Clock.now()
    expect is_paused(refused.ask_briefly(process))

    wait(began + 20s - Clock.now())
    expect is_paused(healthy.ask_briefly(process))

    wait(began + 70s - Clock.now())
    expect is_paused(refused.ask_briefly(process)) and healthy.ask_briefly(process) is :current(_)

    wait(began + 350s - Clock.now())
    expect is_paused(refused.ask_briefly(process)) and Peers.refused_at["x"].size == 1

    wait(began + 370s - Clock.now())
    expect is_paused(refused.ask_briefly(process)) and Peers.refused_at["x"].size == 2
    finish(process)
  })
}

test "a card waits after its own pause if that was long, and not after another card's" {
  (reply, waits_until) = each(
    (pause_for(30), 335s),
    (pause_for(90), 395s),
    (pause_for(10), 0s),
    (Reply.error.response(), 0s),
    (Reply.first_of_two_pages.response(), 0s),
  )
  with_bank(() => {
    var app = App {}, other = App { card: "amex" }
    Peers.cards["visa"] = []
    Peers.script = [FakeResponse { ..reply, delay_ms: 5000 }, pause_for(60)]
    process = start_command("state --wait-out 10s")
    began = Clock.now()
    process.type_text(app.request())
    wait(1s)
    expect is_paused(other.ask_briefly(process))
    wait(5s)
    expect answers_in(process.stdout()).count(is_paused) == 2

    for after in [100s, 334s, 336s, 394s, 396s] {
      wait(began + after - Clock.now())
      expect is_paused(app.ask_briefly(process)) == (after < waits_until)
    }

    finish(process)
  })
}

test "a refused card waits even if its pause can't be saved, and is sent its saved feed meanwhile" {
  with_bank(() => {
    var app = App {}, newcomer = App {}
    Peers.cards["visa"] = monday()
    _ = app.refresh()
    wait(1h)

    Peers.script = [FakeResponse { ..pause_for(60), delay_ms: 5000 }]
    process = start_command("state --wait-out 10s")
    process.type_text(app.request())
    wait(1s)
    set_disk_fault(:full)
    wait(2m)
    expect answers_in(process.stdout()) is [:unavailable(_)]

    set_disk_fault(:ok)
    expect is_paused(newcomer.ask_briefly(process)) and newcomer.holds(monday())
    finish(process)
  })
}

type Asks = List<(Minutes, Bool)> where it.size <= 6

// An app asks after each few minutes, and perhaps after a restart, and then about a healthy card.
test "however often it's asked for, a card that's always refused is tried just when its wait is over" (
  asks: Asks,
  fresh_minutes: Minutes,
  pause: PauseKind,
) {
  set_time_limit(120s)
  with_bank(() => {
    Peers.always_refused["x"] = pause.response()
    Peers.refused_at["x"] = []
    command = "state --wait-out 0s --fresh-for {1m * fresh_minutes}"
    var process = start_command(command), refused = App { card: "x" }
    var (pause_end, wait_end) = (Clock.now(), Clock.now())
    for at, (minutes, restarts) in [(0, false)] + asks {
      wait(1m * minutes + 3s, jumps: 1)
      if restarts {
        finish(process)
        process = start_command(command)
        wait_end = pause_end
      }

      (tries, now) = (Peers.refused_at["x"].size, Clock.now())
      expect is_paused(refused.ask_briefly(process))
      expect Peers.refused_at["x"].size == tries + if now >= wait_end { 1 } else { 0 }
      if now >= wait_end {
        pause_end = now + pause.length
        wait_end = pause_end + 1m * fresh_minutes
      }

      var healthy = App { card: "card-{at}" }
      Peers.cards[healthy.card] = []
      expect (healthy.ask_briefly(process) is :current(_)) == (now >= pause_end)
    }

    finish(process)
  })
}

// ## Faults

test "a purchase that posts in the middle of a download never makes another look removed" {
  requests_before = each(0..=5)
  with_bank(() => {
    var app = App {}
    others = [
      posted(1, 450, "Cafe"),
      posted(1, 450, "Cafe"),
      posted(1, 900, "Books"),
      posted(1, 5, "Bag"),
    ]
    Peers.cards["visa"] = [pending(1, 2000, "DINER")] + others
    _ = app.refresh()

    final = posted(2, 2400, "Diner")
    Peers.upcoming = (Peers.requests.size + requests_before, others + [final])
    wait(1h)
    first = app.refresh()
    wait(1h)
    expect first + app.refresh() == [:changed(Row { id: 1, entry: final })]
  })
}

// Applies the answers that got out before a run ended. Each has to leave the app with all of
// Monday's entries or all of Wednesday's.
fn App.apply_whole_lines(edit self, output: Str) {
  (lines, some(_)) = output.cut_last('\n') else return
  for answer in answers_in(lines) {
    expect answer is :current(_) | :stale(_) | :unavailable(_)
    if answer is :current(update) | :stale(update) and update.card == @card {
      @apply(update)
      expect @holds(wednesday()) or (answer is :stale(_) and @holds(monday()))
    }
  }
}

// One simulation has too few runs for every fault, so the kinds are split among several. The first
// two have every fault between them. If stet calls one of those partly tested, split it again.
type FaultGroup = stops | all_but_stops | kills_and_errors | kills_and_the_rest

fn FaultGroup.simulate(self, work: fn() -> CommandResult) -> CommandResult {
  stops: [FaultKind] = [:crash, :power_loss]
  match self {
    :stops => simulate(only: stops, work)
    :all_but_stops => simulate(except: stops, work)
    // Some runs have several faults, and these let a kill come with the others.
    :kills_and_errors => simulate(only: [:crash, :error], work)
    :kills_and_the_rest => simulate(except: [:power_loss, :error], work)
  }
}

test "whatever fails, apps hold a complete download, and cursors and links outlast a power cut" {
  set_time_limit(120s)
  faults = each(FaultGroup.all)
  with_bank(() => {
    var apps = [App {}, App { name: "ledgerly", card: "amex" }]
    for edit app in apps {
      Peers.cards[app.card] = monday()
      _ = app.refresh()
      Peers.cards[app.card] = wednesday()
    }

    var absent = copy apps
    wait(48h)

    // The second run may find what the first one left half done.
    for is_faulty in [true, false] {
      input = apps.map(app => app.request()).join("")
      run = if is_faulty {
        faults.simulate(() => run_command("state --hold 100", input: input))
      } else {
        run_command("state --hold 100", input: input)
      }

      for edit app in apps { app.apply_whole_lines(run.stdout) }
    }

    power_loss()
    wait(1h)
    for edit app in apps { expect app.refresh().is_empty() and app.holds(wednesday()) }

    // These runs have no --hold, so the fuel's link can only come from the file.
    for edit app in absent { _ = app.refresh() }
    expect (apps[..] + absent).all(app => app.links == [Link { pending: 5, final: 6 }])
  })
}

test "whatever fails as a long pause begins, no feed changes and no request is answered twice" {
  set_time_limit(120s)
  faults = each(FaultGroup.stops, FaultGroup.all_but_stops)
  with_bank(() => {
    var app = App {}
    Peers.cards["visa"] = monday()
    _ = app.refresh()
    saved = read_file("state/cards/visa.json")

    wait(48h)
    Peers.script = List.filled(8, pause_for(3600))
    (input, began) = (app.request() + App { card: "amex" }.request(), Clock.now())
    run = faults.simulate(() => run_command("state --wait-out 10s", input: input))
    expect Clock.now() - began < 1h and run.stdout.count("\n") <= 2
    if run.exit_code == 1 { expect answers_in(run.stdout).size == 2 }
    app.apply_whole_lines(run.stdout)
    expect read_file("state/cards/visa.json") == saved

    Peers.script = []
    Peers.cards["visa"] = wednesday()
    wait(1h)
    expect app.refresh().size == 3 and app.holds(wednesday())
  })
}

test "with an unreliable bank, every request is answered once" {
  set_time_limit(120s)
  with_bank(() => {
    cards: [Str] = ["a", "b", "a", "c", "b", "a"]
    input = requests_for_new_cards(cards)
    set_peer("bank", :flaky(30))
    run = simulate(only: [], () => run_command("state", input: input))

    var answered_cards = List<Text>()
    for answer in answers_in(run.stdout) {
      (:current(update) | :stale(update)) = answer else panic("no update: {run.stdout}")
      var app = App { card: update.card }
      app.apply(update)
      expect app.holds(if answer is :current(_) { monday() } else { [] })
      answered_cards.push(update.card)
    }

    expect answered_cards.sorted().join("") == "aaabbc"
  })
}

// ## Any story

type CardName = visa | amex

type Step =
  | ask(CardName)
  | buy(CardName)
  | settle(CardName)
  | refuse(is_pause: Bool)
  | idle(minutes: Minutes)
  | restart(cuts_power: Bool)

type Steps = List<Step> where it.size <= 12

fn start_busy_worker(wait_out: Duration?) -> HostProcess {
  option = if wait_out is some(longest) { "--wait-out {longest}" } else { "" }
  start_uncached("--requests 5 {option}")
}

// Two apps on each card, which always ask together, and a worker that's started again and again.
type Story {
  process: HostProcess,
  wait_out: Duration?,
  apps: List<App>,
  // Each list that the bank has had for a card. None comes back, so every change can be noticed.
  versions: Map<Text, List<List<Entry>>> = Map(),
  // The apps that this process has yet to answer, oldest first.
  owed: List<Size> = [],
  lines_read: Size = 0,
}

fn Story.list(edit self, card: Str, take listed: List<Entry>) {
  @versions.get_or_insert(card, []).push(listed)
  Peers.cards[card] = listed
}

fn Story.ask(edit self, card: Str) {
  for at, app in @apps {
    if app.card != card { continue }
    @process.type_text(app.request())
    @owed.push(at)
  }
}

// Each answer has to be for its card's oldest request, and leave the app with a whole list.
fn Story.read_answers(edit self) {
  answers = answers_in(@process.stdout())
  for answer in answers[@lines_read..] {
    (:current(update) | :stale(update)) = answer else panic("no update: {@process.stdout()}")
    oldest = @owed.find_where(at => @apps[at].card == update.card) else panic("nobody asked")
    edit app = @apps[@owed.remove(oldest)]
    expect app.name == update.app
    if is_paused(answer) { expect @wait_out is not none and not Peers.pauses.is_empty() }
    if update.after != app.cursor { continue }

    app.apply(update)
    expect if update.as_of is none {
      app.held.is_empty()
    } else {
      @versions[app.card].any(listed => app.holds(listed))
    }
  }

  @lines_read = answers.size
}

fn Story.restart(edit self, cuts_power: Bool) {
  // No worker could keep a pause that it hadn't had the time to save.
  while Peers.pauses.last() is some(at) and Clock.now() - at < 1s { wait(1s) }

  kill(@process)
  @read_answers()
  if cuts_power { power_loss() }
  self = Story {
    process: start_busy_worker(@wait_out),
    wait_out: @wait_out,
    apps: @apps,
    versions: @versions,
  }
}

// Lets the worker finish, which has to answer all that it was asked.
fn Story.finish(edit self) {
  @process.close_input()
  expect @process.wait_for_exit(5h) is some(0 | 1)
  @read_answers()
  expect @owed.is_empty()
}

fn Story.take_step(edit self, step: Step) {
  match step {
    :ask(card) => @ask(card.name)
    :buy(card) => @list(card.name, [pending(1, 450, "CAFE")] + Peers.cards[card.name])
    :settle(card) => {
      var listed = copy Peers.cards[card.name]
      if listed.find_where(entry => entry.status is :pending) is some(at) {
        listed[at] = posted(2, 500, "Cafe Roma")
        @list(card.name, listed)
      }
    }
    :refuse(is_pause) =>
      Peers.script.insert(0, if is_pause { pause_for(150) } else { Reply.not_found.response() })
    :idle(minutes) => wait(1m * minutes)
    :restart(cuts_power) => @restart(cuts_power)
  }

  wait(2s)
  @read_answers()

  // Nobody is left waiting during a long pause.
  if @wait_out is some(longest) and Peers.pauses.last() is some(at) {
    expect @owed.is_empty() or not (at + 1s < Clock.now() < at + 150s - longest)
  }
}

test "whatever apps, the bank and the operator do, the rules hold" (steps: Steps) {
  set_time_limit(120s)
  play(steps, wait_out: none)
}

test "the rules hold with --wait-out too, and nobody waits during a long pause" (
  steps: Steps,
  minutes: Minutes,
) {
  set_time_limit(120s)
  play([Step.refuse(is_pause: true), :idle(minutes: 1)] + steps, wait_out: 1m * minutes)
}

fn play(steps: [Step], wait_out: Duration?) {
  with_bank(() => {
    var story = Story { process: start_busy_worker(wait_out), wait_out, apps: [] }
    for card in CardName.all {
      story.list(card.name, [pending(1, 450, "CAFE")] + List.filled(2, posted(0, 900, "Books")))
      for name in ["penny", "ledgerly"] { story.apps.push(App { name, card: card.name }) }
    }

    // The cards' first downloads need more than one minute's allowance, so they're still going on.
    for card in CardName.all { story.take_step(:ask(card)) }
    for step in steps { story.take_step(step) }
    story.finish()

    // Once the bank is steady, one more request brings each app up to date.
    Peers.script = []
    story = Story {
      process: start_busy_worker(none),
      wait_out: none,
      apps: story.apps,
      versions: story.versions,
    }

    for card in CardName.all { story.ask(card.name) }
    story.finish()
    expect story.apps.all(app => app.holds(Peers.cards[app.card]))

    // A request that was already on its way can't be held back.
    expect busiest_minute() <= 5
    expect Peers.pauses.all(at => not Peers.requests.any(later => at + 1s < later < at + 150s))
  })
}

// ## Mistakes

// BANK_URL isn't set, so a complaint about that shows that the arguments were accepted.
fn expect_no_start(arguments: Str, complaint: Str) {
  scenarios.run(main, autostart: false, () => {
    run = run_command(arguments)
    expect run.exit_code == 2 and run.stdout == "" and run.stderr.contains(complaint)
  })
}

test "the folder has to be given" { expect_no_start("", "FOLDER") }

test "--requests, --per, --downloads and --overlap-days have ranges" {
  (option, complaint) = each(
    ("--requests 0", "--requests"),
    ("--downloads 1000001", "--downloads"),
    ("--per 745h", "--per"),
    ("--overlap-days 0", "--overlap-days"),
    ("--per 744h --requests 1000000 --downloads 1000000 --overlap-days 36500", "BANK_URL"),
  )
  expect_no_start("feeds {option}", complaint)
}

test "--full-every takes a length of time" {
  (option, complaint) = each(
    ("--full-every soon", "length"),
    ("--full-every=-1s", "length"),
    ("--full-every", "value"),
    ("--full-every 0s", "BANK_URL"),
  )
  expect_no_start("feeds {option}", complaint)
}

test "--wait-out takes a length of time" {
  (option, complaint) = each(
    ("--wait-out soon", "length"),
    ("--wait-out=-1s", "length"),
    ("--wait-out", "value"),
    ("--wait-out 0s", "BANK_URL"),
  )
  expect_no_start("feeds {option}", complaint)
}

test "--history-days is from 1 to 36,500, and may be less than --overlap-days" {
  (option, complaint) = each(
    ("--history-days 0", "--history-days"),
    ("--history-days 36501", "--history-days"),
    ("--history-days 36500", "BANK_URL"),
    ("--history-days 1 --overlap-days 30", "BANK_URL"),
  )
  expect_no_start("feeds {option}", complaint)
}

test "--hold takes a whole number of 1 or more, and may be repeated" {
  (option, complaint) = each(
    ("--hold 0", "--hold"),
    ("--hold -100", "--hold"),
    ("--hold 100 --hold 1.50", "integer"),
    ("--hold", "value"),
    ("--hold 100 --hold 17500", "BANK_URL"),
  )
  expect_no_start("feeds {option}", complaint)
}

test "the worker won't start if it can't tell how much of the allowance is left" {
  with_bank(() => {
    expect run_command("state") == CommandResult {}
    write_file("state/requests.json", "[")
    run = run_command("state")
    expect run.exit_code == 2
      and run.stderr.contains("requests.json")
      and run.stderr.contains("damaged")
  })
}

test "the worker stops when nobody reads its answers, though its input is still open" {
  with_bank(() => {
    Peers.cards["visa"] = []
    process = start_command("state")
    process.close_output()
    process.type_text(App {}.request())
    expect process.wait_for_exit(1m) == 3 and process.stderr().contains("answers were lost")
  })
}

test "a bad line gets its own answer, and the others are still served" {
  with_bank(() => {
    Peers.cards["visa"] = []
    run = run_command("state", input: concat(["\n", [0xff], "\n", App {}.request()]))
    expect answers_in(run.stdout) is [:invalid(bad), :current(_)] and bad.line == 2
    expect run.exit_code == 1
  })
}

test "a damaged or misplaced file is reported, and left as it is" {
  contents = each(
    "",
    `{"card":"visa","log":[`,
    `{"card":"amex"}`,
    `{"card":"visa","log":[{"type":"removed","id":1}],"next_id":2,"checksums":{"1":"00"}}`,
  )
  with_bank(() => {
    Peers.cards["visa"] = monday()
    expect run_command("state") == CommandResult {}
    write_file("state/cards/visa.json", contents)
    run = run_command("state", input: App {}.request())
    expect answers_in(run.stdout) is [:unavailable(_)]
      and run.stderr.contains("card visa: its file")
    expect run.exit_code == 1 and read_file("state/cards/visa.json") == contents
  })
}

test "a second worker can't use the same folder" {
  with_bank(() => {
    first = start_command("state")
    wait(1s)
    expect run_command("state")
      == CommandResult { exit_code: 2, stderr: "statement-feed: another worker has that folder\n" }
    first.close_input()
    expect first.wait_for_exit(1s) == 0
  })
}
