// The links from removed purchases to their final entries.
import server/scenarios { CommandResult, Peers, run_command, write_file }
import /src/entry { Entry }
import /src/samples { pending, posted }
import ./support/apps { App, answers_in }
import ./support/fake_bank { FakeBank }
import ./support/operator { finish, set_date, start_uncached, with_bank }

with scenarios

with Peers = FakeBank {}

test "a purchase that vanished before it posted is linked, after a restart and just once" {
  with_bank(() => {
    var app = App {}, newcomer = App {}
    set_date(0)
    first_run = start_uncached()
    expect app.sees(first_run, [pending(-4, 2000, "TST* LUIGIS")]) == "+1"
    var after_first = copy app
    expect app.sees(first_run, []) == "-1"
    var after_second = copy app
    finish(first_run)

    second_run = start_uncached()
    dinner = posted(-2, 2400, "Luigi's Trattoria")
    expect app.sees(second_run, [dinner]) == "+2 1→2"
    expect after_first.sees(second_run, [dinner]) == "-1 +2 1→2"
    expect newcomer.sees(second_run, [dinner]) == "+2"

    corrected = Entry { ..dinner, amount: 2300 }
    expect app.sees(second_run, []) == "-2"
    expect app.sees(second_run, [corrected]) == "+3"
    expect after_second.sees(second_run, [corrected]) == "+3"
    finish(second_run)
  })
}

test "a purchase that was listed both ways is linked, if its final entry is later and no correction" {
  (purchase, final) = (pending(-3, 5000, "Whole Foods"), posted(-2, 5000, "Whole Foods"))
  with_bank(() => {
    set_date(0)
    process = start_uncached()
    var plain = App { card: "a" }, together = App { card: "b" }, corrected = App { card: "c" }
    expect plain.sees(process, [purchase]) == "+1"
    expect plain.sees(process, [purchase, final]) == "+2"
    expect plain.sees(process, [final]) == "-1 1→2"

    expect together.sees(process, [purchase, final]) == "+1 +2"
    expect together.sees(process, [final]) == "-1"

    expect corrected.sees(process, [purchase, posted(-9, 700, "Whole Foods")]) == "+1 +2"
    expect corrected.sees(process, [purchase, final]) == "-2 +3"
    expect corrected.sees(process, [final]) == "-1"
    finish(process)
  })
}

fn pending_fares(days: [Int]) -> List<Entry> { days.map(on => pending(on, 290, "MTA")) }
fn posted_fares(days: [Int]) -> List<Entry> { days.map(on => posted(on, 290, "MTA")) }

test "daily fares are linked by their dates, and identical ones once there are as many" {
  with_bank(() => {
    set_date(0)
    process = start_uncached()
    var dated = App { card: "a" }, redated = App { card: "b" }, twins = App { card: "c" }
    expect dated.sees(process, pending_fares([-5, -4, -3])) == "+1 +2 +3"
    expect dated.sees(process, posted_fares([-5, -4, -3])) == "-1 -2 -3 +4 +5 +6 1→4 2→5 3→6"

    expect redated.sees(process, pending_fares([-5, -4, -3])) == "+1 +2 +3"
    expect redated.sees(process, posted_fares([-2, -1, 0])) == "-1 -2 -3 +4 +5 +6"

    expect twins.sees(process, pending_fares([-5, -5])) == "+1 +2"
    expect twins.sees(process, []) == "-1 -2"
    expect twins.sees(process, posted_fares([-2])) == "+3"
    expect twins.sees(process, posted_fares([-2, -2])) == "+4 1→3 2→4"
    finish(process)
  })
}

fn fuel_holds() -> List<Entry> {
  [pending(-3, 100, "SHELL OIL"), pending(-3, 17_500, "EXXON"), pending(-3, 200, "CHEVRON")]
}

fn fuel_bills() -> List<Entry> {
  [
    posted(-1, 4510, "SHELL OIL"),
    posted(-1, 6200, "EXXON"),
    posted(-1, 3000, "CHEVRON"),
    posted(-1, -800, "SHELL OIL"),
  ]
}

test "a hold is linked to its bill if --hold gives its amount, and the changes are the same" {
  (options, links) = each(("--hold 100 --hold 17500", " 1→4 2→5"), ("", ""))
  with_bank(() => {
    var app = App {}
    set_date(0)
    process = start_uncached(options)
    expect app.sees(process, fuel_holds()) == "+1 +2 +3"
    expect app.sees(process, fuel_bills()) == "-1 -2 -3 +4 +5 +6 +7{links}"
    finish(process)
  })
}

test "a restart with other holds undoes no link, and makes new ones only once something changes" {
  with_bank(() => {
    var app = App {}
    set_date(0)
    first_run = start_uncached("--hold 17500")
    _ = app.sees(first_run, fuel_holds())
    var absent = copy app
    expect app.sees(first_run, fuel_bills()) == "-1 -2 -3 +4 +5 +6 +7 2→5"
    finish(first_run)

    second_run = start_uncached("--hold 100")
    expect app.sees(second_run, fuel_bills()) == ""
    later = fuel_bills() + [posted(-3, 17_500, "EXXON")]
    expect app.sees(second_run, later) == "+8 1→4"
    expect absent.sees(second_run, later) == "-1 -2 -3 +4 +5 +6 +7 +8 1→4 2→5"
    finish(second_run)
  })
}

// The last build without links wrote this. Id 3 came with the purchases, and id 4 after they went.
const file_before_links = `{"card":"visa","as_of":"2027-01-09T13:56:30.448224Z",`
  + `"full_as_of":"2027-01-09T13:56:30.415321Z","log":[{"type":"added","id":1,"entry":`
  + `{"date":"2027-01-04","amount":2000,"merchant":"DINER","status":"pending"}},`
  + `{"type":"added","id":2,"entry":`
  + `{"date":"2027-01-04","amount":450,"merchant":"CAFE","status":"pending"}},`
  + `{"type":"added","id":3,"entry":`
  + `{"date":"2027-01-05","amount":450,"merchant":"Cafe","status":"posted"}},`
  + `{"type":"removed","id":1},{"type":"removed","id":2},{"type":"added","id":4,"entry":`
  + `{"date":"2027-01-06","amount":2400,"merchant":"Diner","status":"posted"}}],"next_id":5,`
  + `"checksums":[[3,"642cac5ff9f55a79"],[5,"18e0858ee05e987e"],[6,"39874edbd1403555"]]}`

test "a card's file and cursor from before links still work, and what they hold is linked" {
  with_bank(() => {
    expect run_command("state") == CommandResult {}
    write_file("state/cards/visa.json", file_before_links)
    (cafe, diner) = (posted(-54, 450, "Cafe"), posted(-53, 2400, "Diner"))
    var app = App { cursor: "6-39874edbd1403555", held: Map.of_pairs([(3, cafe), (4, diner)]) }

    set_date(0)
    process = start_uncached()
    expect app.sees(process, [cafe, diner]) == ""
    expect app.sees(process, [cafe, diner, posted(0, 900, "Books")]) == "+5 1→4"
    finish(process)
  })
}

test "apps that share a download each get the links for their own cursor" {
  with_bank(() => {
    var early = App { name: "early" }, late = App { name: "late" }
    set_date(0)
    process = start_uncached("--hold 100 --hold 17500")
    _ = early.sees(process, fuel_holds()[..1])
    _ = late.sees(process, fuel_holds())

    Peers.cards["visa"] = fuel_bills()
    Peers.slow_cards.add("visa")
    var apps = [early, late, App { name: "new" }]
    process.type_text(apps.map(app => app.request()).join(""))
    finish(process)
    for at, answer in answers_in(process.stdout())[2..] {
      :current(update) = answer else panic("not current: {process.stdout()}")
      apps[at].apply(update)
    }

    expect apps.all(app => app.holds(fuel_bills()))
    expect apps.map(app => app.links.map(link => link.pending)) == [[1], [1, 2], []]
  })
}
