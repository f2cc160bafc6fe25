// Days from before --history-days, which the bank may no longer keep.
import server/scenarios { Peers, move_clock, start_command, wait }
import /src/entry { Entry }
import /src/samples { Age, day, monday, pending, posted }
import ./support/apps { App, answers_in, requests_for_new_cards }
import ./support/fake_bank { FakeBank, was_asked_from }
import ./support/operator { finish, set_date, start_uncached, with_bank }
import ./support/replies { Reply, pause_for }

with scenarios

with Peers = FakeBank {}

test "a hold that posts long after the overlap is replaced, unless the history has passed it" {
  (history, is_replaced) = each((120, true), (119, false))
  with_bank(() => {
    var app = App {}
    process = start_command("state --history-days {history}")
    hold = pending(1, 30_000, "HOTEL")
    for (today, told) in [(1, "+1"), (61, "")] {
      set_date(today)
      expect app.sees(process, [hold]) == told
    }

    set_date(121)
    final = posted(3, 31_000, "Hotel")
    expect app.sees(process, [final]) == if is_replaced { "~1" } else { "+2" }
    expect app.holds(if is_replaced { [final] } else { [hold, final] })
    finish(process)
  })
}

test "purchases that have aged out of the bank's list stay, and don't lengthen downloads" {
  refuses = each(false, true)
  with_bank(() => {
    var app = App {}
    process = start_command("state")
    set_date(-80)
    (hotel, garage) = (posted(-92, 8000, "Hotel"), pending(-91, 3000, "Garage"))
    cafe = posted(-85, 450, "Cafe")
    expect app.sees(process, [hotel, garage, cafe]) == "+1 +2 +3"

    set_date(0)
    Peers.first_kept = day(-90)
    Peers.refuses_old_days = refuses
    listed: List<Entry> = [cafe, posted(-1, 700, "Bakery")]
    expect app.sees(process, listed) == "+4" and was_asked_from(-90)
    wait(10m)
    expect app.sees(process, listed) == "" and was_asked_from(-14)
    finish(process)
  })
}

test "a purchase that's been pending for nearly the whole history takes no download past it" {
  with_bank(() => {
    Peers.first_kept = day(-90)
    Peers.refuses_old_days = true
    var app = App {}
    set_date(0)
    process = start_uncached()
    for told in ["+1", ""] {
      expect app.sees(process, [pending(-85, 3000, "Garage")]) == told and was_asked_from(-90)
    }

    finish(process)
  })
}

test "one download with a clock that's a year slow loses nothing in the next" {
  with_bank(() => {
    var app = App {}
    process = start_command("state")
    set_date(-10)
    expect app.sees(process, [posted(-96, 8000, "Hotel"), posted(-91, 450, "Cafe")]) == "+1 +2"
    for today in [-365, 0] {
      set_date(today)
      expect app.sees(process, []) == ""
    }

    finish(process)
  })
}

test "a download that waits past midnight doesn't ask for the day that has just aged out" {
  refuses = each(false, true)
  with_bank(() => {
    var app = App {}
    set_date(0)
    process = start_uncached("--full-every 0s")
    listed = [posted(-90, 8000, "Hotel")] + monday()
    expect app.sees(process, listed) == "+1 +2 +3 +4 +5 +6"

    move_clock(day(1).start_of_day() - 1m - Clock.now())
    Peers.script = [pause_for(300)]
    Peers.first_kept = day(-89)
    Peers.refuses_old_days = refuses
    expect app.sees(process, listed) == "" and was_asked_from(-89)
    finish(process)
  })
}

test "a download that can't be finished in a day fails, and wastes no turn on a day that's gone" {
  with_bank(() => {
    process = start_command("state --requests 1 --per 24h")
    process.type_text(requests_for_new_cards(["a"]))
    process.close_input()
    expect process.wait_for_exit(73h) == 1
    expect answers_in(process.stdout()) is [:stale(update)]
      and update.problem == "the download couldn't be finished within a day"
    expect Peers.requests.size == 3 and Peers.requests[2] - Peers.requests[0] < 49h
    expect Peers.longest_reach == 90
  })
}

// Each of these makes a download wait, and then go on.
type DelayingReply = Reply where it is :slow_error | :pause | :broken_connection
type DelayingReplies = List<DelayingReply> where it.size <= 2
type Seconds = Int where 0 <= it <= 200

// After some days, an app asks shortly before midnight.
data Visit { days: Age, seconds_left: Seconds, replies: DelayingReplies }
type Visits = List<Visit> where it.size <= 3

test "whatever the options and the waits, no request goes back past the history" (
  history: Age,
  overlap: Age,
  visits: Visits,
) {
  set_time_limit(120s)
  with_bank(() => {
    var app = App {}, today = 1
    Peers.cards["visa"] = [pending(1, 100, "FUEL"), pending(-30, 100, "FUEL")] + monday()
    options = "--history-days {history + 1} --overlap-days {overlap + 1} --requests 3"
    process = start_command("state {options}")
    for visit in visits {
      today += visit.days + 2
      move_clock(day(today).start_of_day() - 1s * visit.seconds_left - Clock.now())
      Peers.script = visit.replies.map(reply => reply.response())
      expect app.ask(process) is :current(update)
        and not update.changes.any(change => change is :removed(_))
    }

    expect Peers.longest_reach <= history + 1
    finish(process)
  })
}
