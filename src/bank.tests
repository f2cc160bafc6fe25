import json
import rate_limit
import semaphore
import system { FakeDisk, FakeLog }
import ./allowance { Allowance }
import ./cooldowns { CardCooldowns }
import ./pace { NextInLine }
import ./samples { day, posted }

const limit = rate_limit.WindowLimit { n: 100, per: 1s }

with Turns = Allowance(limit),
  Cooldowns = CardCooldowns(5m),
  NextInLine = semaphore.Semaphore.new(1),
  Fs, Disk, FileInfo, FileControl = FakeDisk.new(),
  Log = FakeLog.new()

fn page_of(total: Size, amount: Int) -> web.SendResult {
  web.reply(200, json.encode(Page { total, entries: [posted(5, amount, "Cafe")] }))
}

// Returns the amounts that were downloaded, or else the problem, and the number of requests.
fn download_from(take replies: List<web.SendResult>) -> (Text, Int) {
  var http = web.FakeHttp { replies }
  bank =
    Bank(web.Client { site: web.site("https://bank.example") }, Pace { limit, file: "requests" })
  schedule = Schedule { fresh_for: 5m, full_every: 168h, history_days: 90, overlap_days: 14 }
  days = Days { first: day(1), last: day(31) }
  outcome = with Http = edit http {
    "{bank.download("visa", days, schedule).entries.map(e => e.amount)}" catch Incomplete(e) {
      e.problem
    }
  }

  (outcome, http.sent.size)
}

test "an address has the card, both days and the page" {
  expect Str(address("visa", Days { first: day(1), last: day(31) }, 2))
    == "/cards/visa/activity?from=2027-03-01&to=2027-03-31&page=2"
}

test "a page that fails is asked for again, without the pages before it" {
  trouble = each(web.reply(500), web.reply(429), web.SendResult.timed_out)
  expect download_from([page_of(2, 1), trouble, page_of(2, 2), page_of(2, 1)]) == ("[1, 2]", 4)
}

test "a page that keeps failing ends the download after four tries" {
  expect download_from([page_of(2, 1)] + List.filled(4, web.reply(503)))
    == ("the bank answered page 2 with status 503", 5)
}

test "a refusal or a page that makes no sense is never taken for an empty list" {
  expect download_from([web.reply(404)]) == ("the bank answered page 1 with status 404", 1)
  expect download_from([web.reply(204)]) == ("the bank answered page 1 with status 204", 1)
  body = each("", "<html>", `{}`, `{"total":0}`, `{"entries":[]}`, `{"total":0,"entries":null}`)
  expect download_from([web.reply(200, body)]) == ("the bank's page 1 can't be read", 1)
  expect Log.lines is [line] and line.starts_with("card visa: page 1: ")
}

test "a list that moved is read again from its first page, up to three times" {
  moved: List<web.SendResult> = [page_of(2, 1), page_of(3, 2)]
  expect download_from(moved + moved + [page_of(1, 7)]) == ("[7]", 5)
  expect download_from(moved + moved + moved) == ("the list changed while it was being read", 6)
}
