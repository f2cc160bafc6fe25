// statement-feed FOLDER [OPTIONS]
//
// Answers apps' requests for changes to their cards' activity. BANK_URL says where the bank's old
// system is, and BANK_TOKEN is the token for it.
import cli
import io
import rate_limit
import web
import ./bank { Bank }
import ./pace { Pace }
import ./refresh { Refresher }
import ./schedule { DayCount, Schedule }
import ./store { StoreError }
import ./worker { OutputLost, Worker }

// There's no way around the claims on these two functions.
claim never uses network except [Bank.request]
claim never uses store.Store.save except [Refresher.download_and_save]

// Reads requests for card activity from standard input, and prints the changes for each.
data Options {
  folder: cli.File,             // where the feeds are kept
  fresh_for: Duration = 5m,     // how long a download, or its failure, goes on answering requests
  full_every: Duration = 168h,  // how long until a card's next download is a full one
  history_days: DayCount = 90,  // how far back a full download goes, and none goes further
  overlap_days: DayCount = 14,  // how many days each later download looks at again
  downloads: Count = 4,         // how many cards to download at once
  requests: Count = 30,         // how many requests the bank allows in each period
  per: Period = 1m,             // the length of that period
  wait_out: Duration?,          // the longest pause that answers wait out, if not all of them
  holds: List<Amount> = [],     // a pending amount that may post as any other, such as a fuel hold
}

type Count = Int where 1 <= it <= 1_000_000
type Amount = Int where it >= 1
type Period = Duration where 1ms <= it <= 744h

Options is cli.Cli {
  folder as "FOLDER",
  fresh_for as "--fresh-for DURATION",
  full_every as "--full-every DURATION",
  per as "--per DURATION",
  wait_out as "--wait-out DURATION",
  holds as "--hold AMOUNT"
}

fn main() -> u8 {
  options = cli.read<Options>("statement-feed") catch e { return cli.report(e) }
  api = web.from_env(url: "BANK_URL", bearer: "BANK_TOKEN") catch e {
    return io.report(2, "statement-feed: {e}")
  }

  (feeds, _lock) = store.open(options.folder.path()) catch e {
    if e.reason is :busy {
      return io.report(2, "statement-feed: another worker has that folder")
    }

    return io.report(2, "statement-feed: {e}")
  }

  Options { fresh_for, full_every, history_days, overlap_days, .. } = options
  limit = rate_limit.WindowLimit { n: options.requests, per: options.per }
  refresher = Refresher {
    bank: Bank(api, Pace { limit, file: feeds.requests_file() }),
    store: feeds,
    schedule: Schedule { fresh_for, full_every, history_days, overlap_days },
    holds: options.holds.map(amount => Int(amount)),
  }

  all_current = Worker {
    refresher,
    max_downloads: options.downloads,
    wait_out: options.wait_out,
  }.run() catch e {
    return match e {
      OutputLost(lost) => io.report(3, "statement-feed: answers were lost: {lost.cause}")
      io.Error(cause) => io.report(3, "statement-feed: requests were lost: {cause}")
      StoreError(cause) => io.report(2, "statement-feed: {cause.message}")
      else => io.report(3, "statement-feed: some requests weren't answered: {e}")
    }
  }

  if all_current { 0 } else { 1 }
}
