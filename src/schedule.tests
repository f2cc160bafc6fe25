import ./entry { Entry }
import ./samples { day, download, pending, posted }

fn usual() -> Schedule {
  Schedule { fresh_for: 5m, history_days: 90, overlap_days: 14 }
}

fn noon(on: Int) -> Moment { day(on).start_of_day() + 12h }

fn seen_on(on: Int, listed: [Entry]) -> Feed {
  var feed = Feed("visa")
  feed.record(download(1, on, listed), noon(on))
  feed
}

fn days(first: Int, last: Int) -> Days { Days { first: day(first), last: day(last) } }

test "the first download covers the history, up to tomorrow" {
  expect usual().days_to_download(Feed("visa"), noon(100)) == days(10, 101)
}

test "a later download overlaps the last one, however long ago that was" {
  feed = seen_on(100, [posted(20, 450, "Cafe")])
  expect usual().days_to_download(feed, noon(100)) == days(86, 101)
  expect usual().days_to_download(feed, noon(400)) == days(86, 401)
}

test "a download reaches back past the oldest pending purchase" {
  feed = seen_on(100, [pending(95, 450, "Cafe"), pending(60, 30_000, "Hotel")])
  expect usual().days_to_download(feed, noon(100)) == days(46, 101)
}

test "a download is fresh for just the time that's given" {
  feed = seen_on(100, [])
  expect usual().is_fresh(feed, noon(100) + 299s) and not usual().is_fresh(feed, noon(100) + 5m)
  expect not usual().is_fresh(Feed("visa"), noon(100))
}

test "after the clock is put back, the whole history is downloaded again" {
  feed = seen_on(5000, [])
  expect not usual().is_fresh(feed, noon(100))
  expect usual().days_to_download(feed, noon(100)) == days(10, 101)
}
