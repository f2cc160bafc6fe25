import ./entry { Entry }
import ./samples { day, download, pending, posted }

fn usual() -> Schedule {
  Schedule { fresh_for: 5m, full_every: 168h, history_days: 90, overlap_days: 14 }
}

fn noon(on: Int) -> Moment { day(on).start_of_day() + 12h }

fn seen_on(on: Int, listed: [Entry]) -> Feed {
  var feed = Feed("visa")
  feed.record(download(1, on, listed), noon(on), is_full: true)
  feed
}

fn days(first: Int, last: Int) -> Days { Days { first: day(first), last: day(last) } }

test "the first download covers the history, up to tomorrow" {
  expect usual().days_to_download(Feed("visa"), noon(100)) == days(10, 101)
}

test "a later download overlaps the last one, as far as the history goes" {
  feed = seen_on(100, [posted(20, 450, "Cafe")])
  expect usual().days_to_download(feed, noon(100)) == days(86, 101)
  expect usual().days_to_download(feed, noon(106)) == days(86, 107)
  expect usual().days_to_download(feed, noon(400)) == days(310, 401)
  expect Schedule { ..usual(), history_days: 3 }.days_to_download(feed, noon(100)) == days(97, 101)
}

test "a download reaches back past the oldest pending purchase" {
  feed = seen_on(100, [pending(95, 450, "Cafe"), pending(60, 30_000, "Hotel")])
  expect usual().days_to_download(feed, noon(100)) == days(46, 101)
}

test "a pending purchase lengthens downloads only while it's in the history, and not past that" {
  (on, first) = each((9, 86), (10, 10), (24, 10), (25, 11))
  feed = seen_on(100, [pending(on, 30_000, "Hotel")])
  expect usual().days_to_download(feed, noon(100)) == days(first, 101)
}

test "a download is fresh for just the time that's given" {
  feed = seen_on(100, [])
  expect usual().is_fresh(feed, noon(100) + 299s) and not usual().is_fresh(feed, noon(100) + 5m)
  expect not usual().is_fresh(Feed("visa"), noon(100))
}

test "after the clock is put back, the whole history is downloaded again" {
  feed = seen_on(5000, [])
  expect not usual().is_fresh(feed, noon(100))
  expect usual().days_to_download(feed, noon(100)) == days(10, 101)
}

test "a full download is due just when the time is up, however many ordinary ones came between" {
  var feed = seen_on(100, [])
  feed.record(download(86, 106, []), noon(106), is_full: false)
  expect usual().days_to_download(feed, noon(107) - 1ms) == days(92, 108)
  expect usual().days_to_download(feed, noon(107)) == days(17, 108)
}

test "a full download is due if the last is dated in the future, though a later download isn't" {
  var feed = seen_on(5000, [])
  feed.record(download(86, 100, []), noon(100), is_full: false)
  expect usual().days_to_download(feed, noon(101)) == days(11, 102)
}

test "a full download goes back just the history, whatever came before" {
  feed = seen_on(100, [pending(5, 30_000, "Hotel")])
  expect usual().days_to_download(feed, noon(107)) == days(17, 108)
  expect Schedule { ..usual(), history_days: 3 }.days_to_download(seen_on(100, []), noon(107))
    == days(104, 108)
}
