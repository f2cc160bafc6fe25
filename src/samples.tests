// Short ways to write entries in tests. Days count from 2027-03-01, which is day 1.
import time
import ./entry { Entry }
import ./pages { Days, Download, Page }

pub fn day(number: Int) -> time.Date {
  time.Date.of(2027, 3, 1)?.plus_days(number - 1) else panic("a test's days are near 2027")
}

pub fn pending(on: Int, amount: Int, merchant: Str) -> Entry {
  Entry { date: day(on), amount, merchant, status: :pending }
}

pub fn posted(on: Int, amount: Int, merchant: Str) -> Entry {
  Entry { date: day(on), amount, merchant, status: :posted }
}

// A complete download of the days from `first` to `last`.
pub fn download(first: Int, last: Int, entries: [Entry]) -> Download {
  days = Days { first: day(first), last: day(last) }
  pages.download(days, _ => Page { total: entries.size, entries }) catch flaw {
    panic("the test's download is wrong: {flaw.message}")
  }
}
