// Short ways to write entries in tests. Days count from 2027-03-01, which is day 1.
import time
import ./entry { Entry }
import ./pages { Days, Download, Page }

pub fn day(number: Int) -> time.Date {
  time.Date.of(2027, 3, 1)?.plus_days(number - 1) else panic("a test's days are near 2027")
}

pub fn pending(on: Int, amount: Int, merchant: Str) -> Entry {
  Entry { date: day(on), amount, merchant, status: :pending }
}

pub fn posted(on: Int, amount: Int, merchant: Str) -> Entry {
  Entry { date: day(on), amount, merchant, status: :posted }
}

// A complete download of the days from `first` to `last`.
pub fn download(first: Int, last: Int, entries: [Entry]) -> Download {
  days = Days { first: day(first), last: day(last) }
  pages.download(days, _ => Page { total: entries.size, entries }) catch flaw {
    panic("the test's download is wrong: {flaw.message}")
  }
}

// One card's list, before and after its dinner and its fuel have posted.
pub fn monday() -> List<Entry> {
  [
    posted(-40, 9900, "Gym"),
    posted(0, 450, "Cafe"),
    posted(0, 450, "Cafe"),
    pending(1, 2000, "TST* LUIGIS"),
    pending(1, 100, "FUEL STOP"),
  ]
}

pub fn wednesday() -> List<Entry> {
  monday()[..3] + [posted(2, 2400, "Luigi's Trattoria"), posted(2, 4510, "Fuel Stop 12")]
}

// Small lengths of time, for generated tests.
pub type Minutes = Int where 0 <= it <= 3
pub type Age = Int where 0 <= it <= 100  // In days.
