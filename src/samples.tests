// Short ways to write entries in tests. Days count from 2027-03-01, which is day 1.
import time
import ./entry { Entry }

pub fn day(number: Int) -> time.Date {
  time.Date.of(2027, 3, 1)?.plus_days(number - 1) else panic("a test's days are near 2027")
}

pub fn pending(on: Int, amount: Int, merchant: Str) -> Entry {
  Entry { date: day(on), amount, merchant, status: :pending }
}

pub fn posted(on: Int, amount: Int, merchant: Str) -> Entry {
  Entry { date: day(on), amount, merchant, status: :posted }
}
