// Decides when a card is downloaded again, and for which days.
import time
import ./feed { Feed }
import ./pages { Days }

pub type DayCount = Int where 1 <= it <= 36_500

pub data Schedule {
  fresh_for: Duration,     // how long a download goes on answering requests
  history_days: DayCount,  // how far back a card's first download goes
  overlap_days: DayCount,  // how far each later one reaches into days that were already seen
}

// A download that's dated in the future shows that the clock has been wrong, so it isn't trusted.
pub fn Schedule.is_fresh(self, feed: Feed, now: Moment) -> Bool {
  feed.history.as_of is some(as_of) and as_of <= now and now - as_of < @fresh_for
}

pub fn Schedule.days_to_download(self, feed: Feed, now: Moment) -> Days {
  // No pending purchase is left behind, where it would be counted beside its final entry forever.
  claim every _, entry in feed.statement { entry.status is :posted or result.first <= entry.date }

  // No day is skipped between the last download and this one.
  claim if feed.history.as_of is some(as_of) and as_of <= now { result.first <= time.date(as_of) }
  claim result.last >= time.date(now)

  today = time.date(now)
  var first = match feed.history.as_of {
    none => days_before(today, @history_days)
    some(as_of) if as_of > now => days_before(today, max(@history_days, @overlap_days))
    some(as_of) => days_before(time.date(as_of), @overlap_days)
  }

  for _, entry in feed.statement {
    if entry.status is :pending { first = min(first, days_before(entry.date, @overlap_days)) }
  }

  // It may already be tomorrow where the bank is.
  Days { first, last: today.plus_days(1) else panic("the clock is at the end of the calendar") }
}

fn days_before(date: time.Date, count: DayCount) -> time.Date {
  claim result <= date

  date.plus_days(-count) else panic("the clock is at the start of the calendar")
}
