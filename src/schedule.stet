// Decides when a card is downloaded again, and for which days.
import time
import ./feed { Feed }
import ./pages { Days }

pub type DayCount = Int where 1 <= it <= 36_500

pub data Schedule {
  fresh_for: Duration,     // how long a download, or its failure, goes on answering requests
  full_every: Duration,    // how long after a full download the next is due
  history_days: DayCount,  // how far back a full download goes
  overlap_days: DayCount,  // how far every download reaches into days that were already seen
}

// A download that's dated in the future shows that the clock has been wrong, so it isn't trusted.
pub fn Schedule.is_fresh(self, feed: Feed, now: Moment) -> Bool {
  feed.history.as_of is some(as_of) and as_of <= now and now - as_of < @fresh_for
}

// Whether a download that begins now is a full one, which puts right any mistakes on older days.
pub fn Schedule.is_full_due(self, feed: Feed, now: Moment) -> Bool {
  if feed.history.as_of is none { return true }
  last_full = feed.history.full_as_of else return true
  last_full > now or now - last_full >= @full_every
}

pub fn Schedule.days_to_download(self, feed: Feed, now: Moment) -> Days {
  // The bank may have forgotten earlier days, whose entries would then look removed.
  claim @is_in_history(result.first, now)

  // No pending purchase is left behind, where it would be counted beside its final entry forever.
  claim every _, entry in feed.statement { entry.status is :posted or result.first <= entry.date }

  // No day is skipped between the last download and this one.
  claim if feed.history.as_of is some(as_of) and as_of <= now { result.first <= time.date(as_of) }
  claim result.last >= time.date(now)

  // No day of the history goes unread for longer than `full_every`.
  claim @reaches_history(result, now)
    or (feed.history.full_as_of is some(last_full) and 0s <= now - last_full < @full_every)
  claim if @is_full_due(feed, now) { @reaches_history(result, now) }

  today = time.date(now)
  var first = match feed.history.as_of {
    none => days_before(today, @history_days)
    some(as_of) if as_of > now => days_before(today, max(@history_days, @overlap_days))
    some(as_of) => days_before(time.date(as_of), @overlap_days)
  }

  for _, entry in feed.statement {
    if entry.status is :pending { first = min(first, days_before(entry.date, @overlap_days)) }
  }

  if @is_full_due(feed, now) { first = min(first, days_before(today, @history_days)) }

  // It may already be tomorrow where the bank is.
  Days { first, last: today.plus_days(1) else panic("the clock is at the end of the calendar") }
}

pub spec fn Schedule.is_in_history(self, date: time.Date, now: Moment) -> Bool {
  time.days_between(date, time.date(now)) <= @history_days
}

pub spec fn Schedule.reaches_history(self, days: Days, now: Moment) -> Bool {
  time.days_between(days.first, time.date(now)) >= @history_days
}

fn days_before(date: time.Date, count: DayCount) -> time.Date {
  claim result <= date

  date.plus_days(-count) else panic("the clock is at the start of the calendar")
}
