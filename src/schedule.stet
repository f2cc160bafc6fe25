// Decides when a card is downloaded again, and for which days.
import time
import ./feed { Feed }
import ./pages { Days }

pub type DayCount = Int where 1 <= it <= 36_500

pub data Schedule {
  fresh_for: Duration,     // how long a download, or its failure, goes on answering requests
  full_every: Duration,    // how long after a full download the next is due
  history_days: DayCount,  // how far back a full download goes, and none goes further
  overlap_days: DayCount,  // how far every download reaches into days that were already seen
}

// A download that's dated in the future shows that the clock has been wrong, so it isn't trusted.
pub fn Schedule.is_fresh(self, feed: Feed, now: Moment) -> Bool {
  feed.history.as_of is some(as_of) and as_of <= now and now - as_of < @fresh_for
}

// Whether a download that begins now is a full one, which puts right any mistakes on older days.
pub fn Schedule.is_full_due(self, feed: Feed, now: Moment) -> Bool {
  if feed.history.as_of is none { return true }
  last_full = feed.history.full_as_of else return true
  last_full > now or now - last_full >= @full_every
}

// The first day of the history.
pub fn Schedule.earliest_day(self, now: Moment) -> time.Date {
  claim time.days_between(result, time.date(now)) == @history_days

  days_before(time.date(now), @history_days)
}

pub fn Schedule.days_to_download(self, feed: Feed, now: Moment) -> Days {
  // The bank may have forgotten earlier days, whose entries would then look removed.
  claim @is_in_history(result.first, now)

  // No pending purchase in the history is left behind, to be counted beside its final entry.
  claim @reaches_every_pending(result, feed, now)

  // No day of the history is skipped between the last download and this one.
  claim if feed.history.as_of is some(as_of) and as_of <= now {
    result.first <= time.date(as_of) or @reaches_history(result, now)
  }

  claim result.last >= time.date(now)

  // No day of the history goes unread for longer than `full_every`.
  claim @reaches_history(result, now)
    or (feed.history.full_as_of is some(last_full) and 0s <= now - last_full < @full_every)
  claim if @is_full_due(feed, now) { @reaches_history(result, now) }

  earliest = @earliest_day(now)
  var first = match feed.history.as_of {
    some(as_of) if as_of <= now and not @is_full_due(feed, now) =>
      days_before(time.date(as_of), @overlap_days)
    else => earliest
  }

  for _, entry in feed.statement {
    if entry.status is :pending and entry.date >= earliest {
      first = min(first, days_before(entry.date, @overlap_days))
    }
  }

  // It may already be tomorrow where the bank is.
  last = time.date(now).plus_days(1) else panic("the clock is at the end of the calendar")
  Days { first: max(first, earliest), last }
}

pub spec fn Schedule.reaches_every_pending(self, days: Days, feed: Feed, now: Moment) -> Bool {
  every _, entry in feed.statement {
    if entry.status is :pending and @is_in_history(entry.date, now) { days.first <= entry.date }
  }
}

pub spec fn Schedule.is_in_history(self, date: time.Date, now: Moment) -> Bool {
  date >= @earliest_day(now)
}

pub spec fn Schedule.reaches_history(self, days: Days, now: Moment) -> Bool {
  time.days_between(days.first, time.date(now)) >= @history_days
}

fn days_before(date: time.Date, count: DayCount) -> time.Date {
  claim result <= date

  date.plus_days(-count) else panic("the clock is at the start of the calendar")
}
