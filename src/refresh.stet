// Refreshes one card: gets the feed that its requests are answered from, by a download if need be.
import semaphore
import tasks
import ./allowance { Turns }
import ./bank { AgedOut, Bank, Incomplete }
import ./cooldowns { Cooldowns }
import ./entry { Entry }
import ./feed { Card, Feed }
import ./messages { Answer, Request }
import ./pace { LongPause }
import ./pages { Download }
import ./reconcile
import ./schedule { Schedule }
import ./store { Store, StoreError }

pub data Refresher { bank: Bank, store: Store, schedule: Schedule, holds: List<Int> }

// Has a permit for each card that may be downloaded at once.
pub shared port Downloads = semaphore.Semaphore

// How a card's refresh ended.
pub type Outcome = current(Feed) | stale(Feed, problem: Text) | unavailable

pub fn Outcome.answer(self, request: Request) -> Answer {
  claim match self {
    :current(source) => result == messages.answer(request, source, none)
    :stale(source, problem) => result == messages.answer(request, source, problem)
    :unavailable => result is :unavailable(_)
  }

  match self {
    :current(source) => messages.answer(request, source, none)
    :stale(source, problem) => messages.answer(request, source, problem)
    :unavailable => :unavailable(request.refusal("the card's feed can't be read or saved"))
  }
}

// Runs `load_or_download` so that even a panic or a broken file gives an outcome. Otherwise the
// card's requests would wait forever.
pub fn Refresher.refresh_in_isolation(
  self,
  card: Card,
  may_download: Bool,
  since: MonotonicTime,
) -> Outcome? {
  claim if succeeds and result is some(:current(source) | :stale(source, _)) {
    is_on_disk(source, card)
  }

  claim if succeeds and may_download { result is not none }

  tasks.isolated(() => @load_or_download(card, may_download, since)) catch e {
    match e {
      tasks.CancelReason(_) if tasks.is_canceled() => fail NoAnswer {}  // The worker is stopping.
      tasks.CancelReason(_) => Log.line("card {card}: its refresh was canceled")
      StoreError(cause) => Log.line("card {card}: {cause.message}")
      tasks.StopReport(report) => Log.line("card {card}: {report}")
    }

    :unavailable
  }
}

// Whether this is the card's feed just as it was loaded from its file, or saved there.
spec fn is_on_disk(source: Feed, card: Card) -> Bool {
  source.history.card == card
    and ((any Store.load(_, _) returned loaded { identical(loaded, source) })
      or (any Store.save(_, saved) returned _ { identical(saved, source) }))
}

// Uses the saved feed if that's fresh, or if the card is to be kept from the bank for now. Returns
// none if the card needs a download and may not have one. It has been waiting since `since`.
fn Refresher.load_or_download(
  self,
  card: Card,
  may_download: Bool,
  since: MonotonicTime,
) -> Outcome? {
  claim if succeeds and result is some(:current(source) | :stale(source, _)) {
    is_on_disk(source, card)
  }

  claim if succeeds and may_download { result is not none }
  claim if not may_download { Refresher.download_and_save never called }
  claim if succeeds and result is some(:current(source)) {
    (last Refresher.fresh_feed returned some(fresh) and identical(fresh, source))
      or (last Refresher.download_and_save returned :current(saved) and identical(saved, source))
  }

  // A card that has just failed or been refused is answered without the bank or the line.
  claim before Refresher.download_and_save(_, _) {
    last Cooldowns.problem(asked, _) returned none and asked == card
  }

  claim if succeeds and last Cooldowns.problem returned some(_) { result is some(:stale(_, _)) }

  // Only a download begins a cooldown, so the answers during one don't lengthen it.
  claim before Cooldowns.begin_after_refusal(refused, _, _) { refused == card }
  claim before Cooldowns.begin_after_failure(failing, _, _) {
    failing == card and Refresher.download_within_history failed Incomplete(_)
  }

  // A card neither joins the line nor begins a download once a long pause has cut its wait short.
  claim if succeeds and result is none {
    last Turns.cuts_short(asked) returned false and asked == since
  }

  claim before Refresher.download_and_save(_, _) {
    last Turns.cuts_short(asked) returned false and asked == since
  }

  // A download that's dropped is answered as paused, and nothing is saved or counts as a failure.
  claim if succeeds and Bank.download failed LongPause(_) {
    result is some(:stale(_, problem))
      and problem == "the bank asked for a pause"
      and Store.save never called
      and Cooldowns.begin_after_failure never called
  }

  if Cooldowns.problem(card, Clock.monotonic()) is some(problem) {
    return :stale(@store.load(card), problem)
  }

  // The feed is loaded again after the wait, so that a long line of cards holds no memory.
  if @fresh_feed(card) is some(source) { return :current(source) }
  {
    pace.give_up_if_paused(since)
    if not may_download { return none }

    // The refused card gives up its permit, which then passes down the whole line.
    semaphore.with_permit(Downloads, () => {
      pace.give_up_if_paused(since)
      @download_and_save(card)
    })
  } catch LongPause(_) {
    :stale(@store.load(card), cooldowns.paused)
  }
}

fn Refresher.fresh_feed(self, card: Card) -> Feed? {
  // A feed is called current without asking the bank only if its last download is recent.
  claim if succeeds and result is some(source) {
    source.history.as_of is some(as_of)
      and last Clock.now returned now
      and as_of <= now
      and now - as_of < @schedule.fresh_for
  }

  source = @store.load(card)
  if @schedule.is_fresh(source, Clock.now()) { source } else { none }
}

// Whether the feed has just the download's entries on its days, with as many copies of each.
spec fn reproduces(source: Feed, whole: Download) -> Bool {
  every entry: Entry {
    if whole.days.first <= entry.date <= whole.days.last {
      reconcile.copies(source.statement, entry) == whole.entries.count(each => each == entry)
    }
  }
}

// Whether each entry from before the history is just as it was, counting from the saved download.
spec fn keeps_older_entries(saved: Feed, loaded: Feed, schedule: Schedule) -> Bool {
  saved.history.as_of is some(at) and every id, entry in loaded.statement {
    schedule.is_in_history(entry.date, at) or saved.statement.get(id) == entry
  }
}

spec fn begins_cooldown(card: Card) -> Bool { Cooldowns.begin_after_failure(card) called }

// The claims follow its steps, which are to load, download, record and save.
fn Refresher.download_and_save(self, card: Card) -> Outcome {
  claim before Store.load(_, loaded) { loaded == card }

  // The bank is asked about this card, from early enough for each pending purchase in its history.
  claim before Bank.download(_, asked, days, given) {
    asked == card
      and given == @schedule
      and last Store.load returned seen
      and last Schedule.days_to_download(_, _, now) returned _
      and @schedule.reaches_every_pending(days, seen, now)
  }

  // What's recorded is a complete download, in the feed that was loaded. It has the schedule's days
  // for that feed at the time that's recorded, and it's called full just if a full one was due.
  claim before Feed.record(seen, recorded, at, is_full, _) {
    last Bank.download returned whole
      and identical(whole, recorded)
      and last Store.load returned loaded
      and identical(loaded, seen)
      and recorded.days == @schedule.days_to_download(seen, at)
      and @schedule.reaches_every_pending(recorded.days, seen, at)
      and is_full == @schedule.is_full_due(seen, at)
      and if is_full { @schedule.reaches_history(recorded.days, at) }
  }

  claim Feed.record.calls.size <= 1

  // What's saved is this card's feed. It reproduces a complete download, and keeps the links and
  // the older entries that the file had, whatever the bank lists.
  claim before Store.save(_, saved) {
    saved.history.card == card
      and last Bank.download returned whole
      and reproduces(saved, whole)
      and last Store.load returned loaded
      and saved.history.links.starts_with(loaded.history.links)
      and keeps_older_entries(saved, loaded, @schedule)
  }

  // No app hears of a change that hasn't been saved.
  claim if succeeds {
    after Feed.record(_, _, _, _, _) returned _ { Store.save returned _ }
  }

  // Apps are answered from the very feed that was saved. If the download failed, they're answered
  // from the one that was loaded, and nothing is saved.
  claim if succeeds {
    match result {
      :current(source) => last Store.save(_, saved) returned _ and identical(saved, source)
      :stale(source, _) => Bank.download failed _
        and Store.save never called
        and last Store.load returned loaded
        and identical(loaded, source)
      :unavailable => false
    }
  }

  // A failure begins the card's cooldown. Beginning again after midnight can't swallow one.
  claim if succeeds {
    after Refresher.download_within_history(_, _, _) failed _ { begins_cooldown(card) }
      and after Bank.download(_, _, _, _) failed Incomplete(_) { begins_cooldown(card) }
  }

  var source = @store.load(card)
  (complete, began) = @download_within_history(card, source) catch Incomplete(e) {
    if tasks.cancel_reason() is some(reason) { fail reason }
    Cooldowns.begin_after_failure(card, e.problem, Clock.monotonic())
    Log.line("card {card}: {e.problem}")
    return :stale(source, e.problem)
  }

  prove @schedule.is_in_history(complete.days.first, began)
  source.record(complete, began, is_full: @schedule.is_full_due(source, began), holds: @holds)
  @store.save(source)
  :current(source)
}

// How many times a download may begin, if midnight keeps taking its first day out of the history.
const starts_per_download = 3

// Returns a complete download, and when it began. One that outlasts its first day begins again.
fn Refresher.download_within_history(self, card: Card, source: Feed) -> (Download, Moment) {
  for _ in 0..starts_per_download {
    began = Clock.now()
    days = @schedule.days_to_download(source, began)
    return (@bank.download(card, days, @schedule) catch AgedOut(_) { continue }, began)
  }

  fail Incomplete { problem: "the download couldn't be finished within a day" }
}
