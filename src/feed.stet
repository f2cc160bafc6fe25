// One card's feed: every change so far, in order. The changes are the only record of its entries,
// so what's compared with the next download is always just what apps have been told.
import codec
import json { Json }
import sha256
import ./changes { Change, Id, Statement, after_applying }
import ./entry { Entry }
import ./link_candidates
import ./link_ledger { Link, Made }
import ./link_pairing
import ./pages { Download }
import ./reconcile

// A card's name goes into a URL and a file name, so it has only characters that are safe in both.
pub type Card = Text
  where 1 <= it.size <= 128 and it.bytes.all(c => c.is_letter() or c.is_digit() or c is '-' | '_'),
    "must be 1 to 128 letters, digits, hyphens or underscores"

// All that has to be saved of a feed.
pub data History {
  card: Card,
  as_of: Moment? = none,       // When the latest complete download began.
  full_as_of: Moment? = none,  // When the latest complete one that was full began, if that's known.
  log: List<Change> = [],
  next_id: Id = 1,
  // For each size that the log has had after a download, a checksum of the card and of the log up
  // to there. A cursor has both, so one from another card or from a lost history is refused.
  checksums: Map<Size, Text> = Map(),
  links: List<Made> = [],
}

pub History is Json { is_saved = true }

pub type Feed { pub readonly history: History, pub readonly statement: Statement }
  // The statement is what an app has once it has applied the whole log.
  claim every id: Id { @statement.get(id) == after_applying(@history.log, id, none) }
  claim every id, _ in @statement { id < @history.next_id }
  // No id is used again, even after its entry was removed, and no final entry is changed.
  claim changes.is_lawful(@history.log)
  claim every change in @history.log { change.id() < @history.next_id }
  // There's always a cursor for the end of the log.
  claim @history.log.is_empty() or @history.checksums.has(@history.log.size)
  // No id is in two links, and each leads from an entry that has gone to one that's final.
  claim link_ledger.share_no_id(@history.links)
  claim every made in @history.links {
    made.at <= @history.log.size and made.link.is_settled(@statement, @history.next_id)
  }

pub fn Feed.new(card: Card) -> Feed { Feed { history: History { card }, statement: Map() } }

// Returns none if the history contradicts itself.
pub fn Feed.restore(take history: History) -> Feed? {
  claim if result is some(restored) { identical(restored.history, history) }

  statement = try changes.replay_if_lawful(history.log)
  if history.log.any(change => change.id() >= history.next_id) { return none }
  prove every id, _ in statement { id < history.next_id }

  if not history.log.is_empty() and not history.checksums.has(history.log.size) { return none }
  _ = try link_ledger.ids_if_distinct(history.links)
  for made in history.links {
    if made.at > history.log.size or not made.link.is_settled(statement, history.next_id) {
      return none
    }
  }

  Feed { history, statement }
}

// No real feed's history is refused.
pub proof fn is_restorable(feed: Feed) { claim Feed.restore(feed.history) is not none }

// Adds whatever the download shows to have changed, and if anything has, the links that are clear.
// `holds` has the pending amounts that may be linked to any final one.
pub fn Feed.record(edit self, download: Download, began: Moment, is_full: Bool, holds: [Int] = []) {
  // The statement reproduces the download, with as many copies of each entry as it lists.
  claim every entry: Entry {
    if download.days.first <= entry.date <= download.days.last {
      reconcile.copies(@statement, entry) == download.entries.count(each => each == entry)
    }
  }

  // No entry of another day is removed or changed.
  claim every id, entry in old @statement {
    download.days.first <= entry.date <= download.days.last or @statement.get(id) == entry
  }

  // Nothing is added on another day either.
  claim every id, entry in @statement {
    download.days.first <= entry.date <= download.days.last or (old @statement).get(id) == entry
  }

  // A final entry may be removed, but it never turns into another.
  claim every id, entry in @statement {
    if (old @statement).get(id) is some(seen) and seen.status is :posted { entry == seen }
  }

  // What apps have already been told is never rewritten.
  claim @history.log.size >= old @history.log.size
    and @history.log[..old @history.log.size] == old @history.log

  // No link is changed or lost, and a new one is after every cursor that was given out.
  claim @history.links.size >= old @history.links.size
    and @history.links[..old @history.links.size] == old @history.links
  claim every index in old @history.links.size..@history.links.size {
    @history.links[index].at > old @history.log.size
  }

  // Every cursor that was given out still stands for the same place.
  claim every given: Text {
    if (old self).position_of(given) is some(position) { @position_of(given) == position }
  }

  claim @history.card == old @history.card and @history.as_of == began
  claim @history.full_as_of == if is_full { began } else { old @history.full_as_of }

  cursor = @cursor()
  var next_id = @history.next_id
  after =
    reconcile.updated(@statement, download, changes.dropped_purchases(@history.log), edit next_id)
  news = changes.between(@statement, after)
  prove every id: Id {
    after_applying(@history.log + news, id, none) == after.get(id)
  } by {
    changes.applying_in_two_parts(@history.log, news, id, none)
  }

  proof changes.stays_lawful(@history.log, news)

  @statement = after
  @history.as_of = began
  if is_full { @history.full_as_of = began }
  @history.next_id = next_id
  @history.log.extend(news)
  if not news.is_empty() {
    digest = sha256.sha256("{@history.card} {cursor} {json.encode(news)}")
    @history.checksums[@history.log.size] = codec.hex(digest[..8])

    link_ledger.extend(edit @history.links, @statement, next_id, @history.log.size, linked => {
      link_pairing.propose(
        link_candidates.sides(by_download(@history.log, @history.checksums), linked),
        holds,
      )
    })
  }
}

// Splits a log into the changes of each download, which end where it has checksums.
fn by_download(log: [Change], checksums: Map<Size, Text>) -> List<[Change]> {
  var downloads = List<[Change]>(), first = 0
  for end in 1..=log.size {
    if checksums.has(end) {
      downloads.push(log[first..end])
      first = end
    }
  }

  downloads
}

// The cursor of an app that has applied no changes.
pub const start = "0"

// The cursor of an app that has applied every change so far.
pub fn Feed.cursor(self) -> Text {
  claim @position_of(result) == @history.log.size

  @cursor_at(@history.log.size) else panic("each download that changes the log adds a checksum")
}

fn Feed.cursor_at(self, position: Size) -> Text? {
  if position == 0 { start } else { "{position}-{try @history.checksums.get(position)}" }
}

// Returns how much of the log a cursor stands for, or none if this feed didn't give it out.
pub fn Feed.position_of(self, cursor: Str) -> Size? {
  claim if result is some(position) { position <= @history.log.size }

  position = try Size.of(try cursor.cut('-').0.to_int())
  if position <= @history.log.size and @cursor_at(position) == cursor { position } else { none }
}

// Returns the changes for an app that has applied the log up to `position`. What came and went
// while it was away is left out.
pub fn Feed.changes_since(self, position: Size) -> List<Change> {
  require position <= @history.log.size
  claim every id: Id {
    after_applying(result, id, after_applying(@history.log[..position], id, none))
      == @statement.get(id)
  }

  // However long the app was away, only a pending purchase is changed, and no id comes back.
  claim every change in result { changes.may_follow(@history.log[..position], change) }
  claim changes.has_one_for_each_id(result)

  if position == @history.log.size { return [] }
  news = changes.between(changes.replay(@history.log[..position]), @statement)
  prove every change in news { changes.may_follow(@history.log[..position], change) } by {
    changes.settled_stays_settled(@history.log, position, change.id())
  }

  news
}

// Whether an app that has applied the log up to `position` is sent this link.
pub spec fn Feed.is_due(self, made: Made, position: Size) -> Bool {
  position < made.at <= @history.log.size
    and changes.mentions(@history.log[..position], made.link.pending)
    and @statement.has(made.link.final)
}

// Returns the links that go with `changes_since(position)`, in order of pending id.
pub fn Feed.links_since(self, position: Size) -> List<Link> {
  require position <= @history.log.size
  claim every link: Link {
    result.has(link) == any made in @history.links { made.link == link and @is_due(made, position) }
  }

  claim every at in 1..result.size { result[at - 1].pending < result[at].pending }

  if @history.links.all(made => made.at <= position) { return [] }
  added = Set.of(@history.log[..position].map(change => change.id()))

  var due = List<Link>()
  for at, made in @history.links {
    invariant every link: Link {
      due.has(link) == any earlier in @history.links[..at] {
        earlier.link == link and @is_due(earlier, position)
      }
    }

    invariant due.all_distinct(link => link.pending)

    if made.at > position and added.has(made.link.pending) and @statement.has(made.link.final) {
      due.push(made.link)
    }
  }

  due.sort_by_int(link => link.pending)
  due
}

spec fn differ_only_in_links(first: Feed, second: Feed) -> Bool {
  identical(first.statement, second.statement)
    and identical(History { ..first.history, links: [] }, History { ..second.history, links: [] })
}

// This is only for its proof: links and holds make no difference to changes, ids or cursors.
pub fn records_alike(
  edit first: Feed,
  edit second: Feed,
  download: Download,
  began: Moment,
  is_full: Bool,
  holds: [Int],
) {
  claim if differ_only_in_links(old first, old second) { differ_only_in_links(first, second) }

  first.record(download, began, is_full, holds)
  second.record(download, began, is_full, holds: [])
}
