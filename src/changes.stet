// The changes that a feed is made of, and what it means to apply them.
import json { Json }
import ./entry { Entry }

// The name that the feed gives to one of a card's entries.
pub type Id = Int

// What an app holds for one card.
pub type Statement = Map<Id, Entry>

pub type Change = added(Row) | changed(Row) | removed(Removal)
pub data Row { id: Id, entry: Entry }
pub data Removal { id: Id }

pub Change is Json { tag = :member("type") }

pub fn Change.id(self) -> Id {
  match self {
    :added(row) | :changed(row) => row.id
    :removed(removal) => removal.id
  }
}

// What an app holds under `id` once it has applied `changes` in order, if it began with `held`.
pub spec fn after_applying(changes: [Change], id: Id, held: Entry?) -> Entry? {
  last = changes.last() else return held
  match last {
    :added(row) | :changed(row) => if row.id == id { return row.entry }
    :removed(removal) => if removal.id == id { return none }
  }

  after_applying(changes[..changes.size - 1], id, held)
}

pub proof fn applying_in_two_parts(first: [Change], second: [Change], id: Id, held: Entry?) {
  claim after_applying(first + second, id, held)
    == after_applying(second, id, after_applying(first, id, held))

  if not second.is_empty() {
    applying_in_two_parts(first, second[..second.size - 1], id, held)
  }
}

// Whether a change tells an app that holds `before` something new, under the right name.
spec fn is_news(change: Change, before: Statement) -> Bool {
  match change {
    :added(row) => not before.has(row.id)
    :changed(row) => before.get(row.id) is some(held) and held != row.entry
    :removed(removal) => before.has(removal.id)
  }
}

pub spec fn mentions(changes: [Change], id: Id) -> Bool {
  any change in changes { change.id() == id }
}

// Whether a change may come next in a log. An id is added only once, and only a pending purchase
// is changed.
pub spec fn may_follow(log: [Change], change: Change) -> Bool {
  match change {
    :added(row) => not mentions(log, row.id)
    :changed(row) => after_applying(log, row.id, none) is some(held) and held.status is :pending
    :removed(removal) => after_applying(log, removal.id, none) is not none
  }
}

pub spec fn is_lawful(log: [Change]) -> Bool {
  last = log.last() else return true
  is_lawful(log[..log.size - 1]) and may_follow(log[..log.size - 1], last)
}

pub proof fn unmentioned_is_left_alone(changes: [Change], id: Id, held: Entry?) {
  claim mentions(changes, id) or after_applying(changes, id, held) == held

  if not changes.is_empty() {
    unmentioned_is_left_alone(changes[..changes.size - 1], id, held)
  }
}

// Changes to different ids don't get in each other's way.
pub proof fn stays_lawful(log: [Change], news: [Change]) {
  require is_lawful(log), has_one_for_each_id(news)
  require every change in news { may_follow(log, change) }
  claim is_lawful(log + news)

  if news.last() is some(last) {
    earlier = news[..news.size - 1]
    stays_lawful(log, earlier)
    applying_in_two_parts(log, earlier, last.id(), none)
    unmentioned_is_left_alone(earlier, last.id(), after_applying(log, last.id(), none))
  }
}

// From any point in a lawful log, a removed id stays removed, and a final entry stays as it is
// until it's removed.
pub proof fn settled_stays_settled(log: [Change], position: Size, id: Id) {
  require is_lawful(log), position <= log.size
  claim match after_applying(log[..position], id, none) {
    none => not mentions(log[..position], id) or after_applying(log, id, none) is none
    some(seen) => seen.status is :pending or (after_applying(log, id, none) else seen) == seen
  }

  unmentioned_is_left_alone(log[..position], id, none)
  if position < log.size { settled_stays_settled(log[..log.size - 1], position, id) }
}

// Returns the statement that a log builds from nothing, or none if the log isn't lawful.
pub fn replay_if_lawful(log: [Change]) -> Statement? {
  claim (result is not none) == is_lawful(log)
  claim if result is some(statement) {
    every id: Id { statement.get(id) == after_applying(log, id, none) }
  }

  var statement = Statement(), retired = Set<Id>()
  for at, change in log {
    invariant is_lawful(log[..at])
    invariant every id: Id { statement.get(id) == after_applying(log[..at], id, none) }
    invariant every id: Id {
      mentions(log[..at], id) == (statement.has(id) or retired.has(id))
    }

    proof lawful_from_the_start(log, at + 1)
    match change {
      :added(row) => if retired.has(row.id) or statement.put(row.id, row.entry) is not none {
        return none
      }
      :changed(row) => if (try statement.put(row.id, row.entry)).status is :posted { return none }
      :removed(removal) => {
        _ = try statement.swap_remove(removal.id)
        retired.add(removal.id)
      }
    }
  }

  statement
}

proof fn lawful_from_the_start(log: [Change], size: Size) {
  require size <= log.size
  claim if is_lawful(log) { is_lawful(log[..size]) }

  if size < log.size { lawful_from_the_start(log[..log.size - 1], size) }
}

pub spec fn has_one_for_each_id(changes: [Change]) -> Bool {
  every later in 0..changes.size {
    every earlier in 0..later { changes[earlier].id() != changes[later].id() }
  }
}

// Returns the statement that these changes build from nothing.
pub fn replay(changes: [Change]) -> Statement {
  claim every id: Id { result.get(id) == after_applying(changes, id, none) }

  var statement = Statement()
  for change in changes {
    match change {
      :added(row) | :changed(row) => statement[row.id] = row.entry
      :removed(removal) => _ = statement.swap_remove(removal.id)
    }
  }

  statement
}

// Returns the purchases that were removed while they were pending, as they were last listed.
pub fn dropped_purchases(log: [Change]) -> List<Entry> {
  claim every entry: Entry { result.has(entry) == was_dropped(log, entry) }

  var statement = Statement(), dropped = List<Entry>()
  for at, change in log {
    invariant every id: Id { statement.get(id) == after_applying(log[..at], id, none) }
    invariant every entry: Entry { dropped.has(entry) == was_dropped(log[..at], entry) }

    match change {
      :added(row) | :changed(row) => statement[row.id] = row.entry
      :removed(removal) => if statement.swap_remove(removal.id) is some(held) {
        if held.status is :pending { dropped.push(held) }
      }
    }
  }

  dropped
}

spec fn was_dropped(log: [Change], entry: Entry) -> Bool {
  entry.status is :pending and any at, change in log {
    change is :removed(removal) and after_applying(log[..at], removal.id, none) == entry
  }
}

// Returns the changes that turn `before` into `after`. Removals come first, so that an app never
// counts a purchase twice partway through.
pub fn between(before: Statement, after: Statement) -> List<Change> {
  claim every id: Id { after_applying(result, id, before.get(id)) == after.get(id) }
  claim every change in result { is_news(change, before) }
  claim every change in result { before.has(change.id()) or after.has(change.id()) }
  claim every change in result {
    if change is :changed(row) { after.get(row.id) == row.entry }
  }

  claim has_one_for_each_id(result)

  var changes = List<Change>()
  for gone, _ in before {
    invariant every id: Id {
      after_applying(changes, id, before.get(id))
        == if _rest.has(id) or after.has(id) { before.get(id) } else { none }
    }

    invariant every change in changes { not _rest.has(change.id()) and not after.has(change.id()) }

    if not after.has(gone) { changes.push(:removed(Removal { id: gone })) }
  }

  for listed, entry in after {
    // Each id is up to date, except those that this loop has yet to reach.
    invariant every id: Id {
      after_applying(changes, id, before.get(id))
        == if _rest.has(id) { before.get(id) } else { after.get(id) }
    }

    invariant every change in changes { not _rest.has(change.id()) }

    match before.get(listed) {
      none => changes.push(:added(Row { id: listed, entry }))
      some(held) => if held != entry { changes.push(:changed(Row { id: listed, entry })) }
    }
  }

  changes
}
