// The changes that a feed is made of, and what it means to apply them.
import json { Json }
import ./entry { Entry }

// The name that the feed gives to one of a card's entries.
pub type Id = Int

// What an app holds for one card.
pub type Statement = Map<Id, Entry>

pub type Change = added(Row) | changed(Row) | removed(Removal)
pub data Row { id: Id, entry: Entry }
pub data Removal { id: Id }

pub Change is Json { tag = :member("type") }

pub fn Change.id(self) -> Id {
  match self {
    :added(row) | :changed(row) => row.id
    :removed(removal) => removal.id
  }
}

// What an app holds under `id` once it has applied `changes` in order, if it began with `held`.
pub spec fn after_applying(changes: [Change], id: Id, held: Entry?) -> Entry? {
  last = changes.last() else return held
  match last {
    :added(row) | :changed(row) => if row.id == id { return row.entry }
    :removed(removal) => if removal.id == id { return none }
  }

  after_applying(changes[..changes.size - 1], id, held)
}

pub proof fn applying_in_two_parts(first: [Change], second: [Change], id: Id, held: Entry?) {
  claim after_applying(first + second, id, held)
    == after_applying(second, id, after_applying(first, id, held))

  if not second.is_empty() {
    applying_in_two_parts(first, second[..second.size - 1], id, held)
  }
}

// Whether a change tells an app that holds `before` something new, under the right name.
spec fn is_news(change: Change, before: Statement) -> Bool {
  match change {
    :added(row) => not before.has(row.id)
    :changed(row) => before.get(row.id) is some(held) and held != row.entry
    :removed(removal) => before.has(removal.id)
  }
}

// Returns the statement that these changes build from nothing.
pub fn replay(changes: [Change]) -> Statement {
  claim every id: Id { result.get(id) == after_applying(changes, id, none) }

  var statement = Statement()
  for change in changes {
    match change {
      :added(row) | :changed(row) => statement[row.id] = row.entry
      :removed(removal) => _ = statement.swap_remove(removal.id)
    }
  }

  statement
}

// Returns the changes that turn `before` into `after`. Removals come first, so that an app never
// counts a purchase twice partway through.
pub fn between(before: Statement, after: Statement) -> List<Change> {
  claim every id: Id { after_applying(result, id, before.get(id)) == after.get(id) }
  claim every change in result { is_news(change, before) }

  var changes = List<Change>()
  for gone, _ in before {
    invariant every id: Id {
      after_applying(changes, id, before.get(id))
        == if _rest.has(id) or after.has(id) { before.get(id) } else { none }
    }

    if not after.has(gone) { changes.push(:removed(Removal { id: gone })) }
  }

  for listed, entry in after {
    // Each id is up to date, except those that this loop has yet to reach.
    invariant every id: Id {
      after_applying(changes, id, before.get(id))
        == if _rest.has(id) { before.get(id) } else { after.get(id) }
    }

    match before.get(listed) {
      none => changes.push(:added(Row { id: listed, entry }))
      some(held) => if held != entry { changes.push(:changed(Row { id: listed, entry })) }
    }
  }

  changes
}
