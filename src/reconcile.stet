// Brings a statement up to date with a download. id_pairing.stet only proposes which ids to keep,
// so a mistake there can't add, lose or alter an entry.
import ./changes { Id, Statement }
import ./entry { Entry }
import ./id_pairing
import ./pages { Download }

// How many of a statement's entries are equal to this one.
pub spec fn copies(statement: Statement, entry: Entry) -> Int {
  statement.values().count(each => each == entry)
}

// Whether `listed` may take over the id of `seen`. A final entry never turns into another.
fn may_continue(seen: Entry, listed: Entry) -> Bool { seen == listed or seen.status is :pending }

// Returns the statement after the download. New entries get ids from `next_id` on. `dropped` has
// the pending purchases that earlier downloads removed.
pub fn updated(
  before: Statement,
  download: Download,
  dropped: [Entry],
  edit next_id: Id,
) -> Statement {
  proved require every id, _ in before { id < next_id }

  // On the download's days, there's exactly what it lists, as many times as it lists it.
  claim every entry: Entry {
    if download.days.first <= entry.date <= download.days.last {
      copies(result, entry) == download.entries.count(each => each == entry)
    }
  }

  // Other days are left alone.
  claim every id, entry in before { download.days.has(entry.date) or result.get(id) == entry }
  claim every id, entry in result { download.days.has(entry.date) or before.get(id) == entry }

  // An id is either a new one, or stays with its entry, or passes on from a pending purchase.
  claim every id, entry in result {
    if before.get(id) is some(seen) {
      seen == entry or seen.status is :pending
    } else {
      id >= old next_id
    }
  }

  claim next_id >= old next_id and every id, _ in result { id < next_id }

  var seen = copy before, after = copy before
  seen.retain((_, entry) => download.days.has(entry.date))
  after.retain((_, entry) => not download.days.has(entry.date))

  proposed = id_pairing.propose(seen, download.entries, dropped)
  for at, listed in download.entries {
    invariant every entry: Entry {
      if download.days.has(entry.date) {
        copies(after, entry) == download.entries[..at].count(each => each == entry)
      }
    }

    invariant every id, _ in after { id < next_id }

    if proposed[at] is some(id)
        and not after.has(id)
        and before.get(id) is some(earlier)
        and may_continue(earlier, listed) {
      add(edit after, id, listed)
    } else {
      add(edit after, next_id, listed)
      next_id += 1
    }
  }

  after
}

fn add(edit statement: Statement, id: Id, listed: Entry) {
  proved require not statement.has(id)
  claim every entry: Entry {
    copies(statement, entry) == copies(old statement, entry) + if entry == listed { 1 } else { 0 }
  }

  statement[id] = listed
}
