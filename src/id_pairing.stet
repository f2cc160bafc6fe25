// Proposes which entries of a download keep the ids of ones that were seen before: first those that
// are unchanged, and then pending purchases that have come back in another form. A purchase that
// keeps its id is never removed, so it needs no link.
import ./changes { Id, Statement }
import ./entry { Entry, descriptions }
import ./fitting { Amounts, Fit, Round, Search, fit }
import ./merchant

// Identical entries that are no longer listed, oldest first.
type Gone { entry: Entry, ids: List<Id> }

// Identical entries that are new, and where they are in the download.
type Arrived { entry: Entry, positions: List<Size> }

// Returns, for each listed entry, the id of the seen one that it continues, or none if it's new.
// `dropped` has the pending purchases that earlier downloads removed.
pub fn propose(seen: Statement, listed: [Entry], dropped: [Entry]) -> List<Id?> {
  claim result.size == listed.size

  // Identical entries are matched one for one, oldest first.
  var unmatched = Map<Entry, Deque<Id>>()
  for id in seen.keys().sorted() { unmatched.get_or_insert(seen[id], Deque()).push_back(id) }

  var ids = List<Id?>(), unexplained = Map<Entry, List<Size>>()
  for at, entry in listed {
    id = if edit unmatched.get(entry) is some(twins) { twins.pop_front() } else { none }
    if id is none { unexplained.get_or_insert(entry, []).push(at) }
    ids.push(id)
  }

  unmatched.retain((_, twins) => not twins.is_empty())
  var gone = unmatched.map((entry, twins) => Gone { entry, ids: twins.map(id => id) })
  withdrawn = gone.filter(twins => twins.entry.status is :posted).map(twins => twins.entry)
  gone.retain(twins => twins.entry.status is :pending)
  arrived = unexplained.map((entry, positions) => Arrived { entry, positions })

  // A pair is blocked only once all are made, so that it can't make or break another.
  pairs = pairs_beyond_doubt(gone, arrived, withdrawn)
  rival_fits = Search(dropped, pairs.map(pair => arrived[pair.1].entry)).best_fits()
  for at, (earlier, later) in pairs {
    if is_outdone(gone[earlier].entry, arrived[later].entry, rival_fits[at]) { continue }
    for twin, id in gone[earlier].ids { ids[arrived[later].positions[twin]] = id }
  }

  ids
}

// Whether an entry is more likely the final one of a purchase that was dropped. `rival` is the best
// fit that any of those has.
fn is_outdone(purchase: Entry, later: Entry, rival: Fit?) -> Bool {
  later.status is :posted and rival is some(best) and best > fit(purchase, later)
}

// Pairs the purchases and the new entries that are each other's only candidate, if as many arrived
// as went. Anything else is doubtful, and so is a candidate that may be a correction of a final
// entry. `withdrawn` has the final entries that went.
fn pairs_beyond_doubt(gone: [Gone], arrived: [Arrived], withdrawn: [Entry]) -> List<(Size, Size)> {
  if gone.is_empty() { return [] }
  entries = arrived.map(twins => twins.entry)

  // A correction may change the date and the amount to anything.
  blocks = merchant.matching_blocks(descriptions(withdrawn), descriptions(entries))
  corrections = Set.of(blocks.flat_map(block => block.right))

  // Equal amounts are the better evidence, so they're settled first, and then aren't rivals.
  var search = Search(gone.map(twins => twins.entry), entries)
  var found = List<(Size, Size)>()
  for amounts in [Amounts.equal, :close] {
    var pairs = search.clear_pairs(Round { dates: :allowed, amounts }, (_, _) => true)
    pairs.retain(((earlier, later)) => {
      gone[earlier].ids.size == arrived[later].positions.size and not corrections.has(later)
    })

    search.remove(pairs)
    found.extend(pairs)
  }

  found
}
