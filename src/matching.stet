// Works out which entries of a download are ones that were seen before.
import ./changes { Id, Statement }
import ./entry { Entry }

// Returns, for each listed entry, the id of the seen one that it continues, or none if it's new.
pub fn propose(seen: Statement, listed: [Entry]) -> List<Id?> {
  claim result.size == listed.size

  // Identical entries are matched one for one, oldest first.
  var unmatched = Map<Entry, Deque<Id>>()
  for id in seen.keys().sorted() { unmatched.get_or_insert(seen[id], Deque()).push_back(id) }

  var ids = List<Id?>()
  for entry in listed {
    ids.push(if edit unmatched.get(entry) is some(twins) { twins.pop_front() } else { none })
  }

  ids
}
