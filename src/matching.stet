// Works out which entries of a download are ones that were seen before: first those that are
// unchanged, and then pending purchases that have come back in another form.
import time
import ./changes { Id, Statement }
import ./entry { Entry }
import ./merchant

// A final entry may be dated a day early, because the merchant is in another time zone.
pub const max_days_early = 1
pub const max_days_late = 10

// This allows for a tip or an exchange rate.
pub const max_percent_change = 30

// Returns, for each listed entry, the id of the seen one that it continues, or none if it's new.
pub fn propose(seen: Statement, listed: [Entry]) -> List<Id?> {
  claim result.size == listed.size

  // Identical entries are matched one for one, oldest first.
  var unmatched = Map<Entry, Deque<Id>>()
  for id in seen.keys().sorted() { unmatched.get_or_insert(seen[id], Deque()).push_back(id) }

  var ids = List<Id?>(), unexplained = Map<Entry, List<Size>>()
  for at, entry in listed {
    id = if edit unmatched.get(entry) is some(twins) { twins.pop_front() } else { none }
    if id is none { unexplained.get_or_insert(entry, []).push(at) }
    ids.push(id)
  }

  unmatched.retain((_, twins) => not twins.is_empty())
  var gone = unmatched.map((entry, twins) => Group(entry, twins.map(id => id)))
  withdrawn = gone.filter(group => group.entry.status is :posted).map(group => group.name)
  gone.retain(group => group.entry.status is :pending)
  var arrived = unexplained.map((entry, positions) => Group(entry, positions.map(at => Int(at))))

  // Equal amounts are the better evidence, so they're settled first, and then aren't rivals.
  for max_percent in [0, max_percent_change] {
    for (id, at) in take_clear_links(edit gone, edit arrived, withdrawn, max_percent) {
      ids[at] = id
    }
  }

  ids
}

// Entries that are identical. Its members are their ids, or their positions in the download.
type Group { entry: Entry, name: merchant.Name, members: List<Int> }

fn Group.new(entry: Entry, take members: List<Int>) -> Group {
  Group { entry, name: merchant.Name(entry.merchant), members }
}

// Links each group that has just one candidate, if it's also that candidate's only one, and both
// have as many members. Anything else is doubtful, and so is a candidate that may be a correction
// of a final entry. `withdrawn` has the merchants of those that went. Returns the pairs of members,
// and removes them.
fn take_clear_links(
  edit gone: List<Group>,
  edit arrived: List<Group>,
  withdrawn: [merchant.Name],
  max_percent: Percent,
) -> List<(Id, Int)> {
  var only_candidate = List<Size?>(), rival_counts = List.filled(arrived.size, 0)
  for earlier in gone {
    var candidates = List<Size>()
    for at, later in arrived {
      if could_become(earlier.entry, later.entry, max_percent)
          and earlier.name.matches(later.name) {
        candidates.push(at)
        rival_counts[at] += 1
      }
    }

    only_candidate.push(if candidates is [only] { only } else { none })
  }

  var links = List<(Id, Int)>()
  for index, edit earlier in gone {
    at = only_candidate[index] else continue
    edit later = arrived[at]
    if rival_counts[at] > 1 or earlier.members.size != later.members.size { continue }

    // A correction may change the date and the amount to anything.
    if withdrawn.any(name => name.matches(later.name)) { continue }
    for member, id in earlier.members { links.push((id, later.members[member])) }
    earlier.members.clear()
    later.members.clear()
  }

  gone.retain(group => not group.members.is_empty())
  arrived.retain(group => not group.members.is_empty())
  links
}

type Percent = Int where 0 <= it < 100

// Whether the dates and the amounts allow `later` to be the same purchase as `pending`.
fn could_become(pending: Entry, later: Entry, max_percent: Percent) -> Bool {
  // A refund is never taken for the purchase that it refunds.
  claim if result { (pending.amount > 0) == (later.amount > 0) }

  days = time.days_between(pending.date, later.date)
  is_in_time = match later.status {
    :posted => -max_days_early <= days <= max_days_late
    :pending => days == 0  // One that's pending on another day is another purchase.
  }

  difference = i128(later.amount) - i128(pending.amount)
  is_in_time and difference.abs() * 100 <= i128(pending.amount).abs() * max_percent
}
