// Proposes links: works out which final entries replaced the pending purchases that were removed.
import ./entry { Entry }
import ./fitting { Amounts, Dates, Round, Search }
import ./link_candidates { Item, Sides }
import ./link_ledger { Link }

// `holds` has the amounts that say nothing about the final one.
pub fn propose(sides: Sides, holds: [Int]) -> List<Link> {
  if sides.pending.is_empty() { return [] }
  (pending, final) = (groups_of(sides.pending), groups_of(sides.final))
  var search = Search(pending.map(group => group.entry), final.map(group => group.entry))
  oldest = pending.map(group => group.members[0].added_by)
  newest = final.map(group => group.members[group.members.size - 1].added_by)

  var found = List<Link>()
  for dates in Dates.all {
    for amounts in Amounts.all {
      pairs = search
        .clear_pairs(
          Round { dates, amounts, holds },
          (earlier, later) => oldest[earlier] < newest[later],
        )
        .filter(((earlier, later)) => fit_one_for_one(pending[earlier], final[later]))
      search.remove(pairs)
      for (earlier, later) in pairs {
        for at, purchase in pending[earlier].members {
          found.push(Link { pending: purchase.id, final: final[later].members[at].id })
        }
      }
    }
  }

  found
}

// Identical entries, which count as one candidate. They're in order of id, and so of age.
type Group { entry: Entry, members: List<Item> }

fn groups_of(items: [Item]) -> List<Group> {
  items.group_by(item => item.entry).map((entry, members) => Group { entry, members })
}

// All of both groups are linked, or else none.
fn fit_one_for_one(pending: Group, final: Group) -> Bool {
  pending.members.size == final.members.size
    and every at, purchase in pending.members { purchase.added_by < final.members[at].added_by }
}
