// Proposes links: works out which final entries replaced the pending purchases that were removed.
import ./entry { Entry }
import ./fitting { Amounts, Dates, Round, Search }
import ./link_candidates { Item, Sides }
import ./link_ledger { Link }

// `holds` has the amounts that say nothing about the final one.
pub fn propose(sides: Sides, holds: [Int]) -> List<Link> {
  if sides.pending.is_empty() { return [] }
  (pending, final) = (twins_among(sides.pending), twins_among(sides.final))
  var search = Search(pending.map(twins => twins.entry), final.map(twins => twins.entry))
  oldest = pending.map(twins => twins.items[0].added_by)
  newest = final.map(twins => twins.items[twins.items.size - 1].added_by)

  var found = List<Link>()
  for dates in Dates.all {
    for amounts in Amounts.all {
      pairs = search
        .clear_pairs(
          Round { dates, amounts, holds },
          (earlier, later) => oldest[earlier] < newest[later],
        )
        .filter(((earlier, later)) => fit_one_for_one(pending[earlier], final[later]))
      search.remove(pairs)
      for (earlier, later) in pairs {
        for at, purchase in pending[earlier].items {
          found.push(Link { pending: purchase.id, final: final[later].items[at].id })
        }
      }
    }
  }

  found
}

// Identical entries, which count as one candidate. They're in order of id, and so of age.
type Twins { entry: Entry, items: List<Item> }

fn twins_among(items: [Item]) -> List<Twins> {
  items.group_by(item => item.entry).map((entry, alike) => Twins { entry, items: alike })
}

// All the twins on both sides are linked, or else none.
fn fit_one_for_one(pending: Twins, final: Twins) -> Bool {
  pending.items.size == final.items.size
    and every at, purchase in pending.items { purchase.added_by < final.items[at].added_by }
}
