// Works out which final entries replaced the pending purchases that were removed.
import time
import ./entry { Entry }
import ./linkable { Item, Sides }
import ./links { Link }
import ./matching { max_days_early, max_days_late, max_percent_change }
import ./merchant { Block }

// There's a round for each combination. The better evidence comes first.
type Dates = same | allowed
type Amounts = equal | close | hold
type Round { dates: Dates, amounts: Amounts, holds: [Int] }

// `holds` has the amounts that say nothing about the final one.
pub fn propose(sides: Sides, holds: [Int]) -> List<Link> {
  if sides.pending.is_empty() { return [] }
  var pending = groups_of(sides.pending), final = groups_of(sides.final)

  // Each block has its final entries by date and then amount, so those that fit can be looked up.
  final.sort_by(group => (group.entry.date, group.entry.amount))
  var blocks = merchant.matching_blocks(descriptions(pending), descriptions(final))
  for edit block in blocks { block.right.sort() }

  var found = List<Link>()
  for dates in Dates.all {
    for amounts in Amounts.all {
      for (earlier, later) in Round { dates, amounts, holds }.clear_pairs(pending, final, blocks) {
        found.extend(link_one_for_one(edit pending[earlier], edit final[later]))
      }

      for edit block in blocks {
        block.left.retain(at => not pending[at].is_linked)
        block.right.retain(at => not final[at].is_linked)
      }
    }
  }

  found
}

// Identical entries, which count as one candidate. They're in order of id, and so of age.
type Group { entry: Entry, members: List<Item>, is_linked: Bool = false }

fn groups_of(items: [Item]) -> List<Group> {
  items.group_by(item => item.entry).map((entry, members) => Group { entry, members })
}

fn descriptions(groups: [Group]) -> List<Text> { groups.map(group => group.entry.merchant) }

// Returns the positions of the groups that are each other's only candidate in this round.
fn Round.clear_pairs(
  self,
  pending: [Group],
  final: [Group],
  blocks: [Block],
) -> List<(Size, Size)> {
  // Two candidates are enough to leave a purchase in doubt.
  var candidates = List.filled(pending.size, List<Size>())
  @visit_candidates(pending, final, blocks, (earlier, later) => {
    candidates[earlier].push(later)
    candidates[earlier].size < 2
  })

  var pairs = List<(Size, Size)>()
  for earlier, found in candidates {
    if found is [only] { pairs.push((earlier, only)) }
  }

  // Rivals are counted for just these final entries, since a busy merchant's may fit every
  // purchase.
  var rival_counts = Map.of(pairs, pair => (pair.1, 0))
  narrowed =
    blocks.map(block => Block { ..block, right: block.right.filter(at => rival_counts.has(at)) })
  @visit_candidates(pending, final, narrowed, (_, later) => {
    rival_counts[later] += 1
    true
  })

  pairs.filter(pair => rival_counts[pair.1] == 1)
}

// Visits the pairs of groups that fit. If `visit` returns false, it goes on to the next purchase.
fn Round.visit_candidates(
  self,
  pending: [Group],
  final: [Group],
  blocks: [Block],
  visit: fn(Size, Size) -> Bool,
) {
  newest = final.map(group => group.members[group.members.size - 1].added_by)
  for block in blocks {
    for earlier in block.left {
      oldest = pending[earlier].members[0].added_by
      _ = @fitting(pending[earlier].entry, block.right, final)
        .all(part => part.all(later => newest[later] <= oldest or visit(earlier, later)))
    }
  }
}

// Returns the parts of `sorted`, which has positions in `final`, whose dates and amounts fit.
fn Round.fitting(self, purchase: Entry, sorted: [Size], final: [Group]) -> List<[Size]> {
  (least, most) = @amounts_for(purchase.amount) else return []
  (first_day, last_day) = match @dates {
    :same => (0, 0)
    :allowed => (-max_days_early, max_days_late)
  }

  var parts = List<[Size]>()
  for days in first_day..=last_day {
    start = sorted.partition_point(at => place(purchase, final[at].entry) < (days, least))
    end = sorted.partition_point(at => place(purchase, final[at].entry) <= (days, most))
    parts.push(sorted[start..end])
  }

  parts
}

fn place(purchase: Entry, final: Entry) -> (Int, i128) {
  (time.days_between(purchase.date, final.date), i128(final.amount))
}

// The least and the most that a final amount may be, or none if the purchase isn't in this round.
fn Round.amounts_for(self, pending: Int) -> (i128, i128)? {
  amount = i128(pending)
  slack = amount.abs() * max_percent_change / 100
  match @amounts {
    :equal => (amount, amount)
    :close => (amount - slack, amount + slack)
    :hold => if @holds.has(pending) { (1, Int.max_value()) } else { none }
  }
}

// Links all of both groups, or else none.
fn link_one_for_one(edit pending: Group, edit final: Group) -> List<Link> {
  if pending.members.size != final.members.size { return [] }
  var pairs = List<Link>()
  for at, purchase in pending.members {
    if final.members[at].added_by <= purchase.added_by { return [] }
    pairs.push(Link { pending: purchase.id, final: final.members[at].id })
  }

  pending.is_linked = true
  final.is_linked = true
  pairs
}
