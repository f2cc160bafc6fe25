// Finds the entries that could be the same purchase as a pending one, by name, date and amount. It
// never tries every pair, since a busy card would hold up all the others.
import time
import ./entry { Entry, descriptions }
import ./merchant { Block }

// A final entry may be dated a day early, because the merchant is in another time zone.
const max_days_early = 1
const max_days_late = 10

// This allows for a tip or an exchange rate.
const max_percent_change = 30

// The better evidence comes first.
pub type Dates = same | allowed
pub type Amounts = equal | close | hold

// What it takes for a pair to fit. `holds` has the amounts that say nothing about the final one.
pub data Round { dates: Dates, amounts: Amounts, holds: [Int] = [] }

// Pending purchases, and the entries that they may have become. Both are known by their positions.
pub type Search { purchases: List<Entry>, entries: List<Entry>, blocks: List<Block> }

pub fn Search.new(take purchases: List<Entry>, take entries: List<Entry>) -> Search {
  var blocks = merchant.matching_blocks(descriptions(purchases), descriptions(entries))

  // In these orders a pair's place only rises, along either side. So what fits can be looked up.
  for edit block in blocks {
    block.left.sort_by(at => order(purchases[at]))
    block.left.reverse()
    block.right.sort_by(at => order(entries[at]))
  }

  Search { purchases, entries, blocks }
}

fn order(entry: Entry) -> (Bool, time.Date, Int) {
  (entry.status is :pending, entry.date, entry.amount)
}

// Returns each purchase and entry that are each other's only candidate. A candidate has to fit, and
// `may_pair` has to allow it.
pub fn Search.clear_pairs(
  self,
  round: Round,
  may_pair: fn(Size, Size) -> Bool,
) -> List<(Size, Size)> {
  var pairs = List<(Size, Size)>()
  for earlier, found in @entries_for_purchases(round, may_pair) {
    if found is [only] { pairs.push((earlier, only)) }
  }

  chosen = Set.of(pairs.map(pair => pair.1))
  rivals = @purchases_for_entries(later => chosen.has(later), round, may_pair)
  pairs.filter(pair => rivals[pair.1].size == 1)
}

// These pairs are no rivals in later rounds.
pub fn Search.remove(edit self, pairs: [(Size, Size)]) {
  (purchases, entries) = (Set.of(pairs.map(pair => pair.0)), Set.of(pairs.map(pair => pair.1)))
  for edit block in @blocks {
    block.left.retain(at => not purchases.has(at))
    block.right.retain(at => not entries.has(at))
  }
}

// How well a purchase fits an entry. The greater is the better, and the date counts first.
pub data Fit { has_same_date: Bool, has_same_amount: Bool }

pub Fit is Ordered

pub fn fit(purchase: Entry, entry: Entry) -> Fit {
  Fit {
    has_same_date: purchase.date == entry.date,
    has_same_amount: purchase.amount == entry.amount,
  }
}

// Returns, for each entry, the best fit of any purchase that could keep its id as that entry.
pub fn Search.best_fits(self) -> List<Fit?> {
  var best = List.filled<Fit?>(@entries.size, none)
  for dates in Dates.all {
    for amounts in [Amounts.equal, :close] {
      // The rounds go from the best fit to the worst, so the first that finds any decides.
      found = @purchases_for_entries(
        later => best[later] is none,
        Round { dates, amounts },
        (_, _) => true,
      )
      for later, purchases in found {
        if purchases.first() is some(earlier) {
          best[later] = fit(@purchases[earlier], @entries[later])
        }
      }
    }
  }

  best
}

// Returns up to two candidates for each purchase, which are enough to leave it in doubt.
fn Search.entries_for_purchases(
  self,
  round: Round,
  may_pair: fn(Size, Size) -> Bool,
) -> List<List<Size>> {
  var found = List.filled(@purchases.size, List<Size>())
  for block in @blocks {
    for earlier in block.left {
      if not round.includes(@purchases[earlier]) { continue }
      runs = round.runs(block.right, later => round.place(@purchases[earlier], @entries[later]))
      fill_to_two(edit found[earlier], runs, later => may_pair(earlier, later))
    }
  }

  found
}

// The same for each entry that's wanted.
fn Search.purchases_for_entries(
  self,
  is_wanted: fn(Size) -> Bool,
  round: Round,
  may_pair: fn(Size, Size) -> Bool,
) -> List<List<Size>> {
  var found = List.filled(@entries.size, List<Size>())
  for block in @blocks {
    included = block.left.filter(earlier => round.includes(@purchases[earlier]))
    for later in block.right {
      if not is_wanted(later) { continue }
      runs = round.runs(included, earlier => round.place(@purchases[earlier], @entries[later]))
      fill_to_two(edit found[later], runs, earlier => may_pair(earlier, later))
    }
  }

  found
}

fn fill_to_two(edit found: List<Size>, runs: [[Size]], is_allowed: fn(Size) -> Bool) {
  for run in runs {
    for at in run {
      if found.size == 2 { return }
      if is_allowed(at) { found.push(at) }
    }
  }
}

fn Round.includes(self, purchase: Entry) -> Bool {
  @amounts is not :hold or @holds.has(purchase.amount)
}

// Where an entry stands, as seen from a purchase. Places are ordered by these fields in turn.
data Place {
  is_pending: Bool,
  days_later: Int,
  amount_side: Int,  // It's 0 if the amount fits, -1 if it's too low, and 1 if it's too high.
}

Place is Ordered

fn Round.place(self, purchase: Entry, entry: Entry) -> Place {
  Place {
    is_pending: entry.status is :pending,
    days_later: time.days_between(purchase.date, entry.date),
    amount_side: @amounts.side(purchase.amount, entry.amount),
  }
}

// Returns the parts of `sorted` that fit.
fn Round.runs(self, sorted: [Size], place: fn(Size) -> Place) -> List<[Size]> {
  (first_day, last_day) = match @dates {
    :same => (0, 0)
    :allowed => (-max_days_early, max_days_late)
  }

  // An entry that's pending on another day is another purchase.
  still_pending = Place { is_pending: true, days_later: 0, amount_side: 0 }
  var runs: List<[Size]> = [run_at(still_pending, sorted, place)]
  for days_later in first_day..=last_day {
    runs.push(run_at(Place { is_pending: false, days_later, amount_side: 0 }, sorted, place))
  }

  runs
}

fn run_at(wanted: Place, sorted: [Size], place: fn(Size) -> Place) -> [Size] {
  start = sorted.partition_point(at => place(at) < wanted)
  sorted[start..sorted.partition_point(at => place(at) <= wanted)]
}

// Returns -1 if `later` is too low for a purchase of `pending`, 1 if it's too high, and else 0.
fn Amounts.side(self, pending: Int, later: Int) -> Int {
  // A refund is never taken for the purchase that it refunds.
  claim if result == 0 and self is not :hold { (pending > 0) == (later > 0) }

  difference = i128(later) - i128(pending)
  fits = match self {
    :equal => difference == 0
    :close => difference.abs() * 100 <= i128(pending).abs() * max_percent_change
    :hold => return if later > 0 { 0 } else { -1 }
  }

  if fits { 0 } else if difference < 0 { -1 } else { 1 }
}

// The lookups rely on this: a side never falls as the purchase gets smaller, or the entry larger.
pub proof fn sides_are_in_order(amounts: Amounts, first: (Int, Int), second: (Int, Int)) {
  require second.0 <= first.0, second.1 >= first.1
  claim amounts.side(first.0, first.1) <= amounts.side(second.0, second.1)
}
