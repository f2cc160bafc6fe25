import ./samples { pending, posted }

// Numbers the entries from 1. Each comes with the number of the download that added it.
fn links_among(entries: [(Entry, Size)], holds: [Int] = []) -> List<(Int, Int)> {
  items = List.filled_by(entries.size, at => {
    Item { id: at + 1, entry: entries[at].0, added_by: entries[at].1 }
  })

  sides = Sides {
    pending: items.filter(item => item.entry.status is :pending),
    final: items.filter(item => item.entry.status is :posted),
  }

  propose(sides, holds).map(link => (link.pending, link.final)).sorted()
}

// Here the final entries all came after the pending ones, and 100 is a hold.
fn links_in(entries: [Entry]) -> List<(Int, Int)> {
  links_among(entries.map(entry => (entry, if entry.status is :pending { 0 } else { 1 })), [100])
}

fn is_linked(purchase: Entry, final: Entry) -> Bool { links_in([purchase, final]) == [(1, 2)] }

test "names, dates and amounts have the same limits as for keeping an id" {
  (on, is_in_time) = each((3, false), (4, true), (5, true), (15, true), (16, false))
  (amount, is_close) =
    each((1402, false), (1403, true), (2603, true), (2604, false), (-2003, false))
  (name, is_same) = each(("Luigi's Trattoria", true), ("Lulu's", false))
  sign = each(1, -1)
  expect is_linked(pending(5, sign * 2003, "TST* LUIGIS"), posted(on, sign * amount, name))
    == (is_in_time and is_close and is_same)
}

test "the largest amounts don't overflow" {
  (low, high) = (Int.min_value(), Int.max_value())
  expect is_linked(pending(5, low, "Diner"), posted(5, low + 1, "Diner"))
  expect is_linked(pending(5, high, "Diner"), posted(5, high - 1, "Diner"))
  expect not is_linked(pending(5, low, "Diner"), posted(5, high, "Diner"))
}

test "a hold of just that amount fits any positive final amount" {
  (amount, fits) = each((1, true), (4510, true), (Int.max_value(), true), (0, false), (-100, false))
  expect is_linked(pending(5, 100, "FUEL"), posted(6, amount, "Fuel")) == fits
  expect not is_linked(pending(5, each(101, -100), "FUEL"), posted(6, 4510, "Fuel"))
}

test "each round goes before the later ones" {
  finals = [(5, 100), (5, 120), (5, 4510), (6, 100), (6, 120), (6, 4510)].map(
    ((on, amount)) => posted(on, amount, "Fuel")
  )
  expect links_in([pending(5, 100, "FUEL")] + finals[each(0..6)..]) == [(1, 2)]
}

test "what a round links is no rival in later rounds, but still is in its own" {
  (monday, tuesday) = (pending(5, 290, "MTA"), pending(6, 290, "MTA"))
  expect links_in([monday, tuesday, posted(6, 290, "MTA"), posted(7, 290, "MTA")])
    == [(1, 4), (2, 3)]
  expect links_in([monday, tuesday, posted(7, 290, "MTA"), posted(16, 290, "MTA")]) == []
}

test "only holds are rivals in a round for holds" {
  entries = [pending(5, 100, "FUEL"), pending(5, 4000, "FUEL"), pending(5, 4100, "FUEL")]
  expect links_in(entries + [posted(6, 4510, "Fuel")]) == [(1, 4)]
}

test "a final entry that's no newer than the purchase is neither linked nor a rival" {
  (purchase, final) = (pending(5, 450, "CAFE"), posted(5, 450, "Cafe"))
  expect links_among([(purchase, 0), (final, 0)]) == []
  expect links_among([(final, 0), (purchase, 1), (posted(5, 450, "Cafe Roma"), 2)]) == [(2, 3)]
}

test "identical entries are paired in order of id, if there are as many and each pair fits" {
  (fare, final) = (pending(5, 290, "MTA"), posted(6, 290, "MTA"))
  expect links_among([(fare, 0), (final, 1), (fare, 2), (final, 3)]) == [(1, 2), (3, 4)]
  expect links_among([(fare, 0), (final, 1), (final, 1), (fare, 2)]) == []
  expect links_among([(final, 0), (fare, 1), (final, 2)]) == []
  expect links_in([fare, fare, final]) == []
}

test "identical entries are a rival if any of them fits" {
  (fare, final, other) = (pending(5, 290, "MTA"), posted(6, 290, "MTA"), posted(7, 290, "MTA"))
  expect links_among([(final, 0), (fare, 1), (final, 2), (other, 2)]) == []
  expect links_among([(fare, 0), (pending(4, 290, "MTA"), 0), (final, 1), (fare, 2)]) == []
}
