import random
import time
import ./samples { pending, posted }

// Numbers the seen entries from 1, and returns the id that each listed one keeps, or 0 if it's new.
fn kept_ids(seen: [Entry], listed: [Entry], dropped: [Entry] = []) -> List<Int> {
  var statement = Statement()
  for at, entry in seen { statement[at + 1] = entry }
  propose(statement, listed, dropped).map(id => id else 0)
}

test "a pending purchase is recognized with a tip, a later date and a longer name" {
  expect kept_ids([pending(5, 2000, "TST* LUIGIS")], [posted(7, 2400, "Luigi's Trattoria")]) == [1]
}

test "the amount may move by 30% either way, and no more" {
  (amount, id) = each((1399, 0), (1400, 1), (2600, 1), (2601, 0), (-2000, 0))
  expect kept_ids([pending(5, 2000, "Diner")], [posted(5, amount, "Diner")]) == [id]
  expect kept_ids([pending(5, -2000, "Diner")], [posted(5, -amount, "Diner")]) == [id]
}

test "the largest amounts don't overflow" {
  (low, high) = (Int.min_value(), Int.max_value())
  expect kept_ids(
    [pending(5, low, "Diner")],
    [posted(5, high, "Diner"), posted(5, low + 1, "Diner")],
  ) == [0, 1]
}

test "the final entry may be from one day earlier to ten days later" {
  (on, id) = each((3, 0), (4, 1), (15, 1), (16, 0))
  expect kept_ids([pending(5, 2000, "Diner")], [posted(on, 2000, "Diner")]) == [id]
}

test "a purchase that's still pending may change its amount, but not its date" {
  expect kept_ids([pending(5, 2000, "Diner")], [pending(5, 2400, "Diner")]) == [1]
  expect kept_ids([pending(5, 2000, "Diner")], [pending(6, 2000, "Diner")]) == [0]
}

test "an id never passes to another merchant's entry, or from a final one" {
  expect kept_ids([pending(5, 2000, "Diner")], [posted(5, 2000, "Books")]) == [0]
  expect kept_ids([posted(5, 2000, "Diner")], [posted(6, 2000, "Diner")]) == [0]
}

test "a final entry that's corrected doesn't take the id of a hold that was dropped" {
  seen = [posted(5, 2000, "DINER"), pending(5, 2500, "DINER")]
  expect kept_ids(seen, [posted(5, 2000, "Diner Oakland")]) == [0]
}

test "a correction is noticed however much the amount changes" {
  seen = [posted(6, each(1301, 91_000), "Diner"), pending(5, 1000, "Diner")]
  expect kept_ids(seen, [posted(7, 910, "Diner")]) == [0]
}

test "a correction is noticed however far the date seems to move" {
  seen = [pending(16, 1000, "Diner"), posted(15, 1000, "Diner"), posted(16, 1000, "Diner")]
  expect kept_ids(seen, [posted(16, 1000, "Diner"), posted(26, 700, "Diner")]) == [3, 0]
}

test "a final entry that's unchanged, or that went at another merchant, raises no doubt" {
  lunch = posted(5, 2000, "Diner")
  seen = [lunch, pending(5, 2100, "DINER"), posted(5, 2400, "Books")]
  expect kept_ids(seen, [lunch, posted(6, 2400, "Diner")]) == [1, 2]
}

test "a purchase that's still listed as pending gives its id to nothing else" {
  diner = pending(5, 2000, "Diner")
  expect kept_ids([diner], [posted(6, 2000, "Diner"), diner]) == [0, 1]
}

test "two candidates leave an id in doubt, on either side" {
  expect kept_ids([pending(5, 2000, "Diner")], [posted(6, 2200, "Diner"), posted(6, 2400, "Diner")])
    == [0, 0]
  expect kept_ids([pending(5, 450, "Cafe"), pending(6, 450, "Cafe")], [posted(7, 450, "Cafe")])
    == [0]
}

test "an equal amount settles one purchase, which leaves the other clear" {
  seen = [pending(5, 2000, "Diner"), pending(5, 2200, "Diner")]
  expect kept_ids(seen, [posted(6, 2500, "Diner"), posted(6, 2000, "Diner")]) == [2, 1]
}

test "a purchase with two equal candidates doesn't settle for a worse one" {
  listed = [posted(6, 2000, "Diner"), posted(7, 2000, "Diner"), posted(6, 2400, "Diner")]
  expect kept_ids([pending(5, 2000, "Diner")], listed) == [0, 0, 0]
}

test "identical purchases keep their ids one for one, together or in turn" {
  (before, after) = (pending(5, 450, "Cafe"), posted(6, 450, "Cafe"))
  expect kept_ids([before, before], [after, after]) == [1, 2]
  expect kept_ids([before, before], [after, before]) == [2, 1]
  expect kept_ids([before, before], [after]) == [0]
  expect kept_ids([before], [after, after]) == [0, 0]
}

test "a dropped purchase blocks a pair if it has the date, or else the amount, and the other hasn't" {
  // These go from the worst fit to the best.
  purchases =
    [(4, 1100), (4, 1000), (5, 1100), (5, 1000)].map(((on, amount)) => pending(on, amount, "DELI"))
  (own, rival) = (each(0..4), each(0..4))
  expect kept_ids([purchases[own]], [posted(5, 1000, "Deli")], [purchases[rival]])
    == [if rival > own { 0 } else { 1 }]
}

test "a dropped purchase blocks nothing if it doesn't fit, or the entry is still pending" {
  rival = each(pending(5, 1000, "Books"), pending(5, 769, "Deli"), pending(7, 1000, "Deli"))
  expect kept_ids([pending(4, 1100, "Deli")], [posted(5, 1000, "Deli")], [rival]) == [1]
  expect kept_ids(
    [pending(5, 1100, "Deli")],
    [pending(5, 1000, "Deli")],
    [pending(5, 1000, "Deli")],
  ) == [1]
}

test "a blocked pair is no rival for another" {
  seen = [pending(4, 1000, "Deli"), pending(4, 1100, "Deli")]
  listed = [posted(5, 1000, "Deli"), posted(6, 1200, "Deli")]
  expect kept_ids(seen, listed, [pending(5, 1000, "Deli")]) == [0, 2]
}

type Small = Int where 0 <= it <= 2
data Sketch { on: Small, tip: Small, is_pending: Bool }

fn Sketch.entry(self) -> Entry {
  Entry {
    ..posted(@on * 6, 1000 + @tip * 200, "Diner"),
    status: if @is_pending { :pending } else { :posted },
  }
}

test "no id is given twice, and the bank's order doesn't matter" (
  earlier: List<Sketch>,
  later: List<Sketch>,
) {
  seen = earlier.map(sketch => sketch.entry())
  listed = later.map(sketch => sketch.entry())
  forward = kept_ids(seen, listed)
  expect forward.all(id => id == 0 or forward.count(other => other == id) == 1)

  backward = kept_ids(seen, listed.reversed()).reversed()
  for at, id in forward {
    expect any other, entry in listed { entry == listed[at] and backward[other] == id }
  }
}

// ## A plain model of NOTES.md's rules for keeping an id

// Whether two entries could be one purchase. Here merchants are the same or plainly different.
fn is_candidate(earlier: Entry, later: Entry, is_exact: Bool) -> Bool {
  days = time.days_between(earlier.date, later.date)
  difference = (later.amount - earlier.amount).abs()
  earlier.status is :pending
    and earlier.merchant == later.merchant
    and (if later.status is :pending { days == 0 } else { -1 <= days <= 10 })
    and (if is_exact { difference == 0 } else { difference * 10 <= earlier.amount.abs() * 3 })
}

// Works an entry at a time, and gives its answer as `kept_ids` does.
fn model_kept_ids(seen: [Entry], listed: [Entry]) -> List<Int> {
  var ids = List.filled(listed.size, 0)
  for at, entry in listed {
    for index, earlier in seen {
      if ids[at] == 0 and earlier == entry and not ids.has(index + 1) { ids[at] = index + 1 }
    }
  }

  for is_exact in [true, false] {
    gone = List.filled_by(seen.size, index => index).filter(index => not ids.has(index + 1))
    arrived = List.filled_by(listed.size, at => at).filter(at => ids[at] == 0)
    for at in arrived {
      sources = gone.filter(index => is_candidate(seen[index], listed[at], is_exact))
      source = sources.first() else continue
      targets = arrived.filter(other => is_candidate(seen[source], listed[other], is_exact))
      may_be_correction = gone.map(index => seen[index]).any(entry => {
        entry.status is :posted and entry.merchant == listed[at].merchant
      })

      if sources.all(index => seen[index] == seen[source])
          and targets.all(other => listed[other] == listed[at])
          and sources.size == targets.size
          and not may_be_correction {
        ids[at] = sources[targets.count(other => other < at)] + 1
      }
    }
  }

  ids
}

// The days and the amounts are chosen so that some pairs are just inside the limits, and some just
// outside. Most entries are at one merchant, so that they have rivals.
fn random_entry(edit rng: random.Rng, percent_pending: Int) -> Entry {
  on = [5, 5, 5, 4, 6, 15, 16][rng.below(7)]
  amount = [1000, 1000, 1000, 1300, 1301, -1000][rng.below(6)]
  name = if rng.below(5) == 0 { "Books" } else { "Diner" }
  if rng.below(100) < percent_pending {
    pending(on, amount, name)
  } else {
    posted(on, amount, name)
  }
}

test "the kept ids are just those of the plain model" (seed: u64) {
  var rng = random.new(seed)
  for _ in 0..50 {
    seen = List.filled_by(rng.below(6), _ => random_entry(edit rng, 85))
    listed = List.filled_by(rng.below(6), _ => random_entry(edit rng, 25))
    expect kept_ids(seen, listed) == model_kept_ids(seen, listed)
  }
}

// ## What really happened

fn corrected(edit rng: random.Rng, entry: Entry) -> Entry {
  Entry {
    ..entry,
    date: entry.date.plus_days([0, 0, -3, 1, 10][rng.below(5)]) else panic("it's near 2027"),
    amount: entry.amount * [100, 100, 70, 120][rng.below(4)] / 100,
    merchant: entry.merchant + ["", " Oakland"][rng.below(2)],
  }
}

test "while the bank only drops holds and corrects final entries, no id passes on" (seed: u64) {
  var rng = random.new(seed)
  for _ in 0..50 {
    seen = List.filled_by(rng.below(6), _ => random_entry(edit rng, 50))
    var listed = List<Entry>()
    for entry in seen {
      if rng.below(3) == 0 {
        listed.push(entry)
      } else if entry.status is :posted {
        listed.push(corrected(edit rng, entry))
      }
    }

    for at, id in kept_ids(seen, listed) { expect id == 0 or seen[id - 1] == listed[at] }
  }
}
