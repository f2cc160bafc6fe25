import ./samples { pending, posted }

// Numbers the seen entries from 1. In the result, 0 stands for a new entry.
fn links(seen: [Entry], listed: [Entry]) -> List<Int> {
  var statement = Statement()
  for at, entry in seen { statement[at + 1] = entry }
  propose(statement, listed).map(id => id else 0)
}

test "a pending purchase is recognized with a tip, a later date and a longer name" {
  expect links([pending(5, 2000, "TST* LUIGIS")], [posted(7, 2400, "Luigi's Trattoria")]) == [1]
}

test "the amount may move by 30% either way, and no more" {
  (amount, id) = each((1399, 0), (1400, 1), (2600, 1), (2601, 0), (-2000, 0))
  expect links([pending(5, 2000, "Diner")], [posted(5, amount, "Diner")]) == [id]
  expect links([pending(5, -2000, "Diner")], [posted(5, -amount, "Diner")]) == [id]
}

test "the largest amounts don't overflow" {
  (low, high) = (Int.min_value(), Int.max_value())
  expect links([pending(5, low, "Diner")], [posted(5, high, "Diner"), posted(5, low + 1, "Diner")])
    == [0, 1]
}

test "the final entry may be from one day earlier to ten days later" {
  (on, id) = each((3, 0), (4, 1), (15, 1), (16, 0))
  expect links([pending(5, 2000, "Diner")], [posted(on, 2000, "Diner")]) == [id]
}

test "a purchase that's still pending may change its amount, but not its date" {
  expect links([pending(5, 2000, "Diner")], [pending(5, 2400, "Diner")]) == [1]
  expect links([pending(5, 2000, "Diner")], [pending(6, 2000, "Diner")]) == [0]
}

test "another merchant's entry is never linked, and nor is a final one" {
  expect links([pending(5, 2000, "Diner")], [posted(5, 2000, "Books")]) == [0]
  expect links([posted(5, 2000, "Diner")], [posted(6, 2000, "Diner")]) == [0]
}

test "a purchase that's still listed as pending isn't linked to anything else" {
  diner = pending(5, 2000, "Diner")
  expect links([diner], [posted(6, 2000, "Diner"), diner]) == [0, 1]
}

test "two candidates leave a link in doubt, on either side" {
  expect links([pending(5, 2000, "Diner")], [posted(6, 2200, "Diner"), posted(6, 2400, "Diner")])
    == [0, 0]
  expect links([pending(5, 450, "Cafe"), pending(6, 450, "Cafe")], [posted(7, 450, "Cafe")]) == [0]
}

test "an equal amount settles one purchase, which leaves the other clear" {
  seen = [pending(5, 2000, "Diner"), pending(5, 2200, "Diner")]
  expect links(seen, [posted(6, 2500, "Diner"), posted(6, 2000, "Diner")]) == [2, 1]
}

test "a purchase with two equal candidates doesn't settle for a worse one" {
  listed = [posted(6, 2000, "Diner"), posted(7, 2000, "Diner"), posted(6, 2400, "Diner")]
  expect links([pending(5, 2000, "Diner")], listed) == [0, 0, 0]
}

test "identical purchases are linked one for one, together or in turn" {
  (before, after) = (pending(5, 450, "Cafe"), posted(6, 450, "Cafe"))
  expect links([before, before], [after, after]) == [1, 2]
  expect links([before, before], [after, before]) == [2, 1]
  expect links([before, before], [after]) == [0]
  expect links([before], [after, after]) == [0, 0]
}

type Small = Int where 0 <= it <= 2
data Sketch { on: Small, tip: Small, is_pending: Bool }

fn Sketch.entry(self) -> Entry {
  Entry {
    ..posted(@on * 6, 1000 + @tip * 200, "Diner"),
    status: if @is_pending { :pending } else { :posted },
  }
}

test "no id is given twice, and the bank's order doesn't matter" (
  earlier: List<Sketch>,
  later: List<Sketch>,
) {
  seen = earlier.map(sketch => sketch.entry())
  listed = later.map(sketch => sketch.entry())
  forward = links(seen, listed)
  expect forward.all(id => id == 0 or forward.count(other => other == id) == 1)

  backward = links(seen, listed.reversed()).reversed()
  for at, id in forward {
    expect any other, entry in listed { entry == listed[at] and backward[other] == id }
  }
}
