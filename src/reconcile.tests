import ./samples { download, pending, posted }

// Numbers the entries from 1, and updates them with a download of days 10 to 31.
fn after(before: [Entry], listed: [Entry]) -> Statement {
  var statement = Statement()
  for at, entry in before { statement[at + 1] = entry }
  var next_id = before.size + 1
  updated(statement, download(10, 31, listed), [], edit next_id)
}

test "entries keep their ids when the bank lists them in another order" {
  (cafe, books) = (posted(11, 450, "Cafe"), pending(12, 900, "Books"))
  expect after([cafe, books], [books, cafe]) == Map.of_pairs([(1, cafe), (2, books)])
}

test "identical purchases are counted, and the oldest id is the last to go" {
  cafe = posted(11, 450, "Cafe")
  expect after([cafe], [cafe, cafe]) == Map.of_pairs([(1, cafe), (2, cafe)])
  expect after([cafe, cafe, cafe], [cafe]) == Map.of_pairs([(1, cafe)])
}

test "an empty download removes the entries of its own days, and no others" {
  (early, late) = (posted(9, 450, "Cafe"), posted(32, 450, "Cafe"))
  expect after([early, posted(10, 450, "Cafe"), posted(31, 450, "Cafe"), late], [])
    == Map.of_pairs([(1, early), (4, late)])
}

test "a final entry that's corrected is a removal and an addition" {
  corrected = posted(11, 460, "Cafe")
  expect after([posted(11, 450, "Cafe")], [corrected]) == Map.of_pairs([(2, corrected)])
}
