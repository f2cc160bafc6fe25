import ./samples { pending, posted }

test "only what differs is reported, with removals first" {
  before = Map.of_pairs([
    (1, posted(1, 450, "Cafe")),
    (2, pending(2, 2000, "Diner")),
    (3, pending(2, 100, "Fuel")),
  ])
  after = Map.of_pairs([
    (1, posted(1, 450, "Cafe")),
    (2, posted(3, 2400, "Diner")),
    (4, posted(3, 900, "Books")),
  ])
  expect between(before, after) == [
    :removed(Removal { id: 3 }),
    :changed(Row { id: 2, entry: posted(3, 2400, "Diner") }),
    :added(Row { id: 4, entry: posted(3, 900, "Books") }),
  ]
}

test "replaying the changes gives the later statement" (before: Statement, after: Statement) {
  expect replay(between(Statement(), before) + between(before, after)) == after
  expect between(after, after).is_empty()
}

test "a change names its type in JSON" {
  expect json.encode(Change.removed(Removal { id: 3 })) == `{"type":"removed","id":3}`
  expect json.encode(Change.added(Row { id: 4, entry: posted(3, 900, "Books") }))
    == `{"type":"added","id":4,"entry":`
      + `{"date":"2027-03-03","amount":900,"merchant":"Books","status":"posted"}}`
}
