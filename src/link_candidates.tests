import ./changes { Removal, Row }
import ./samples { pending, posted }

fn added(id: Id, entry: Entry) -> Change { :added(Row { id, entry }) }
fn changed(id: Id, entry: Entry) -> Change { :changed(Row { id, entry }) }
fn removed(id: Id) -> Change { :removed(Removal { id }) }

fn sides_of(downloads: [List<Change>], linked: [Id] = []) -> Sides {
  sides(downloads.map(download => download[..]), Set.of(linked))
}

fn Sides.ids(self) -> (List<Id>, List<Id>) {
  (@pending.map(item => item.id), @final.map(item => item.id))
}

test "a removed purchase is as it was last listed, and counts from the download that added it" {
  (tipped, final) = (pending(5, 2400, "DINER"), posted(6, 2400, "Diner"))
  found = sides_of([
    [added(1, pending(5, 2000, "DINER")), added(2, pending(5, 900, "BOOKS"))],
    [changed(1, tipped)],
    [removed(1)],
    [added(3, final)],
  ])
  expect found.pending == [Item { id: 1, entry: tipped, added_by: 0 }]
  expect found.final == [Item { id: 3, entry: final, added_by: 3 }]
}

test "a purchase that kept its id is on neither side, and nor is a final entry that went" {
  final = posted(6, 2400, "Diner")
  downloads: List<List<Change>> = [
    [added(1, pending(5, 2000, "DINER"))],
    [changed(1, final), added(2, final)],
  ]
  expect sides_of(downloads).ids() == ([], [2])
  expect sides_of(downloads + [[removed(1), removed(2)]]).ids() == ([], [])
}

test "what has a link is left out, and the rest are in order of id" {
  (hold, final) = (pending(5, 450, "CAFE"), posted(6, 450, "Cafe"))
  found = sides_of(
    [
      [added(1, hold), added(2, hold), added(3, hold)],
      [removed(3), added(4, final), added(5, final), added(6, final)],
      [removed(2), removed(1)],
    ],
    linked: [2, 5],
  )
  expect found.ids() == ([1, 3], [4, 6])
}

test "a final entry is left out for good if one at its merchant went as it was added" {
  (earlier, later) = (posted(1, 700, "DINER"), posted(6, 2400, "Diner Oakland"))
  beginning: List<List<Change>> = if each(false, true) {
    [[added(1, earlier)], [added(2, later)]]
  } else {
    [[added(1, pending(1, 700, "DINER"))], [changed(1, earlier), added(2, later)]]
  }

  correction: List<Change> = [removed(1), added(3, later), added(4, posted(6, 900, "Books"))]
  expect sides_of(beginning + [correction, [added(5, later)]]).ids() == ([], [2, 4, 5])
}
