import ./samples { day, pending, posted }

fn march() -> Days { Days { first: day(1), last: day(31) } }

// Cuts a page of two entries out of a list.
fn page_of(listed: [Entry], number: Int) -> Page {
  start = min((number - 1) * 2, listed.size)
  Page { total: listed.size, entries: copy listed[start..].first_items(2) }
}

// Downloads from a bank that lists `before` for some requests, and `after` from then on.
fn download_during(before: [Entry], requests_before: Int, after: [Entry]) -> Download {
  var requests = 0
  download(march(), number => {
    requests += 1
    page_of(if requests <= requests_before { before } else { after }, number)
  })
}

test "identical purchases on both sides of a page break are all kept" {
  listed = List.filled(5, posted(1, 450, "Cafe"))
  expect download(march(), number => page_of(listed, number)).entries == listed
}

test "one page takes one request, and a longer list has all but its last page read twice" {
  (size, expected) = each((0, "1"), (2, "1"), (3, "121"), (6, "12312"))
  var asked = ""
  _ = download(march(), number => {
    asked += "{number}"
    page_of(List.filled(size, posted(1, 450, "Cafe")), number)
  })

  expect asked == expected
}

test "a purchase that posts between two pages is noticed, though the total is the same" {
  before = [pending(1, 2000, "Diner"), posted(2, 450, "Cafe"), posted(3, 900, "Books")]
  after = [posted(2, 450, "Cafe"), posted(3, 900, "Books"), posted(4, 2400, "Diner")]
  expect download_during(before, 1, after) fails Flaw.moved
}

type Kind = Int where 1 <= it <= 3

test "whenever the list changes, a download is the old list or the new one, or is refused" (
  old_kinds: List<Kind>,
  new_kinds: List<Kind>,
) {
  before = old_kinds.map(kind => posted(kind, 450, "Cafe"))
  after = new_kinds.map(kind => posted(kind, 450, "Cafe"))
  for requests_before in 0..=before.size {
    found = download_during(before, requests_before, after) catch flaw {
      expect flaw is :moved and before != after
      continue
    }

    expect found.entries == before or found.entries == after
  }
}

test "a list that ends early, runs over or strays outside its days is refused" {
  cafe = posted(1, 450, "Cafe")
  expect download(march(), number => Page {
    ..page_of([cafe], number),
    total: 2,
  }) fails Flaw.miscounted

  expect download(march(), _ => Page { total: 3, entries: [cafe, cafe] }) fails Flaw.miscounted
  expect download(march(), _ => Page { total: 0, entries: [cafe] }) fails Flaw.miscounted
  expect download(
    march(),
    number => page_of([posted(each(0, 32), 450, "Cafe")], number),
  ) fails Flaw.out_of_range
}
