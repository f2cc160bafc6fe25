// Puts the bank's pages together into a download, and refuses any that can't be shown to be whole.
//
// The bank's list is live. If an entry arrives or leaves while the pages are being read, the later
// ones shift, and one entry is skipped or seen twice. With no identifiers, a repeat can't be told
// from a second purchase, so the only safe answer is to notice the shift and start again.
import json { Json }
import time
import ./entry { Entry }

// The days from `first` to `last`, including both.
pub data Days { first: time.Date, last: time.Date }

pub fn Days.has(self, date: time.Date) -> Bool { @first <= date <= @last }

// `total` is the number of entries on all of the pages together.
pub data Page { total: Size, entries: List<Entry> }

pub Page is Json

// Everything that the bank listed for some days. Only `assemble` can make one.
pub type Download { pub readonly days: Days, pub readonly entries: List<Entry> }
  claim every entry in @entries { @days.has(entry.date) }

pub table Flaw | message: Str {
  moved        | "the list changed while it was being read"
  miscounted   | "the pages don't add up to the bank's total"
  out_of_range | "the bank listed an entry outside the days that were asked for"
}

fn assemble(days: Days, pages: [Page]) -> Download {
  claim if succeeds {
    result.days == days and result.entries == pages.flat_map(p => p.entries)
  }

  claim if succeeds {
    every page in pages { page.total == result.entries.size }
  }

  entries = pages.flat_map(page => page.entries)
  if pages.any(page => page.total != entries.size) { fail Flaw.miscounted }
  if entries.any(entry => not days.has(entry.date)) { fail Flaw.out_of_range }
  Download { days, entries }
}

// Reads a whole list by calling `read_page` with page numbers, which begin at 1.
pub fn download<E>(days: Days, read_page: fn(Int) -> Page fails E | Flaw) -> Download {
  first = read_page(1)
  total = first.total
  var count = first.entries.size
  var pages: List<Page> = [first]
  while count < total {
    page = read_page(pages.size + 1)
    if page.total != total { fail Flaw.moved }
    if page.entries.is_empty() { fail Flaw.miscounted }
    count += page.entries.size
    pages.push(page)
  }

  whole = assemble(days, pages)

  // The total stays the same when a pending purchase is replaced by its final entry, so it isn't
  // enough. Each page but the last is read again. If they're all the same, they were so at the
  // moment when the last was read.
  for index, page in pages[..pages.size - 1] {
    if read_page(index + 1) != page { fail Flaw.moved }
  }

  whole
}
