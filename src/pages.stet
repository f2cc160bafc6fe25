// Puts the bank's pages together into a download, and refuses any that can't be shown to be whole.
//
// The bank's list is live. If an entry arrives or leaves while the pages are being read, the later
// ones shift, and one entry is skipped or seen twice. With no identifiers, a repeat can't be told
// from a second purchase, so the only safe answer is to notice the shift and start again.
import json { Json }
import time
import ./entry { Entry }

// The days from `first` to `last`, including both.
pub data Days { first: time.Date, last: time.Date }

pub fn Days.has(self, date: time.Date) -> Bool { @first <= date <= @last }

// `total` is the number of entries on all of the pages together.
pub data Page { total: Size, entries: List<Entry> }

pub Page is Json

// Everything that the bank listed for some days. Only `assemble` can make one.
pub type Download {
  pub readonly days: Days,
  pub readonly entries: List<Entry>,
  pub readonly pages: ProofOnly<List<Page>>,
}
  // It has all of its pages' entries in order, and as many as each page says that there are.
  claim not @pages.is_empty() and @entries == @pages.flat_map(page => page.entries)
  claim every page in @pages { page.total == @entries.size }
  claim every entry in @entries { @days.has(entry.date) }

pub table Flaw | message: Str {
  moved        | "the list changed while it was being read"
  miscounted   | "the pages don't add up to the bank's total"
  out_of_range | "the bank listed an entry outside the days that were asked for"
}

fn assemble(days: Days, pages: [Page]) -> Download {
  proved require not pages.is_empty()
  claim if succeeds {
    result.days == days
      and result.pages == pages
      and result.entries == pages.flat_map(p => p.entries)
  }

  claim if succeeds {
    every page in pages { page.total == result.entries.size }
  }

  entries = pages.flat_map(page => page.entries)
  if pages.any(page => page.total != entries.size) { fail Flaw.miscounted }
  if entries.any(entry => not days.has(entry.date)) { fail Flaw.out_of_range }
  Download { days, entries, pages: proof_only(pages) }
}

// Reads a whole list by calling `read_page` with page numbers, which begin at 1.
pub fn download<E>(days: Days, read_page: fn(Int) -> Page fails E | Flaw) -> Download {
  claim if succeeds { result.days == days and read never failed }

  // Each page of the download was read, and no reading of it was different.
  claim if succeeds {
    every at, kept in result.pages {
      any read(number, _) returned page { number == at + 1 and page == kept }
    }
  }

  claim if succeeds {
    every read(number, _) returned page { result.pages.get(number - 1) == page }
  }

  // Once the last page has been read, each of the others is read again.
  claim if succeeds {
    after read(last, _) returned _ {
      last < result.pages.size or every earlier in 1..last { read(number: earlier) called }
    }
  }

  first = read(1, read_page)
  total = first.total
  var count = first.entries.size
  var pages: List<Page> = [first]
  while count < total {
    page = read(pages.size + 1, read_page)
    if page.total != total { fail Flaw.moved }
    if page.entries.is_empty() { fail Flaw.miscounted }
    count += page.entries.size
    pages.push(page)
  }

  whole = assemble(days, pages)

  // The total stays the same when a pending purchase is replaced by its final entry, so it isn't
  // enough. Each page but the last is read again. If they're all the same, they were so at the
  // moment when the last was read.
  for index, page in pages[..pages.size - 1] {
    invariant after read(last, _) returned _ {
      last < pages.size or every earlier in 1..=index { read(number: earlier) called }
    }

    if read(index + 1, read_page) != page { fail Flaw.moved }
  }

  whole
}

// A claim can't name a callback's calls, so they all go through here.
fn read<E>(number: Int, read_page: fn(Int) -> Page fails E | Flaw) -> Page { read_page(number) }
