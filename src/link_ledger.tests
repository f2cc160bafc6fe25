import json
import random
import time
import ./changes { Change }
import ./entry { Entry }
import ./feed { Feed, History }
import ./samples { day, download, pending, posted }

test "a proposal is dropped if it uses an id again, or doesn't lead from gone to final" {
  statement = Map.of_pairs([(3, pending(5, 450, "CAFE")), (4, posted(5, 450, "Cafe"))])
  var made: List<Made> = [Made { link: Link { pending: 1, final: 5 }, at: 6 }]
  proposed = [(1, 4), (5, 4), (3, 4), (2, 3), (2, 2), (2, 7), (2, 4), (6, 4)].map(
    ((from, to)) => Link { pending: from, final: to }
  )
  extend(edit made, statement, 7, 9, _ => proposed)
  expect made.map(each => (each.link.pending, each.link.final, each.at)) == [(1, 5, 6), (2, 4, 9)]
}

// ## A plain model of NOTES.md's rules for links

// All that's known of one id. Downloads are numbered from 1.
data Life { id: Id, entry: Entry, added_by: Int, was_added_final: Bool, removed_by: Int? = none }

// Each link comes with the download that made it.
type Model { lives: List<Life> = [], links: List<(Link, Int)> = [], downloads: Int = 0 }

// Here a merchant is known by its first word.
fn is_same_merchant(first: Life, second: Life) -> Bool {
  first.entry.merchant.words().first() == second.entry.merchant.words().first()
}

fn fits(purchase: Life, final: Life, round: Int, holds: [Int]) -> Bool {
  days = time.days_between(purchase.entry.date, final.entry.date)
  (before, after) = (purchase.entry.amount, final.entry.amount)
  final.added_by > purchase.added_by
    and is_same_merchant(purchase, final)
    and (if round <= 3 { days == 0 } else { -1 <= days <= 10 })
    and match round {
      1 | 4 => after == before
      2 | 5 => (after - before).abs() * 10 <= before.abs() * 3
      else => holds.has(before) and after > 0
    }
}

fn Model.has_link(self, life: Life) -> Bool {
  @links.any(((link, _)) => link.pending == life.id or link.final == life.id)
}

fn Model.may_be_correction(self, final: Life) -> Bool {
  @lives.any(other => {
    other.entry.status is :posted
      and other.removed_by == final.added_by
      and is_same_merchant(other, final)
  })
}

fn Model.run_round(edit self, round: Int, holds: [Int]) {
  free = @lives.filter(life => not @has_link(life))
  purchases = free.filter(life => life.entry.status is :pending and life.removed_by is not none)
  finals = free.filter(life => {
    life.was_added_final and life.removed_by is none and not @may_be_correction(life)
  })

  var pairs = List<(Entry, Entry)>()
  for purchase in purchases {
    for final in finals {
      if fits(purchase, final, round, holds) { pairs.push_unique((purchase.entry, final.entry)) }
    }
  }

  for (before, after) in pairs {
    if pairs.count(pair => pair.0 == before or pair.1 == after) > 1 { continue }
    left = purchases.filter(life => life.entry == before)
    right = finals.filter(life => life.entry == after)
    if left.size == right.size and every at, life in left { fits(life, right[at], round, holds) } {
      for at, life in left {
        @links.push((Link { pending: life.id, final: right[at].id }, @downloads))
      }
    }
  }
}

fn Model.record(edit self, news: [Change], holds: [Int]) {
  @downloads += 1
  for change in news {
    match change {
      :added(row) => @lives.push(Life {
        id: row.id,
        entry: row.entry,
        added_by: @downloads,
        was_added_final: row.entry.status is :posted,
      })
      :changed(row) => @lives[row.id - 1].entry = row.entry
      :removed(removal) => @lives[removal.id - 1].removed_by = @downloads
    }
  }

  if news.is_empty() { return }
  for round in 1..=6 { @run_round(round, holds) }
}

// What's sent to an app that last asked after this download.
fn Model.sent_after(self, seen: Int) -> List<Link> {
  due = @links.filter(((link, made_by)) => {
    made_by > seen
      and @lives[link.pending - 1].added_by <= seen
      and @lives[link.final - 1].removed_by is none
  })

  due.map(pair => pair.0).sorted_by(link => link.pending)
}

// Some pairs are just inside the limits and some just outside, and many have rivals or twins.
fn random_entry(edit rng: random.Rng) -> Entry {
  on = [5, 5, 5, 5, 4, 6, 15, 16][rng.below(8)]
  amount = [1000, 1000, 1000, 1300, 1301, 100, 100, -1000][rng.below(8)]
  name = ["Diner", "Diner", "Diner", "Diner Oakland", "Books"][rng.below(5)]
  if rng.below(2) == 0 { pending(on, amount, name) } else { posted(on, amount, name) }
}

fn revise_at_random(edit rng: random.Rng, edit listed: List<Entry>) {
  listed.retain(entry => rng.below(if entry.status is :pending { 2 } else { 12 }) > 0)
  for _ in 0..rng.below(4) {
    entry = random_entry(edit rng)
    listed.grow_by([1, 1, 1, 2][rng.below(4)], entry)
  }
}

test "from every cursor, an app is sent just the plain model's links" (seed: u64) {
  set_time_limit(120s)
  var rng = random.new(seed)
  for _ in 0..10 {
    var source = Feed("visa"), model = Model {}, listed = List<Entry>(), positions: List<Size> = [0]
    for _ in 0..10 {
      revise_at_random(edit rng, edit listed)
      holds: List<Int> = if rng.below(4) == 0 { [] } else { [100, 1301] }
      earlier = source.history.log.size
      source.record(download(1, 31, listed), day(31).start_of_day(), true, holds)
      source = Feed.restore(json.decode_saved<History>(json.encode(source.history)))
        else panic("a saved feed can be restored")

      model.record(source.history.log[earlier..], holds)
      positions.push(source.history.log.size)
      for seen, position in positions {
        expect source.links_since(position) == model.sent_after(seen)
      }
    }
  }
}
