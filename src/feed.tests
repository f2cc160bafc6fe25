import random
import time
import ./changes { Removal, Row }
import ./samples { day, download, pending, posted }

fn Feed.see(edit self, listed: [Entry]) {
  @record(download(1, 31, listed), day(31).start_of_day(), is_full: true)
}

fn Feed.since(self, cursor: Str) -> List<Change>? { @changes_since(try @position_of(cursor)) }

test "an app that saw the pending purchase gets a change, and a new app just the final entry" {
  var feed = Feed("visa")
  feed.see([pending(5, 2000, "DINER"), pending(5, 100, "FUEL")])
  cursor = feed.cursor()
  final = posted(7, 2400, "Diner on Main")
  feed.see([final])

  expect feed.since(cursor) == [:removed(Removal { id: 2 }), :changed(Row { id: 1, entry: final })]
  expect feed.since(start) == [:added(Row { id: 1, entry: final })]
  expect feed.since(feed.cursor()) == []
}

test "the same download again changes nothing" {
  var feed = Feed("visa")
  listed = List.filled(2, posted(5, 450, "Cafe"))
  feed.see(listed)
  cursor = feed.cursor()
  feed.see(listed)
  expect feed.cursor() == cursor and feed.history.log.size == 2
}

test "a removed entry's id is never used again" {
  var feed = Feed("visa")
  feed.see([posted(5, 450, "Cafe")])
  feed.see([])
  feed.see([posted(5, 450, "Cafe")])
  expect feed.statement.keys() == [2]
}

test "a cursor from another card, another history or nowhere is refused" {
  var feed = Feed("visa"), other_card = Feed("amex"), other_history = Feed("visa")
  feed.see([posted(5, 450, "Cafe")])
  other_card.see([posted(5, 450, "Cafe")])
  other_history.see([posted(5, 900, "Books")])
  for cursor in [other_card.cursor(), other_history.cursor(), "", "1", "-1", "00", "2-a"] {
    expect feed.position_of(cursor) is none
  }
}

test "a cursor from another history is refused, even if both have just had the same change" {
  var feed = Feed("visa"), other = Feed("visa")
  (cafe, books, fuel) = (posted(5, 450, "Cafe"), posted(5, 900, "Books"), posted(6, 4510, "Fuel"))
  feed.see([cafe])
  feed.see([cafe, fuel])
  other.see([books])
  other.see([books, fuel])
  expect feed.position_of(other.cursor()) is none
}

test "a history that contradicts itself isn't restored" {
  var feed = Feed("visa")
  feed.see([posted(5, 450, "Cafe")])
  expect Feed.restore(History { ..feed.history, next_id: 1 }) is none
  expect Feed.restore(History { ..feed.history, checksums: Map() }) is none
}

test "a history isn't restored if it would give a removed entry's id to another" {
  var feed = Feed("visa")
  feed.see([posted(5, 450, "Cafe")])
  feed.see([])
  expect Feed.restore(feed.history) is not none
  expect Feed.restore(History { ..feed.history, next_id: 1 }) is none
}

fn restores(take log: List<Change>) -> Bool {
  checksums: Map<Size, Text> = Map.of_pairs([(log.size, "00")])
  Feed.restore(History { card: "visa", log, next_id: 2, checksums }) is not none
}

test "a log isn't restored if it uses an id again, or changes a final entry" {
  (hold, final) =
    (Row { id: 1, entry: pending(5, 450, "CAFE") }, Row { id: 1, entry: posted(5, 450, "Cafe") })
  removed = Change.removed(Removal { id: 1 })
  expect restores([:added(hold), :changed(final), removed])

  expect not restores([:added(final), removed, :added(hold)])
  expect not restores([:added(final), :added(hold)])
  expect not restores([:added(final), :changed(hold)])
  expect not restores([:added(hold), removed, :changed(final)])
  expect not restores([removed])
}

type Small = Int where 0 <= it <= 2
data Sketch { on: Small, tip: Small, is_pending: Bool }

fn Sketch.entry(self) -> Entry {
  (on, amount) = (1 + @on * 6, 1000 + @tip * 200)
  if @is_pending { pending(on, amount, "DINER") } else { posted(on, amount, "Diner") }
}

// The app here is as strict as one could be, and uses none of the feed's code.
test "an app that asks only now and then always ends up with the latest download" (
  rounds: List<(List<Sketch>, Bool)>,
) {
  var feed = Feed("visa"), cursor: Text = start, held = Map<Id, Entry>()
  for (sketches, app_asks) in rounds {
    listed = sketches.map(sketch => sketch.entry())
    feed.see(listed)
    feed = Feed.restore(json.decode_saved<History>(json.encode(feed.history)))
      else panic("a saved feed can be restored")
    if not app_asks { continue }

    for change in feed.since(cursor) else panic("the feed gave out this cursor") {
      match change {
        :added(row) => expect not held.has(row.id)
        :changed(row) => expect held[row.id].status is :pending and held[row.id] != row.entry
        :removed(removal) => expect held.swap_remove(removal.id) is not none
      }

      if change is :added(row) | :changed(row) { held[row.id] = row.entry }
    }

    cursor = feed.cursor()
    expect held.values().map(e => json.encode(e)).sorted()
      == listed.map(e => json.encode(e)).sorted()
  }
}

// ## Purchases that earlier downloads removed

// The more, the better a purchase fits a final entry. Here a merchant is known by its first word.
fn score(purchase: Entry, final: Entry) -> Int {
  days = time.days_between(purchase.date, final.date)
  difference = (final.amount - purchase.amount).abs()
  fits = purchase.merchant.words().first() == final.merchant.words().first()
    and -1 <= days <= 10
    and difference * 10 <= purchase.amount.abs() * 3
  if not fits { return 0 }
  1 + (if days == 0 { 2 } else { 0 }) + (if difference == 0 { 1 } else { 0 })
}

// Records a download, and returns each entry that it changed or removed, with what that became.
fn Feed.outcomes(edit self, listed: [Entry], holds: [Int]) -> List<(Entry, Entry?)> {
  before = copy @statement
  @record(download(1, 31, listed), day(31).start_of_day(), true, holds)
  before
    .map((id, entry) => (entry, @statement.get(id).map(now => copy now)))
    .filter(((entry, now)) => now != entry)
}

fn random_lunch(edit rng: random.Rng) -> Entry {
  on = [5, 5, 6, 6, 4, 7, 15, 16][rng.below(8)]
  amount = [1000, 1000, 1100, 1300, 1301, -1000][rng.below(6)]
  name = ["Deli", "Deli", "Deli Oakland", "Books"][rng.below(4)]
  if rng.below(3) > 0 { pending(on, amount, name) } else { posted(on, amount, name) }
}

// A feed with the same entries and no past shows which ids would pass otherwise.
test "an id passes unless a purchase that was removed earlier fits its final entry better" (
  seed: u64,
) {
  set_time_limit(120s)
  var rng = random.new(seed)
  for _ in 0..20 {
    var feed = Feed("visa"), listed = List<Entry>(), removed = List<Entry>()
    for _ in 0..10 {
      var forgetful = Feed("visa")
      forgetful.see(listed)
      listed.retain(entry => rng.below(if entry.status is :pending { 2 } else { 20 }) > 0)
      for _ in 0..rng.below(3) {
        listed.grow_by([1, 1, 1, 2][rng.below(4)], random_lunch(edit rng))
      }

      var expected = forgetful.outcomes(listed, [])
      for edit outcome in expected {
        if outcome is (purchase, some(final))
            and final.status is :posted
            and removed.any(rival => score(rival, final) > score(purchase, final)) {
          outcome.1 = none
        }
      }

      seen = feed.outcomes(listed, if rng.below(2) == 0 { [] } else { [1000] })
      expect seen.size == expected.size
        and seen.all(one => seen.count(o => o == one) == expected.count(o => o == one))
      for (entry, now) in seen {
        if entry.status is :pending and now is none { removed.push(entry) }
      }
    }
  }
}

// ## Links

fn made(pending_id: Id, final_id: Id, at: Size) -> Made {
  Made { link: Link { pending: pending_id, final: final_id }, at }
}

// Id 1 is removed and linked to id 2. Id 3 is still pending, and id 4 was removed with no link.
fn feed_with_a_link() -> Feed {
  var feed = Feed("visa")
  (final, books) = (posted(6, 450, "Cafe"), pending(6, 900, "BOOKS"))
  feed.see([pending(5, 450, "CAFE")])
  feed.see([])
  feed.see([final, books, pending(6, 100, "FUEL")])
  feed.see([final, books])
  feed
}

test "a link is dated by the download that made it, and stays when its final entry goes" {
  var feed = feed_with_a_link()
  expect feed.history.links == [made(1, 2, 5)]

  feed.see([])
  feed.see([posted(6, 450, "Cafe")])
  expect feed.history.links == [made(1, 2, 5)]
}

test "a history from before links gets them from its next download that changes something" {
  earlier = feed_with_a_link()
  var feed = Feed.restore(History { ..earlier.history, links: [] }) else panic("it needs no links")
  feed.see(earlier.statement.values())
  expect feed.history.links.is_empty()

  feed.see(earlier.statement.values() + [posted(9, 9900, "Gym")])
  expect feed.history.links == [made(1, 2, 7)]
}

test "a history isn't restored if its links contradict it or each other" {
  history = feed_with_a_link().history
  expect Feed.restore(History { ..history, links: [made(4, 2, 6)] }) is not none

  wrong = each(made(1, 2, 7), made(1, 1, 5), made(1, 3, 5), made(3, 2, 5), made(1, 5, 5))
  expect Feed.restore(History { ..history, links: [wrong] }) is none
  expect Feed.restore(History { ..history, links: [made(1, 2, 5), made(4, 2, 6)] }) is none
}
