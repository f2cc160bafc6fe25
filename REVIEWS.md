# Reviews
The four bugs below have since been fixed. So have two of the points for the owner: one card that keeps every card stale, and names that are all filler.

## 2027-01-09, second review, of c05096f
One new bug was found, and a new way into the first review's bug 1. The code hasn't changed, so both of that review's bugs are still open. This ran the built program against a stand-in bank, apart from the changes of the clock, which were simulated. Days count from today.

### Bugs
**1. A pending purchase takes the final entry of an earlier one that the bank had dropped.** With a daily purchase, this repeats, and every note or receipt ends up on the wrong day's.
- Input: `--fresh-for 0s`, and four downloads, all at "DELI". The first lists a pending 1000, dated day −3 (id 1). The second lists just a pending 1200, dated day −2 (id 2). The third lists just a posted 1000, dated day −3. The fourth also lists a posted 1200, dated day −2.
- Right: id 2 doesn't become the posted 1000, which has just the date and amount of id 1. SPEC.md and rule 4 leave doubtful pairs separate. NOTES.md says that a final entry which comes in a later download is an addition with a new id. The links would then be 1→3 and 2→4.
- Seen: the third answer changes id 2 to the posted 1000. The fourth adds the posted 1200 as id 3, with the link 1→3. So the two purchases are swapped for good, and both answers are `current`. The entries and their sum are right.
- Ten daily lunches of 980 to 1220, each missing from one download before it posted with its own date and amount, were all matched wrongly. Nine became the previous day's lunch, and the first was linked to the last.
- README.md's limits don't have this case, as nothing is listed both ways. But the ticket on links said that ids stay as they were, so the owner may need to agree to a change.

**2. One download with a slow clock makes real purchases disappear.** This is the first review's bug 1, on a card that's in regular use.
- Input: default options, and a bank that keeps 90 days. The card was downloaded 10 days ago, and has a posted 8000 dated day −96 and a posted 450 dated day −91. An app asks while the clock is a year slow, and again once it's right.
- Right: both entries stay, since they've only aged out of the bank's list.
- Seen: the second request asks the bank from day −379, and its answer is `current` and removes both. README.md warns only of a clock that was fast.

### For the owner to decide
Each follows a rule that's written down, or needs a bank that misbehaves, but could hurt a user.
- **A purchase that was first seen both ways can get a wrong link.** A first download listed a 450 at "CAFE" as both pending and posted, dated day −5. The pending one went, and was later linked to another coffee there, a posted 520 dated day 0. Should its own final entry be a rival, though it can't be linked?
- **Some different merchants match once filler and digits are dropped.** A pending purchase at "APPLE STORE #R123" became one at "APPLE VALLEY DINER". So did "FOREVER 21" and "FOREVER YOGA", "CARD FACTORY" and "FACTORY OUTLET", and "WEST 4TH DELI" and "WEST 57TH DELI". README.md warns only of a name that begins another.
- **One odd entry stops a card's feed.** A status of "declined", a null merchant or a name in Latin-1 makes the card `stale`, and later purchases don't come. Downloads begin before the last complete one, so waiting doesn't help until the bank drops that entry.
- **A bank that repeats a page isn't noticed.** One that ignored `page` gave a `current` answer with two of four purchases doubled, and the others missing. And a 200 with `{"total":0,"entries":[],"error":"backend down"}` removed the card's entry.
- **A pause that's given as a date goes by the worker's clock.** A bank whose clock was 60 s behind asked for 30 s, and got the next request after 1 s. README.md doesn't list this way for a request to come too soon.
- **A restart is costly with a long `--per`.** With `--requests 3 --per 20s` used up, a restart 18 s later waited 20 s more. With a daily allowance, that would be another day.

### Tried, and found right
- Disk faults: 552 runs with an I/O error, a full disk or a kill injected at a file call, in a download of two pages. After a restart, each gave the same changes, link and cursor, and left no stray file.
- The clock: jumps of up to 400 days either way between downloads, with a bank that keeps everything, and of two days during a pause.
- TLS: a good certificate, an untrusted one, one for another host, and pages with no length that broke off.
- Connections that were reset when they were used again, a page that came a byte a second, one of 17 MiB, and odd bodies other than those above.
- `--downloads 1000` with 1,024 open files, and 53,000 entries listed both ways (3 s). 20,000 cards took 125 s with `--per 24h`, and 53 s with `1s`.
- Accents and other scripts in names, three signals, a full or closed output, CRLF, the worker piped into another, and README.md's example.

Not tried: real power cuts, and network disks.

### What's called proved
The tests caught each of these slips, made in a copy. The first three left every claim proved. The last leaves them true, though the prover gave up on one.
- A pause clears the count of requests.
- Every request is read as if it had no cursor.
- An answer has its links in reverse order.
- A page's second reading comes from memory, and not from the bank.

## 2027-01-09, of 1fefa66
Two bugs were found, and neither is in `--wait-out`. All of this ran the built program against a stand-in bank, over real HTTP. Days count from today.

### Bugs
**1. A bank that keeps just `--history-days` makes real purchases disappear.** README.md asks no more of the bank than that, but the worker asks it for older days.
- Input: default options, and a bank that keeps 90 days. A card was last downloaded 80 days ago, and has a posted 8000 at "Hotel", dated day −92 (id 1), and a posted 450 at "Cafe", dated day −85. An app asks with its cursor. (To stand in for the 80 days, I downloaded once with `--history-days 170`, and put back `as_of` and `full_as_of` in the card's file.)
- Right: `current`, with no changes. The hotel was paid for, and has only aged out of the bank's list.
- Seen: the bank is asked from day −94, and the answer is `current` with `{"type":"removed","id":1}`. The bank never lists the hotel again, so it's gone for good. If the bank refuses such days with a 400, the card is `stale` at every try, even after a restart.
- With no file edited: a new card lists a pending purchase dated day −85, with `--fresh-for 0s`. The first download is from day −90, and the later ones from day −99, which that bank refuses each time.
- NOTES.md does let a download go back further, and README.md warns of days that are silently left out. But they give no length of history that's enough, so the owner may need to settle this one.

**2. A large card whose pending purchases post in one download takes minutes, and stops the whole worker.**
- Input: the first download lists 53,000 pending 2000s at `SQ *CITY {shop(n).upper()}`, dated day −3. The next lists 53,000 posted 2400s at `City {shop(n)} Oakland`, dated day −1. That's `many_merchants` in test/large.py, without the empty download between them.
- Right: a few seconds, as README.md says of a card with 53,000 entries, and other cards are served meanwhile.
- Seen: the first download takes 1.2 s and the second 284 s, though its answer is right. With 10,000 it takes 9 s, and with 20,000 it takes 40 s. With 53,000 at one fuel brand, and amounts from 3000 to 7000, it takes 61 s. Just 3,000 pending ones take 20 s, if 50,000 other new entries come with their final ones.
- Nothing else is answered in that time. With 20,000 entries and `--wait-out 0s`, a fresh card, an invalid line and a card that the bank had just refused for an hour each waited over 30 s. The fresh card was `stale` by then.

### For the owner to decide
Each follows a rule or a limit that's written down, but could hurt a user.
- **One card can keep every card stale.** With `--wait-out 0s`, the bank always answered card X with a 503 and Retry-After 2, and an app asked for X and then a healthy card after each pause. In five rounds, the healthy card never reached the bank. Should a card that's refused again and again be held back?
- **A card with several pages may never finish.** With `--wait-out 0s`, a card of three pages, and a bank that refused every fifth request for 1 s, six tries used 30 requests and were all `stale`. Without the option, it took 6 requests and was `current`. So `--requests` has to be within what the bank really allows.
- **A wait can be well over `--wait-out`.** Should any of these be cut short?
  - With `10s`, a reply came 6 s into a pause of 15 s. Its download needed more pages, and waited for the rest, so the app sat through the whole pause.
  - With `2s`, and a bank that always asked for 2 s, the last of 20 cards was answered after 144 s.
  - With `0s`, a 429 whose body stalled was answered after 30 s. So was a request that came during a pause, for a card whose reply was hanging.
- **Some purchases never keep their ids or get links.** A pending 500 at "PAYPAL" or "The Store" came back posted, with the same name, date and amount. It was a removal and an addition, with no link, since those names are all filler. README.md doesn't list this limit.

### Tried, and found right
- Pauses: 429 and 503 with twelve forms of Retry-After, at and around `--wait-out`, and across a kill.
- 24 random runs of 900 requests, with pauses, 500s, broken connections, moving lists and a kill. Answers came once and in order, and paused ones promptly. Apps only ever held a list that the bank had had, and the bank got no request too soon.
- 4,800 random downloads, whose links matched a model that I wrote from NOTES.md.
- Odd request lines (bad UTF-8, 20 MB, deep nesting, odd cursors), extreme amounts and options, odd merchant names, and a BANK_URL with a path.
- Card files that were cut short, replaced or deleted during a run, a damaged requests.json, and a second worker through a symbolic link.

Not tried: power cuts, disk faults, changes of the clock, and TLS.

### What's called proved
These five slips, made together in a copy, left every claim proved. The tests caught each one.
- `Worker.refresh` turns every `stale` outcome into `current`.
- A download is dated ten days before the clock.
- `main` swaps `--fresh-for` and `--full-every`.
- A 503 never causes a pause.
- A card that has waited for its place among `--downloads` isn't checked again for a long pause.
