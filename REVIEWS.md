# Reviews

## 2027-01-09, of 1fefa66
Two bugs were found, and neither is in `--wait-out`. All of this ran the built program against a stand-in bank, over real HTTP. Days count from today.

### Bugs
**1. A bank that keeps just `--history-days` makes real purchases disappear.** README.md asks no more of the bank than that, but the worker asks it for older days.
- Input: default options, and a bank that keeps 90 days. A card was last downloaded 80 days ago, and has a posted 8000 at "Hotel", dated day −92 (id 1), and a posted 450 at "Cafe", dated day −85. An app asks with its cursor. (To stand in for the 80 days, I downloaded once with `--history-days 170`, and put back `as_of` and `full_as_of` in the card's file.)
- Right: `current`, with no changes. The hotel was paid for, and has only aged out of the bank's list.
- Seen: the bank is asked from day −94, and the answer is `current` with `{"type":"removed","id":1}`. The bank never lists the hotel again, so it's gone for good. If the bank refuses such days with a 400, the card is `stale` at every try, even after a restart.
- With no file edited: a new card lists a pending purchase dated day −85, with `--fresh-for 0s`. The first download is from day −90, and the later ones from day −99, which that bank refuses each time.
- NOTES.md does let a download go back further, and README.md warns of days that are silently left out. But they give no length of history that's enough, so the owner may need to settle this one.

**2. A large card whose pending purchases post in one download takes minutes, and stops the whole worker.**
- Input: the first download lists 53,000 pending 2000s at `SQ *CITY {shop(n).upper()}`, dated day −3. The next lists 53,000 posted 2400s at `City {shop(n)} Oakland`, dated day −1. That's `many_merchants` in test/large.py, without the empty download between them.
- Right: a few seconds, as README.md says of a card with 53,000 entries, and other cards are served meanwhile.
- Seen: the first download takes 1.2 s and the second 284 s, though its answer is right. With 10,000 it takes 9 s, and with 20,000 it takes 40 s. With 53,000 at one fuel brand, and amounts from 3000 to 7000, it takes 61 s. Just 3,000 pending ones take 20 s, if 50,000 other new entries come with their final ones.
- Nothing else is answered in that time. With 20,000 entries and `--wait-out 0s`, a fresh card, an invalid line and a card that the bank had just refused for an hour each waited over 30 s. The fresh card was `stale` by then.

### For the owner to decide
Each follows a rule or a limit that's written down, but could hurt a user.
- **One card can keep every card stale.** With `--wait-out 0s`, the bank always answered card X with a 503 and Retry-After 2, and an app asked for X and then a healthy card after each pause. In five rounds, the healthy card never reached the bank. Should a card that's refused again and again be held back?
- **A card with several pages may never finish.** With `--wait-out 0s`, a card of three pages, and a bank that refused every fifth request for 1 s, six tries used 30 requests and were all `stale`. Without the option, it took 6 requests and was `current`. So `--requests` has to be within what the bank really allows.
- **A wait can be well over `--wait-out`.** Should any of these be cut short?
  - With `10s`, a reply came 6 s into a pause of 15 s. Its download needed more pages, and waited for the rest, so the app sat through the whole pause.
  - With `2s`, and a bank that always asked for 2 s, the last of 20 cards was answered after 144 s.
  - With `0s`, a 429 whose body stalled was answered after 30 s. So was a request that came during a pause, for a card whose reply was hanging.
- **Some purchases never keep their ids or get links.** A pending 500 at "PAYPAL" or "The Store" came back posted, with the same name, date and amount. It was a removal and an addition, with no link, since those names are all filler. README.md doesn't list this limit.

### Tried, and found right
- Pauses: 429 and 503 with twelve forms of Retry-After, at and around `--wait-out`, and across a kill.
- 24 random runs of 900 requests, with pauses, 500s, broken connections, moving lists and a kill. Answers came once and in order, and paused ones promptly. Apps only ever held a list that the bank had had, and the bank got no request too soon.
- 4,800 random downloads, whose links matched a model that I wrote from NOTES.md.
- Odd request lines (bad UTF-8, 20 MB, deep nesting, odd cursors), extreme amounts and options, odd merchant names, and a BANK_URL with a path.
- Card files that were cut short, replaced or deleted during a run, a damaged requests.json, and a second worker through a symbolic link.

Not tried: power cuts, disk faults, changes of the clock, and TLS.

### What's called proved
These five slips, made together in a copy, left every claim proved. The tests caught each one.
- `Worker.refresh` turns every `stale` outcome into `current`.
- A download is dated ten days before the clock.
- `main` swaps `--fresh-for` and `--full-every`.
- A 503 never causes a pause.
- A card that has waited for its place among `--downloads` isn't checked again for a long pause.
