# Notes

## Rules that must always hold
1. If I apply the changes that I'm sent, I have exactly what the bank listed in the latest complete download, however long I've been away. Days outside it stay as they were last seen, so an entry is never removed just because it's older than `--history-days`.
2. Two purchases that look identical stay two, and one purchase never becomes two on the days of a download.
3. A download that failed partway, or whose pages moved while they were read, never changes my feed. If it was a full one, the next is full too, with the exceptions in README.md that the owner accepts.
4. A pending purchase keeps its id when it clearly comes back as a final one. If there's doubt, the two are left separate. No id passes to a final entry that a purchase which was removed earlier fits better, and a final entry never turns into another.
5. However often apps ask, and however long requests take to reach it, the bank gets no more requests than it allows. README.md lists the exceptions that the owner accepts.
6. Every request gets one answer, and what I've been told survives a crash.
7. Asking about a card that's failing or always refused doesn't get it more downloads than one in each `--fresh-for`, within a run. A download that's dropped for another card's refusal doesn't count.
8. No id is ever in two links, and a link is never changed or lost, even by a crash or a restart with other options.
9. Links and `--hold` make no difference to the statuses, ids and changes that I get.
10. With `--wait-out`, I'm never left waiting for the end of a pause that has more than that left.

## Keeping an id
- A pending purchase passes its id on only if it's no longer listed, and only to an entry that's new in the same download. Otherwise, as when the bank lists both for a while, apps get a removal and an addition, which a link may then join.
- A final entry may be dated from 1 day before it to 10 days after. One that's still pending has to have the same date.
- The amount may differ by up to 30% of the pending one, and never changes sign.
- One merchant name has to begin the other. Case, accents, punctuation and filler such as "POS" or "SQ" are ignored. A name of ten letters or more may be cut off in a word.
- Names that are spelled exactly alike, and aren't blank, are one merchant's. One that's all filler or punctuation, such as PAYPAL, matches no other spelling, even in another case.
- Vowel and tone marks tell names apart, in Hindi, Thai and the other main scripts of South and Southeast Asia. Hindi's nukta counts as an accent. Marks aren't letters, so a word that lacks just its last marks isn't one that's cut off.
- A word may be abbreviated, as in WHOLE FDS MKT. A name's first word counts as an abbreviation only if it has four letters or more, as AMZN has and CVS hasn't. Digits aren't letters.
- A name begins after any numbers of four digits or more, such as 01/05 or XX4411. Its first word counts even if it has digits, as in 1PASSWORD or 76, and later words with digits are ignored.
- Each side has to be the other's only candidate. Equal amounts are settled first, and then the rest.
- Identical purchases keep their ids one for one if as many arrive as leave, and otherwise not at all.
- A final entry that the bank corrects is a removal and an addition. So a new entry takes over no id if a final one at that merchant went in the same download.
- Once the pairs are made, one is blocked if its entry is final, and a pending purchase that an earlier download removed fits that entry better, linked or not. It fits if, as it was last listed, its name, date and amount meet these rules. Having the entry's date is better, and where that's even, having its amount is. A tie blocks nothing, and a block changes no other pair.
- If one of several identical entries goes, it's the one with the highest id. Each card has its own ids.

## Links
- Which entries keep their ids is decided first. Then each complete download that changes the feed makes links.
- On one side are the pending purchases that any download has removed, as they were last listed. On the other are the final entries in the feed that were final when they were added. That includes what a folder held before there were links.
- Whatever already has a link is left out, even if the bank has withdrawn its final entry. So is a final entry that was added by a download in which a final one at that merchant went.
- A pair fits if the final entry was added by a later download than the pending purchase, and their names and dates meet the rules for keeping an id. The amounts have to be (1) equal, (2) within 30%, which equal ones are too, or (3) a hold, by the current run's `--hold`, and any positive final amount.
- There are six rounds, each run once: 1, 2 and 3 for pairs with the same date, and then for pairs with any allowed date. A pair is linked only if each is the other's only candidate in that round. What a round links is no rival in later ones, and what stays in doubt may be linked by a later download.
- Identical entries are one candidate, if any of them fits. They're paired in order of id if both sides have as many and every such pair fits, and otherwise not at all.
- An answer with no links leaves out `links`.
- A cursor's checksum covers the changes, and not the links. So a folder that's put back from a copy, and then makes the same changes with other holds, accepts the same cursors though its links differ.

## Downloads
- Every download ends tomorrow, by UTC. A pending purchase from before `--history-days` lengthens none.
- A card's first download is full. So is a later one if the last complete full one is dated in the future or isn't known. A restart doesn't change when the next is due. An ordinary download doesn't count as full, however far back it goes.
- If the last download is dated in the future, the clock was wrong, so the card isn't fresh and the history is downloaded again.
- A download begins again at midnight only if its first day is then too old to ask for. It gets new days and a new `as_of`.
- A list of n pages takes 2n − 1 requests. If it changes meanwhile, it's read again, up to three times in all.
- A page is tried up to four times after a 429, a 5xx, a broken connection or 30 seconds with no reply. Any other status but 200, even 404, fails the download, and so does a page of over 16 MiB.
- A page may come with no length. If it then isn't whole JSON, it counts as a broken connection.

## Cards that have failed or been refused
- A card waits `--fresh-for` from the moment that its download fails. After a long pause of its own, the wait counts from the end of that pause, however long another card's is, and even if the pause can't be saved. Nothing else begins such a wait, not even an `unavailable` answer.
- During the wait, its requests are answered at once as `stale`, with the problem that began it, even in another card's long pause. Neither asking nor a change of the clock alters the wait.

## The allowance and pauses
- A request ends by a reply, a failure or its time limit of 30 seconds. One that's never sent doesn't count against the allowance.
- After a restart, the last period's requests count as if they'd just been made. One that was under way when the worker was killed counts from the next start, however much later that is, for its time limit and then one `--per`.
- A pause goes on after a restart for the rest of its time. If the clock has been put back to before it began, it begins again, once.
- If a pause can't be saved, it still holds for this run, and the card that was refused is `unavailable`.
- A long pause ends every wait for a download, for the allowance or for another try, even if it's no longer long by the time that they're all answered. A request that joins them meanwhile shares their answer.
- The card that the bank refuses with a long pause gets the answer for a pause even on a page's last try. Another card's reply that's on its way may still fail that card's download, which then has its own problem.

## Requests and files
- A card's name is 1 to 128 ASCII letters, digits, hyphens or underscores. A request with an unknown field is invalid, and blank lines are skipped.
- A request that comes during its card's download shares it.
- Any number of cards may wait for the bank, and none is turned away. Their requests are held in memory.
- An answer has at most one change for each id, with removals first. What came and went since the app's cursor is left out.
- Cursors never expire, so a card's file keeps every change.
- One worker uses a folder at a time. A damaged card file is left as it is, and that card is `unavailable`. A damaged requests.json stops the worker from starting, and may be deleted.
