# Notes

## Open questions
SPEC.md is a brief, so these were decided here. The owner should confirm them.
- **What does the old system's interface look like?** It's taken to be HTTP, with numbered pages that each give the whole list's size, and to answer for every day that it's asked about. A system that silently left out old days would make their entries look removed.
- **How do apps reach the worker?** The bank's gateway is taken to pass their requests to standard input, and to have checked already that the app may see the card. The worker checks no consent.
- **What does "reproduces the latest complete download" mean for older days?** A download covers a range of days. Inside it, the feed matches the download exactly. Outside it, entries stay as they were last seen.

## Rules that must always hold
1. If I apply the changes that I'm sent, I have exactly what the bank listed in the latest complete download, however long I've been away.
2. Two purchases that look identical stay two, and one purchase never becomes two.
3. A download that failed partway, or whose pages moved while they were read, never changes my feed.
4. A pending purchase keeps its id when it clearly comes back as a final one. If there's doubt, the two are left separate, and a final entry never turns into another.
5. However often apps ask, the bank gets no more requests than it allows.
6. Every request gets one answer, and what I've been told survives a crash.
