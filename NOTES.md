# Notes
A *report* is a sale, a count or a delivery.

## Rules that must always hold
1. If I apply my `SUB` or `LOW` notices in order, I have exactly the ranking that a fresh reckoning
   would give, whatever order the accepted reports arrived in. Items that tie are always in the same
   order, whichever sold first and whoever asks.
2. I hear whenever my places change, by a report, a void or the passing of time, and never otherwise.
3. No other runner, however slow and whatever it subscribes to or drops, changes what I hear.
   README.md's accepted limits say where this rule stops.
4. A report or a void that's sent twice counts once.
5. A refused report or void changes nothing, so a refused report doesn't use up its receipt.
6. A void takes its units out of the period when they were sold, and takes nothing from any other.
   Every ranking and every stock figure is then what it would be if only the remaining units had been
   sold. What remains depends only on the sale's largest void, whatever order its voids arrive in and
   however often each is sent.
7. A sale or a delivery dated before an item's latest count never changes what is left, however late
   it arrives or is voided.
8. A new count is never accepted for a second that hasn't come, nor without a time on top of a
   delivery in that same second.
9. Counts and deliveries never change a best-seller ranking.

## Other rules
- A repeat of a report may leave out its time. If it gives one, it has to be the report's.
- A repeat of a partly voided sale gives the quantity that was rung up, and brings no units back.
- Voided reports count toward the quotas until they're forgotten.
- When memory is short, repeats, voids, notices and `STOCK` still work.
- Each ranking of either kind counts toward memory as if it already held every remembered item, at
  320 bytes each, since the clock could bring them all into it. So a subscription that would start a
  ranking is refused unless that much is free, even while one that shares a ranking is accepted. Each
  subscription counts for 560 bytes a place, on top of what it holds.
- Rankings and what's left follow the machine's clock, even when it's set back. A count that's then
  ahead of it is kept, and holds again when its second comes.
- Commands and names are case-sensitive, and a line has at most 512 bytes.
- An item that's pushed down a place has moved.
- A connection is closed after an hour of silence if it has no subscriptions, after 30 seconds in
  the middle of a line, or when its socket is full and it has read nothing for a minute. Reading
  as slowly as 200 bytes a second can look like reading nothing.
- Where it can, the broker says why it's closing a connection, with `BYE` and then `idle`,
  `line_too_long`, `full` or `shutting_down`.
